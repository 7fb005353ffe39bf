// Splits a design's creases wherever they cross or touch, and joins those that overlap.
import ./grid { Axis, Line, Point, turned }
import ./pattern { Direction, Pattern, Sheet, Stroke }

// A crease from one vertex to the next. `given` is the direction that the designer supplied.
pub data Crease { line: Line, from: Size, to: Size, given: Direction? }

pub fn Crease.other_end(self, vertex: Size) -> Size {
  if vertex == @from { @to } else { @from }
}

// `creases` has the crease that leaves by each heading.
pub data Vertex { at: Point, creases: [Size?; 8] }

// The vertices are the ends of the creases and the sheet's corners, in reading order.
pub data Mesh { sheet: Sheet, vertices: List<Vertex>, creases: List<Crease> }

// The designer marked the same stretch both ways, on these lines of the file.
pub data Contradiction { mountain_line: Int, valley_line: Int }

// A stretch of a line that has one direction.
data Span { start: Int, end: Int, given: Direction? }

// A line that has creases on it. Its spans are in order, and don't overlap.
data Track { line: Line, spans: List<Span> }

pub fn split(pattern: Pattern) -> Mesh {
  tracks = tracks_of(pattern.strokes)
  var pieces = List<(Line, Span)>()
  for track in tracks {
    for span in track.spans {
      cuts = cuts_in(track.line, span, tracks)
      for i in 1..cuts.size {
        pieces.push((track.line, Span { ..span, start: cuts[i - 1], end: cuts[i] }))
      }
    }
  }

  join(pattern.sheet, pieces)
}

fn sort_key(line: Line) -> (Int, Int) { (Int(line.axis), line.offset) }

// The tracks are sorted by their lines.
fn tracks_of(strokes: [Stroke]) -> List<Track> {
  in_order = strokes.sorted_by(stroke => (sort_key(stroke.line), stroke.start))
  in_order
    .chunks_by(stroke => stroke.line)
    .map(on_line => Track { line: on_line[0].line, spans: spans_of(on_line) })
}

// Takes the strokes of one line, sorted by their starts. Where a marked stroke overlaps an unmarked
// one, the mark holds.
fn spans_of(strokes: [Stroke]) -> List<Span> {
  var stops = strokes.map(stroke => stroke.start) + strokes.map(stroke => stroke.end)
  stops.sort()
  stops.dedup()

  // Of the strokes that cover the current stop, this has the one of each kind that ends last.
  var covering = Map<Direction?, Stroke>()
  var spans = List<Span>(), next = 0
  for i in 1..stops.size {
    start = stops[i - 1]
    while strokes.get(next) is some(stroke) and stroke.start == start {
      edit longest = covering.get_or_insert(stroke.direction, stroke)
      if stroke.end > longest.end { longest = stroke }
      next += 1
    }

    covering.retain((_, stroke) => stroke.end > start)
    if covering.is_empty() { continue }

    given: Direction? = match (covering.get(:mountain), covering.get(:valley)) {
      (some(mountain), some(valley)) => fail Contradiction {
        mountain_line: mountain.line_number,
        valley_line: valley.line_number,
      }
      (some(_), none) => :mountain
      (none, some(_)) => :valley
      (none, none) => none
    }

    spans.push(Span { start, end: stops[i], given })
  }

  spans
}

fn Track.covers(self, point: Point) -> Bool {
  position = @line.axis.position(point)
  first_to_reach = @spans.partition_point(span => span.end < position)
  @spans.get(first_to_reach) is some(span) and span.start <= position
}

// Returns the span's ends and the positions where other creases meet it, in order.
fn cuts_in(line: Line, span: Span, tracks: [Track]) -> List<Int> {
  var cuts: List<Int> = [span.start, span.end]
  for axis in Axis.all {
    if axis == line.axis { continue }

    // Only the tracks whose offsets lie between those of the span's ends can meet it.
    at_start = axis.offset(line.point_at(span.start))
    at_end = axis.offset(line.point_at(span.end))
    first = count_before(tracks, Line { axis, offset: min(at_start, at_end) })
    last = count_before(tracks, Line { axis, offset: max(at_start, at_end) + 1 })
    for track in tracks[first..last] {
      position = line.crossing(track.line)
      if track.covers(line.point_at(position)) { cuts.push(position) }
    }
  }

  cuts.sort()
  cuts.dedup()
  cuts
}

fn count_before(tracks: [Track], line: Line) -> Size {
  tracks.partition_point(track => sort_key(track.line) < sort_key(line))
}

// Makes a vertex of each point where pieces end.
fn join(sheet: Sheet, pieces: [(Line, Span)]) -> Mesh {
  var ends = Set.of(sheet.corners())
  for (line, span) in pieces {
    ends.add(line.point_at(span.start))
    ends.add(line.point_at(span.end))
  }

  var vertices = List<Vertex>(), ids = Map<Point, Size>()
  for id, at in ends.keys().sorted_by(point => (point.y, point.x)) {
    vertices.push(Vertex { at, creases: [none; 8] })
    ids[at] = id
  }

  var creases = List<Crease>()
  for id, (line, span) in pieces {
    from = ids.get(line.point_at(span.start)) else panic("every end is a vertex")
    to = ids.get(line.point_at(span.end)) else panic("every end is a vertex")
    vertices[from].creases[line.axis.forward] = id
    vertices[to].creases[turned(line.axis.forward, 4)] = id
    creases.push(Crease { line, from, to, given: span.given })
  }

  Mesh { sheet, vertices, creases }
}
