// Splits a design's creases wherever they cross or touch, and joins those that overlap.
part proofs/mesh

import ./grid { Axis, Line, Point, turned }
import ./pattern { Direction, Pattern, Sheet, Stroke }

// A crease from one vertex to the next. `given` is the direction that the designer supplied.
pub data Crease { line: Line, from: Size, to: Size, given: Direction? }

pub fn Crease.other_end(self, vertex: Size) -> Size {
  if vertex == @from { @to } else { @from }
}

// `creases` has the crease that leaves by each heading.
pub data Vertex { at: Point, creases: [Size?; 8] }

// The vertices are the ends of the creases and the sheet's corners, in reading order.
pub type Mesh {
  pub readonly sheet: Sheet,
  pub readonly vertices: List<Vertex>,
  pub readonly creases: List<Crease>,
}
  // A crease's ends are on its line, and it runs forward.
  claim every crease in @creases {
    crease.from < @vertices.size
      and crease.line.has(@vertices[crease.from].at)
      and crease.to < @vertices.size
      and crease.line.has(@vertices[crease.to].at)
      and crease.line.axis.position(@vertices[crease.from].at)
        < crease.line.axis.position(@vertices[crease.to].at)
  }
  // A vertex lists each crease that ends there, under the heading that it leaves by, and no other.
  claim lists_creases(@vertices, @creases)
  // No two vertices are at the same point.
  claim are_apart(@vertices)
  // The creases are sorted by their lines, and then along them.
  claim creases_are_in_order(@vertices, @creases)

spec fn Crease.leaves(self, vertex: Int, heading: Int) -> Bool {
  (@from == vertex and heading == @line.axis.forward)
    or (@to == vertex and heading == @line.axis.forward + 4)
}

spec fn lists_creases(vertices: [Vertex], creases: [Crease]) -> Bool {
  every id, vertex in vertices {
    every heading in 0..8 {
      if vertex.creases[heading] is some(listed) {
        listed < creases.size and creases[listed].leaves(id, heading)
      }
    }
  }
    and every id, crease in creases {
      crease.from < vertices.size
        and vertices[crease.from].creases[crease.line.axis.forward] == id
        and crease.to < vertices.size
        and vertices[crease.to].creases[crease.line.axis.forward + 4] == id
    }
}

spec fn are_apart(vertices: [Vertex]) -> Bool {
  every j in 0..vertices.size {
    every i in 0..j { vertices[i].at != vertices[j].at }
  }
}

// The designer marked the same stretch both ways, on these lines of the file.
pub data Contradiction { mountain_line: Int, valley_line: Int }

// Those lines do have a mountain and a valley that overlap.
pub spec fn Contradiction.is_in(self, strokes: [Stroke]) -> Bool {
  any mountain in strokes {
    mountain.direction == :mountain
      and mountain.line_number == @mountain_line
      and any valley in strokes {
        valley.direction == :valley
          and valley.line_number == @valley_line
          and valley.line == mountain.line
          and valley.start < mountain.end
          and mountain.start < valley.end
      }
  }
}

// A stretch of a line that has one direction.
pub data Span { start: Int, end: Int, given: Direction? }

pub spec fn Span.overlaps(self, line: Line, stroke: Stroke) -> Bool {
  stroke.line == line and stroke.start < @end and @start < stroke.end
}

// The span is part of a stroke that has its direction, and it overlaps no other mark.
pub spec fn Span.is_as_written(self, line: Line, strokes: [Stroke]) -> Bool {
  @start < @end
    and any stroke in strokes {
      stroke.line == line
        and stroke.start <= @start
        and @end <= stroke.end
        and stroke.direction == @given
    }
    and every stroke in strokes {
      if @overlaps(line, stroke) and stroke.direction is not none { @given == stroke.direction }
    }
}

pub spec fn Span.reaches(self, line: Line, point: Point) -> Bool {
  line.has(point) and @start <= line.axis.position(point) <= @end
}

pub spec fn Span.passes_through(self, line: Line, point: Point) -> Bool {
  line.has(point) and @start < line.axis.position(point) < @end
}

// A step is the half square from a position to the next.
pub spec fn Span.has_step(self, step: Int) -> Bool { @start <= step < @end }

// The stretch of its line that a crease covers.
pub spec fn Mesh.span_of(self, crease: Crease) -> Span {
  Span {
    start: @position_of(crease.from, crease.line),
    end: @position_of(crease.to, crease.line),
    given: crease.given,
  }
}

spec fn Mesh.position_of(self, vertex: Size, line: Line) -> Int {
  if @vertices.get(vertex) is some(found) { line.axis.position(found.at) } else { 0 }
}

// The creases cover just what the strokes do, and have the marks that were written there.
pub spec fn Mesh.is_as_written(self, strokes: [Stroke]) -> Bool {
  every crease in @creases { @span_of(crease).is_as_written(crease.line, strokes) }
    and every stroke in strokes {
      every step in stroke.start..stroke.end {
        any crease in @creases {
          crease.line == stroke.line and @span_of(crease).has_step(step)
        }
      }
    }
}

// Creases only meet at their ends, so no meeting lacks a vertex.
pub spec fn Mesh.is_fully_split(self) -> Bool {
  every i, a in @creases {
    every j, b in @creases {
      every point: Point {
        if @span_of(a).passes_through(a.line, point) and @span_of(b).reaches(b.line, point) {
          i == j
        }
      }
    }
  }
}

// The crease overlaps the line between two positions. Touching isn't overlapping.
pub spec fn Mesh.lies_over(self, crease: Crease, line: Line, start: Int, end: Int) -> Bool {
  crease.line == line and start < @span_of(crease).end and @span_of(crease).start < end
}

pub fn Mesh.creases_over(self, line: Line, start: Int, end: Int) -> [Crease] {
  require start < end
  claim every crease in result {
    @creases.has(crease) and @lies_over(crease, line, start, end)
  }

  claim every crease in @creases {
    if @lies_over(crease, line, start, end) { result.has(crease) }
  }

  first =
    @creases.partition_point(crease => @place_of(crease, crease.to) <= (sort_key(line), start))
  last = @creases.partition_point(crease => @place_of(crease, crease.from) < (sort_key(line), end))
  @creases[first..last]
}

fn Mesh.place_of(self, crease: Crease, end: Size) -> ((Int, Int), Int) {
  (sort_key(crease.line), crease.line.axis.position(@vertices[end].at))
}

// A line that has creases on it. Its spans are in order, and don't overlap.
data Track { line: Line, spans: List<Span> }

pub fn split(pattern: Pattern) -> Mesh {
  claim if succeeds {
    result.sheet == pattern.sheet
      and result.is_as_written(pattern.strokes)
      and result.is_fully_split()
  }

  claim if fails Contradiction(lines) { lines.is_in(pattern.strokes) }

  tracks = tracks_of(pattern.strokes)
  pieces = cut_up(tracks)
  prove every stroke in pattern.strokes {
    every step in stroke.start..stroke.end { pieces_have_step(pieces, stroke.line, step) }
  }

  proof pieces_only_meet_at_ends(pieces, tracks)
  join(pattern.sheet, pieces)
}

// Cuts each span wherever another meets it.
fn cut_up(tracks: [Track]) -> List<(Line, Span)> {
  proved require are_sorted(tracks) and every track in tracks { track.is_tidy() }
  claim every piece in result {
    any track in tracks { is_part_of(piece, track) }
  }

  claim every track in tracks { pieces_cover(result, track.line, track.spans) }
  claim pieces_are_in_order(result)
  claim every piece in result { is_uncrossed(piece, tracks) }

  var pieces = List<(Line, Span)>()
  for track in tracks { track.add_pieces(edit pieces, tracks) }
  pieces
}

fn Track.add_pieces(self, edit pieces: List<(Line, Span)>, tracks: [Track]) {
  proved require @is_tidy() and are_sorted(tracks) and every track in tracks { track.is_tidy() }
  proved require pieces_are_in_order(pieces) and every piece in pieces { is_before(piece.0, @line) }
  claim (old pieces).is_prefix_of(pieces) and pieces_are_in_order(pieces)
  claim every piece in pieces[(old pieces).size..] {
    is_part_of(piece, self) and is_uncrossed(piece, tracks)
  }

  claim pieces_cover(pieces, @line, @spans)

  for s, span in @spans {
    invariant if s < @spans.size {
      every piece in pieces { ends_by(piece, @line, @spans[s].start) }
    }

    cuts = cuts_in(@line, span, tracks)
    for i in 1..cuts.size {
      invariant every piece in pieces[(old pieces).size..] {
        is_part_of(piece, self) and is_uncrossed(piece, tracks)
      }

      // The span is covered up to the last cut, and no piece goes past it.
      invariant every step in span.start..cuts[i - 1] { pieces_have_step(pieces, @line, step) }
      invariant every piece in pieces { ends_by(piece, @line, cuts[i - 1]) }

      pieces.push((@line, Span { ..span, start: cuts[i - 1], end: cuts[i] }))
    }
  }
}

fn sort_key(line: Line) -> (Int, Int) { (Int(line.axis), line.offset) }

// The tracks are sorted by their lines.
fn tracks_of(strokes: [Stroke]) -> List<Track> {
  claim if fails Contradiction(lines) { lines.is_in(strokes) }
  claim if succeeds { are_sorted(result) }
  claim if succeeds {
    every track in result {
      are_in_order(track.spans)
        and every span in track.spans { span.is_as_written(track.line, strokes) }
    }
  }

  claim if succeeds {
    every stroke in strokes {
      every step in stroke.start..stroke.end {
        any track in result { track.has_step(stroke.line, step) }
      }
    }
  }

  in_order = strokes.sorted_by(stroke => (sort_key(stroke.line), stroke.start))
  proof runs_are_lines(in_order)
  runs = in_order.chunks_by(stroke => stroke.line)
  prove every run in runs { is_one_sorted_line(run) and is_whole_line(run, strokes) }
  prove every stroke in strokes {
    any run in runs { run.has(stroke) }
  }

  runs.map(on_line => {
    spans = spans_of(on_line)
    proof other_lines_are_ignored(spans, on_line, strokes)
    Track { line: on_line[0].line, spans }
  })
}

// Returns the positions where a stroke starts or ends, in order.
fn stops_of(strokes: [Stroke]) -> List<Int> {
  claim is_rising(result)
  claim every stroke in strokes { result.has(stroke.start) and result.has(stroke.end) }

  var stops = strokes.map(stroke => stroke.start) + strokes.map(stroke => stroke.end)
  stops.sort()
  stops.dedup()
  stops
}

// Takes the strokes of one line, sorted by their starts. Where a marked stroke overlaps an unmarked
// one, the mark holds.
fn spans_of(strokes: [Stroke]) -> List<Span> {
  proved require is_one_sorted_line(strokes)
  claim if fails Contradiction(lines) { lines.is_in(strokes) }
  claim if succeeds {
    every span in result { span.is_as_written(strokes[0].line, strokes) }
  }

  claim if succeeds { are_in_order(result) }
  claim if succeeds {
    every stroke in strokes {
      every step in stroke.start..stroke.end { has_step(result, step) }
    }
  }

  stops = stops_of(strokes)

  // Of the strokes that cover the current stop, this has the one of each kind that ends last.
  var covering = Map<Direction?, Stroke>()
  var spans = List<Span>(), next = 0
  for i in 1..stops.size {
    invariant every k in 0..strokes.size { (k < next) == (strokes[k].start < stops[i - 1]) }
    invariant has_longest(covering, strokes[..next], stops[i - 1])
    invariant are_in_order(spans) and every span in spans { span.end <= stops[i - 1] }
    invariant every stroke in strokes {
      every step in stroke.start..stroke.end { step >= stops[i - 1] or has_step(spans, step) }
    }

    start = stops[i - 1]
    prove every stroke in strokes {
      not (start < stroke.start < stops[i]) and not (start < stroke.end < stops[i])
    }

    while strokes.get(next) is some(stroke) and stroke.start == start {
      invariant every k in 0..next { strokes[k].start <= start }
      invariant has_longest(covering, strokes[..next], start)

      edit longest = covering.get_or_insert(stroke.direction, stroke)
      if stroke.end > longest.end { longest = stroke }
      next += 1
    }

    covering.retain((_, stroke) => stroke.end > start)
    prove every k in 0..strokes.size { (k < next) == (strokes[k].start <= start) }
    prove has_longest(covering, strokes[..next], start)
    prove every kind: Direction? {
      if covering.get(kind) is some(longest) { longest.end > start }
    }

    if covering.is_empty() { continue }

    given: Direction? = match (covering.get(:mountain), covering.get(:valley)) {
      (some(mountain), some(valley)) => fail Contradiction {
        mountain_line: mountain.line_number,
        valley_line: valley.line_number,
      }
      (some(_), none) => :mountain
      (none, some(_)) => :valley
      (none, none) => none
    }

    prove covering.has(given)
    span = Span { start, end: stops[i], given }
    prove span.is_as_written(strokes[0].line, strokes)
    spans.push(span)
  }

  spans
}

fn Track.covers(self, point: Point) -> Bool {
  proved require @is_tidy()
  claim if @line.has(point) { result == @reaches(point) }

  position = @line.axis.position(point)
  first_to_reach = @spans.partition_point(span => span.end < position)
  @spans.get(first_to_reach) is some(span) and span.start <= position
}

// Returns the span's ends and the positions where other creases meet it, in order.
fn cuts_in(line: Line, span: Span, tracks: [Track]) -> List<Int> {
  proved require are_sorted(tracks) and every track in tracks { track.is_tidy() }
  proved require span.start < span.end
  claim every track in tracks { has_crossings(result, line, span, track) }
  claim is_rising(result) and result.first() == span.start and result.last() == span.end

  var cuts: List<Int> = [span.start, span.end]
  for done, axis in Axis.all {
    invariant every track in tracks {
      Int(track.line.axis) >= done or has_crossings(cuts, line, span, track)
    }

    invariant cuts.has(span.start) and cuts.has(span.end)
    invariant every cut in cuts { span.start <= cut <= span.end }

    if axis == line.axis { continue }

    // Only the tracks whose offsets lie between those of the span's ends can meet it.
    at_start = axis.offset(line.point_at(span.start))
    at_end = axis.offset(line.point_at(span.end))
    first = count_before(tracks, Line { axis, offset: min(at_start, at_end) })
    last = count_before(tracks, Line { axis, offset: max(at_start, at_end) + 1 })

    for tried, track in tracks[first..last] {
      invariant every k in first..first + tried { has_crossings(cuts, line, span, tracks[k]) }

      position = line.crossing(track.line)
      crossing = line.point_at(position)

      if track.covers(crossing) { cuts.push(position) }
    }
  }

  cuts.sort()
  cuts.dedup()
  cuts
}

fn count_before(tracks: [Track], line: Line) -> Size {
  proved require are_sorted(tracks)
  claim result <= tracks.size
  claim every i, track in tracks { (i < result) == is_before(track.line, line) }

  tracks.partition_point(track => sort_key(track.line) < sort_key(line))
}

// Makes a vertex of each point where pieces end.
fn join(sheet: Sheet, pieces: [(Line, Span)]) -> Mesh {
  proved require pieces_are_in_order(pieces)
    and every piece in pieces { piece.1.start < piece.1.end }
  claim result.sheet == sheet and result.creases.size == pieces.size
  claim every id, crease in result.creases { (crease.line, result.span_of(crease)) == pieces[id] }

  var ends = Set.of(sheet.corners())
  for (line, span) in pieces {
    ends.add(line.point_at(span.start))
    ends.add(line.point_at(span.end))
  }

  points = ends.keys().sorted_by(point => (point.y, point.x))
  prove every j in 0..points.size {
    every i in 0..j { points[i] != points[j] }
  }

  var vertices = List<Vertex>(), ids = Map<Point, Size>()
  for id, at in points {
    invariant vertices.size == id
    invariant are_ids_of(ids, vertices)
    invariant every k, vertex in vertices { vertex == Vertex { at: points[k], creases: [none; 8] } }

    vertices.push(Vertex { at, creases: [none; 8] })
    ids[at] = id
  }

  var creases = List<Crease>()
  for id, (line, span) in pieces {
    invariant are_ids_of(ids, vertices) and creases.size == id
    invariant every k, crease in creases { joins(crease, vertices, pieces[k]) }
    invariant lists_creases(vertices, creases) and are_apart(vertices)

    from = ids.get(line.point_at(span.start)) else panic("every end is a vertex")
    to = ids.get(line.point_at(span.end)) else panic("every end is a vertex")
    prove every crease in creases {
      if crease.line.axis == line.axis { crease.from != from and crease.to != to }
    }

    vertices[from].creases[line.axis.forward] = id
    vertices[to].creases[turned(line.axis.forward, 4)] = id
    creases.push(Crease { line, from, to, given: span.given })
  }

  Mesh { sheet, vertices, creases }
}
