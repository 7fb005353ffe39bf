// Splits a design's creases wherever they cross or touch, and joins those that overlap.
part proofs/mesh

import ./grid { Axis, Line, Point, turned }
import ./pattern { Direction, Pattern, Sheet, Stroke }

// A crease from one vertex to the next. `given` is the direction that the designer supplied.
pub data Crease { line: Line, from: Size, to: Size, given: Direction? }

pub fn Crease.other_end(self, vertex: Size) -> Size {
  if vertex == @from { @to } else { @from }
}

// `creases` has the crease that leaves by each heading.
pub data Vertex { at: Point, creases: [Size?; 8] }

// The vertices are the ends of the creases and the sheet's corners, in reading order.
pub type Mesh {
  pub readonly sheet: Sheet,
  pub readonly vertices: List<Vertex>,
  pub readonly creases: List<Crease>,
}
  // A crease's ends are on its line.
  claim every crease in @creases {
    crease.from < @vertices.size
      and crease.line.has(@vertices[crease.from].at)
      and crease.to < @vertices.size
      and crease.line.has(@vertices[crease.to].at)
  }

// The designer marked the same stretch both ways, on these lines of the file.
pub data Contradiction { mountain_line: Int, valley_line: Int }

// Those lines do have a mountain and a valley that overlap.
pub spec fn Contradiction.is_in(self, strokes: [Stroke]) -> Bool {
  any mountain in strokes {
    mountain.direction == :mountain
      and mountain.line_number == @mountain_line
      and any valley in strokes {
        valley.direction == :valley
          and valley.line_number == @valley_line
          and valley.line == mountain.line
          and valley.start < mountain.end
          and mountain.start < valley.end
      }
  }
}

// A stretch of a line that has one direction.
pub data Span { start: Int, end: Int, given: Direction? }

pub spec fn Span.overlaps(self, line: Line, stroke: Stroke) -> Bool {
  stroke.line == line and stroke.start < @end and @start < stroke.end
}

// The span is part of a stroke that has its direction, and it overlaps no other mark.
pub spec fn Span.is_as_written(self, line: Line, strokes: [Stroke]) -> Bool {
  @start < @end
    and any stroke in strokes {
      stroke.line == line
        and stroke.start <= @start
        and @end <= stroke.end
        and stroke.direction == @given
    }
    and every stroke in strokes {
      if @overlaps(line, stroke) and stroke.direction is not none { @given == stroke.direction }
    }
}

// A step is the half square from a position to the next.
pub spec fn Span.has_step(self, step: Int) -> Bool { @start <= step < @end }

// The stretch of its line that a crease covers.
pub spec fn Mesh.span_of(self, crease: Crease) -> Span {
  Span {
    start: @position_of(crease.from, crease.line),
    end: @position_of(crease.to, crease.line),
    given: crease.given,
  }
}

spec fn Mesh.position_of(self, vertex: Size, line: Line) -> Int {
  if @vertices.get(vertex) is some(found) { line.axis.position(found.at) } else { 0 }
}

// The creases cover just what the strokes do, and have the marks that were written there.
pub spec fn Mesh.is_as_written(self, strokes: [Stroke]) -> Bool {
  every crease in @creases { @span_of(crease).is_as_written(crease.line, strokes) }
    and every stroke in strokes {
      every step in stroke.start..stroke.end {
        any crease in @creases {
          crease.line == stroke.line and @span_of(crease).has_step(step)
        }
      }
    }
}

// A line that has creases on it. Its spans are in order, and don't overlap.
data Track { line: Line, spans: List<Span> }

pub fn split(pattern: Pattern) -> Mesh {
  claim if succeeds {
    result.sheet == pattern.sheet and result.is_as_written(pattern.strokes)
  }

  claim if fails Contradiction(lines) { lines.is_in(pattern.strokes) }

  tracks = tracks_of(pattern.strokes)
  pieces = cut_up(tracks)
  prove every stroke in pattern.strokes {
    every step in stroke.start..stroke.end { pieces_have_step(pieces, stroke.line, step) }
  }

  join(pattern.sheet, pieces)
}

// Cuts each span wherever another meets it.
fn cut_up(tracks: [Track]) -> List<(Line, Span)> {
  proved require are_sorted(tracks)
  proved require every track in tracks {
    are_in_order(track.spans) and every span in track.spans { span.start < span.end }
  }

  claim every piece in result {
    any track in tracks { is_part_of(piece, track) }
  }

  claim every track in tracks {
    every span in track.spans { pieces_have_span(result, track.line, span) }
  }

  claim pieces_are_in_order(result)

  var pieces = List<(Line, Span)>()
  for t, track in tracks {
    invariant every each in tracks[..t] {
      every span in each.spans { pieces_have_span(pieces, each.line, span) }
    }

    for s, span in track.spans {
      invariant every piece in pieces {
        any each in tracks[..t + 1] { is_part_of(piece, each) }
      }

      invariant every each in tracks[..t] {
        every done in each.spans { pieces_have_span(pieces, each.line, done) }
      }

      invariant if s < track.spans.size {
        every piece in pieces { ends_by(piece, track.line, track.spans[s].start) }
      }

      cuts = cuts_in(track.line, span, tracks)
      for i in 1..cuts.size {
        invariant every done in track.spans[..s] { pieces_have_span(pieces, track.line, done) }
        invariant every step in span.start..cuts[i - 1] {
          pieces_have_step(pieces, track.line, step)
        }

        invariant every piece in pieces { ends_by(piece, track.line, cuts[i - 1]) }

        pieces.push((track.line, Span { ..span, start: cuts[i - 1], end: cuts[i] }))
      }
    }
  }

  pieces
}

fn sort_key(line: Line) -> (Int, Int) { (Int(line.axis), line.offset) }

// The tracks are sorted by their lines.
fn tracks_of(strokes: [Stroke]) -> List<Track> {
  claim if fails Contradiction(lines) { lines.is_in(strokes) }
  claim if succeeds { are_sorted(result) }
  claim if succeeds {
    every track in result {
      are_in_order(track.spans)
        and every span in track.spans { span.is_as_written(track.line, strokes) }
    }
  }

  claim if succeeds {
    every stroke in strokes {
      every step in stroke.start..stroke.end {
        any track in result { track.has_step(stroke.line, step) }
      }
    }
  }

  in_order = strokes.sorted_by(stroke => (sort_key(stroke.line), stroke.start))
  proof runs_are_lines(in_order)
  runs = in_order.chunks_by(stroke => stroke.line)
  prove every run in runs { is_one_sorted_line(run) and is_whole_line(run, strokes) }
  prove every stroke in strokes {
    any run in runs { run.has(stroke) }
  }

  runs.map(on_line => {
    spans = spans_of(on_line)
    proof other_lines_are_ignored(spans, on_line, strokes)
    Track { line: on_line[0].line, spans }
  })
}

// Returns the positions where a stroke starts or ends, in order.
fn stops_of(strokes: [Stroke]) -> List<Int> {
  claim is_rising(result)
  claim every stroke in strokes { result.has(stroke.start) and result.has(stroke.end) }

  var stops = strokes.map(stroke => stroke.start) + strokes.map(stroke => stroke.end)
  stops.sort()
  stops.dedup()
  stops
}

// Takes the strokes of one line, sorted by their starts. Where a marked stroke overlaps an unmarked
// one, the mark holds.
fn spans_of(strokes: [Stroke]) -> List<Span> {
  proved require is_one_sorted_line(strokes)
  claim if fails Contradiction(lines) { lines.is_in(strokes) }
  claim if succeeds {
    every span in result { span.is_as_written(strokes[0].line, strokes) }
  }

  claim if succeeds { are_in_order(result) }
  claim if succeeds {
    every stroke in strokes {
      every step in stroke.start..stroke.end { has_step(result, step) }
    }
  }

  stops = stops_of(strokes)

  // Of the strokes that cover the current stop, this has the one of each kind that ends last.
  var covering = Map<Direction?, Stroke>()
  var spans = List<Span>(), next = 0
  for i in 1..stops.size {
    invariant every k in 0..strokes.size { (k < next) == (strokes[k].start < stops[i - 1]) }
    invariant has_longest(covering, strokes[..next], stops[i - 1])
    invariant are_in_order(spans) and every span in spans { span.end <= stops[i - 1] }
    invariant every stroke in strokes {
      every step in stroke.start..stroke.end { step >= stops[i - 1] or has_step(spans, step) }
    }

    start = stops[i - 1]
    prove every stroke in strokes {
      not (start < stroke.start < stops[i]) and not (start < stroke.end < stops[i])
    }

    while strokes.get(next) is some(stroke) and stroke.start == start {
      invariant every k in 0..next { strokes[k].start <= start }
      invariant has_longest(covering, strokes[..next], start)

      edit longest = covering.get_or_insert(stroke.direction, stroke)
      if stroke.end > longest.end { longest = stroke }
      next += 1
    }

    covering.retain((_, stroke) => stroke.end > start)
    prove every k in 0..strokes.size { (k < next) == (strokes[k].start <= start) }
    prove has_longest(covering, strokes[..next], start)
    prove every kind: Direction? {
      if covering.get(kind) is some(longest) { longest.end > start }
    }

    if covering.is_empty() { continue }

    given: Direction? = match (covering.get(:mountain), covering.get(:valley)) {
      (some(mountain), some(valley)) => fail Contradiction {
        mountain_line: mountain.line_number,
        valley_line: valley.line_number,
      }
      (some(_), none) => :mountain
      (none, some(_)) => :valley
      (none, none) => none
    }

    prove covering.has(given)
    span = Span { start, end: stops[i], given }
    prove span.is_as_written(strokes[0].line, strokes)
    spans.push(span)
  }

  spans
}

fn Track.covers(self, point: Point) -> Bool {
  position = @line.axis.position(point)
  first_to_reach = @spans.partition_point(span => span.end < position)
  @spans.get(first_to_reach) is some(span) and span.start <= position
}

// Returns the span's ends and the positions where other creases meet it, in order.
fn cuts_in(line: Line, span: Span, tracks: [Track]) -> List<Int> {
  proved require are_sorted(tracks) and span.start < span.end
  claim is_rising(result) and result.first() == span.start and result.last() == span.end

  var cuts: List<Int> = [span.start, span.end]
  for axis in Axis.all {
    invariant cuts.has(span.start) and cuts.has(span.end)
    invariant every cut in cuts { span.start <= cut <= span.end }

    if axis == line.axis { continue }

    // Only the tracks whose offsets lie between those of the span's ends can meet it.
    at_start = axis.offset(line.point_at(span.start))
    at_end = axis.offset(line.point_at(span.end))
    first = count_before(tracks, Line { axis, offset: min(at_start, at_end) })
    last = count_before(tracks, Line { axis, offset: max(at_start, at_end) + 1 })
    for track in tracks[first..last] {
      position = line.crossing(track.line)
      if track.covers(line.point_at(position)) { cuts.push(position) }
    }
  }

  cuts.sort()
  cuts.dedup()
  cuts
}

fn count_before(tracks: [Track], line: Line) -> Size {
  proved require are_sorted(tracks)
  claim result <= tracks.size
  claim every i, track in tracks { (i < result) == is_before(track.line, line) }

  tracks.partition_point(track => sort_key(track.line) < sort_key(line))
}

// Makes a vertex of each point where pieces end.
fn join(sheet: Sheet, pieces: [(Line, Span)]) -> Mesh {
  claim result.sheet == sheet and result.creases.size == pieces.size
  claim every id, crease in result.creases { (crease.line, result.span_of(crease)) == pieces[id] }

  var ends = Set.of(sheet.corners())
  for (line, span) in pieces {
    ends.add(line.point_at(span.start))
    ends.add(line.point_at(span.end))
  }

  var vertices = List<Vertex>(), ids = Map<Point, Size>()
  for id, at in ends.keys().sorted_by(point => (point.y, point.x)) {
    invariant vertices.size == id
    invariant are_ids_of(ids, vertices)

    vertices.push(Vertex { at, creases: [none; 8] })
    ids[at] = id
  }

  var creases = List<Crease>()
  for id, (line, span) in pieces {
    invariant are_ids_of(ids, vertices) and creases.size == id
    invariant every k, crease in creases { joins(crease, vertices, pieces[k]) }

    from = ids.get(line.point_at(span.start)) else panic("every end is a vertex")
    to = ids.get(line.point_at(span.end)) else panic("every end is a vertex")
    vertices[from].creases[line.axis.forward] = id
    vertices[to].creases[turned(line.axis.forward, 4)] = id
    creases.push(Crease { line, from, to, given: span.given })
  }

  Mesh { sheet, vertices, creases }
}
