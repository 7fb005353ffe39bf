// The terms and lemmas for proving that splitting keeps what the designer wrote.
part of mesh

spec fn is_before(a: Line, b: Line) -> Bool {
  Int(a.axis) < Int(b.axis) or (a.axis == b.axis and a.offset < b.offset)
}

spec fn is_rising(positions: [Int]) -> Bool {
  every j in 0..positions.size {
    every i in 0..j { positions[i] < positions[j] }
  }
}

spec fn strokes_are_sorted(strokes: [Stroke]) -> Bool {
  every j in 0..strokes.size {
    every i in 0..j {
      is_before(strokes[i].line, strokes[j].line)
        or (strokes[i].line == strokes[j].line and strokes[i].start <= strokes[j].start)
    }
  }
}

spec fn is_one_sorted_line(strokes: [Stroke]) -> Bool {
  strokes.size > 0 and every j in 0..strokes.size {
    strokes[j].line == strokes[0].line and every i in 0..j { strokes[i].start <= strokes[j].start }
  }
}

spec fn is_whole_line(run: [Stroke], strokes: [Stroke]) -> Bool {
  run.size > 0
    and every stroke in run { strokes.has(stroke) }
    and every stroke in strokes { stroke.line != run[0].line or run.has(stroke) }
}

spec fn runs_of(strokes: [Stroke]) -> List<List<Stroke>> {
  strokes.chunks_by(stroke => stroke.line)
}

// Once the strokes are sorted, each run of them is all that there is on one line.
proof fn runs_are_lines(strokes: [Stroke]) {
  require strokes_are_sorted(strokes)
  decreases strokes.size
  claim every run in runs_of(strokes) { is_one_sorted_line(run) and is_whole_line(run, strokes) }
  claim every stroke in strokes {
    any run in runs_of(strokes) { run.has(stroke) }
  }

  claim every j in 0..runs_of(strokes).size {
    every i in 0..j {
      is_before(runs_of(strokes)[i][0].line, runs_of(strokes)[j][0].line)
    }
  }

  if strokes.size > 0 {
    end = runs_of(strokes)[0].size
    prove runs_of(strokes) == [strokes[..end]] + runs_of(strokes[end..])
    prove every i in 0..end { strokes[i].line == strokes[0].line }
    prove end == strokes.size or strokes[end].line != strokes[0].line
    prove every i in end..strokes.size { is_before(strokes[0].line, strokes[i].line) }
    runs_are_lines(strokes[end..])
  }
}

proof fn other_lines_are_ignored(spans: [Span], run: [Stroke], strokes: [Stroke]) {
  require is_whole_line(run, strokes), every span in spans { span.is_as_written(run[0].line, run) }
  claim every span in spans { span.is_as_written(run[0].line, strokes) }
}

// Each entry is one of the strokes that have begun, and none of its kind that's still going at
// `position` ends later.
spec fn has_longest(covering: Map<Direction?, Stroke>, begun: [Stroke], position: Int) -> Bool {
  every kind: Direction? {
    if covering.get(kind) is some(longest) { longest.direction == kind and begun.has(longest) }
  }
    and every stroke in begun {
      if stroke.end > position {
        covering.get(stroke.direction) is some(longest) and longest.end >= stroke.end
      }
    }
}

spec fn has_step(spans: [Span], step: Int) -> Bool {
  any span in spans { span.has_step(step) }
}

spec fn are_in_order(spans: [Span]) -> Bool {
  every j in 0..spans.size {
    every i in 0..j { spans[i].end <= spans[j].start }
  }
}

spec fn Track.has_step(self, line: Line, step: Int) -> Bool {
  @line == line and has_step(@spans, step)
}

spec fn are_sorted(tracks: [Track]) -> Bool {
  every j in 0..tracks.size {
    every i in 0..j { is_before(tracks[i].line, tracks[j].line) }
  }
}

spec fn is_part_of(piece: (Line, Span), track: Track) -> Bool {
  piece.0 == track.line and piece.1.start < piece.1.end and any span in track.spans {
    span.start <= piece.1.start and piece.1.end <= span.end and span.given == piece.1.given
  }
}

spec fn pieces_have_step(pieces: [(Line, Span)], line: Line, step: Int) -> Bool {
  any piece in pieces { piece.0 == line and piece.1.has_step(step) }
}

spec fn pieces_cover(pieces: [(Line, Span)], line: Line, spans: [Span]) -> Bool {
  every span in spans {
    every step in span.start..span.end { pieces_have_step(pieces, line, step) }
  }
}

spec fn ends_by(piece: (Line, Span), line: Line, position: Int) -> Bool {
  is_before(piece.0, line) or (piece.0 == line and piece.1.end <= position)
}

spec fn pieces_are_in_order(pieces: [(Line, Span)]) -> Bool {
  every j in 0..pieces.size {
    every i in 0..j { ends_by(pieces[i], pieces[j].0, pieces[j].1.start) }
  }
}

spec fn creases_are_in_order(vertices: [Vertex], creases: [Crease]) -> Bool {
  every j in 0..creases.size {
    every i in 0..j { is_ahead_of(creases[i], creases[j], vertices) }
  }
}

spec fn is_ahead_of(a: Crease, b: Crease, vertices: [Vertex]) -> Bool {
  end = vertices.get(a.to) else return false
  start = vertices.get(b.from) else return false
  is_before(a.line, b.line)
    or (a.line == b.line and a.line.axis.position(end.at) <= b.line.axis.position(start.at))
}

spec fn are_ids_of(ids: Map<Point, Size>, vertices: [Vertex]) -> Bool {
  every at, id in ids { id < vertices.size and vertices[id].at == at }
}

spec fn is_at(vertices: [Vertex], id: Size, line: Line, position: Int) -> Bool {
  id < vertices.size
    and line.has(vertices[id].at)
    and line.axis.position(vertices[id].at) == position
}

spec fn joins(crease: Crease, vertices: [Vertex], piece: (Line, Span)) -> Bool {
  crease.line == piece.0
    and crease.given == piece.1.given
    and is_at(vertices, crease.from, piece.0, piece.1.start)
    and is_at(vertices, crease.to, piece.0, piece.1.end)
}

spec fn Track.is_tidy(self) -> Bool {
  are_in_order(@spans) and every span in @spans { span.start < span.end }
}

spec fn Track.reaches(self, point: Point) -> Bool {
  any span in @spans { span.reaches(@line, point) }
}

// There's a cut wherever the track meets the span from another axis.
spec fn has_crossings(cuts: [Int], line: Line, span: Span, track: Track) -> Bool {
  track.line.axis == line.axis or every point: Point {
    if span.reaches(line, point) and track.reaches(point) { cuts.has(line.axis.position(point)) }
  }
}

spec fn is_uncrossed(piece: (Line, Span), tracks: [Track]) -> Bool {
  every track in tracks {
    track.line.axis == piece.0.axis or every point: Point {
      not (piece.1.passes_through(piece.0, point) and track.reaches(point))
    }
  }
}

proof fn pieces_only_meet_at_ends(pieces: [(Line, Span)], tracks: [Track]) {
  require pieces_are_in_order(pieces)
  require every piece in pieces {
    is_uncrossed(piece, tracks) and any track in tracks { is_part_of(piece, track) }
  }

  claim every i, a in pieces {
    every j, b in pieces {
      every point: Point {
        if a.1.passes_through(a.0, point) and b.1.reaches(b.0, point) { i == j }
      }
    }
  }
}
