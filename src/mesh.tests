import random
import ./pattern
import ./samples { marks_by_step, spelled, step }

fn pieces_of(text: Str) -> List<Text> {
  mesh = split(pattern.parse(text))
  List.filled_by(mesh.creases.size, id => spelled(mesh, id, mesh.creases[id].given))
}

test "diagonals are split where they cross in the middle of a square" {
  expect pieces_of("sheet 1 1\nM 0,0 1,1\n? 0,1 1,0")
    == ["M 0,0 0.5,0.5", "M 0.5,0.5 1,1", "? 1,0 0.5,0.5", "? 0.5,0.5 0,1"]
}

test "a crease is split where another ends on it, but not where one stops short" {
  expect pieces_of("sheet 3 3\nM 0,2 3,2\nV 1,0 1,2\nV 2,0 2,1")
    == ["M 0,2 1,2", "M 1,2 3,2", "V 1,0 1,2", "V 2,0 2,1"]
}

test "a mark holds over an unmarked crease" {
  expect pieces_of("sheet 3 2\n? 0,1 3,1\nV 1,1 2,1") == ["? 0,1 1,1", "V 1,1 2,1", "? 2,1 3,1"]
}

test "opposite marks may touch, but not overlap" {
  expect pieces_of("sheet 3 2\nM 0,1 1,1\nV 1,1 3,1") == ["M 0,1 1,1", "V 1,1 3,1"]
  expect pieces_of("sheet 3 2\nV 1,1 3,1\nM 0,1 2,1") fails Contradiction {
    mountain_line: 3,
    valley_line: 2,
  }
}

test "the mesh has just the steps that were written, with their marks" (seed: u32) {
  var rng = random.new(seed)
  count = rng.below(12)
  lines = samples.scribble(edit rng, 4, count)
  design = pattern.parse(samples.design_of(4, 4, lines))
  marks = marks_by_step(lines)
  if marks.any((_, found) => found.has("M") and found.has("V")) {
    expect split(design) fails Contradiction { .. }
    return
  }

  mesh = split(design)
  var walked = 0
  for id, vertex in mesh.vertices {
    for heading in 0..8 {
      expect (vertex.creases[heading] is not none) == marks.has((vertex.at, heading))
      crease = mesh.creases[vertex.creases[heading] else continue]
      var here = vertex.at
      while here != mesh.vertices[crease.other_end(id)].at {
        found = marks.get((here, heading)) else panic("the mesh has a step that wasn't written")
        expected = if found.has("M") { "M" } else if found.has("V") { "V" } else { "?" }
        expect (crease.given?.letter else "?") == expected

        // Nothing meets a crease between its ends.
        expect here == vertex.at or marks.count((key, _) => key.0 == here) == 2
        here = step(here, heading)
        walked += 1
      }
    }
  }

  expect walked == marks.size
}

test "a straight crease is split where a line of the file ends along it" {
  expect pieces_of("sheet 4 4\nM 2,0 2,3\nM 2,1 2,4") == ["M 2,0 2,1", "M 2,1 2,3", "M 2,3 2,4"]
}
