import random
import ./grid { Point }
import ./mesh
import ./pattern
import ./samples { spelled, step }

fn mirrored_in(design: Str) -> List<Text> {
  split = mesh.split(pattern.parse(design))
  directions(split).map((id, direction) => spelled(split, id, direction))
}

test "marks are mirrored both ways, on a sheet of odd width" {
  expect mirrored_in("sheet 5 2\nM 4,0 5,1\n? 0,1 1,0\nV 0,1 1,2\n? 4,2 5,1\n? 2,0 2,2")
    == ["M 1,0 0,1", "V 5,1 4,2"]
}

test "a mark may overlap just a part of the image, but touching it doesn't count" {
  expect mirrored_in("sheet 4 3\nM 1,1 1,2\n? 3,0 3,3") == ["M 3,0 3,3"]
  expect mirrored_in("sheet 4 3\nM 1,0 1,1\nM 1,2 1,3\nM 0,1 2,3\n? 3,1 3,2") == []
}

test "a piece takes neither direction if its image has both" {
  expect mirrored_in("sheet 4 2\nM 1,0 1,1\nV 1,1 1,2\n? 3,0 3,2") == []
  expect mirrored_in("sheet 4 2\nM 1,0 1,1\nV 1,1 1,2\n? 3,0 3,2\n? 3,1 4,1")
    == ["M 3,0 3,1", "V 3,1 3,2"]
}

test "a piece may cross the mirror, and a marked one keeps its own direction" {
  expect mirrored_in("sheet 4 2\nV 0,1 1,1\n? 1,1 4,1") == ["V 1,1 4,1"]
  expect mirrored_in("sheet 4 2\nM 1,0 1,2\nV 3,0 3,2\n? 2,0 2,2") == []
}

// The model walks each piece half a square at a time, and reads the marks on each step's image.
test "each piece takes the direction that the model finds on its image" {
  var rng = random.new(6), taken = 0, torn = 0
  for _ in 0..3000 {
    (side, count) = (2 + rng.below(3), rng.below(16))
    lines = samples.scribble(edit rng, side, count)
    split = mesh.split(pattern.parse(samples.design_of(side, side + 1, lines))) catch _ { continue }
    marks = samples.marks_by_step(lines)
    var expected = Map<Size, Direction>()
    for id, crease in split.creases {
      if crease.given is not none { continue }

      var here = split.vertices[crease.from].at, found = Set<Text>()
      while here != split.vertices[crease.to].at {
        next = step(here, crease.line.axis.forward)
        [from, to] = [here, next].map(at => Point { x: 2 * side - at.x, y: at.y }) else panic("two")
        if marks.get((from, samples.heading_between(from, to))) is some(written) {
          found.add_all(written)
        }

        here = next
      }

      match (found.has("M"), found.has("V")) {
        (true, false) => expected[id] = :mountain
        (false, true) => expected[id] = :valley
        (true, true) => torn += 1
        (false, false) => {}
      }
    }

    expect directions(split) == expected
    taken += expected.size
  }

  expect taken > 500 and torn > 0
}
