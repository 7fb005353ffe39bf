import random
import ./faces
import ./grid { Line }
import ./mesh
import ./pattern
import ./samples

fn faces_of(design: Str) -> Faces { faces.trace(mesh.split(pattern.parse(design))) }

fn landings_of(design: Str) -> List<Text> {
  folded = fold(faces_of(design)) else panic("the routes disagree")
  folded.faces.map(face => face.landed.map(corner => corner.text()).join(" "))
}

expect landings_of("sheet 3 1\nV 1,0 1,1") == ["0,0 1,0 1,1 0,1", "1,0 -1,0 -1,1 1,1"]
expect landings_of("sheet 1 3\nV 0,2 1,2") == ["0,0 1,0 1,2 0,2", "0,2 1,2 1,1 0,1"]
expect landings_of("sheet 2 1\nV 1,0 2,1") == ["0,0 1,0 2,1 0,1", "1,0 1,1 2,1"]
expect landings_of("sheet 2 2\nV 0,2 2,0") == ["0,0 2,0 0,2", "2,0 0,0 0,2"]

test "nothing is placed if two routes disagree" {
  var traced = faces_of("sheet 2 2\n? 1,0 1,2\n? 0,1 2,1")
  expect fold(traced) is not none
  traced.hinges[0].line = Line { axis: :horizontal, offset: 4 }
  expect fold(traced) is none
}

// The model knows nothing of faces. It walks along a row and a column of the sheet, and reflects
// the spot in each crease that it crossed, the last one first.
fn fold_by_walking(lines: [samples.Written], spot: Point, is_row_first: Bool) -> Point {
  // This route keeps off every crease and vertex, as long as the spot is at 3,2 in its square.
  start = Point { x: 3, y: 2 }
  corner = if is_row_first { Point { x: spot.x, y: 2 } } else { Point { x: 3, y: spot.y } }
  var at = spot, folded = spot
  for goal in [corner, start] {
    while at != goal {
      at = Point { x: at.x + (goal.x - at.x).sign(), y: at.y + (goal.y - at.y).sign() }
      for line in lines {
        from = Point { x: 4 * line.from.x, y: 4 * line.from.y }
        if not List.filled_by(8, count => samples.step(from, line.heading, count)).has(at) {
          continue
        }

        (dx, dy) = samples.steps[line.heading]
        along = 2 * ((folded.x - at.x) * dx + (folded.y - at.y) * dy) / (dx * dx + dy * dy)
        folded = Point { x: 2 * at.x + along * dx - folded.x, y: 2 * at.y + along * dy - folded.y }
      }
    }
  }

  folded
}

test "each face lands where walks across the sheet say that it does" (seed: u32) {
  var rng = random.new(seed)
  lines = samples.sound_lines(edit rng, 4, "?")
  folded = fold(faces_of(samples.design_of(4, 4, lines))) else panic("the routes disagree")
  spot = Point { x: 8 * rng.below(4) + 3, y: 8 * rng.below(4) + 2 }
  face =
    folded.faces.first_where(face => samples.holds(face.outline, spot)) else panic("it's on a face")

  shift = face.placement.shift
  in_eighths = Placement { ..face.placement, shift: Point { x: 4 * shift.x, y: 4 * shift.y } }
  for is_row_first in [true, false] {
    landed = fold_by_walking(lines, spot, is_row_first)
    expect in_eighths.apply(spot) == landed and samples.holds(face.landed, landed)
  }
}
