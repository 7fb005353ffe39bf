import random
import ./analysis
import ./samples

fn faces_of(design: Str) -> List<FoldedFace> {
  analysis.analyze(design).folded?.faces else panic("the angles are wrong")
}

test "faces that land on one another are one shape" {
  shape = Silhouette.of(faces_of("sheet 5 1\nV 1,0 1,1\nM 3,0 3,1"))
  expect shape.shapes.size == 2
  expect (shape.origin, shape.width, shape.height) == (Point { x: -2, y: 0 }, 4, 2)
}

test "a strip that's folded around a corner is drawn with its marks" {
  shape = Silhouette.of(faces_of("sheet 19 4\nV 12,0 16,4"))
  expect shape.draw([Point { x: 0, y: 0 }, Point { x: 32, y: 14 }]).lines() == [
    "  X████████████████████████▄",
    "  ███████████████████████████▄",
    "  █████████████████████████████▄",
    "  ███████████████████████████████▄",
    "                          ████████",
    "                          ████████",
    "                          ███████X",
  ]
}

test "a mark on an edge is drawn on the paper, and not beside it" {
  shape = Silhouette.of(faces_of("sheet 19 4\nV 12,0 16,4"))
  expect shape.draw([Point { x: 2, y: 8 }]).lines()[3].starts_with("  ██X█")
}

test "every corner of every face can be marked, at any scale" (seed: u32, scale: u16) {
  var rng = random.new(seed)
  factor = Int(scale) + 1
  lines = samples.sound_lines(edit rng, 4, "?").map(line => {
    from = Point { x: line.from.x * factor, y: line.from.y * factor }
    samples.Written { ..line, from, length: line.length * factor }
  })

  faces = faces_of(samples.design_of(4 * factor, 4 * factor, lines))
  expect Silhouette.of(faces).draw(faces.flat_map(face => face.landed)).contains("X")
}

test "a very thin strip doesn't vanish" {
  expect Silhouette.of(faces_of("sheet 1000000000 1")).draw([]) == "  {"▀".repeat(32)}\n"
}

test "the shapes cover just what the faces do" (seed: u32) {
  var rng = random.new(seed)
  faces = faces_of(samples.design_of(4, 4, samples.sound_lines(edit rng, 4, "?")))
  shape = Silhouette.of(faces)
  for near in samples.spots(7) {
    spot = Point { x: near.x - 24, y: near.y - 24 }
    expect shape.shapes.any(outline => samples.holds(outline, spot))
      == faces.any(face => samples.holds(face.landed, spot))
  }
}
