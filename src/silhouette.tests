import random
import ./analysis
import ./report
import ./samples
import ./tiles

fn faces_of(design: Str) -> List<FoldedFace> {
  analysis.analyze(design).folded?.faces else panic("the angles are wrong")
}

test "faces that land on one another are one shape" {
  shape = Silhouette.of(faces_of("sheet 5 1\nV 1,0 1,1\nM 3,0 3,1"))
  expect shape.shapes.size == 2
  expect (shape.origin, shape.width, shape.height) == (Point { x: -2, y: 0 }, 4, 2)
}

test "a strip that's folded around a corner is drawn with its marks" {
  shape = Silhouette.of(faces_of("sheet 19 4\nV 12,0 16,4"))
  expect shape.draw([Point { x: 0, y: 0 }, Point { x: 32, y: 14 }]).lines() == [
    "  X████████████████████████▄",
    "  ███████████████████████████▄",
    "  █████████████████████████████▄",
    "  ███████████████████████████████▄",
    "                          ████████",
    "                          ████████",
    "                          ███████X",
  ]
}

test "a mark on an edge is drawn on the paper, and not beside it" {
  shape = Silhouette.of(faces_of("sheet 19 4\nV 12,0 16,4"))
  expect shape.draw([Point { x: 2, y: 8 }]).lines()[3].starts_with("  ██X█")
}

test "every corner of every face can be marked, at any scale" (seed: u32, scale: u16) {
  var rng = random.new(seed)
  factor = Int(scale) + 1
  lines = samples.sound_lines(edit rng, 4, "?").map(line => {
    from = Point { x: line.from.x * factor, y: line.from.y * factor }
    samples.Written { ..line, from, length: line.length * factor }
  })

  faces = faces_of(samples.design_of(4 * factor, 4 * factor, lines))
  expect Silhouette.of(faces).draw(faces.flat_map(face => face.landed)).contains("X")
}

test "a very thin strip doesn't vanish" {
  expect Silhouette.of(faces_of("sheet 1000000000 1")).draw([]) == "  {"▀".repeat(32)}\n"
}

test "the shapes cover just what the faces do" (seed: u32) {
  var rng = random.new(seed)
  faces = faces_of(samples.design_of(4, 4, samples.sound_lines(edit rng, 4, "?")))
  shape = Silhouette.of(faces)
  for near in samples.spots(7) {
    spot = Point { x: near.x - 24, y: near.y - 24 }
    expect shape.shapes.any(outline => samples.holds(outline, spot))
      == faces.any(face => samples.holds(face.landed, spot))
  }
}

// The model of the drawing. It blows up the folded tiles, and looks at four spots in each unit
// square, which is enough because every tile's sides follow the units' sides and diagonals.
data Canvas { origin: Point, zoom: Int, pixel: Int, filled: Set<Point> = Set() }

fn Canvas.of(model: tiles.Folding, factor: Int) -> Canvas {
  (low, high) = model.bounds()
  side = factor * max(high.x - low.x, high.y - low.y)
  var zoom = 1, pixel = 1
  while (zoom + 1) * side <= 32 { zoom += 1 }
  while side > 32 * pixel { pixel += 1 }

  var canvas = Canvas { origin: low, zoom: zoom * factor, pixel }
  for tile in Set.of(model.landings.values()) {
    corners = tile.corners().map(corner => canvas.units(corner))
    middle = corners[0]
    for x in middle.x - canvas.zoom..middle.x + canvas.zoom {
      for y in middle.y - canvas.zoom..middle.y + canvas.zoom {
        center = Point { x: 4 * x + 2, y: 4 * y + 2 }
        if [0, 2, 4, 6].any(heading => samples.holds(corners, samples.step(center, heading))) {
          canvas.filled.add(Point { x: x / pixel, y: y / pixel })
        }
      }
    }
  }

  canvas
}

fn Canvas.units(self, point: Point) -> Point {
  samples.scaled(Point { x: point.x - @origin.x, y: point.y - @origin.y }, @zoom)
}

fn Canvas.lines(self) -> List<Text> {
  bottom = @filled.map(pixel => pixel.y).max() else panic("there's paper")
  List.filled_by(bottom / 2 + 1, row => {
    var line = "  "
    for x in 0..32 {
      halves = [0, 1].map(half => Int(@filled.has(Point { x, y: 2 * row + half })))
      line.add([" ", "▀", "▄", "█"][halves[0] + 2 * halves[1]])
    }

    copy line.trim_end()
  })
}

// Returns the row and the column of each character that shows paper at this point.
fn Canvas.cells_at(self, point: Point) -> List<(Int, Int)> {
  at = @units(point)
  @filled
    .filter(
      each => each.x * @pixel <= at.x <= (each.x + 1) * @pixel
        and each.y * @pixel <= at.y <= (each.y + 1) * @pixel
    )
    .map(each => (each.y / 2, each.x + 2))
}

// Returns how many points were marked.
fn compare_with_model(drawn: samples.Drawn, factor: Int) -> Int {
  model = tiles.fold(drawn) else panic("the angles are sound")
  canvas = Canvas.of(model, factor)
  found = analysis.analyze(drawn.text(factor))
  [heading, drawing, _] = report.check(found).split_text("\n\n").map(part => copy part)
    else panic("a report has three parts")
  (low, high) = model.bounds()
  (width, height) = (factor * (high.x - low.x), factor * (high.y - low.y))
  expect heading.ends_with("Folded    {grid.in_squares(width)} by {grid.in_squares(height)}")

  // Apart from the marks, the drawing is just the model's.
  plain = canvas.lines().map(line => line.char_list())
  var shown = drawing.lines().map(line => line.char_list()), marks = List<(Int, Int)>()
  for row, edit line in shown {
    for column, edit glyph in line {
      if glyph != 'X' { continue }
      marks.push((row, column))
      glyph = plain[row][column]
    }
  }

  expect shown == plain

  // Each troublesome point has a mark on the paper where it lands, and there are no others.
  landings = Set.of(found.troubles.flat_map(trouble => trouble.vertices()).map(vertex => {
    at = found.mesh.vertices[vertex].at
    model.landing_of(Point { x: at.x / factor, y: at.y / factor })
  }))

  for landing in landings { expect canvas.cells_at(landing).any(cell => marks.has(cell)) }
  for mark in marks {
    expect landings.any(landing => canvas.cells_at(landing).has(mark))
  }

  expect marks.size <= landings.size
  landings.size
}

// From 1 to 12 times the size, a drawing goes from being blown up to having pixels of several
// units.
test "the drawing and its marks are where the model puts them" (seed: u32) {
  var rng = random.new(seed)
  drawn = samples.sound_design(edit rng)
  _ = compare_with_model(drawn, 1 + rng.below(12))
}

test "the drawing matches the model at each scale, and marks are common enough to show it" {
  var rng = random.new(1), marked = 0
  for round in 0..48 {
    if compare_with_model(samples.sound_design(edit rng), 1 + round % 24) > 0 { marked += 1 }
  }

  expect marked >= 16
}
