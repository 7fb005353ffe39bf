// The shape of the folded paper, and a drawing of it in text.
import ./folding { FoldedFace }
import ./grid { Point }
import ./shape { Shape }

// The most pixels along a side of the drawing. A character is one pixel wide and two high.
const max_pixels = 32

// The paper is the union of `shapes`, which lie within a box at `origin`.
pub data Silhouette { shapes: List<List<Point>>, origin: Point, width: Int, height: Int }

// Faces that land exactly on one another, as most do, become one shape.
pub fn Silhouette.of(faces: [FoldedFace]) -> Silhouette {
  var seen = Set<Shape>(), shapes = List<List<Point>>()
  for face in faces {
    if seen.add(Shape.around(face.landed)) { shapes.push(face.landed) }
  }

  Shape { xs, ys, .. } = Shape.around(shapes.flat_map(shape => shape))
  origin = Point { x: xs.low, y: ys.low }
  Silhouette { shapes, origin, width: xs.high - xs.low, height: ys.high - ys.low }
}

// Lengths are multiplied by `zoom`, and a pixel is then `pixel` long. One of the two is 1, so that
// pixels line up with the grid.
data Scale { zoom: Int, pixel: Int }

fn Silhouette.zoomed(self, point: Point, scale: Scale) -> Point {
  Point { x: (point.x - @origin.x) * scale.zoom, y: (point.y - @origin.y) * scale.zoom }
}

// Draws the silhouette in block characters, with an X at each of the marks.
pub fn Silhouette.draw(self, marks: [Point]) -> Text {
  side = max(@width, @height)
  scale = Scale { zoom: max(max_pixels / side, 1), pixel: side.ceil_div(max_pixels) }
  columns = (@width * scale.zoom).ceil_div(scale.pixel)
  rows = (@height * scale.zoom).ceil_div(scale.pixel)

  var filled = Set<Point>()
  for shape in @shapes {
    fill(edit filled, Shape.around(shape.map(corner => @zoomed(corner, scale))), scale.pixel)
  }

  marked = Set.of(marks.map(mark => {
    pixel = pixel_at(filled, @zoomed(mark, scale), scale.pixel)
    (pixel.x, pixel.y / 2)
  }))

  var text = ""
  for y in 0..rows by 2 {
    var line = "  "
    for x in 0..columns {
      glyph = block(filled.has(Point { x, y }), filled.has(Point { x, y: y + 1 }))
      line.add(if marked.has((x, y / 2)) { "X" } else { glyph })
    }

    text.add("{line.trim_end()}\n")
  }

  text
}

// Fills every pixel that the shape covers any part of, so that a thin flap never vanishes.
fn fill(edit filled: Set<Point>, shape: Shape, pixel: Int) {
  Shape { xs, ys, .. } = shape
  for y in ys.low / pixel..ys.high.ceil_div(pixel) {
    for x in xs.low / pixel..xs.high.ceil_div(pixel) {
      if filled.has(Point { x, y }) { continue }

      square = [(0, 0), (1, 0), (1, 1), (0, 1)].map(((dx, dy)) => Point {
        x: (x + dx) * pixel,
        y: (y + dy) * pixel,
      })

      if shape.overlaps(Shape.around(square)) { filled.add(Point { x, y }) }
    }
  }
}

// A point on the silhouette's edge can touch empty pixels too, and this returns one that's filled.
fn pixel_at(filled: Set<Point>, at: Point, pixel: Int) -> Point {
  touching = [(0, 0), (1, 0), (0, 1), (1, 1)].map(((dx, dy)) => Point {
    x: (at.x - dx).floor_div(pixel),
    y: (at.y - dy).floor_div(pixel),
  })

  touching.first_where(each => filled.has(each)) else panic("every mark is on the paper")
}

table block(has_top: Bool, has_bottom: Bool) -> Str {
  true  | true  => "█"
  true  | false => "▀"
  false | true  => "▄"
  false | false => " "
}
