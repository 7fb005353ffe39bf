// Works out which directions the designer's marks give to the other half of the sheet.
import ./grid { Line, Point }
import ./mesh { Crease, Mesh }
import ./pattern { Direction }

// The stretch of a line from one position to another.
data Stretch { line: Line, start: Int, end: Int }

spec fn Stretch.has(self, point: Point) -> Bool {
  @line.has(point) and @start <= @line.axis.position(point) <= @end
}

fn stretch_of(mesh: Mesh, crease: Crease) -> Stretch {
  claim result.line == crease.line
    and result.start == mesh.span_of(crease).start
    and result.end == mesh.span_of(crease).end

  Stretch {
    line: crease.line,
    start: crease.line.axis.position(mesh.vertices[crease.from].at),
    end: crease.line.axis.position(mesh.vertices[crease.to].at),
  }
}

// Reflects the stretch over the vertical line through the middle of a sheet of this width.
fn Stretch.image(self, width: Int) -> Stretch {
  // The image of x,y is W−x,y.
  claim every point: Point, across: Point {
    if across.x == width - point.x and across.y == point.y { result.has(across) == @has(point) }
  }

  offset = width - @line.offset
  match @line.axis {
    :horizontal => Stretch { line: @line, start: width - @end, end: width - @start }
    :falling => Stretch { ..self, line: Line { axis: :rising, offset } }
    :vertical => Stretch { ..self, line: Line { axis: :vertical, offset } }
    :rising => Stretch { ..self, line: Line { axis: :falling, offset } }
  }
}

// The designer's marks overlap the stretch with this direction, and not with the other.
spec fn is_only_mark(mesh: Mesh, stretch: Stretch, direction: Direction) -> Bool {
  any crease in mesh.creases {
    crease.given == direction and mesh.lies_over(crease, stretch.line, stretch.start, stretch.end)
  }
    and every crease in mesh.creases {
      if mesh.lies_over(crease, stretch.line, stretch.start, stretch.end) {
        crease.given is none or crease.given == direction
      }
    }
}

fn mark_on(mesh: Mesh, stretch: Stretch) -> Direction? {
  claim every direction: Direction {
    (result == direction) == is_only_mark(mesh, stretch, direction)
  }

  creases = mesh.creases_over(stretch.line, stretch.start, stretch.end)
  has_mountain = creases.any(crease => crease.given == :mountain)
  has_valley = creases.any(crease => crease.given == :valley)
  if has_mountain == has_valley { none } else if has_mountain { :mountain } else { :valley }
}

// Returns the direction for each unmarked crease whose image has one.
pub fn directions(mesh: Mesh) -> Map<Size, Direction> {
  claim every id, _ in result { id < mesh.creases.size and mesh.creases[id].given is none }
  claim every id, crease in mesh.creases {
    if crease.given is none and stretch_of(mesh, crease).image(mesh.sheet.width) returns image {
      every direction: Direction {
        (result.get(id) == direction) == is_only_mark(mesh, image, direction)
      }
    }
  }

  var mirrored = Map<Size, Direction>()
  for id, crease in mesh.creases {
    if crease.given is not none { continue }

    image = stretch_of(mesh, crease).image(mesh.sheet.width)
    if mark_on(mesh, image) is some(direction) { mirrored[id] = direction }
  }

  mirrored
}
