// Works out which directions the designer's marks give to the other half of the sheet.
import ./grid { Line }
import ./mesh { Crease, Mesh }
import ./pattern { Direction }

// The stretch of a line from one position to another.
data Stretch { line: Line, start: Int, end: Int }

fn stretch_of(mesh: Mesh, crease: Crease) -> Stretch {
  Stretch {
    line: crease.line,
    start: crease.line.axis.position(mesh.vertices[crease.from].at),
    end: crease.line.axis.position(mesh.vertices[crease.to].at),
  }
}

// Reflects the stretch over the vertical line through the middle of a sheet of this width.
fn Stretch.image(self, width: Int) -> Stretch {
  offset = width - @line.offset
  match @line.axis {
    :horizontal => Stretch { line: @line, start: width - @end, end: width - @start }
    :falling => Stretch { ..self, line: Line { axis: :rising, offset } }
    :vertical => Stretch { ..self, line: Line { axis: :vertical, offset } }
    :rising => Stretch { ..self, line: Line { axis: :falling, offset } }
  }
}

// Returns the direction that's marked on the stretch, unless both or neither are.
fn mark_on(mesh: Mesh, stretch: Stretch) -> Direction? {
  creases = mesh.creases_over(stretch.line, stretch.start, stretch.end)
  has_mountain = creases.any(crease => crease.given == :mountain)
  has_valley = creases.any(crease => crease.given == :valley)
  if has_mountain == has_valley { none } else if has_mountain { :mountain } else { :valley }
}

// Returns the direction for each unmarked crease whose image has one.
pub fn directions(mesh: Mesh) -> Map<Size, Direction> {
  var mirrored = Map<Size, Direction>()
  for id, crease in mesh.creases {
    if crease.given is not none { continue }

    image = stretch_of(mesh, crease).image(mesh.sheet.width)
    if mark_on(mesh, image) is some(direction) { mirrored[id] = direction }
  }

  mirrored
}
