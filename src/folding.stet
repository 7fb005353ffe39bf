// Reflects each face into its folded position.
import ./faces { Faces, Hinge }
import ./grid { Point }
import ./placement { Placement, unmoved }

// `landed` has the position of each corner in `outline`, once the sheet is folded.
pub data FoldedFace { outline: List<Point>, placement: Placement, landed: List<Point> }

pub data Folded { faces: List<FoldedFace>, hinges: List<Hinge> }

// Takes a point on this crease of the mesh.
pub fn Folded.landing_of(self, crease: Size, point: Point) -> Point {
  @faces[@hinges[crease].left].placement.apply(point)
}

// Returns none if two routes across the sheet would put a face in different positions.
pub fn fold(faces: Faces) -> Folded? {
  placements = try place(faces.outlines.size, faces.hinges)
  folded = List.filled_by(faces.outlines.size, face => {
    (outline, placement) = (faces.outlines[face], placements[face])
    FoldedFace { outline, placement, landed: outline.map(corner => placement.apply(corner)) }
  })

  Folded { faces: folded, hinges: faces.hinges }
}

fn place(face_count: Size, hinges: [Hinge]) -> List<Placement>? {
  placements = spread(face_count, hinges)
  for hinge in hinges {
    if placements[hinge.right] != placements[hinge.left].across(hinge.line) { return none }
  }

  placements
}

// Holds the first face still, and places each other one by the first route that reaches it.
fn spread(face_count: Size, hinges: [Hinge]) -> List<Placement> {
  var hinges_of = List.filled(face_count, List<Size>())
  for id, hinge in hinges {
    hinges_of[hinge.left].push(id)
    hinges_of[hinge.right].push(id)
  }

  var placements: List<Placement?> = List.filled(face_count, none)
  var waiting: List<(Size, Placement)> = [(0, unmoved)]
  placements[0] = unmoved
  while waiting.pop() is some((face, placement)) {
    for id in hinges_of[face] {
      hinge = hinges[id]
      neighbor = if hinge.left == face { hinge.right } else { hinge.left }
      if placements[neighbor] is not none { continue }

      reflected = placement.across(hinge.line)
      placements[neighbor] = reflected
      waiting.push((neighbor, reflected))
    }
  }

  placements.map(found => found else panic("the sheet is all in one piece"))
}
