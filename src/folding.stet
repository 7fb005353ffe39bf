// Reflects each face into its folded position.
import ./faces { Faces, Hinge }
import ./grid { Point }
import ./placement { Placement, Spot, is_folded_over, mirrored, spot_of, unmoved }

// `landed` has the position of each corner in `outline`, once the sheet is folded.
pub data FoldedFace { outline: List<Point>, placement: Placement, landed: List<Point> }

pub type Folded { pub readonly faces: List<FoldedFace>, pub readonly hinges: List<Hinge> }
  // The faces on the two sides of every crease are folded over it.
  claim every hinge in @hinges {
    hinge.left < @faces.size
      and hinge.right < @faces.size
      and is_joined(@faces[hinge.left].placement, hinge, @faces[hinge.right].placement)
  }
  // The first face is held still.
  claim @faces.size > 0 and @faces[0].placement == unmoved
  // A face's corners land where its placement puts them.
  claim every face in @faces {
    face.landed.size == face.outline.size and every i in 0..face.outline.size {
      spot_of(face.landed[i]) == face.placement.moves(spot_of(face.outline[i]))
    }
  }

spec fn is_joined(left: Placement, hinge: Hinge, right: Placement) -> Bool {
  is_folded_over(left, hinge.line, right) and is_folded_over(right, hinge.line, left)
}

// Whether crossing these creases in turn, each in either direction, leads from one face to another.
spec fn is_route(route: [Hinge], from: Int, to: Int) -> Bool {
  last = route.last() else return from == to
  before = route[..route.size - 1]
  (to == last.right and is_route(before, from, last.left))
    or (to == last.left and is_route(before, from, last.right))
}

// Reflects a spot of the route's last face in each crease on the way back to its first.
spec fn folded_along(route: [Hinge], spot: Spot) -> Spot {
  last = route.last() else return spot
  folded_along(route[..route.size - 1], mirrored(last.line, spot))
}

// Whichever route is taken to a face, folding along it puts the face where it's said to land.
pub proof fn every_route_agrees(folded: Folded, route: [Hinge], from: Size, to: Size, spot: Spot) {
  require from < folded.faces.size, to < folded.faces.size
  require is_route(route, from, to), every hinge in route { folded.hinges.has(hinge) }
  claim folded.faces[to].placement.moves(spot)
    == folded.faces[from].placement.moves(folded_along(route, spot))

  if route.last() is some(last) {
    previous = if to == last.right { last.left } else { last.right }
    every_route_agrees(folded, route[..route.size - 1], from, previous, mirrored(last.line, spot))
  }
}

// Takes a point on this crease of the mesh.
pub fn Folded.landing_of(self, crease: Size, point: Point) -> Point {
  @faces[@hinges[crease].left].placement.apply(point)
}

// Returns none if two routes across the sheet would put a face in different positions.
pub fn fold(faces: Faces) -> Folded? {
  claim if result is some(folded) {
    folded.hinges == faces.hinges
      and folded.faces.size == faces.outlines.size
      and every i in 0..faces.outlines.size { folded.faces[i].outline == faces.outlines[i] }
  }

  placements = try place(faces.outlines.size, faces.hinges)
  folded = List.filled_by(faces.outlines.size, face => {
    (outline, placement) = (faces.outlines[face], placements[face])
    FoldedFace { outline, placement, landed: outline.map(corner => placement.apply(corner)) }
  })

  Folded { faces: folded, hinges: faces.hinges }
}

fn place(face_count: Size, hinges: [Hinge]) -> List<Placement>? {
  claim if result is some(placed) {
    every hinge in hinges {
      hinge.left < placed.size
        and hinge.right < placed.size
        and is_joined(placed[hinge.left], hinge, placed[hinge.right])
    }
  }

  claim if result is some(placed) { placed.size == face_count > 0 and placed[0] == unmoved }

  placements = spread(face_count, hinges)
  for hinge in hinges {
    if placements[hinge.right] != placements[hinge.left].across(hinge.line) { return none }
  }

  placements
}

// Holds the first face still, and places each other one by the first route that reaches it.
fn spread(face_count: Size, hinges: [Hinge]) -> List<Placement> {
  claim result.size == face_count > 0 and result[0] == unmoved

  var hinges_of = List.filled(face_count, List<Size>())
  for id, hinge in hinges {
    hinges_of[hinge.left].push(id)
    hinges_of[hinge.right].push(id)
  }

  var placements: List<Placement?> = List.filled(face_count, none)
  var waiting: List<(Size, Placement)> = [(0, unmoved)]
  placements[0] = unmoved
  while waiting.pop() is some((face, placement)) {
    invariant placements[0] == unmoved

    for id in hinges_of[face] {
      hinge = hinges[id]
      neighbor = if hinge.left == face { hinge.right } else { hinge.left }
      if placements[neighbor] is not none { continue }

      reflected = placement.across(hinge.line)
      placements[neighbor] = reflected
      waiting.push((neighbor, reflected))
    }
  }

  placements.map(found => found else panic("the sheet is all in one piece"))
}
