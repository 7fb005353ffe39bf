// The terms and lemmas for proving that each crease lies on the outlines of its faces.
part of faces

// `to` is `from`, or is reached from there by this heading.
spec fn is_ahead(from: Point, heading: Heading, to: Point) -> Bool {
  (dx, dy) = (to.x - from.x, to.y - from.y)
  match heading {
    0 => dx >= 0 and dy == 0
    1 => dx >= 0 and dy == dx
    2 => dy >= 0 and dx == 0
    3 => dy >= 0 and dx == -dy
    4 => dx <= 0 and dy == 0
    5 => dx <= 0 and dy == dx
    6 => dy <= 0 and dx == 0
    else => dy <= 0 and dx == -dy
  }
}

spec fn crease_at(mesh: Mesh, vertex: Int, heading: Heading) -> Crease? {
  mesh.creases.get(try (try mesh.vertices.get(vertex)).creases[heading])
}

spec fn face_at(face_on_right: [[Size?; 8]], vertex: Int, heading: Heading) -> Size? {
  (try face_on_right.get(vertex))[heading]
}

// Each crease that has been walked lies on the outline of the face that was noted for it.
spec fn are_outlined(mesh: Mesh, face_on_right: [[Size?; 8]], outlines: [List<Point>]) -> Bool {
  every vertex in 0..mesh.vertices.size {
    every heading in 0..8 {
      if face_at(face_on_right, vertex, heading) is some(face)
          and crease_at(mesh, vertex, heading) is some(crease) {
        face < outlines.size and lies_on(mesh, crease, outlines[face])
      }
    }
  }
}

spec fn is_on_path(mesh: Mesh, crease: Crease, corners: [Point]) -> Bool {
  any i in 1..corners.size { is_on_side(mesh, crease, corners[i - 1], corners[i]) }
}

// A side that grows at its end keeps its creases, and gains the one that it grows along.
proof fn side_grows(mesh: Mesh, corner: Point, from: Size, heading: Heading, to: Size) {
  require from < mesh.vertices.size, to < mesh.vertices.size
  require is_ahead(corner, heading, mesh.vertices[from].at),
    is_ahead(mesh.vertices[from].at, heading, mesh.vertices[to].at)
  claim is_ahead(corner, heading, mesh.vertices[to].at)
  claim every crease in mesh.creases {
    if is_on_side(mesh, crease, corner, mesh.vertices[from].at) {
      is_on_side(mesh, crease, corner, mesh.vertices[to].at)
    }
  }

  claim if crease_at(mesh, from, heading) is some(crease) and crease.other_end(from) == to {
    is_on_side(mesh, crease, corner, mesh.vertices[to].at)
  }
}
