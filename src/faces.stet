// Finds the faces that the creases cut the sheet into.
part proofs/faces

import ./grid { Heading, Line, Point, turned }
import ./meetings
import ./mesh { Crease, Mesh }
import ./pattern { Sheet }

// A crease, with the face on each side of it.
pub data Hinge { line: Line, left: Size, right: Size }

// An outline has a face's corners, clockwise from its top left. The faces are in the reading order
// of those first corners, and there's a hinge for each of the mesh's creases.
pub data Faces { outlines: List<List<Point>>, hinges: List<Hinge> }

// The whole crease lies between these two corners.
spec fn is_on_side(mesh: Mesh, crease: Crease, a: Point, b: Point) -> Bool {
  (line, span) = (crease.line, mesh.span_of(crease))
  (from, to) = (line.axis.position(a), line.axis.position(b))
  line.has(a) and line.has(b) and min(from, to) <= span.start and span.end <= max(from, to)
}

spec fn lies_on(mesh: Mesh, crease: Crease, outline: [Point]) -> Bool {
  any i, corner in outline {
    is_on_side(mesh, crease, outline[if i > 0 { i - 1 } else { outline.size - 1 }], corner)
  }
}

// There's just one hinge for each crease. It has the crease's line, and joins faces that the crease
// borders.
pub spec fn follows_creases(hinges: [Hinge], outlines: [List<Point>], mesh: Mesh) -> Bool {
  hinges.size == mesh.creases.size and every id, crease in mesh.creases {
    hinges[id].line == crease.line
      and outlines.get(hinges[id].left) is some(left)
      and lies_on(mesh, crease, left)
      and outlines.get(hinges[id].right) is some(right)
      and lies_on(mesh, crease, right)
  }
}

// The outline's first side leaves the sheet's top left corner along its top edge.
pub spec fn starts_top_edge(outline: [Point]) -> Bool {
  outline is [first, second, ..]
    and first.x == 0
    and first.y == 0
    and second.x > 0
    and second.y == 0
}

pub fn trace(mesh: Mesh) -> Faces {
  // No wedge is then over 180°, so every face is convex, and none has a hole that a walk around its
  // outline would miss.
  require meetings.have_sound_angles(mesh)
  claim follows_creases(result.hinges, result.outlines, mesh)
  claim result.outlines.size > 0 and starts_top_edge(result.outlines[0])

  var tracer = Tracer {
    mesh,
    next_on_edge: link_edge(mesh),
    face_on_right: List.filled(mesh.vertices.size, [none; 8]),
  }

  var outlines = List<List<Point>>()
  for vertex in 0..mesh.vertices.size {
    invariant identical(tracer.mesh, mesh) and are_outlined(mesh, tracer.face_on_right, outlines)

    for heading in 0..8 {
      if tracer.face_on_right[vertex][heading] is none
          and tracer.next(vertex, heading) is not none {
        outlines.push(tracer.walk_around(outlines.size, vertex, heading))
      }
    }
  }

  hinges = mesh.creases.map(crease => {
    forward = crease.line.axis.forward
    right = tracer.face_on_right[crease.from][forward] else panic("every side was walked")
    left = tracer.face_on_right[crease.to][turned(forward, 4)] else panic("every side was walked")
    Hinge { line: crease.line, left, right }
  })

  (first, second) = (outlines[0][0], outlines[0][1])
  if first != (Point { x: 0, y: 0 }) or second.x <= 0 or second.y != 0 {
    panic("the first face starts the top edge")
  }

  Faces { outlines, hinges }
}

// The sheet's edge is only walked clockwise, so that what lies outside it doesn't become a face.
fn heading_along_edge(sheet: Sheet, at: Point) -> Heading {
  if at.y == 0 and at.x < sheet.width { return 0 }
  if at.x == sheet.width and at.y < sheet.height { return 2 }
  if at.y == sheet.height and at.x > 0 { 4 } else { 6 }
}

// Maps each vertex on the sheet's edge to the next one clockwise.
fn link_edge(mesh: Mesh) -> Map<Size, Size> {
  var on_edge = List<Size>()
  for id, vertex in mesh.vertices {
    if mesh.sheet.is_on_edge(vertex.at) { on_edge.push(id) }
  }

  on_edge.sort_by(id => {
    at = mesh.vertices[id].at
    heading = heading_along_edge(mesh.sheet, at)
    (heading, if heading < 4 { at.x + at.y } else { -at.x - at.y })
  })

  var next = Map<Size, Size>()
  for i, id in on_edge { next[id] = on_edge[(i + 1) % on_edge.size] }
  next
}

// `face_on_right` has, for each vertex and heading, the face whose outline leaves that way.
type Tracer { mesh: read Mesh, next_on_edge: Map<Size, Size>, face_on_right: List<[Size?; 8]> }

// Returns the vertex that a crease, or the sheet's edge, leads to by this heading.
fn Tracer.next(self, from: Size, heading: Heading) -> Size? {
  claim if result is some(to) {
    to < @mesh.vertices.size
      and is_ahead(@mesh.vertices[from].at, heading, @mesh.vertices[to].at)
      and if crease_at(@mesh, from, heading) is some(crease) { crease.other_end(from) == to }
  }

  vertex = @mesh.vertices[from]
  if vertex.creases[heading] is some(id) { return @mesh.creases[id].other_end(from) }

  follows_edge =
    @mesh.sheet.is_on_edge(vertex.at) and heading == heading_along_edge(@mesh.sheet, vertex.at)
  if not follows_edge { return none }

  // The proof about outlines takes this check in place of a proof of `link_edge`.
  to = try @next_on_edge.get(from)
  (here, there) = (vertex.at, @mesh.vertices[to].at)
  step = ((there.x - here.x).sign(), (there.y - here.y).sign())
  if step != [(1, 0), (0, 1), (-1, 0), (0, -1)][heading / 2] {
    panic("the next vertex on the edge is straight ahead")
  }

  to
}

// Keeps to the face by always taking the sharpest right turn, and returns the face's corners.
fn Tracer.walk_around(edit self, face: Size, start: Size, first_heading: Heading) -> List<Point> {
  claim identical(@mesh, old @mesh)
  claim every v in 0..@mesh.vertices.size {
    every h in 0..8 {
      face_at(@face_on_right, v, h) == face_at(old @face_on_right, v, h)
        or (face_at(@face_on_right, v, h) == face
          and if crease_at(@mesh, v, h) is some(crease) { lies_on(@mesh, crease, result) })
    }
  }

  var corners: List<Point> = [@mesh.vertices[start].at]
  var vertex = start, heading = first_heading
  loop {
    invariant corners.size > 0
      and corners[0] == @mesh.vertices[start].at
      and vertex < @mesh.vertices.size
    invariant is_ahead(corners[corners.size - 1], heading, @mesh.vertices[vertex].at)
    invariant every v in 0..@mesh.vertices.size {
      every h in 0..8 {
        face_at(@face_on_right, v, h) == face_at(old @face_on_right, v, h)
          or (face_at(@face_on_right, v, h) == face
            and if crease_at(@mesh, v, h) is some(crease) {
              is_on_path(@mesh, crease, corners)
                or is_on_side(@mesh, crease, corners[corners.size - 1], @mesh.vertices[vertex].at)
            })
      }
    }

    @face_on_right[vertex][heading] = face
    spec from = vertex
    vertex = @next(vertex, heading) else panic("the heading was chosen to lead somewhere")
    proof side_grows(@mesh, corners[corners.size - 1], from, heading, vertex)
    if vertex == start { return corners }

    turn = [3, 2, 1, 0].first_where(turn => @next(vertex, turned(heading, turn)) is not none)
      else panic("every face is convex")
    if turn > 0 { corners.push(@mesh.vertices[vertex].at) }
    heading = turned(heading, turn)
  }
}
