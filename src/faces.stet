// Finds the faces that the creases cut the sheet into.
import ./grid { Heading, Line, Point, turned }
import ./meetings
import ./mesh { Mesh }
import ./pattern { Sheet }

// A crease, with the face on each side of it.
pub data Hinge { line: Line, left: Size, right: Size }

// An outline has a face's corners, clockwise from its top left. The faces are in the reading order
// of those first corners, and there's a hinge for each of the mesh's creases.
pub data Faces { outlines: List<List<Point>>, hinges: List<Hinge> }

// There's a hinge for each crease, along the same line, and no other.
pub spec fn follows_creases(hinges: [Hinge], mesh: Mesh) -> Bool {
  hinges.size == mesh.creases.size
    and every id, crease in mesh.creases { hinges[id].line == crease.line }
}

pub fn trace(mesh: Mesh) -> Faces {
  // No wedge is then over 180°, so every face is convex, and none has a hole that a walk around its
  // outline would miss.
  require meetings.have_sound_angles(mesh)
  claim follows_creases(result.hinges, mesh)

  var tracer = Tracer {
    mesh,
    next_on_edge: link_edge(mesh),
    face_on_right: List.filled(mesh.vertices.size, [none; 8]),
  }

  var outlines = List<List<Point>>()
  for vertex in 0..mesh.vertices.size {
    for heading in 0..8 {
      if tracer.face_on_right[vertex][heading] is none
          and tracer.next(vertex, heading) is not none {
        outlines.push(tracer.walk_around(outlines.size, vertex, heading))
      }
    }
  }

  hinges = mesh.creases.map(crease => {
    forward = crease.line.axis.forward
    right = tracer.face_on_right[crease.from][forward] else panic("every side was walked")
    left = tracer.face_on_right[crease.to][turned(forward, 4)] else panic("every side was walked")
    Hinge { line: crease.line, left, right }
  })

  Faces { outlines, hinges }
}

// The sheet's edge is only walked clockwise, so that what lies outside it doesn't become a face.
fn heading_along_edge(sheet: Sheet, at: Point) -> Heading {
  if at.y == 0 and at.x < sheet.width { return 0 }
  if at.x == sheet.width and at.y < sheet.height { return 2 }
  if at.y == sheet.height and at.x > 0 { 4 } else { 6 }
}

// Maps each vertex on the sheet's edge to the next one clockwise.
fn link_edge(mesh: Mesh) -> Map<Size, Size> {
  var on_edge = List<Size>()
  for id, vertex in mesh.vertices {
    if mesh.sheet.is_on_edge(vertex.at) { on_edge.push(id) }
  }

  on_edge.sort_by(id => {
    at = mesh.vertices[id].at
    heading = heading_along_edge(mesh.sheet, at)
    (heading, if heading < 4 { at.x + at.y } else { -at.x - at.y })
  })

  var next = Map<Size, Size>()
  for i, id in on_edge { next[id] = on_edge[(i + 1) % on_edge.size] }
  next
}

// `face_on_right` has, for each vertex and heading, the face whose outline leaves that way.
type Tracer { mesh: read Mesh, next_on_edge: Map<Size, Size>, face_on_right: List<[Size?; 8]> }

// Returns the vertex that a crease, or the sheet's edge, leads to by this heading.
fn Tracer.next(self, from: Size, heading: Heading) -> Size? {
  vertex = @mesh.vertices[from]
  if vertex.creases[heading] is some(id) { return @mesh.creases[id].other_end(from) }

  follows_edge =
    @mesh.sheet.is_on_edge(vertex.at) and heading == heading_along_edge(@mesh.sheet, vertex.at)
  if follows_edge { @next_on_edge.get(from) } else { none }
}

// Keeps to the face by always taking the sharpest right turn, and returns the face's corners.
fn Tracer.walk_around(edit self, face: Size, start: Size, first_heading: Heading) -> List<Point> {
  var corners: List<Point> = [@mesh.vertices[start].at]
  var vertex = start, heading = first_heading
  loop {
    @face_on_right[vertex][heading] = face
    vertex = @next(vertex, heading) else panic("the heading was chosen to lead somewhere")
    if vertex == start { return corners }

    turn = [3, 2, 1, 0].first_where(turn => @next(vertex, turned(heading, turn)) is not none)
      else panic("every face is convex")
    if turn > 0 { corners.push(@mesh.vertices[vertex].at) }
    heading = turned(heading, turn)
  }
}
