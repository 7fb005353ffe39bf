// Runs the local test at every meeting of creases.
import ./mesh { Mesh, Vertex }
import ./pattern { Direction }
import ./star { Flaw, Ray }

pub type Trouble =
  | alone(vertex: Size, flaw: Flaw)
  // Each of these meetings can pass, but no choice for the unmarked creases lets them all.
  | conflict(vertices: List<Size>)

pub spec fn Trouble.names(self, vertex: Int) -> Bool {
  match self {
    :alone(named, _) => named == vertex
    :conflict(named) => any each in named { each == vertex }
  }
}

pub fn Trouble.vertices(self) -> List<Size> {
  claim every vertex: Size { result.has(vertex) == @names(vertex) }

  match self {
    :alone(vertex, _) => [vertex]
    :conflict(vertices) => vertices
  }
}

// Only the vertices inside the sheet are tested. On its edge the paper doesn't have to close up,
// and wedges that are multiples of 45° then fold in any directions.
pub fn is_meeting(mesh: Mesh, vertex: Size) -> Bool {
  not mesh.sheet.is_on_edge(mesh.vertices[vertex].at)
}

pub spec fn is_inside(mesh: Mesh, vertex: Vertex) -> Bool {
  0 < vertex.at.x < mesh.sheet.width and 0 < vertex.at.y < mesh.sheet.height
}

pub spec fn is_reported(troubles: [Trouble], vertex: Int) -> Bool {
  any trouble in troubles { trouble.names(vertex) }
}

// The direction of the crease that leaves a vertex by one heading, if there's a crease.
spec fn direction_in(slot: Size?, directions: [Direction?]) -> Direction? {
  if slot is some(crease) and crease < directions.size { directions[crease] } else { none }
}

// Every crease at the vertex has a direction.
spec fn is_settled(vertex: Vertex, directions: [Direction?]) -> Bool {
  every slot in vertex.creases { slot is none or direction_in(slot, directions) is not none }
}

// The mountains and the valleys at the vertex differ by two, as Maekawa's theorem says they must.
spec fn is_balanced(vertex: Vertex, directions: [Direction?]) -> Bool {
  vertex.creases.sum(slot => star.weight(direction_in(slot, directions))).abs() == 2
}

// The vertex has all its directions, and with them it obeys Maekawa's theorem and passes the wedge
// test.
pub spec fn passes(mesh: Mesh, directions: [Direction?], vertex: Int) -> Bool {
  0 <= vertex < mesh.vertices.size
    and is_settled(mesh.vertices[vertex], directions)
    and is_balanced(mesh.vertices[vertex], directions)
    and star.flaw(star_at(mesh, directions, vertex)) is none
}

// `directions` has an item for each crease.
pub fn star_at(mesh: Mesh, directions: [Direction?], vertex: Size) -> List<Ray> {
  require vertex < mesh.vertices.size
  claim is_settled(mesh.vertices[vertex], directions)
    == every ray in result { ray.direction is not none }
  claim is_balanced(mesh.vertices[vertex], directions) == (star.excess_of(result).abs() == 2)

  var rays = List<Ray>()
  for heading in 0..8 {
    crease = mesh.vertices[vertex].creases[heading] else continue
    rays.push(Ray { heading, direction: directions[crease] })
  }

  rays
}

// Returns the meetings that fail by themselves, in reading order.
pub fn find_troubles(mesh: Mesh, directions: [Direction?]) -> List<Trouble> {
  claim every id, vertex in mesh.vertices {
    if is_inside(mesh, vertex) and is_settled(vertex, directions) {
      is_reported(result, id) or passes(mesh, directions, id)
    }
  }

  var troubles = List<Trouble>()
  for vertex in 0..mesh.vertices.size {
    if not is_meeting(mesh, vertex) { continue }
    if star.flaw(star_at(mesh, directions, vertex)) is some(flaw) {
      troubles.push(:alone(vertex, flaw))
    }
  }

  troubles
}

pub fn have_sound_angles(mesh: Mesh) -> Bool {
  given = mesh.creases.map(crease => crease.given)
  for vertex in 0..mesh.vertices.size {
    if not is_meeting(mesh, vertex) { continue }
    if star.flaw_in_angles(star_at(mesh, given, vertex)) is not none { return false }
  }

  true
}
