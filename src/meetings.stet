// Runs the local test at every meeting of creases.
import ./mesh { Mesh }
import ./pattern { Direction }
import ./star { Flaw, Ray }

pub type Trouble =
  | alone(vertex: Size, flaw: Flaw)
  // Each of these meetings can pass, but no choice for the unmarked creases lets them all.
  | conflict(vertices: List<Size>)

pub fn Trouble.vertices(self) -> List<Size> {
  match self {
    :alone(vertex, _) => [vertex]
    :conflict(vertices) => vertices
  }
}

// Only the vertices inside the sheet are tested. On its edge the paper doesn't have to close up,
// and wedges that are multiples of 45° then fold in any directions.
pub fn is_meeting(mesh: Mesh, vertex: Size) -> Bool {
  not mesh.sheet.is_on_edge(mesh.vertices[vertex].at)
}

// `directions` has an item for each crease.
pub fn star_at(mesh: Mesh, directions: [Direction?], vertex: Size) -> List<Ray> {
  var rays = List<Ray>()
  for heading in 0..8 {
    crease = mesh.vertices[vertex].creases[heading] else continue
    rays.push(Ray { heading, direction: directions[crease] })
  }

  rays
}

// Returns the meetings that fail by themselves, in reading order.
pub fn find_troubles(mesh: Mesh, directions: [Direction?]) -> List<Trouble> {
  var troubles = List<Trouble>()
  for vertex in 0..mesh.vertices.size {
    if not is_meeting(mesh, vertex) { continue }
    if star.flaw(star_at(mesh, directions, vertex)) is some(flaw) {
      troubles.push(:alone(vertex, flaw))
    }
  }

  troubles
}

pub fn have_sound_angles(mesh: Mesh) -> Bool {
  given = mesh.creases.map(crease => crease.given)
  for vertex in 0..mesh.vertices.size {
    if not is_meeting(mesh, vertex) { continue }
    if star.flaw_in_angles(star_at(mesh, given, vertex)) is not none { return false }
  }

  true
}
