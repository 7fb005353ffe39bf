// Fills in the directions of unmarked creases.
import ./matching { Matching, NodeId }
import ./meetings { Trouble, is_inside, is_meeting, is_reported, passes, star_at }
import ./mesh { Crease, Mesh }
import ./pattern { Direction }
import ./star
import ./wiring { Spoke, Wiring }

// `directions` has an item for each crease.
pub data Completion { directions: List<Direction?>, troubles: List<Trouble> }

// No direction that the designer supplied has been changed.
pub spec fn keeps_given(mesh: Mesh, directions: [Direction?]) -> Bool {
  directions.size == mesh.creases.size and every id, crease in mesh.creases {
    if crease.given is not none { directions[id] == crease.given }
  }
}

// Every point inside the sheet is reported, or passes.
pub spec fn hides_no_trouble(mesh: Mesh, directions: [Direction?], troubles: [Trouble]) -> Bool {
  every id, vertex in mesh.vertices {
    if is_inside(mesh, vertex) { is_reported(troubles, id) or passes(mesh, directions, id) }
  }
}

// A crease is only left unmarked if it ends at a point that's reported.
pub spec fn fills_the_rest(mesh: Mesh, directions: [Direction?], troubles: [Trouble]) -> Bool {
  directions.size == mesh.creases.size and every id, crease in mesh.creases {
    if directions[id] is none {
      is_reported(troubles, crease.from) or is_reported(troubles, crease.to)
    }
  }
}

// One troublesome point doesn't stop the rest of the sheet from being filled in. `preferred` has
// directions for some unmarked creases, which are taken unless they'd cause trouble.
pub fn complete(mesh: Mesh, preferred: Map<Size, Direction> = Map()) -> Completion {
  claim keeps_given(mesh, result.directions)
  claim hides_no_trouble(mesh, result.directions, result.troubles)
  claim fills_the_rest(mesh, result.directions, result.troubles)

  given = mesh.creases.map(crease => crease.given)
  var troubles = meetings.find_troubles(mesh, given)
  var chooser = Chooser(mesh, given, troubled_vertices(mesh, troubles))
  troubles.append(chooser.solve())

  // The trouble was found from the marks alone, so all the other meetings can pass together.
  is_troubled = troubled_vertices(mesh, troubles)
  if not preferred.is_empty() {
    chooser = Chooser(mesh, given, is_troubled)
    chooser.solve_preferring(preferred)
  }

  directions = List.filled_by(mesh.creases.size, id => {
    crease = mesh.creases[id]
    if crease.given is not none
        or (is_stranded(mesh, is_troubled, crease) and not preferred.has(id)) {
      crease.given
    } else {
      some(chooser.direction_of(id))
    }
  })

  if not the_rest_pass(mesh, directions, is_troubled) { panic("the filled-in directions fail") }
  Completion { directions, troubles }
}

fn troubled_vertices(mesh: Mesh, troubles: [Trouble]) -> List<Bool> {
  claim result.size == mesh.vertices.size
  claim every id in 0..result.size { result[id] == is_reported(troubles, id) }

  var is_troubled = List.filled(mesh.vertices.size, false)
  for at, trouble in troubles {
    vertices = trouble.vertices()
    for done, vertex in vertices {
      invariant every id in 0..is_troubled.size {
        is_troubled[id] == (is_reported(troubles[..at], id) or vertices[..done].has(id))
      }

      is_troubled[vertex] = true
    }
  }

  is_troubled
}

fn must_pass(mesh: Mesh, is_troubled: [Bool], vertex: Size) -> Bool {
  is_meeting(mesh, vertex) and not is_troubled[vertex]
}

// A crease that leads to trouble, and to no sound meeting, has nothing to go by.
fn is_stranded(mesh: Mesh, is_troubled: [Bool], crease: Crease) -> Bool {
  ends = [crease.from, crease.to]
  ends.any(end => is_troubled[end]) and not ends.any(end => must_pass(mesh, is_troubled, end))
}

// The chooser only proposes directions, and the local test has the last word.
pub fn the_rest_pass(mesh: Mesh, directions: [Direction?], is_troubled: [Bool]) -> Bool {
  claim if result and is_troubled.size == mesh.vertices.size {
    every id, vertex in mesh.vertices {
      if is_inside(mesh, vertex) { is_troubled[id] or passes(mesh, directions, id) }
    }
  }

  for vertex in 0..mesh.vertices.size {
    if not must_pass(mesh, is_troubled, vertex) { continue }

    rays = star_at(mesh, directions, vertex)
    if rays.any(ray => ray.direction is none) or star.flaw(rays) is not none { return false }
  }

  true
}

// An unmarked crease has a port at each end, and it's a mountain if those are paired together.
data Ports { from: NodeId? = none, to: NodeId? = none }

// Chooses directions by pairing nodes. Those of vertex v are those from `starts[v]` up to
// `starts[v + 1]`.
type Chooser { pairs: Matching, starts: List<Size>, ports: List<Ports> }

fn Chooser.new(mesh: Mesh, given: [Direction?], is_troubled: [Bool]) -> Chooser {
  var wiring = Wiring(), starts: List<Size> = [0]
  var ports = List.filled(mesh.creases.size, Ports {})
  for vertex in 0..mesh.vertices.size {
    rays = if must_pass(mesh, is_troubled, vertex) { star_at(mesh, given, vertex) } else { [] }
    if rays.any(ray => ray.direction is none) {
      degrees = star.angles(rays)
      var spokes = List<Spoke>()
      for i, id in mesh.vertices[vertex].creases.filter_map(id => id) {
        port = if given[id] == :mountain { none } else { some(wiring.add_node()) }
        if vertex == mesh.creases[id].from { ports[id].from = port } else { ports[id].to = port }
        spokes.push(Spoke { port, degrees: degrees[i] })
      }

      wiring.add_meeting(spokes)
    }

    starts.push(wiring.node_count)
  }

  // An end on the sheet's edge or at a troublesome point takes whatever the other end needs.
  first_free_end = wiring.node_count
  for id, edit ends in ports {
    if given[id] is not none { continue }
    from = ends.from else wiring.add_node()
    to = ends.to else wiring.add_node()
    wiring.connect(from, to)
    ends = Ports { from, to }
  }

  node_count = wiring.node_count
  var pairs = Matching(wiring.into_graph())
  for node in first_free_end..node_count { pairs.make_optional(u32(node)) }
  Chooser { pairs, starts, ports }
}

// Returns the groups of meetings that can't all pass. Each group is let off once it's found, so it
// isn't blamed again, and doesn't constrain the others.
fn Chooser.solve(edit self) -> List<Trouble> {
  var conflicts = List<Trouble>()
  for root in 0..@starts[@starts.size - 1] {
    blamed = @pairs.satisfy(u32(root)) else continue
    var vertices = blamed.map(node => Size(@starts.partition_point(start => start <= node) - 1))
    vertices.sort()
    vertices.dedup()
    for vertex in vertices {
      for node in @starts[vertex]..@starts[vertex + 1] { @pairs.make_optional(u32(node)) }
    }

    conflicts.push(:conflict(vertices))
  }

  conflicts
}

// The meetings have to be able to pass together. A preferred direction only gives way if it can't
// stay beside those that do.
fn Chooser.solve_preferring(edit self, preferred: Map<Size, Direction>) {
  for id, direction in preferred { @pin(id, direction) }
  if @pairs.satisfy_all() { return }

  // Without the pins, each meeting that's stuck turns over a short chain of creases.
  for id, _ in preferred { @unpin(id) }
  if not @pairs.satisfy_all() { panic("the meetings can pass together") }

  var turned_over = List<(Size, Direction)>()
  for id, direction in preferred {
    if @direction_of(id) == direction {
      @pin(id, direction)
    } else {
      turned_over.push((id, direction))
    }
  }

  // A longer chain may spare some of them.
  for (id, direction) in turned_over {
    (from, to) = @ports_of(id)
    @pairs.pin_if_possible(from, to, direction is :mountain)
  }
}

// Holds an unmarked crease to a direction.
fn Chooser.pin(edit self, id: Size, direction: Direction) {
  (from, to) = @ports_of(id)
  _ = @pairs.pin(from, to, direction is :mountain)
}

fn Chooser.unpin(edit self, id: Size) {
  (from, to) = @ports_of(id)
  @pairs.unpin(from, to)
}

// Takes an unmarked crease. If nothing constrains it, it's a valley.
fn Chooser.direction_of(self, id: Size) -> Direction {
  (from, to) = @ports_of(id)
  if @pairs.mate(from) == to { :mountain } else { :valley }
}

fn Chooser.ports_of(self, id: Size) -> (NodeId, NodeId) {
  Ports { from: some(from), to: some(to) } = @ports[id] else panic("an unmarked crease has ports")
  (from, to)
}
