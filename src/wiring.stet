// States the local test at one meeting as a matching problem, so that all the meetings can be
// solved together without backtracking, which takes exponential time on an ordinary square grid.
//
// A crease that may be a valley has a node at the meeting, called its port. A slot is a node that
// has to be paired with one port of a group, and that makes the port's crease a valley. So a group
// has as many valleys as slots. A port that's paired in any other way stands for a mountain.
import graph { Graph }
import ./matching { NodeId }

pub type Wiring { pub readonly node_count: Size = 0, edges: List<(Int, Int)> = [] }

// A crease, and the angle from it to the next. A crease that has to be a mountain has no port.
pub data Spoke { port: NodeId?, degrees: Int }

pub fn Wiring.new() -> Wiring { Wiring {} }

pub fn Wiring.add_node(edit self) -> NodeId {
  @node_count += 1
  u32(@node_count - 1)
}

pub fn Wiring.connect(edit self, a: NodeId, b: NodeId) {
  @edges.push((a, b))
  @edges.push((b, a))
}

pub fn Wiring.into_graph(take self) -> Graph {
  Graph.from_edges(@node_count, @edges) else panic("a graph holds at most 2^30 edges")
}

// Takes the spokes in clockwise order. Their alternate angles have to add up to 180°.
pub fn Wiring.add_meeting(edit self, take spokes: List<Spoke>) {
  while find_smallest_run(spokes) is some(before) {
    spokes = @remove_run(spokes[before..] + spokes[..before])
  }

  // Equal wedges fold flat just when mountains and valleys differ by two. The last two slots are
  // either both paired with ports, or paired with each other.
  for _ in 1..spokes.size / 2 { _ = @add_slot(spokes) }
  first = @add_slot(spokes)
  second = @add_slot(spokes)
  @connect(first, second)
}

// Returns the larger wedge that comes before a run of the smallest, or none if all are equal.
fn find_smallest_run(spokes: [Spoke]) -> Size? {
  smallest = try spokes.map(spoke => spoke.degrees).min()
  for at, spoke in spokes {
    if spoke.degrees > smallest and spokes[(at + 1) % spokes.size].degrees == smallest { return at }
  }

  none
}

// Removes the run of smallest wedges that starts at ring[1]. The creases around and between them
// pleat away in pairs of a mountain and a valley.
fn Wiring.remove_run(edit self, ring: [Spoke]) -> List<Spoke> {
  (before, smallest) = (ring[0], ring[1].degrees)
  var last = 1
  while ring[last].degrees == smallest { last += 1 }

  (run, after, rest) = (ring[1..last + 1], ring[last], ring[last + 1..])
  for _ in 0..run.size / 2 { _ = @add_slot(run) }
  if run.size % 2 == 0 {
    return [Spoke { ..before, degrees: before.degrees - smallest + after.degrees }] + rest
  }

  // One crease is left over, and gets a new port. If it's a valley, it takes a spare slot here, and
  // so its new port has to take a slot too.
  spare = @add_slot(run)
  port = @add_node()
  @connect(spare, port)
  [before, Spoke { ..after, port }] + rest
}

fn Wiring.add_slot(edit self, group: [Spoke]) -> NodeId {
  slot = @add_node()
  for spoke in group {
    if spoke.port is some(port) { @connect(slot, port) }
  }

  slot
}
