// Pairs up the neighboring nodes of a graph, by Edmonds's blossom algorithm. Unlike the library's
// matching, this one has optional nodes, and says which nodes are to blame when it's stuck.
import graph { Graph }

pub type NodeId = u32

// A search grows a tree of paths from its root, whose edges are by turns unpaired and paired. An
// outer node ends such a path of even length, and so can give up its mate.
type Label = unseen | outer | inner

type Node {
  mate: NodeId? = none,
  is_optional: Bool = false,
  // No search pairs two pinned nodes with each other, or parts them.
  is_pinned: Bool = false,
  // No search leaves its region, since an edge between two regions can never be paired.
  region: u32 = 0,
  visit: Visit = Visit {},
}

// What a search notes about a node. This is the only part of the node that's wiped afterward.
type Visit {
  label: Label = :unseen,
  // The next node toward the root, on a path that leaves this one by an unpaired edge.
  parent: NodeId? = none,
  // A blossom is an odd cycle that acts as one outer node. This link leads toward its base.
  blossom: NodeId? = none,
  is_on_walk: Bool = false,
}

// The nodes that a search has given each label.
data Tree { outer: List<NodeId> = [], inner: List<NodeId> = [] }

fn Tree.nodes(self) -> List<NodeId> { @outer + @inner }

pub type Matching { graph: Graph, nodes: List<Node>, tree: Tree = Tree {}, last_region: u32 = 0 }

// The graph has to have each edge in both directions.
pub fn Matching.new(take graph: Graph) -> Matching {
  nodes = List.filled(graph.node_count, Node {})
  Matching { graph, nodes }
}

pub fn Matching.mate(self, node: NodeId) -> NodeId? { @nodes[node].mate }

// Lets the node go without a mate.
pub fn Matching.make_optional(edit self, node: NodeId) { @nodes[node].is_optional = true }

// Pairs two neighbors or parts them, and keeps them so. That can leave other nodes, or these two,
// without their mates, and it returns those. Neither may have another neighbor that's pinned.
pub fn Matching.pin(edit self, a: NodeId, b: NodeId, are_paired: Bool) -> List<NodeId> {
  @nodes[a].is_pinned = true
  @nodes[b].is_pinned = true
  if (@nodes[a].mate == b) == are_paired { return [] }

  former_mates = [a, b].filter_map(node => @nodes[node].mate)
  for node in former_mates { @nodes[node].mate = none }
  if are_paired {
    @nodes[a].mate = b
    @nodes[b].mate = a
  }

  former_mates
}

pub fn Matching.unpin(edit self, a: NodeId, b: NodeId) {
  @nodes[a].is_pinned = false
  @nodes[b].is_pinned = false
}

// Pins two neighbors for good: as asked if every node can still be satisfied, and otherwise the
// other way. All the nodes have to be satisfied, and from here on no earlier pin may be taken out.
pub fn Matching.pin_if_possible(edit self, a: NodeId, b: NodeId, are_paired: Bool) {
  if @nodes[a].region != @nodes[b].region { return }

  loose = @pin(a, b, are_paired)
  stuck = @satisfy_by_turns(loose) else return
  @unpin(a, b)
  if @satisfy_by_turns(loose) is not none { panic("the nodes were satisfied before the pin") }
  _ = @pin(a, b, not are_paired)

  // A stuck tree is just one mate short. If only one of the pin's ends can be that mate, then the
  // tree's nodes and that end always pair up among themselves. Making them a region saves later
  // pins from searching the same nodes again, which would take minutes on a large sheet.
  tree = stuck.nodes()
  ends = [a, b].filter(end => {
    not tree.has(end) and @graph.successors(end).any(neighbor => stuck.outer.has(neighbor))
  })

  if ends.size == 1 { @make_region(tree + ends) }
}

// Takes nodes that always have mates, and only among themselves.
fn Matching.make_region(edit self, members: [NodeId]) {
  @last_region += 1
  for node in members {
    @nodes[node].region = @last_region
    @nodes[node].is_optional = false
  }
}

// Whether pairing these neighbors would leave a region, or undo a pin.
fn Matching.is_barred(self, node: NodeId, neighbor: NodeId) -> Bool {
  if @nodes[node].region != @nodes[neighbor].region { return true }

  @nodes[neighbor].is_pinned
    and (@nodes[node].is_pinned or (@nodes[neighbor].mate is some(mate) and @nodes[mate].is_pinned))
}

// Gives `root` a mate if it needs one, and takes none from a node that needs one. If that can't be
// done, it returns nodes that can't all be satisfied, whatever the others do.
pub fn Matching.satisfy(edit self, root: NodeId) -> List<NodeId>? {
  stuck = try @satisfy_within(root, @nodes.size)
  stuck.nodes()
}

// Satisfies all the nodes that it can, and returns whether that was all of them.
pub fn Matching.satisfy_all(edit self) -> Bool {
  // No later path can pass through a stuck tree, so its labels stay, and turn searches away.
  var stuck = List<Tree>()
  for root in 0..@nodes.size {
    if @stuck_tree(u32(root), @nodes.size) is some(tree) { stuck.push(tree) }
  }

  for tree in stuck { tree.wipe(edit @nodes) }
  stuck.is_empty()
}

// Satisfies a few nodes, or returns the tree of the first that's stuck. They take turns to search
// ever farther, since one is often stuck close by while another could roam the whole graph.
fn Matching.satisfy_by_turns(edit self, roots: [NodeId]) -> Tree? {
  var reach = 1
  while roots.any(root => @needs_mate(root)) {
    reach *= 4
    for root in roots {
      if @satisfy_within(root, reach) is some(stuck) { return stuck }
    }
  }

  none
}

// Like `stuck_tree`, but it leaves no labels behind.
fn Matching.satisfy_within(edit self, root: NodeId, reach: Int) -> Tree? {
  stuck = try @stuck_tree(root, reach)
  stuck.wipe(edit @nodes)
  stuck
}

// Searches for a mate if `root` needs one. If the search is stuck within `reach`, it returns the
// tree, which still has its labels. Any other tree is wiped.
fn Matching.stuck_tree(edit self, root: NodeId, reach: Int) -> Tree? {
  if not @needs_mate(root) { return none }
  if @search(root, reach) is :stuck { return replace(edit @tree, Tree {}) }

  @tree.wipe(edit @nodes)
  @tree.outer.clear()
  @tree.inner.clear()
  none
}

fn Matching.needs_mate(self, node: NodeId) -> Bool {
  @nodes[node].mate is none and not @nodes[node].is_optional
}

// Only the tree's visits are wiped, so that a short search is cheap in a large graph.
fn Tree.wipe(self, edit nodes: [Node]) {
  for node in @outer { nodes[node].visit = Visit {} }
  for node in @inner { nodes[node].visit = Visit {} }
}

type Outcome = paired | stuck | unfinished

// Goes on from at most `reach` outer nodes.
fn Matching.search(edit self, root: NodeId, reach: Int) -> Outcome {
  @make_outer(root)
  var next = 0
  while next < @tree.outer.size {
    if next == reach { return :unfinished }

    node = @tree.outer[next]
    next += 1
    if @nodes[node].is_optional {
      @flip_path(@nodes[node].mate.take())
      return :paired
    }

    for edge in 0..@graph.successors(node).size {
      neighbor = @graph.successors(node)[edge]
      if @is_barred(node, neighbor) { continue }

      match @nodes[neighbor].visit.label {
        :inner => {}
        :outer => @close_blossom(node, neighbor)
        :unseen => {
          @nodes[neighbor].visit.label = :inner
          @nodes[neighbor].visit.parent = node
          @tree.inner.push(neighbor)
          mate = @nodes[neighbor].mate else {
            @flip_path(neighbor)
            return :paired
          }

          @make_outer(mate)
        }
      }
    }
  }

  :stuck
}

fn Matching.make_outer(edit self, node: NodeId) {
  @nodes[node].visit.label = :outer
  @tree.outer.push(node)
}

// Swaps the paired and the unpaired edges on the path from `end` to the root.
fn Matching.flip_path(edit self, end: NodeId?) {
  var next = end
  while next is some(node) {
    parent = @parent_of(node)
    next = replace(edit @nodes[parent].mate, node)
    @nodes[node].mate = parent
  }
}

fn Matching.parent_of(self, node: NodeId) -> NodeId {
  @nodes[node].visit.parent else panic("a path in the tree goes on to the root")
}

// Returns the base of the largest blossom around the node, and shortens the links to it.
fn Matching.base_of(edit self, node: NodeId) -> NodeId {
  var base = node, at = node
  while @nodes[base].visit.blossom is some(next) { base = next }
  while @nodes[at].visit.blossom is some(next) {
    @nodes[at].visit.blossom = base
    at = next
  }

  base
}

// An edge between two outer nodes closes an odd cycle, unless they're already in one.
fn Matching.close_blossom(edit self, a: NodeId, b: NodeId) {
  if @base_of(a) == @base_of(b) { return }

  base = @common_base(a, b)
  @absorb(a, b, base)
  @absorb(b, a, base)
}

// Walks toward the root from both nodes by turns, until one walk meets the other.
fn Matching.common_base(edit self, a: NodeId, b: NodeId) -> NodeId {
  var walked = List<NodeId>(), walker: NodeId? = a, other: NodeId? = b
  loop {
    if walker is some(node) {
      base = @base_of(node)
      if @nodes[base].visit.is_on_walk {
        for passed in walked { @nodes[passed].visit.is_on_walk = false }
        return base
      }

      @nodes[base].visit.is_on_walk = true
      walked.push(base)
      walker = @nodes[base].mate.map(mate => @parent_of(mate))
    }

    swap(edit walker, edit other)
  }
}

// Adds one side of a cycle to the blossom at `base`. Its inner nodes become outer, since they can
// now be reached the other way around, through `across`.
fn Matching.absorb(edit self, start: NodeId, across: NodeId, base: NodeId) {
  var node = start, previous = across
  while @base_of(node) != base {
    mate = @nodes[node].mate else panic("only the root has no mate")
    @nodes[node].visit.parent = previous
    if @nodes[mate].visit.label is :inner { @make_outer(mate) }
    for member in [node, mate] {
      if @nodes[member].visit.blossom is none { @nodes[member].visit.blossom = base }
    }

    previous = mate
    node = @parent_of(mate)
  }
}
