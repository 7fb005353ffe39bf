import random

// Tries every way to pair the nodes that are `needed`, with each other or with any that are `free`.
fn can_pair(neighbors: [List<Int>], needed: [Int], free: [Int]) -> Bool {
  first = needed.first() else return true
  neighbors[first].any(mate => {
    rest = free.filter(node => node != first and node != mate)
    free.has(mate) and can_pair(neighbors, needed.filter(node => rest.has(node)), rest)
  })
}

fn random_neighbors(edit rng: random.Rng, count: Int) -> List<List<Int>> {
  var neighbors = List.filled(count, List<Int>())
  for _ in 0..count + rng.below(count) {
    (a, b) = (rng.below(count), rng.below(count))
    if a == b { continue }
    neighbors[a].push_unique(b)
    neighbors[b].push_unique(a)
  }

  neighbors
}

test "nodes are paired, or those that are blamed really can't be" (seed: u32) {
  var rng = random.new(seed)
  for _ in 0..30 {
    count = 2 + rng.below(15)
    neighbors = random_neighbors(edit rng, count)
    all = List.filled_by(count, node => node)
    var matching = Matching(Graph.of_lists(neighbors)), needed = List<Int>()
    for node in all {
      if rng.below(8) == 0 { matching.make_optional(u32(node)) } else { needed.push(node) }
    }

    for node in all {
      blamed = matching.satisfy(u32(node)) else continue
      expect not can_pair(neighbors, needed.filter(each => blamed.has(u32(each))), all)
      matching.make_optional(u32(node))
      needed.retain(each => each != node)
    }

    for node in all {
      if matching.mate(u32(node)) is some(mate) {
        expect neighbors[node].has(mate) and matching.mate(mate) == u32(node)
      } else {
        expect not needed.has(node)
      }
    }
  }
}

test "satisfying all the nodes at once leaves as few as taking them one at a time" (seed: u32) {
  var rng = random.new(seed)
  for _ in 0..30 {
    count = 2 + rng.below(30)
    neighbors = random_neighbors(edit rng, count)
    all = List.filled_by(count, node => u32(node))
    var at_once = Matching(Graph.of_lists(neighbors)), in_turn = Matching(Graph.of_lists(neighbors))
    for node in all { _ = in_turn.satisfy(node) }
    left = all.count(node => in_turn.mate(node) is none)
    expect at_once.satisfy_all() == (left == 0)
    expect all.count(node => at_once.mate(node) is none) == left
    expect at_once.nodes.all(node => node == Node { mate: node.mate })
  }
}

test "a pin holds, and the other nodes are paired around it if they can be" (seed: u32) {
  var rng = random.new(seed)
  for _ in 0..30 {
    count = 2 + 2 * rng.below(6)
    var neighbors = random_neighbors(edit rng, count)
    (a, b) = (0, neighbors[0].first() else continue)
    all = List.filled_by(count, node => u32(node))
    var matching = Matching(Graph.of_lists(neighbors))
    if all.any(node => matching.satisfy(node) is not none) { continue }

    are_paired = rng.below(2) == 0
    loose = matching.pin(u32(a), u32(b), are_paired)
    is_satisfied = matching.satisfy_by_turns(loose) is none
    expect (matching.mate(u32(a)) == u32(b)) == are_paired

    // The model takes the edge away, and its two nodes too if they're paired.
    neighbors[a].retain(node => node != b)
    neighbors[b].retain(node => node != a)
    rest = all.map(node => Int(node)).filter(node => not are_paired or (node != a and node != b))
    expect is_satisfied == can_pair(neighbors, rest, rest)

    matching.unpin(u32(a), u32(b))
    expect loose.all(node => matching.satisfy(node) is none)
    expect all.all(node => matching.mate(node) is some(mate) and matching.mate(mate) == node)
  }
}
