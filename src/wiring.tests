import ./matching { Matching }
import ./stacking

fn can_match(marks: Str, headings: [Int], angles: [Int]) -> Bool {
  var wiring = Wiring(), spokes = List<Spoke>()
  for i, heading in headings {
    port = if marks[heading] == 'V' { some(wiring.add_node()) } else { none }
    spokes.push(Spoke { port, degrees: angles[i] })
  }

  wiring.add_meeting(spokes)
  node_count = wiring.node_count
  var pairs = Matching(wiring.into_graph())
  for node in 0..node_count {
    if pairs.satisfy(u32(node)) is not none { return false }
  }

  true
}

test "a meeting's nodes can all be paired just when its layers can be stacked" {
  var passes = 0
  for marks in stacking.all_words(".MV", 8) {
    headings = List.filled_by(8, heading => heading).filter(heading => marks[heading] != '.')
    count = headings.size
    angles = List.filled_by(count, i => 45 * ((headings[(i + 1) % count] - headings[i] + 8) % 8))
    if count % 2 == 1 or List.filled_by(count / 2, i => angles[2 * i]).sum() != 180 { continue }

    expect (marks, can_match(marks, headings, angles)) == (marks, stacking.can_stack(marks))
    if stacking.can_stack(marks) { passes += 1 }
  }

  expect passes == stacking.flat_stars().size
}
