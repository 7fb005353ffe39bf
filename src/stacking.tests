// A slow model of the paper around one point, which knows nothing of smallest wedges. It lays the
// wedges flat, and tries every order of layers for one in which no paper passes through paper.

// `marks` has a character for each heading: M, V, or a dot where there's no crease.
pub fn can_stack(marks: Str) -> Bool {
  var headings = List<Int>()
  for heading in 0..8 {
    if marks[heading] != '.' { headings.push(heading) }
  }

  // Crease i lands at the angle `landings[i]`, and wedge i reaches from there to the next crease.
  var landings: List<Int> = [0]
  for i, heading in headings {
    angle = (headings[(i + 1) % headings.size] - heading + 7) % 8 + 1
    landings.push(landings[i] + if i % 2 == 0 { angle } else { -angle })
  }

  closes = headings.size % 2 == 0 and landings[headings.size] == 0
  closes and can_pile(landings, headings.map(heading => some(marks[heading] == 'V')), [])
}

// The same for paper that doesn't close up. `marks` has a character for each heading between its
// two edges.
pub fn can_stack_fan(marks: Str) -> Bool {
  var landings: List<Int> = [0], is_valley: List<Bool?> = [none], previous = -1
  for heading in 0..=marks.size {
    if marks.get(heading) == '.' { continue }

    wedge = landings.size - 1
    angle = heading - previous
    landings.push(landings[wedge] + if wedge % 2 == 0 { angle } else { -angle })
    if marks.get(heading) is some(mark) { is_valley.push(mark == 'V') }
    previous = heading
  }

  can_pile(landings, is_valley, [])
}

// `pile` has the wedges that have been laid down so far, from the bottom up. `is_valley` is none
// where a wedge starts at the paper's edge, and so isn't joined to the one before.
fn can_pile(landings: [Int], is_valley: [Bool?], pile: [Int]) -> Bool {
  count = is_valley.size
  if pile.size == count { return not has_collision(landings, is_valley, pile) }

  for wedge in 0..count {
    if pile.has(wedge) { continue }

    // Even wedges lie face up, so a valley puts both of an even wedge's neighbors above it.
    (before, after) = ((wedge + count - 1) % count, (wedge + 1) % count)
    is_face_up = wedge % 2 == 0
    obeys_marks = [(wedge, before), (after, after)].all(((crease, neighbor)) => {
      is_valley[crease] is none or pile.has(neighbor) == (is_valley[crease] != is_face_up)
    })

    if obeys_marks and can_pile(landings, is_valley, pile + [wedge]) { return true }
  }

  false
}

fn has_collision(landings: [Int], is_valley: [Bool?], pile: [Int]) -> Bool {
  count = pile.size
  layers = List.filled_by(count, wedge => pile.find(wedge) else panic("every wedge is piled"))
  for crease in 0..count {
    if is_valley[crease] is none { continue }

    joined = [layers[crease], layers[(crease + count - 1) % count]].sorted()
    inside = layers.map(layer => joined[0] < layer < joined[1])
    for other in 0..count {
      reach = [landings[other], landings[other + 1]].sorted()
      pierces = inside[other] and reach[0] < landings[crease] < reach[1]
      interlocks = is_valley[other] is not none
        and landings[other] == landings[crease]
        and other % 2 == crease % 2
        and other != crease
        and inside[other] != inside[(other + count - 1) % count]
      if pierces or interlocks { return true }
    }
  }

  false
}

// Returns every text of this size over these characters.
pub fn all_words(alphabet: Str, size: Int) -> List<Text> {
  if size == 0 { return [""] }
  all_words(alphabet, size - 1).flat_map(word => alphabet.char_list().map(c => "{word}{c}"))
}

// Returns the marks of every star that folds flat.
pub fn flat_stars() -> Set<Text> {
  Set.of(all_words(".MV", 8).filter(marks => marks != "........" and can_stack(marks)))
}

pub fn can_become(marks: Str, full: Str) -> Bool {
  for i in 0..8 {
    if marks[i] != full[i] and not (marks[i] == '?' and full[i] != '.') { return false }
  }

  true
}
