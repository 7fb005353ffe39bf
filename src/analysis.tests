import random
import ./picture
import ./report
import ./samples { spelled }
import ./summary
import ./wording

test "no scribble has a folded position unless its angles are sound" (seed: u32) {
  var rng = random.new(seed)
  count = rng.below(6)
  design = samples.design_of(2, 2, samples.scribble(edit rng, 2, count))
  found = analyze(design) catch mesh.Contradiction(_) { return }

  // The model adds and subtracts the headings in turn, which comes to a half turn if they're sound.
  is_sound = found.mesh.vertices.all(vertex => {
    var balance = 0, sign = -1
    for heading, crease in vertex.creases {
      if crease is none { continue }
      balance += sign * heading
      sign = -sign
    }

    not (0 < vertex.at.x < 4 and 0 < vertex.at.y < 4) or (sign == -1 and balance == 4)
  })

  expect (found.folded is not none) == is_sound
}

const windmill: [u8] = embed "../designs/windmill.txt"

test "a damaged design is refused or reported on" (position: u16, new_byte: u8?) {
  var input = copy windmill
  index = Int(position) % input.size
  if new_byte is some(byte) { input[index] = byte } else { input.truncate(index) }

  found = analyze(input.utf8_lossy()) catch _ { return }
  expect report.check(found).contains(wording.caveat)
  expect picture.svg(found).ends_with("</svg>\n")
}

// Marks each mirrored direction by hand, as the designer had to.
fn marked_twice(design: Str, split: Mesh) -> Text {
  lines = mirror.directions(split).map((id, direction) => "{spelled(split, id, direction)}\n")
  design + lines.join("")
}

test "mirroring changes no face or verdict, and does what marking twice does if that folds" {
  set_time_limit(120s)
  var rng = random.new(9), folds_count = 0, clashes = 0
  for round in 0..1500 {
    design = samples.small_design(edit rng).text()
    options = Options { layers: round % 2 == 0 }
    plain = analyze(design, options)
    found = analyze(design, Options { ..options, mirror: true })
    expect found.mesh.creases == plain.mesh.creases and found.folded == plain.folded
    expect found.troubles == plain.troubles and summary.text(found).ends_with(summary.text(plain))

    mirrored = mirror.directions(found.mesh)
    if mirrored.is_empty() {
      expect found.directions == plain.directions
      continue
    }

    twice = analyze(marked_twice(design, found.mesh), options)
    if twice.troubles.is_empty() and twice.layers is none | some(:stacked(_)) {
      expect mirrored.all((id, direction) => found.directions[id] == direction)
      expect options.layers or found.directions == twice.directions
      folds_count += 1
    } else if plain.troubles.is_empty() {
      clashes += 1
    }
  }

  expect folds_count > 50 and clashes > 20
}
