import random
import ./picture
import ./report
import ./samples

test "no scribble has a folded position unless its angles are sound" (seed: u32) {
  var rng = random.new(seed)
  count = rng.below(6)
  design = samples.design_of(2, 2, samples.scribble(edit rng, 2, count))
  found = analyze(design) catch mesh.Contradiction(_) { return }

  // The model adds and subtracts the headings in turn, which comes to a half turn if they're sound.
  is_sound = found.mesh.vertices.all(vertex => {
    var balance = 0, sign = -1
    for heading, crease in vertex.creases {
      if crease is none { continue }
      balance += sign * heading
      sign = -sign
    }

    not (0 < vertex.at.x < 4 and 0 < vertex.at.y < 4) or (sign == -1 and balance == 4)
  })

  expect (found.folded is not none) == is_sound
}

const windmill: [u8] = embed "../designs/windmill.txt"

test "a damaged design is refused or reported on" (position: u16, new_byte: u8?) {
  var input = copy windmill
  index = Int(position) % input.size
  if new_byte is some(byte) { input[index] = byte } else { input.truncate(index) }

  found = analyze(input.utf8_lossy()) catch _ { return }
  expect report.check(found).contains(report.caveat)
  expect picture.svg(found).ends_with("</svg>\n")
}
