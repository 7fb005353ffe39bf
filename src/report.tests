import random
import ./analysis
import ./mesh
import ./samples

test "a completed design reads back with the same directions" (seed: u32, is_sound: Bool) {
  var rng = random.new(seed)
  lines = if is_sound {
    samples.sound_lines(edit rng, 5, "MV??????")
  } else {
    samples.scribble(edit rng, 5, 6)
  }

  design = samples.design_of(5, 5, lines)
  first = analysis.analyze(design) catch mesh.Contradiction(_) { return }
  second = analysis.analyze(completed(design, first))

  expect second.mesh.vertices == first.mesh.vertices
  expect second.mesh.creases.map(crease => crease.given) == first.directions
  expect second.troubles.is_empty() == first.troubles.is_empty()
}
