import random
import ./analysis
import ./samples

test "three shapes share an area just when some spot is in them all" (seed: u32) {
  var rng = random.new(seed)
  design = samples.design_of(4, 4, samples.sound_lines(edit rng, 4, "?", 4))
  faces = analysis.analyze(design).folded?.faces else panic("the angles are sound")
  spots = samples.spots(10).map(spot => Point { x: spot.x - 40, y: spot.y - 40 })
  for _ in 0..20 {
    three = List.filled_by(3, _ => copy faces[rng.below(faces.size)].landed)
    expect share_area(Shape.around(three[0]), Shape.around(three[1]), Shape.around(three[2]))
      == spots.any(spot => three.all(outline => samples.holds(outline, spot)))
  }
}
