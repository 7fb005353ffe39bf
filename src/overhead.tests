import random
import ./analysis { Options }
import ./folding
import ./layers
import ./samples

test "an edge is drawn just where different faces show on its two sides" (seed: u32) {
  var rng = random.new(seed)
  design = samples.design_of(4, 4, samples.sound_lines(edit rng, 4, "?", 6))
  found = analysis.analyze(design, Options { layers: true })
  some(:stacked(stack)) = found.layers else return
  faces = found.folded?.faces else panic("the angles are sound")
  var drawn = Set<(Point, Int)>()
  for (from, to) in edges(stack.cells) {
    heading = samples.heading_between(from, to)
    for done in 0..max((to.x - from.x).abs(), (to.y - from.y).abs()) {
      drawn.add((samples.step(from, heading, done), heading))
    }
  }

  for x in -10..10 {
    for y in -10..10 {
      for heading in 0..4 {
        from = Point { x, y }
        if heading % 2 == 1 and (x + y) % 2 != 0 { continue }

        [left, right] = [6, 2].map(turn => {
          showing_at(faces, stack.order, samples.beside(from, heading, turn))
        }) else panic("there are two")

        expect drawn.has((from, heading)) == (left != right)
      }
    }
  }
}

fn showing_at(faces: [folding.FoldedFace], order: layers.Order, spot: Point) -> Face? {
  covering = List
    .filled_by(faces.size, face => Face(face))
    .filter(face => samples.holds(faces[face].landed, spot))
  covering.first_where(top => covering.all(face => not order.is_below(top, face)))
}
