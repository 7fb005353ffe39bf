import random
import ./analysis
import ./piling { Paper }
import ./samples

fn accepts(design: Str, order: Order) -> Bool {
  var budget = Budget { steps: 1_000_000 }
  samples.model_of(design).is_stacked_by(order, edit budget)
}

fn order_by(face_count: Int, is_below: fn(Int, Int) -> Bool) -> Order {
  covered = List.filled_by(face_count, later => {
    BitSet.of(List.filled_by(later, face => Size(face)).filter(face => is_below(face, later)))
  })

  Order { covered }
}

fn order_of(pile: [Int]) -> Order {
  order_by(pile.size, (a, b) => pile[(pile.find(a) else panic("it's piled"))..].has(b))
}

test "a valley puts the next face above the still one, and a mountain puts it below" {
  expect accepts("sheet 2 1\nV 1,0 1,1", order_of([0, 1]))
  expect not accepts("sheet 2 1\nV 1,0 1,1", order_of([1, 0]))
  expect accepts("sheet 2 1\nM 1,0 1,1", order_of([1, 0]))
}

test "a face may lie inside a fold if it only reaches up to it" {
  expect accepts("sheet 4 1\n? 2,0 2,1\n? 3,0 3,1", order_of([0, 2, 1]))
  expect not accepts("sheet 5 1\n? 2,0 2,1\n? 3,0 3,1", order_of([0, 2, 1]))
}

test "folds may nest or lie apart, but not interlock" {
  strip = "sheet 4 1\n? 1,0 1,1\n? 2,0 2,1\n? 3,0 3,1"
  expect accepts(strip, order_of([0, 1, 2, 3])) and accepts(strip, order_of([0, 2, 3, 1]))
  expect not accepts(strip, order_of([0, 2, 1, 3]))
}

test "three faces that cover one spot can't form a ring" {
  expect not accepts("sheet 3 1\n? 1,0 1,1\n? 2,0 2,1", order_by(3, (a, b) => b == a + 1))
}

test "an order is accepted just when the model finds its piles sound" {
  set_time_limit(120s)
  var rng = random.new(3), accepted = 0, refused = 0
  for _ in 0..300 {
    drawn = samples.small_design(edit rng)
    folded = analysis.analyze(drawn.text()).folded else panic("the angles are sound")
    if not (4 <= folded.faces.size <= 9) { continue }

    paper = Paper(drawn, folded.faces.map(face => face.outline))
    var all = List.filled_by(folded.faces.size, face => face)
    for _ in 0..30 {
      rng.shuffle(edit all)
      piles = paper.places.values().map(layers => all.filter(face => layers.has(face)))
      is_stacked = paper.is_stacked(piles)
      expect accepts(drawn.text(), order_of(all)) == is_stacked
      if is_stacked { accepted += 1 } else { refused += 1 }
    }
  }

  expect accepted > 200 and refused > 200
}
