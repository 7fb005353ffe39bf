import ./samples

fn accepts(design: Str, group: [Face], lemmas: [Lemma]) -> Bool {
  var budget = Budget { steps: 1_000_000 }
  refutes(samples.model_of(design), group, lemmas, edit budget)
}

fn deduce(lower: Face, upper: Face, fault: Fault) -> Deduction {
  Deduction { fact: Fact { lower, upper }, reason: :fault(fault) }
}

// Both ends are folded onto the short middle, and each is too long to fit inside the other's fold.
const rolled = "sheet 5 1\nV 2,0 2,1\nV 3,0 3,1"

fn argument() -> List<Lemma> {
  deductions: List<Deduction> = [
    deduce(0, 1, :wrong_way(0)),
    deduce(2, 1, :wrong_way(1)),
    deduce(2, 0, :pierced(0, 2)),
    deduce(0, 2, :pierced(1, 0)),
  ]

  [Lemma { supposed: [], deductions }]
}

test "a sound argument is accepted, but not for a design or a group that it doesn't fit" {
  expect accepts(rolled, [0, 1, 2], argument())
  expect not accepts(rolled, [0, 1], argument())
  expect not accepts("sheet 4 1\nV 2,0 2,1\nV 3,0 3,1", [0, 1, 2], argument())
  expect not accepts("sheet 5 1\nV 2,0 2,1\nM 3,0 3,1", [0, 1, 2], argument())
}

test "an argument with a gap is refused" {
  var lemmas = argument()
  lemmas[0].deductions.remove(each(0..4))
  expect not accepts(rolled, [0, 1, 2], lemmas)
}

test "an argument can't rest on itself, or on what it only supposed" {
  fact = Fact { lower: 0, upper: 1 }
  both_ways = [fact, fact.reversed()].map(each => Deduction { fact: each, reason: :lemma(0) })
  expect not accepts(rolled, [0, 1, 2], [Lemma { supposed: [], deductions: both_ways }])
  expect not accepts(rolled, [0, 1, 2], [Lemma { ..argument()[0], supposed: [fact] }])
  expect not accepts(rolled, [0, 1, 2], [])
}
