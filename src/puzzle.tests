import ./samples

fn puzzle_of(design: Str, group: [Face]) -> Puzzle {
  var budget = Budget { steps: 100_000_000 }
  Puzzle(samples.model_of(design), group, edit budget)
}

test "each literal names its own two faces, in a pile that's deeper than a word is wide" {
  design = "sheet 150 1\n" + List.filled_by(149, x => "? {x + 1},0 {x + 1},1\n").join("")
  puzzle = puzzle_of(design, List.filled_by(150, face => Face(face)).filter(face => face % 7 != 3))
  expect puzzle.pairs.size == 129 * 128 / 2
  for literal in 0..2 * puzzle.pairs.size {
    fact = puzzle.fact(Literal(literal))
    expect puzzle.literal(fact.lower, fact.upper) == literal
    expect puzzle.fact(opposite(Literal(literal))) == fact.reversed()
  }
}

test "a face that's cut away takes its marks and its folds with it" {
  design = "sheet 5 1\nV 2,0 2,1\nV 3,0 3,1"
  whole = puzzle_of(design, [0, 1, 2])
  expect whole.pairs.size == 3
  expect whole.parities.map(parity => parity.fault)
    == [:wrong_way(0), :wrong_way(1), :pierced(0, 2), :pierced(1, 0)]
  cut = puzzle_of(design, [0, 2])
  expect cut.pairs.size == 1 and cut.parities.is_empty()
}
