import ./stacking

fn flaw_of(marks: Str) -> Flaw? {
  var star = List<Ray>()
  for heading in 0..8 {
    match marks[heading] {
      'M' => star.push(Ray { heading, direction: :mountain })
      'V' => star.push(Ray { heading, direction: :valley })
      '?' => star.push(Ray { heading, direction: none })
      else => {}
    }
  }

  flaw(star)
}

expect flaw_of("M...M...") is none
expect flaw_of("M.M.M.V.") is none
expect flaw_of("..?.....") == :loose_end
expect flaw_of("M.M.V...") == :odd_count(3)
expect flaw_of("M.M.....") == :uneven_wedges(90)
expect flaw_of("M...V...") == :unbalanced(1, 1)
expect flaw_of("M.M.M.M.") == :unbalanced(4, 0)
expect flaw_of("MM.M..V.") == :trapped_wedge
expect flaw_of("MM.?..?.") == :no_choice

// These counts are known from Hull's "Counting mountain-valley assignments for flat folds".
test "the model finds as many ways to fold as are known" {
  flat = stacking.flat_stars()
  shapes = ["?...?...", "?.?.?.?.", "???..?..", "??.?..?.", "????????"]
  expect shapes.map(shape => flat.count(full => stacking.can_become(shape, full)))
    == [2, 8, 6, 4, 112]
}

test "every star that the grid allows passes just when its layers can be stacked" {
  set_time_limit(120s)
  flat = stacking.flat_stars()
  for marks in stacking.all_words(".MV?", 8) {
    if marks == "........" { continue }
    can_fold = flat.any(full => stacking.can_become(marks, full))
    expect (marks, flaw_of(marks) is none) == (marks, can_fold)
  }
}
