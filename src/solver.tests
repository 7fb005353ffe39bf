import random
import ./analysis
import ./piling { Paper }
import ./samples

fn is_refuted(model: Model, edit budget: Budget) -> Bool {
  puzzle = Puzzle(model, model.faces(), edit budget)
  solve(model, puzzle, edit budget) is :refutation(_)
}

test "a group is stacked just when the model can stack it" {
  set_time_limit(120s)
  var rng = random.new(4), stacked = 0, collisions = 0
  for round in 0..600 {
    drawn = samples.small_design(edit rng)
    folded = analysis.analyze(drawn.text()).folded else panic("the angles are sound")
    if not (4 <= folded.faces.size <= 12) { continue }

    model = samples.model_of(drawn.text())
    group = model.faces().filter(_ => round % 2 == 0 or rng.below(5) > 0)
    paper = Paper(drawn, folded.faces.map(face => face.outline))
    var budget = Budget { steps: 100_000_000 }
    puzzle = Puzzle(model, group, edit budget)
    answer = solve(model, puzzle, edit budget)
    expect (answer is :solved(_)) == paper.can_stack(group.map(face => Int(face)))
    match answer {
      :solved(Solution { order, .. }) => {
        expect group != model.faces() or model.is_stacked_by(order, edit budget)
        stacked += 1
      }
      :refutation(lemmas) => {
        expect refutation.refutes(model, group, lemmas, edit budget)
        collisions += 1
      }
    }
  }

  expect stacked > 50 and collisions > 50
}

// These are too deep for the model, and take many lemmas.
test "each answer for a partly marked map passes its check" {
  set_time_limit(120s)
  var rng = random.new(5), stacked = 0, collisions = 0
  for _ in 0..80 {
    var design = "sheet 6 6\n"
    for i in 1..6 {
      for j in 0..6 {
        [down, across] = List.filled_by(2, _ => Char("MV????"[rng.below(6)])) else panic("two")
        design.add("{down} {i},{j} {i},{j + 1}\n{across} {j},{i} {j + 1},{i}\n")
      }
    }

    model = samples.model_of(design)
    var budget = Budget { steps: 1_000_000_000 }
    puzzle = Puzzle(model, model.faces(), edit budget)
    match solve(model, puzzle, edit budget) {
      :solved(Solution { order, .. }) => {
        expect model.is_stacked_by(order, edit budget)
        stacked += 1
      }
      :refutation(lemmas) => {
        expect refutation.refutes(model, model.faces(), lemmas, edit budget)
        collisions += 1
      }
    }
  }

  expect stacked > 10 and collisions > 10
}

test "preferences change no answer, and one only gives way if the layers can't keep it" {
  set_time_limit(120s)
  var rng = random.new(8), kept_count = 0, gave_way = 0, collisions = 0
  for _ in 0..300 {
    model = samples.model_of(samples.small_design(edit rng).text())
    preferred = samples.preferences(edit rng, model)
    var budget = Budget { steps: 1_000_000_000 }
    puzzle = Puzzle(model, model.faces(), edit budget)
    match solve(model, puzzle, edit budget, preferred) {
      :solved(Solution { order, .. }) => {
        expect model.is_stacked_by(order, edit budget)
        kept = preferred.filter(fact => order.has(fact))
        kept_count += kept.size
        for fact in preferred.filter(fact => not order.has(fact)) {
          with_it = Model { ..model, marks: model.marks + kept + [fact] }
          expect is_refuted(with_it, edit budget)
          gave_way += 1
        }
      }
      :refutation(lemmas) => {
        expect refutation.refutes(model, model.faces(), lemmas, edit budget)
        collisions += 1
      }
    }
  }

  expect kept_count > 200 and gave_way > 200 and collisions > 20
}

test "an order with one more fact is found just when marking it and the kept ones would stack" {
  set_time_limit(120s)
  var rng = random.new(14), improved = 0, refused = 0
  for _ in 0..500 {
    model = samples.model_of(samples.small_design(edit rng).text())
    wanted = samples.preferences(edit rng, model)
    var budget = Budget { steps: 1_000_000_000 }
    puzzle = Puzzle(model, model.faces(), edit budget)
    :solved(first) = solve(model, puzzle, edit budget) else continue
    var order = first.order, improver = Improver(first, wanted)
    for fact in wanted {
      if order.has(fact) { continue }

      kept = wanted.filter(each => order.has(each))
      with_it = Model { ..model, marks: model.marks + kept + [fact] }
      if improver.order_with(fact, edit budget) is some(better) {
        expect with_it.is_stacked_by(better, edit budget)
        order = better
        improved += 1
      } else {
        expect is_refuted(with_it, edit budget)
        refused += 1
      }
    }
  }

  expect improved > 100 and refused > 200
}
