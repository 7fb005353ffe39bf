import random
import ./analysis
import ./grid { Point }
import ./layers { Fact }
import ./piling { Paper }
import ./samples { model_of }
import ./shape { Shape }

const plenty = 1_000_000_000

test "the piles are the model's, and a group to blame has no face to spare" (seed: u32) {
  set_time_limit(120s)
  var rng = random.new(seed)
  for _ in 0..10 {
    drawn = samples.small_design(edit rng)
    folded = analysis.analyze(drawn.text()).folded else panic("the angles are sound")
    paper = Paper(drawn, folded.faces.map(face => face.outline))
    match settle(model_of(drawn.text([1, 100_000_001][rng.below(2)])), plenty) {
      :stacked(stack) => expect paper.is_stacked_as(stack.piles().map(pile => numbers(pile)))
      :collision(blamed) => if blamed.size <= 12 {  // The model is too slow for a larger group.
        group = numbers(blamed)
        expect group.is_sorted() and not paper.can_stack(group)
        expect group.all(spare => paper.can_stack(group.filter(face => face != spare)))
      }
      :gave_up => expect false
    }
  }
}

fn numbers(faces: [Face]) -> List<Int> { faces.map(face => Int(face)) }

test "too little work never changes the answer, and leaves a group that still collides" {
  var kinds = Set<Text>()
  colliding = model_of("sheet 7 1\nM 1,0 1,1\nV 3,0 3,1\nV 4,0 4,1\nV 5,0 5,1")
  stackable = model_of("sheet 5 1\nV 2,0 2,1\n? 3,0 3,1")
  for steps in 0..100_000 by 250 {
    match settle(colliding, steps) {
      :stacked(_) => expect false
      :collision(group) => {
        expect [1, 2, 3, 4].all(face => group.has(Face(face)))
        kinds.add("collision")
      }
      :gave_up => kinds.add("gave up")
    }

    verdict = settle(stackable, steps)
    expect verdict is :gave_up or verdict == settle(stackable, plenty)
    if verdict is :stacked(_) { kinds.add("stacked") }
  }

  expect kinds.size == 3
}

fn shape_of(corners: [(Int, Int)]) -> Shape {
  Shape.around(corners.map(((x, y)) => Point { x, y }))
}

test "three faces may overlap in a ring, unless they all cover one spot" {
  top = shape_of([(0, 0), (8, 0), (8, 2), (0, 2)])
  left = shape_of([(0, 0), (2, 0), (2, 8), (0, 8)])
  marks = [(0, 1), (1, 2), (2, 0)].map(((lower, upper)) => Fact {
    lower: Face(lower),
    upper: Face(upper),
  })

  // The first band only touches the corner of the square that the other two share.
  for near in [4, 2] {
    band = shape_of([(near, 0), (8, 0), (0, 8), (0, near)])
    verdict = settle(Model { shapes: [top, left, band], folds: [], marks }, plenty)
    expect if near == 4 { verdict is :stacked(_) } else { verdict == :collision([0, 1, 2]) }
  }
}

// Takes a model that can be stacked, and returns the least work that it takes without preferences.
fn least_steps(model: Model) -> Int {
  var too_few = 0, enough = plenty
  while enough - too_few > 1 {
    steps = (too_few + enough) / 2
    if settle(model, steps) is :stacked(_) { enough = steps } else { too_few = steps }
  }

  enough
}

test "whatever is preferred, the work that's enough for an order without it is still enough" {
  set_time_limit(120s)
  var rng = random.new(13), tried = 0
  for _ in 0..150 {
    model = model_of(samples.small_design(edit rng).text())
    if settle(model, plenty) is not :stacked(_) { continue }

    (preferred, least) = (samples.preferences(edit rng, model), least_steps(model))
    for steps in [least, least + rng.below(least), plenty] {
      expect settle(model, steps, preferred) is :stacked(_)
    }

    tried += 1
  }

  expect tried > 50
}

test "more work only keeps more, and a preference only gives way without need if it runs out" {
  set_time_limit(120s)
  var rng = random.new(15), cut_short = 0, improved = 0, settled = 0
  for _ in 0..150 {
    model = model_of(samples.small_design(edit rng).text())
    :stacked(plain) = settle(model, plenty) else continue
    (preferred, least) = (samples.preferences(edit rng, model), least_steps(model))
    var kept = preferred.filter(fact => plain.order.has(fact))

    // None of these is enough for the head start, which may keep other facts.
    for tenths in 10..25 {
      :stacked(stack) = settle(model, least * tenths / 10, preferred) else panic("it's enough")
      lost = preferred.filter(fact => not stack.order.has(fact))
      expect not kept.any(fact => lost.has(fact))
      if kept.size + lost.size < preferred.size { improved += 1 }
      kept = preferred.filter(fact => stack.order.has(fact))
      if stack.is_cut_short {
        expect not lost.is_empty()
        cut_short += 1
        continue
      }

      for fact in lost {
        with_it = Model { ..model, marks: model.marks + kept + [fact] }
        expect settle(with_it, plenty) is :collision(_)
        settled += 1
      }

      break
    }
  }

  expect cut_short > 100 and improved > 20 and settled > 50
}

test "preferences that fold together still lead to an order where the plain search gives up" {
  set_time_limit(120s)
  var design = "sheet 12 12\n", seed = 2
  for i in 1..12 {
    design.add("? {i},0 {i},12\n? 0,{i} 12,{i}\n")
    for ends in ["{i},0 {i},1", "{i},11 {i},12", "0,{i} 1,{i}", "11,{i} 12,{i}"] {
      seed = (seed * 75 + 74) % 65537
      design.add("{["V", "M"][seed % 2]} {ends}\n")
    }
  }

  model = model_of(design)
  :stacked(known) = settle(model, max_steps) else panic("it takes a long search")
  preferred = model.folds.map(fold => {
    valley = Fact { lower: fold.front, upper: fold.back }
    if known.order.has(valley) { valley } else { valley.reversed() }
  })

  expect settle(model, 100_000_000) is :gave_up
  expect settle(model, 100_000_000, preferred) is :stacked(stack)
    and preferred.all(fact => stack.order.has(fact))
}
