import random
import ./analysis
import ./piling { Paper }
import ./samples

test "a group is stacked just when the model can stack it" {
  set_time_limit(120s)
  var rng = random.new(4), stacked = 0, collisions = 0
  for round in 0..600 {
    drawn = samples.small_design(edit rng)
    found = analysis.analyze(drawn.text())
    folded = found.folded else panic("the angles are sound")
    if not (4 <= folded.faces.size <= 12) { continue }

    model = Model.of(found.mesh, folded)
    group = model.faces().filter(_ => round % 2 == 0 or rng.below(5) > 0)
    paper = Paper(drawn, folded.faces.map(face => face.outline))
    var budget = Budget { steps: 100_000_000 }
    if solve(model, group, edit budget) is some(order) {
      expect paper.can_stack(group.map(face => Int(face)))
      expect group != model.faces() or model.is_stacked_by(order, edit budget)
      stacked += 1
    } else {
      expect not paper.can_stack(group.map(face => Int(face)))
      collisions += 1
    }
  }

  expect stacked > 50 and collisions > 50
}
