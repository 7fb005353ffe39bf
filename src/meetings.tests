import ./stacking

// A fan wider than the sheet's edge allows can trap a wedge, so the model doesn't pass everything.
expect [".MM.", ".VV.", ".MV.", ".VM."].map(marks => stacking.can_stack_fan(marks))
  == [false, false, true, true]

// One crease can leave a corner of the sheet, and three can leave any other point on its edge.
test "the paper around a point on the sheet's edge folds flat, however it's marked" {
  fans = stacking.all_words(".MV", 1) + stacking.all_words(".MV", 3)
  expect fans.filter(marks => not stacking.can_stack_fan(marks)) == []
}
