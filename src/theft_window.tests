test "three times lie between the two clues" {
  (early, late) = (TheftWindow { last_seen: 0 }, TheftWindow { last_seen: 1 })
  expect early.times() == [1, 2, 3] and early.hidden_by() == 4
  expect late.times() == [2, 3, 4] and late.hidden_by() == 5
}
