test "every number gives a case with several secrets, and always the same one" (number: u32) {
  case = case_numbered(number)
  expect case == case_numbered(number)
  expect case.fibs.count(fib => fib.secret is not none) >= 3
  expect case.fibs.filter(fib => fib.secret is none).map(fib => (fib.person, fib.time))
    == [(case.actual.thief, case.actual.taken_at)]
}

test "the crumbs go through doors, and both ends have a clue about the cake" (number: u32) {
  case = case_numbered(number)
  for step in 1..case.trail.size {
    expect case.plan.has_door(case.trail[step - 1], case.trail[step])
  }

  expect case.trail[0] == :kitchen and case.clue(:kitchen).fact is :cake_there(_)
  expect case.clue(case.hiding_place()).fact is :cake_gone(_)
}

test "anyone can be the thief, at several times" {
  cases = List.filled_by(60, number => case_numbered(u32(number)))
  expect Set.of(cases.map(case => case.actual.thief)).size == 6
  expect Set.of(cases.map(case => case.actual.taken_at)).size == 4
}

test "no two fibbers name the same room at the same time" (number: u32) {
  fibs = case_numbered(number).fibs
  expect Set.of(fibs.map(fib => (fib.cover, fib.time))).size == fibs.size
}
