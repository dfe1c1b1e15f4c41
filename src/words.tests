import ./samples

expect names([:mum]) == "Mum" and names([:mum, :dad, :ben]) == "Mum, Dad and Ben"

test "the notebook says whether anyone else could have been in the room" {
  expect written(:was_in(:ben, :hall, 1)) == "Ben was in the Hall at 2:30."
  expect written(:only([], :hall, 1)) == "Nobody was in the Hall at 2:30."
  expect written(:only([:ben], :hall, 1)) == "Ben was alone in the Hall at 2:30."
  expect written(:only([:mum, :ben], :hall, 1)) == "Only Mum and Ben were in the Hall at 2:30."
}

test "a relative speaks in the first person" {
  case = samples.case()
  expect spoken(:dad, case.answer(:dad, 1))
    == "At 2:30 I was in the Kitchen with Mum, and nobody else. The cake was still on the table."
  expect spoken(:gran, case.answer(:gran, 2)) == "At 3:00 I was in the Hall, all by myself."
}

test "a crowd is described briefly enough for the notebook" {
  expect jotted(:only([:mum, :dad, :gran, :uncle, :auntie], :bedroom, 5))
    == "Everyone but Ben was in here."
  expect jotted(:only(copy Person.all[..], :bedroom, 5)) == "Everyone was in here."
}
