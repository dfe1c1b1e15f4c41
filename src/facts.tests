test "nobody is in two rooms at once" {
  expect not can_both_be_true(:was_in(:mum, :hall, 2), :was_in(:mum, :study, 2))
  expect not can_both_be_true(:only([:mum], :hall, 2), :only([:mum, :ben], :study, 2))
  expect can_both_be_true(:was_in(:mum, :hall, 2), :was_in(:mum, :study, 3))
  expect can_both_be_true(:was_in(:mum, :hall, 2), :was_in(:dad, :hall, 2))
}

test "a room can't hold someone who was left out of it" {
  expect not can_both_be_true(:only([:mum], :hall, 2), :was_in(:dad, :hall, 2))
  expect not can_both_be_true(:only([:mum], :hall, 2), :only([:dad], :hall, 2))
  expect not can_both_be_true(:only([:mum], :hall, 2), :only([], :hall, 2))
  expect can_both_be_true(:only([:mum, :dad], :hall, 2), :only([:dad, :mum, :dad], :hall, 2))
}

test "the cake doesn't come back, and someone needs a chance to take it" {
  expect not can_both_be_true(:cake_gone(2), :cake_there(3))
  expect not can_both_be_true(:cake_there(2), :cake_gone(3))
  expect not can_both_be_true(:cake_there(4), :only([], :kitchen, 5))
  expect can_both_be_true(:cake_there(2), :cake_gone(4))
}

test "an alibi has to cover every time when the cake could have gone" {
  known: List<Fact> = [:cake_there(1), :cake_gone(4), :was_in(:gran, :garden, 2)]
  expect could_have_taken(known, :gran)
  expect not could_have_taken(known + [:was_in(:gran, :hall, 3)], :gran)
  expect not could_have_taken(known + [:only([:dad], :kitchen, 3)], :gran)
  expect could_have_taken([], each(Person.all))
}

test "the order of two facts doesn't matter" (a: Fact, b: Fact) {
  expect can_both_be_true(a, b) == can_both_be_true(b, a)
}
