import ./samples

fn told(witness: Person, time: Time, glance: Direction? = none) -> List<Fact> {
  account(samples.house(), samples.actual(), witness, time, glance)
}

test "only someone in the kitchen knows about the cake" {
  expect told(:mum, 1) == [:only([:mum, :dad], :kitchen, 1), :cake_there(1)]
  expect told(:mum, 3) == [:only([:mum], :kitchen, 3), :cake_gone(3)]
  expect told(:mum, 4) == [:only([:mum], :study, 4)]
}

test "a witness can see through a door, but not through a wall" {
  expect told(:mum, 2, :south) == [:only([:mum, :dad], :hall, 2), :was_in(:gran, :bedroom, 2)]
  expect told(:gran, 2, :west) == [:only([:gran], :bedroom, 2)]
}

test "nobody sees the thief at work" { expect told(:dad, 2, :west) == told(:dad, 2) }
