import ./samples

const in_hall = Entry { source: :said(:mum), fact: :only([:mum, :dad], :hall, 2) }

// She has asked Mum and Gran about 3:00, and is with Gran.
fn after_two_questions() -> Game {
  var current = Game.new(samples.case())
  for _ in 0..2 {
    expect current.walk(:east)
    _ = current.ask(2)
  }

  current
}

test "she walks through doors and not walls, which takes no time" {
  var current = Game.new(samples.case())
  expect not current.walk(:north) and current.room == :kitchen
  expect current.walk(:south) and not current.walk(:east) and current.room == :study
  expect current.minutes_left == 60
}

test "a question needs someone to answer it" {
  var current = Game.new(samples.case())
  expect current.ask(0) fails :nobody_here
  expect current.minutes_left == 60
}

test "questions and searches take time, but only once" {
  var current = after_two_questions()
  expect current.minutes_left == 58
  for _ in 0..2 {
    _ = current.ask(2)
    _ = current.search()
    expect current.minutes_left == 56 and current.notes.entries.size == 3
  }
}

test "a contradiction unlocks a secret, once" {
  var current = after_two_questions()
  expect current.challenge(in_hall, samples.gran_fib.entry()) == :succeeded([samples.gran_fib])
  expect current.challenge(samples.gran_fib.entry(), in_hall) == :succeeded([])
  expect current.secret_tally() == (1, 3) and current.minutes_left == 58
}

test "pointing at a fib isn't enough without a fact against it" {
  var current = after_two_questions()
  clue = current.search()
  expect current.challenge(samples.gran_fib.entry(), clue) == :both_could_be_true
  expect current.secret_tally() == (0, 3) and current.minutes_left == 54
}

test "two fibbers who name the same room both own up" {
  var case = samples.case()
  case.fibs[3].cover = :hall
  var current = Game.new(case)
  expect current.walk(:east) and current.walk(:east)
  (_, :answer(gran)) = current.ask(2) else panic("she isn't caught yet")
  expect current.walk(:south)
  (_, :answer(ben)) = current.ask(2) else panic("nor is he")
  expect current.challenge(gran[0], ben[0]) == :succeeded([case.fibs[0], case.fibs[3]])
}

test "when the hour is up she learns nothing new, but can still challenge" {
  var current = after_two_questions()
  _ = current.ask(0)
  for _ in 0..28 { _ = current.challenge(in_hall, in_hall) }
  expect current.minutes_left == 1
  expect current.search() succeeds
  expect current.ask(1) fails :out_of_time
  expect current.walk(:west)
  expect current.search() fails :out_of_time
  expect current.challenge(in_hall, samples.gran_fib.entry()) == :succeeded([samples.gran_fib])
}

test "naming the thief too soon is only a lucky guess" {
  expect after_two_questions().verdict(:ben) == :lucky_guess
  expect after_two_questions().verdict(:gran) == :wrong
}

test "a tricky case has 40 minutes, and any question takes one of them" {
  var current = Game.new(Mystery { ..samples.case(), level: :tricky })
  expect current.minutes_left == 40 and current.walk(:east)
  _ = current.ask(each(0..6))
  expect current.minutes_left == 39
}
