import ./samples

test "a fibber fibs about one time, and tells the truth about the others" {
  case = samples.case()
  expect case.answer(:gran, 2) == [Entry { source: :said(:gran), fact: :only([:gran], :hall, 2) }]
  expect case.answer(:gran, 3).map(entry => entry.fact) == [:only([:gran, :uncle], :lounge, 3)]
}

test "the crumbs lead from one clue about the cake to the other" {
  case = samples.case()
  expect case.clue(:kitchen).fact == :cake_there(0) and case.clue(:laundry).fact == :cake_gone(4)
  expect case.crumbs_lead_to(:kitchen) == :study and case.crumbs_lead_to(:study) == :laundry
  expect case.crumbs_lead_to(:laundry) is none and case.crumbs_lead_to(:hall) is none
}

test "another clue shows that someone was in its room, or that nobody was" {
  case = samples.case()
  expect case.clue(:hall).fact == :was_in(:uncle, :hall, 4)
  expect case.clue(:lounge).fact == :only([], :lounge, 2)
}

test "someone with a secret says where they really were, and the thief doesn't" {
  var notes = Notebook.new()
  samples.case().own_up(samples.ben_fib, edit notes)
  expect notes.entries.is_empty() and notes.crossed_out == [samples.ben_fib.entry()]
  samples.case().own_up(samples.gran_fib, edit notes)
  expect notes.entries == [Entry { source: :confessed(:gran), fact: :only([:gran], :bedroom, 2) }]
}
