const alone = Fact.only([:gran], :garden, 2)

// The cake is known to have gone at 3:00.
fn notebook_with(entry: Entry) -> Notebook {
  var notes = Notebook.new()
  notes.write([
    Entry { source: :clue(:kitchen), fact: :cake_there(1) },
    Entry { source: :said(:mum), fact: :cake_gone(3) },
    entry,
  ])
  notes
}

test "saying that you were alone doesn't clear you" {
  expect notebook_with(Entry { source: :said(:gran), fact: alone }).suspects().size == 6
}

test "a confession clears you, and company clears you both" {
  confession = Entry { source: :confessed(:gran), fact: alone }
  expect notebook_with(confession).suspects() == [:mum, :dad, :uncle, :auntie, :ben]
  company = Entry { source: :said(:gran), fact: :only([:gran, :ben], :garden, 2) }
  expect notebook_with(company).suspects() == [:mum, :dad, :uncle, :auntie]
}

test "an entry is written once, under its room and time" {
  entry = Entry { source: :said(:gran), fact: alone }
  var notes = notebook_with(entry)
  notes.write([entry])
  expect notes.in_square(:room(:garden), 2) == [entry]
  expect notes.in_square(:room(:garden), 3).is_empty()
  expect notes.in_square(:cake, 3).size == 1 and notes.in_square(:room(:kitchen), 3).is_empty()
}

test "a sure entry outranks someone's own word, and a fib that's crossed out counts for nothing" {
  claimed = Entry { source: :said(:gran), fact: alone }
  var notes = notebook_with(claimed)
  expect notes.whereabouts(:gran, 2) == :maybe(:garden) and notes.whereabouts(:gran, 3) is none

  var retracted = copy notes
  retracted.cross_out(claimed)
  expect retracted.whereabouts(:gran, 2) is none

  notes.write([Entry { source: :said(:ben), fact: :was_in(:gran, :hall, 2) }])
  expect notes.whereabouts(:gran, 2) == :surely(:hall)
}
