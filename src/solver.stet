// Checks a case, by gathering all the evidence that a detective could.
import ./afternoon { Afternoon, Person, Time, time_count }
import ./facts { Fact, can_both_be_true }
import ./house { Room }
import ./mystery { Fib, Mystery }
import ./notebook { Notebook, sure_ones_are_true }

// Whether someone's notebook holds every clue, and every answer about a time that matters.
pub spec fn has_open_evidence(case: Mystery, notes: Notebook) -> Bool {
  (every room: Room { notes.entries.has(case.clue(room)) }) and every person: Person {
    every time: Time {
      if case.matters(time) { notes.has_all(case.answer(person, time)) }
    }
  }
}

// Whether it also holds the confession to every fib that one of its entries contradicts.
pub spec fn is_complete(case: Mystery, notes: Notebook) -> Bool {
  has_open_evidence(case, notes) and every fib in case.fibs {
    if is_contradicted(fib, notes) {
      notes.crossed_out.has(fib.entry()) and notes.has_all(case.confession(fib))
    }
  }
}

// Whether a notebook holds this fib, and an entry that can't be true along with it.
pub spec fn is_contradicted(fib: Fib, notes: Notebook) -> Bool {
  notes.entries.has(fib.entry())
    and any other in notes.entries { clash(fib.entry().fact, other.fact) }
}

pub spec fn clash(a: Fact, b: Fact) -> Bool {
  every possible: Afternoon { not (a.is_true_of(possible) and b.is_true_of(possible)) }
}

// The notebook after every search and every question that matters, but before any challenge.
pub fn open_evidence(case: Mystery) -> Notebook {
  claim result.crossed_out.is_empty()
  claim every hers: Notebook {
    if has_open_evidence(case, hers) { hers.has_all(result.entries) }
  }

  var notes = Notebook.new()
  for room in Room.all { notes.write([case.clue(room)]) }
  for person in Person.all {
    // This spares the prover a long search.
    invariant every hers: Notebook {
      if has_open_evidence(case, hers) { hers.has_all(notes.entries) }
    }

    for time in 0..time_count {
      if case.matters(time) { notes.write(case.answer(person, time)) }
    }
  }

  notes
}

// Lists the fibs that still stand in the notebook, though another entry contradicts them.
pub fn exposed_fibs(case: Mystery, notes: Notebook) -> List<Fib> {
  claim every fib: Fib {
    result.has(fib)
      == (case.fibs.has(fib)
        and is_contradicted(fib, notes)
        and not notes.crossed_out.has(fib.entry()))
  }

  case.fibs.filter(fib => {
    told = fib.entry()
    notes.entries.has(told)
      and not notes.crossed_out.has(told)
      and notes.entries.any(other => not can_both_be_true(told.fact, other.fact))
  })
}

// The notebook once there's nothing left to challenge either.
pub fn all_evidence(case: Mystery) -> Notebook {
  // The solver gets nothing that a detective couldn't, in whatever order she works.
  claim every hers: Notebook {
    if is_complete(case, hers) { hers.includes(result) }
  }

  var notes = open_evidence(case)
  while exposed_fibs(case, notes).first() is some(fib) {
    invariant every hers: Notebook {
      if is_complete(case, hers) { hers.includes(notes) }
    }

    // She has the two entries that give this fib away, so she has its confession too.
    prove case.fibs.has(fib) and is_contradicted(fib, notes)
    prove every hers: Notebook {
      if hers.includes(notes) { is_contradicted(fib, hers) }
    }

    case.own_up(fib, edit notes)
  }

  notes
}

// In a fair case, every fib is false and can be caught, and the evidence that she can get to leaves
// only the thief.
pub fn is_fair(case: Mystery) -> Bool {
  claim if result { points_only_to(all_evidence(case), case.actual.thief) }
  claim if result { is_fit_to_play(case) }
  claim if result {
    every fib in case.fibs { all_evidence(case).crossed_out.has(fib.entry()) }
  }

  notes = all_evidence(case)
  case.fibs.all(fib => can_own_up(fib, case.actual) and notes.crossed_out.has(fib.entry()))
    and notes.suspects() == [case.actual.thief]
    and can_be_investigated(case)
    and cake_clues_fit(case)
}

fn cake_clues_fit(case: Mystery) -> Bool {
  claim if result { crumbs_show_what_matters(case) }

  :cake_there(seen) = case.clue(:kitchen).fact else return false
  :cake_gone(hidden) = case.clue(case.hiding_place()).fact else return false
  window = case.window()
  seen == window.last_seen and hidden == window.hidden_by()
}

// The solver takes every clue and answer without walking, but she has to go and get them.
fn can_be_investigated(case: Mystery) -> Bool {
  claim if result { is_within_reach(case) }

  case.house.can_be_toured()
    and Person.all.all(person => case.relative_in(case.waiting_in[Int(person)]) == person)
}

// What has to hold of every case that's played.
pub spec fn is_fit_to_play(case: Mystery) -> Bool {
  is_within_reach(case)
    and fibs_are_false(case)
    and is_solvable(case)
    and crumbs_show_what_matters(case)
}

// The clues at the two ends of the crumbs leave three times, and no other time matters.
spec fn crumbs_show_what_matters(case: Mystery) -> Bool {
  :cake_there(seen) = case.clue(:kitchen).fact else return false
  :cake_gone(hidden) = case.clue(case.hiding_place()).fact else return false
  hidden - seen == 4 and every time: Time { case.matters(time) == (seen < time < hidden) }
}

// She can walk to every room, and each relative is the one who answers in some room.
spec fn is_within_reach(case: Mystery) -> Bool {
  case.house.is_connected() and every person: Person {
    any room: Room { case.relative_in(room) == person }
  }
}

// Any complete notebook, and not just the solver's, has caught every fib and clears everyone but
// the thief.
pub spec fn is_solvable(case: Mystery) -> Bool {
  every hers: Notebook {
    if is_complete(case, hers) {
      (every fib in case.fibs { hers.crossed_out.has(fib.entry()) }) and every possible: Afternoon {
        if sure_ones_are_true(hers.entries, possible) { possible.thief == case.actual.thief }
      }
    }
  }
}

// A fibber owns up with "I wasn't in that room", and one with a secret adds "I was alone". That's
// more than "My story was false", and it has to be true as well.
fn can_own_up(fib: Fib, actual: Afternoon) -> Bool {
  room = actual.room_of(fib.person, fib.time)
  room != fib.cover and (fib.is_unexplained() or actual.people_in(room, fib.time) == [fib.person])
}

// Each fibber was really somewhere else, and had no company if it was for a secret.
spec fn fibs_are_false(case: Mystery) -> Bool {
  every fib in case.fibs {
    not fib.entry().fact.is_true_of(case.actual)
      and case.actual.room_of(fib.person, fib.time) != fib.cover
      and (fib.secret is none or was_alone(fib.person, fib.time, case.actual))
  }
}

spec fn was_alone(person: Person, time: Time, actual: Afternoon) -> Bool {
  every other: Person {
    other == person or actual.room_of(other, time) != actual.room_of(person, time)
  }
}

pub spec fn points_only_to(notes: Notebook, thief: Person) -> Bool {
  every person: Person {
    (person == thief) == any possible: Afternoon {
      possible.thief == person and sure_ones_are_true(notes.entries, possible)
    }
  }
}
