// Checks a case, by gathering all the evidence that a detective could.
import ./afternoon { Afternoon, Person, Time, time_count }
import ./facts { can_both_be_true }
import ./house { Room }
import ./mystery { Fib, Mystery }
import ./notebook { Notebook, sure_ones_are_true }

// The notebook after every search and every question, but before any challenge.
pub fn open_evidence(case: Mystery) -> Notebook {
  var notes = Notebook.new()
  for room in Room.all { notes.write([case.clue(room)]) }
  for person in Person.all {
    for time in 0..time_count { notes.write(case.answer(person, time)) }
  }

  notes
}

// Lists the fibs that still stand in the notebook, though another entry contradicts them.
pub fn exposed_fibs(case: Mystery, notes: Notebook) -> List<Fib> {
  case.fibs.filter(fib => {
    told = fib.entry()
    notes.entries.has(told)
      and not notes.crossed_out.has(told)
      and notes.entries.any(other => not can_both_be_true(told.fact, other.fact))
  })
}

// The notebook once there's nothing left to challenge either.
pub fn all_evidence(case: Mystery) -> Notebook {
  var notes = open_evidence(case)
  while exposed_fibs(case, notes).first() is some(fib) { case.own_up(fib, edit notes) }
  notes
}

// In a fair case, every fib is false and can be caught, and the evidence leaves only the thief.
pub fn is_fair(case: Mystery) -> Bool {
  claim if result { points_only_to(all_evidence(case), case.actual.thief) }
  claim if result { fibs_are_false(case) }
  claim if result {
    every fib in case.fibs { all_evidence(case).crossed_out.has(fib.entry()) }
  }

  notes = all_evidence(case)
  case.fibs.all(fib => can_own_up(fib, case.actual) and notes.crossed_out.has(fib.entry()))
    and notes.suspects() == [case.actual.thief]
}

// A fibber owns up with "I wasn't in that room", and one with a secret adds "I was alone". That's
// more than "My story was false", and it has to be true as well.
fn can_own_up(fib: Fib, actual: Afternoon) -> Bool {
  room = actual.room_of(fib.person, fib.time)
  room != fib.cover and (fib.secret is none or actual.people_in(room, fib.time) == [fib.person])
}

// Each fibber was really somewhere else, and had no company if it was for a secret.
pub spec fn fibs_are_false(case: Mystery) -> Bool {
  every fib in case.fibs {
    not fib.entry().fact.is_true_of(case.actual)
      and case.actual.room_of(fib.person, fib.time) != fib.cover
      and (fib.secret is none or was_alone(fib.person, fib.time, case.actual))
  }
}

spec fn was_alone(person: Person, time: Time, actual: Afternoon) -> Bool {
  every other: Person {
    other == person or actual.room_of(other, time) != actual.room_of(person, time)
  }
}

pub spec fn points_only_to(notes: Notebook, thief: Person) -> Bool {
  every person: Person {
    (person == thief) == any possible: Afternoon {
      possible.thief == person and sure_ones_are_true(notes.entries, possible)
    }
  }
}
