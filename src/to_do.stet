// For proofs only: how long it would take to add the searches, and the questions in her
// budget, that are missing from a notebook.
import ./afternoon { Person, Time, all_times }
import ./game { is_in_budget, minutes_to_ask, minutes_to_search }
import ./house { Room }
import ./mystery { Mystery }
import ./notebook { Notebook }

spec fn questions_for(case: Mystery, person: Person, notes: Notebook) -> Int {
  all_times.count(time => is_in_budget(case, time) and not notes.has_answer(person, time))
}

spec fn questions(case: Mystery, notes: Notebook) -> Int {
  Person.all.sum(person => questions_for(case, person, notes))
}

spec fn searches(notes: Notebook) -> Int { Room.all.count(room => not notes.has_clue(room)) }

pub spec fn minutes_needed(case: Mystery, notes: Notebook) -> Int {
  opaque

  claim result >= 0

  questions(case, notes) * minutes_to_ask + searches(notes) * minutes_to_search
}

pub proof fn nothing_is_left(case: Mystery, notes: Notebook) {
  claim if minutes_needed(case, notes) == 0 {
    (every room: Room { notes.has_clue(room) }) and every person: Person {
      every time: Time {
        if is_in_budget(case, time) { notes.has_answer(person, time) }
      }
    }
  }
}

pub proof fn nothing_is_undone(case: Mystery, before: Notebook, after: Notebook) {
  require after.has_all(before.entries)
  claim minutes_needed(case, after) <= minutes_needed(case, before)

  fewer_questions(case, before, after)
  fewer_searches(before, after)
}

pub proof fn question_is_done(
  case: Mystery,
  before: Notebook,
  after: Notebook,
  person: Person,
  time: Time,
) {
  require after.has_all(before.entries), after.has_answer(person, time)
  claim minutes_needed(case, after) <= minutes_needed(case, before)
  claim before.has_answer(person, time)
    or not is_in_budget(case, time)
    or minutes_needed(case, after) <= minutes_needed(case, before) - minutes_to_ask

  fewer_searches(before, after)
  prove every other: Person {
    questions_for(case, other, after) <= questions_for(case, other, before)
  } by {
    fewer_questions_for(case, other, before, after)
  }

  if is_in_budget(case, time) and not before.has_answer(person, time) {
    count_drops(
      all_times,
      time,
      at => is_in_budget(case, at) and not after.has_answer(person, at),
      at => is_in_budget(case, at) and not before.has_answer(person, at),
    )
    prove questions(case, after) < questions(case, before) by { cases person }
  }
}

pub proof fn search_is_done(case: Mystery, before: Notebook, after: Notebook, room: Room) {
  require after.has_all(before.entries), after.has_clue(room)
  claim minutes_needed(case, after) <= minutes_needed(case, before)
  claim before.has_clue(room)
    or minutes_needed(case, after) <= minutes_needed(case, before) - minutes_to_search

  fewer_questions(case, before, after)
  fewer_searches(before, after)
  if not before.has_clue(room) {
    count_drops(
      Room.all,
      Int(room),
      each => not after.has_clue(each),
      each => not before.has_clue(each),
    )
  }
}

proof fn fewer_questions_for(case: Mystery, person: Person, before: Notebook, after: Notebook) {
  require after.has_all(before.entries)
  claim questions_for(case, person, after) <= questions_for(case, person, before)
}

proof fn fewer_questions(case: Mystery, before: Notebook, after: Notebook) {
  require after.has_all(before.entries)
  claim questions(case, after) <= questions(case, before)

  prove every other: Person {
    questions_for(case, other, after) <= questions_for(case, other, before)
  } by {
    fewer_questions_for(case, other, before, after)
  }
}

proof fn fewer_searches(before: Notebook, after: Notebook) {
  require after.has_all(before.entries)
  claim searches(after) <= searches(before)
}

proof fn count_drops<T: Exact>(xs: [T], at: Int, narrow: fn(T) -> Bool, wide: fn(T) -> Bool) {
  require every x in xs { wide(x) or not narrow(x) }
  require 0 <= at < xs.size, wide(xs[at]), not narrow(xs[at])
  claim xs.count(narrow) < xs.count(wide)
}
