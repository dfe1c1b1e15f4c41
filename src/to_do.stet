// For proofs only: how long the questions and searches that are missing from a notebook would take.
import ./afternoon { Person, Time, time_count }
import ./game { minutes_to_ask, minutes_to_search }
import ./house { Room }
import ./notebook { Notebook }

const times: [Time; time_count] = [0, 1, 2, 3, 4, 5]

spec fn questions_for(person: Person, notes: Notebook) -> Int {
  times.count(time => not notes.has_answer(person, time))
}

spec fn questions(notes: Notebook) -> Int { Person.all.sum(person => questions_for(person, notes)) }

spec fn searches(notes: Notebook) -> Int { Room.all.count(room => not notes.has_clue(room)) }

pub spec fn minutes_needed(notes: Notebook) -> Int {
  opaque

  claim result >= 0

  questions(notes) * minutes_to_ask + searches(notes) * minutes_to_search
}

pub proof fn nothing_is_undone(before: Notebook, after: Notebook) {
  require after.has_all(before.entries)
  claim minutes_needed(after) <= minutes_needed(before)

  fewer_questions(before, after)
  fewer_searches(before, after)
}

pub proof fn question_is_done(before: Notebook, after: Notebook, person: Person, time: Time) {
  require after.has_all(before.entries), after.has_answer(person, time)
  claim minutes_needed(after) <= minutes_needed(before)
  claim before.has_answer(person, time)
    or minutes_needed(after) <= minutes_needed(before) - minutes_to_ask

  fewer_searches(before, after)
  prove every other: Person { questions_for(other, after) <= questions_for(other, before) } by {
    fewer_questions_for(other, before, after)
  }

  if not before.has_answer(person, time) {
    count_drops(
      times,
      time,
      at => not after.has_answer(person, at),
      at => not before.has_answer(person, at),
    )
    prove questions(after) < questions(before) by { cases person }
  }
}

pub proof fn search_is_done(before: Notebook, after: Notebook, room: Room) {
  require after.has_all(before.entries), after.has_clue(room)
  claim minutes_needed(after) <= minutes_needed(before)
  claim before.has_clue(room) or minutes_needed(after) <= minutes_needed(before) - minutes_to_search

  fewer_questions(before, after)
  fewer_searches(before, after)
  if not before.has_clue(room) {
    count_drops(
      Room.all,
      Int(room),
      each => not after.has_clue(each),
      each => not before.has_clue(each),
    )
  }
}

proof fn fewer_questions_for(person: Person, before: Notebook, after: Notebook) {
  require after.has_all(before.entries)
  claim questions_for(person, after) <= questions_for(person, before)
}

proof fn fewer_questions(before: Notebook, after: Notebook) {
  require after.has_all(before.entries)
  claim questions(after) <= questions(before)

  prove every other: Person { questions_for(other, after) <= questions_for(other, before) } by {
    fewer_questions_for(other, before, after)
  }
}

proof fn fewer_searches(before: Notebook, after: Notebook) {
  require after.has_all(before.entries)
  claim searches(after) <= searches(before)
}

proof fn count_drops<T: Exact>(xs: [T], at: Int, narrow: fn(T) -> Bool, wide: fn(T) -> Bool) {
  require every x in xs { wide(x) or not narrow(x) }
  require 0 <= at < xs.size, wide(xs[at]), not narrow(xs[at])
  claim xs.count(narrow) < xs.count(wide)
}
