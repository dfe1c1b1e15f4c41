// A next step for a child who is stuck. It tells her nothing that she couldn't have worked out.
import ./afternoon { Person, Time }
import ./facts { could_have_gone_at }
import ./game { Game }
import ./house { Room }
import ./mystery { Fib }
import ./notebook { Notebook }
import ./solver
import ./to_do

// If her notes already show where that relative was then, the hint says to ask anyway.
pub data Question { person: Person, time: Time, is_answered: Bool = false }

// A way to get more evidence.
pub type Lead = follow_crumbs(Room) | ask(Question) | search(Room)

pub type Missing = cake | secret | both

pub type Hint =
  | compare(Room, Time)
  | investigate(Lead)
  | keep_looking(Missing, Lead)  // She could name the thief now, but would miss a star.
  | name_the_thief
  | guess

// Whether naming the thief now would win all four stars.
spec fn earns_every_star(current: Game) -> Bool {
  current.verdict(current.case.actual.thief) == :proved
    and current.has_found_cake()
    and every fib in current.case.fibs { fib.secret is none or current.has_caught(fib) }
}

spec fn Lead.is_new(self, current: Game) -> Bool {
  match self {
    :follow_crumbs(room) | :search(room) => not current.has_searched(room)
    :ask(question) => not current.has_asked(question.person, question.time)
  }
}

spec fn Lead.matters(self, current: Game) -> Bool {
  if self is :ask(question) { current.case.matters(question.time) } else { true }
}

// Whether her notebook is sure of where someone was.
spec fn notes_answer(notes: Notebook, person: Person, time: Time) -> Bool {
  any room: Room { notes.surely_places(person, room, time) }
}

// Whether she has searched everywhere, and each question that matters is asked or answered.
spec fn has_only_answered_questions(current: Game) -> Bool {
  (every room: Room { current.has_searched(room) }) and every person: Person {
    every time: Time {
      if current.case.matters(time) {
        current.has_asked(person, time) or notes_answer(current.notes, person, time)
      }
    }
  }
}

spec fn has_tried_everything(current: Game) -> Bool {
  (every room: Room { current.has_searched(room) }) and every person: Person {
    every time: Time {
      if current.case.matters(time) { current.has_asked(person, time) }
    }
  }
}

pub fn next_step(current: Game) -> Hint {
  proved require solver.is_solvable(current.case)

  // There's always a hint to give.
  claim never panics

  // Each step is one that she hasn't taken, and still can. None wastes a minute.
  claim if result is :investigate(lead) | :keep_looking(_, lead) {
    lead.is_new(current) and lead.matters(current) and current.minutes_left > 0
  }

  // It never asks what her notebook is sure of, unless a star is missing and nothing else is left.
  claim if result is :investigate(lead) | :keep_looking(_, lead) {
    if lead is :ask(question) and notes_answer(current.notes, question.person, question.time) {
      has_only_answered_questions(current) and not earns_every_star(current)
    }
  }

  // It says to ask anyway just when her notebook is sure.
  claim if result is :investigate(lead) | :keep_looking(_, lead) {
    if lead is :ask(question) {
      question.is_answered == notes_answer(current.notes, question.person, question.time)
    }
  }

  claim if result is :compare(room, time) {
    any fib in current.case.fibs {
      fib.entry().square() == (:room(room), time)
        and solver.is_contradicted(fib, current.notes)
        and not current.has_caught(fib)
    }
  }

  // While there's time, she's never left without a step if that would cost her a star.
  claim if result is :name_the_thief | :guess {
    current.minutes_left == 0 or earns_every_star(current)
  }

  // And unless she has wasted more than she can spare, the time doesn't run out first.
  claim if result is :name_the_thief | :guess {
    current.minutes_wasted > game.minutes_to_spare(current.case.level) or earns_every_star(current)
  }

  proof to_do.nothing_is_left(current.case, current.notes)

  if fib_to_challenge(current) is some(fib) { return :compare(fib.cover, fib.time) }

  // No fib is left to challenge, so if a star is missing then so is a question or a search.
  prove if has_tried_everything(current) { earns_every_star(current) } by {
    game.thorough_detective_wins(current)
  }

  has_one_suspect = current.notes.suspects().size == 1
  if current.minutes_left == 0 {
    return if has_one_suspect { :name_the_thief } else { :guess }
  }

  if not has_one_suspect { return :investigate(next_lead(current)) }
  missing = what_is_missing(current) else return :name_the_thief
  :keep_looking(missing, next_lead(current))
}

// A hint never spends her minutes on a time that the crumbs rule out, or might yet. It asks only
// once she has followed them all the way, and only about a time between their two clues.
pub proof fn hints_keep_to_the_three_times(current: Game) {
  require solver.is_fit_to_play(current.case)
  claim if next_step(current) is :investigate(lead) | :keep_looking(_, lead) {
    if lead is :ask(question) {
      (every room in current.case.trail { current.has_searched(room) })
        and current.case.clue(:kitchen).fact is :cake_there(seen)
        and current.case.clue(current.case.hiding_place()).fact is :cake_gone(hidden)
        and seen < question.time < hidden
    }
  }
}

// Two tricky cases get the same hint if her notes, the time, the crumbs and the fibs are the same,
// whoever took the cake in each, and in whatever order their fibs are listed.
pub proof fn hints_ignore_who_did_it(one: Game, other: Game) {
  require solver.is_solvable(one.case), solver.is_solvable(other.case)
  require one.case.level is :tricky, other.case.level is :tricky
  require one.notes == other.notes, one.minutes_left == other.minutes_left
  require one.case.trail == other.case.trail
  require every time: Time { one.case.matters(time) == other.case.matters(time) }
  require every fib: Fib { one.case.fibs.has(fib) == other.case.fibs.has(fib) }
  claim next_step(one) == next_step(other)

  prove fib_to_challenge(one)?.time == fib_to_challenge(other)?.time
  prove fib_to_challenge(one)?.cover == fib_to_challenge(other)?.cover
  prove one.has_every_secret() == other.has_every_secret()
}

// An ordinary case keeps the thief's fib for last, as it makes the best ending. In a tricky case
// that would give the thief away, so it goes by the notebook's grid.
fn fib_to_challenge(current: Game) -> Fib? {
  claim if current.case.level is :tricky and result is some(first) {
    every fib in current.case.fibs {
      if solver.is_contradicted(fib, current.notes) and not current.has_caught(fib) {
        first.time < fib.time or (first.time == fib.time and Int(first.cover) <= Int(fib.cover))
      }
    }
  }

  exposed = solver.exposed_fibs(current.case, current.notes)
  match current.case.level {
    :ordinary => exposed.min_by(fib => fib.is_unexplained())
    :tricky => exposed.min_by(fib => (fib.time, Int(fib.cover)))
  }
}

fn what_is_missing(current: Game) -> Missing? {
  match (current.has_found_cake(), current.has_every_secret()) {
    (true, true) => none
    (false, true) => :cake
    (true, false) => :secret
    (false, false) => :both
  }
}

// The crumbs come first even if she has come across the cake by luck, since it takes the clues at
// both their ends to show which times matter.
fn next_lead(current: Game) -> Lead {
  proved require not has_tried_everything(current)
  claim never panics
  claim result.is_new(current) and result.matters(current)
  claim if result is :ask(question) {
    question.is_answered == notes_answer(current.notes, question.person, question.time)
  }

  claim if result is :ask(question) and question.is_answered {
    has_only_answered_questions(current)
  }

  if first_unsearched(current.notes, current.case.trail) is some(room) {
    return :follow_crumbs(room)
  }

  lead_after_crumbs(current.notes, current.case.window().times())
    else panic("she hasn't tried everything")
}

// Whom to ask about a time, going by where her sure notes put them then.
type Whom = not_placed | not_in_company | anyone

fn Whom.includes(self, notes: Notebook, person: Person, time: Time) -> Bool {
  match self {
    :not_placed => notes.sure_room(person, time) is none
    :not_in_company => not notes.shows_company(person, time)
    :anyone => true
  }
}

// The order of the questions and searches. It isn't told who fibbed, so it gives no secret away.
//
// A question that her notes already answer is the last resort. It can't be left out, since the
// reply may be a fib that she has to catch, or the only glimpse of someone. A fib is the likelier,
// and nobody who had company tells one.
fn lead_after_crumbs(notes: Notebook, times: [Time]) -> Lead? {
  known = notes.sure_facts()
  theft_times = times.filter(time => could_have_gone_at(known, time))
  first_question(notes, theft_times, :not_placed)
    else first_search(notes)
    else first_question(notes, times, :not_placed)
    else first_question(notes, theft_times, :not_in_company)
    else first_question(notes, times, :not_in_company)
    else first_question(notes, theft_times, :anyone)
    else first_question(notes, times, :anyone)
}

fn first_question(notes: Notebook, times: [Time], whom: Whom) -> Lead? {
  claim match result {
    some(:ask(Question { person, time, is_answered })) => times.has(time)
      and not notes.has_answer(person, time)
      and whom.includes(notes, person, time)
      and is_answered == notes_answer(notes, person, time)
    some(_) => false
    none => every person: Person {
      every time in times {
        notes.has_answer(person, time) or not whom.includes(notes, person, time)
      }
    }
  }

  for time in times {
    person = Person.all.first_where(
      who => not notes.has_answer(who, time) and whom.includes(notes, who, time)
    ) else continue
    return :ask(Question { person, time, is_answered: notes.sure_room(person, time) is not none })
  }

  none
}

fn first_search(notes: Notebook) -> Lead? { :search(try first_unsearched(notes, Room.all)) }

fn first_unsearched(notes: Notebook, rooms: [Room]) -> Room? {
  rooms.first_where(room => not notes.has_clue(room))
}
