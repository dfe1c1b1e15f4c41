// A next step for a child who is stuck. It tells her nothing that she couldn't have worked out.
import ./afternoon { Person, Time, time_count }
import ./facts { could_have_gone_at }
import ./game { Game }
import ./house { Room }
import ./solver

pub type Hint =
  | compare(Room, Time)
  | follow_crumbs(Room)
  | ask(Person, Time)
  | search(Room)
  | name_the_thief
  | guess

// Whether naming the thief now would win all four stars.
spec fn earns_every_star(current: Game) -> Bool {
  current.verdict(current.case.actual.thief) == :proved
    and current.has_found_cake()
    and every fib in current.case.fibs { fib.secret is none or current.has_caught(fib) }
}

pub fn next_step(current: Game) -> Hint {
  // While there's time, she's never left without a step if that would cost her a star.
  claim if result is :name_the_thief | :guess {
    current.minutes_left == 0 or earns_every_star(current)
  }

  // The thief's fib is kept for last, as it makes the best ending.
  if solver.exposed_fibs(current.case, current.notes).min_by(fib => fib.secret is none)
      is some(fib) {
    return :compare(fib.cover, fib.time)
  }

  if current.notes.suspects().size == 1 { return :name_the_thief }
  if current.minutes_left == 0 { return :guess }
  if current.case.trail.first_where(room => not current.has_searched(room)) is some(room) {
    return :follow_crumbs(room)
  }

  known = current.notes.sure_facts()
  if open_question(current, time => could_have_gone_at(known, time)) is some(question) {
    return question
  }

  if Room.all.first_where(room => not current.has_searched(room)) is some(room) {
    return :search(room)
  }

  open_question(current, _ => true) else panic("all of a fair case's evidence leaves one suspect")
}

fn open_question(current: Game, matters: fn(Time) -> Bool) -> Hint? {
  for time in 0..time_count {
    if matters(time)
        and Person.all.first_where(person => not current.has_asked(person, time)) is some(person) {
      return :ask(person, time)
    }
  }

  none
}
