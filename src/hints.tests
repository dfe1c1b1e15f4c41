import random
import ./facts { can_both_be_true }
import ./generate
import ./house { Direction }
import ./samples

fn stroll_to(edit current: Game, room: Room) {
  var rng = random.new(1)
  while current.room != room { _ = current.walk(Direction.all[rng.below(4)]) }
}

fn challenge_square(edit current: Game, room: Room, time: Time) {
  for a in current.notes.in_square(:room(room), time) {
    for b in copy current.notes.entries {
      if not can_both_be_true(a.fact, b.fact) { _ = current.challenge(a, b) }
    }
  }
}

test "each hint teaches her something, and together they solve the case" (number: u32) {
  set_time_limit(120s)
  var current = Game.new(generate.case_numbered(number))
  loop {
    before = copy current.notes
    match next_step(current) {
      :compare(room, time) => challenge_square(edit current, room, time)
      :follow_crumbs(room) | :search(room) => {
        stroll_to(edit current, room)
        _ = current.search()
      }
      :ask(person, time) => {
        stroll_to(edit current, current.case.waiting_in[Int(person)])
        _ = current.ask(time)
      }
      :name_the_thief | :guess => break
    }

    expect current.notes != before
  }

  expect current.verdict(current.case.actual.thief) == :proved
}

test "with no time left, all that she can do is guess" {
  var current = Game.new(samples.case())
  clue = current.search()
  while current.minutes_left > 0 { _ = current.challenge(clue, clue) }
  expect next_step(current) == :guess
}
