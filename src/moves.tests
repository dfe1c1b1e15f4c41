// Moves that the tests share, which look at the case and go straight to the game without any keys.
import random
import ./afternoon { Person, Time }
import ./app { App }
import ./game { Game }
import ./hints { Lead, Question }
import ./house { Direction, Room }
import ./mystery { Fib }
import ./notebook { Entry }
import ./playthrough { clash }

// A question that her notes don't answer yet, for a test to follow or to expect from a hint.
pub fn ask(person: Person, time: Time) -> Lead { :ask(Question { person, time }) }

// Lists the steps of a random walk from where she is to that room. Some of them meet a wall.
pub fn way_to(current: Game, room: Room) -> List<Direction> {
  var rng = random.new(1), here = current.room, steps = List<Direction>()
  while here != room {
    direction = Direction.all[rng.below(4)]
    steps.push(direction)
    here = current.case.house.through_door(here, direction) else here
  }

  steps
}

pub fn stroll_to(edit state: App, room: Room) {
  for direction in way_to(state.game, room) { state.walk(direction) }
  expect state.game.room == room
}

pub fn go_to_fibber(edit state: App, fib: Fib) {
  room = state.game.case.waiting_in[Int(fib.person)]
  stroll_to(edit state, room)
}

pub fn challenge(edit state: App, a: Entry, b: Entry) {
  state.place.pick(a)
  state.place.pick(b)
  state.challenge()
}

// Challenges a fib with the first note against it, and leaves the box with the outcome open.
pub fn catch_fib(edit state: App, fib: Fib) {
  against = state.game.notes.entries.filter(entry => clash(entry.fact, fib.entry().fact))
  challenge(edit state, fib.entry(), against[0])
}
