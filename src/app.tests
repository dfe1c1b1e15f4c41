import random
import ./house { Room }
import ./moves
import ./mystery { Fib }
import ./playthrough { three_times }
import ./reader

fn App.ask_about(edit self, fib: Fib) -> List<Text> {
  moves.go_to_fibber(edit self, fib)
  @ask(fib.time)
  @scene.passage
}

test "a fib is repeated until she catches it, and from then on she's told only the truth" (
  number: u32,
  seed: Int,
  is_time_up: Bool,
) {
  set_time_limit(120s)
  var state = App.new(number, each(Level.all)), rng = random.new(seed), caught = List<Fib>()
  case = copy state.game.case
  for room in Room.all {
    moves.stroll_to(edit state, room)
    state.search()
    for time in three_times(case) { state.ask(time) }
  }

  first_told = case.fibs.map(fib => state.ask_about(fib))
  while is_time_up and state.game.minutes_left > 0 {
    moves.challenge(edit state, case.clue(:kitchen), case.clue(:hall))
  }

  while rng.choice(solver.exposed_fibs(case, state.game.notes)) is some(next) {
    // What she last heard stays on the page, unless it's the fib that she catches.
    latest = case.fibs[rng.below(case.fibs.size)]
    shown = state.ask_about(latest)
    moves.catch_fib(edit state, next)
    caught.push(next)
    expect (state.scene.passage == shown) == (latest != next)

    before = copy state.game
    for index, fib in case.fibs {
      passage = state.ask_about(fib)
      if not caught.has(fib) {
        expect passage == first_told[index]
        continue
      }

      (speaker, time, truth) = reader.retraction(passage)
      expect (speaker, time) == (fib.person, fib.time)
      match truth {
        :alone_in(room) =>
          expect fib.secret is not none and case.actual.people_in(room, time) == [speaker]
        :not_in(room) => expect fib.secret is none and room == fib.cover
      }
    }

    expect state.game.notes == before.notes and state.game.minutes_left == before.minutes_left
  }

  expect caught.size == case.fibs.size
}
