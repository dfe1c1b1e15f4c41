import random
import ./house { Room }
import ./playthrough { clash, three_times }
import ./reader

fn App.stroll_to(edit self, room: Room) {
  var rng = random.new(1)
  while @game.room != room { @walk(Direction.all[rng.below(4)]) }
}

fn App.ask_about(edit self, fib: Fib) -> List<Text> {
  @stroll_to(@game.case.waiting_in[Int(fib.person)])
  @ask(fib.time)
  @passage
}

fn App.challenge_with(edit self, a: Entry, b: Entry) {
  @place.pick(a)
  @place.pick(b)
  @challenge()
}

test "a fib is repeated until she catches it, and from then on she's told only the truth" (
  number: u32,
  seed: Int,
  is_time_up: Bool,
) {
  set_time_limit(120s)
  var state = App.new(number, each(Level.all)), rng = random.new(seed), caught = List<Fib>()
  case = copy state.game.case
  for room in Room.all {
    state.stroll_to(room)
    state.search()
    for time in three_times(case) { state.ask(time) }
  }

  first_told = case.fibs.map(fib => state.ask_about(fib))
  while is_time_up and state.game.minutes_left > 0 {
    state.challenge_with(case.clue(:kitchen), case.clue(:hall))
  }

  while rng.choice(solver.exposed_fibs(case, state.game.notes)) is some(next) {
    // What she last heard stays on the page, unless it's the fib that she catches.
    latest = case.fibs[rng.below(case.fibs.size)]
    shown = state.ask_about(latest)
    against = state.game.notes.entries.filter(entry => clash(entry.fact, next.entry().fact))
    state.challenge_with(next.entry(), against[0])
    caught.push(next)
    expect (state.passage == shown) == (latest != next)

    before = copy state.game
    for index, fib in case.fibs {
      passage = state.ask_about(fib)
      if not caught.has(fib) {
        expect passage == first_told[index]
        continue
      }

      (speaker, time, truth) = reader.retraction(passage)
      expect (speaker, time) == (fib.person, fib.time)
      match truth {
        :alone_in(room) =>
          expect fib.secret is not none and case.actual.people_in(room, time) == [speaker]
        :not_in(room) => expect fib.secret is none and room == fib.cover
      }
    }

    expect state.game.notes == before.notes and state.game.minutes_left == before.minutes_left
  }

  expect caught.size == case.fibs.size
}
