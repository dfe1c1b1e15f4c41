// Plays a tricky case beside its twin, in which the thief and a shy relative have changed places.
// For as long as she takes the same notes in both, nothing that she sees may differ.
import random { Rng }
import ./afternoon { Afternoon, Person }
import ./app { App }
import ./generate
import ./house { Direction }
import ./moves
import ./mystery { Fib, Mystery }
import ./screens { Window }
import ./solver

// Returns none unless someone is shy about the time of the theft.
fn twin_of(case: Mystery) -> Mystery? {
  Afternoon { thief, taken_at, .. } = case.actual
  shy = try case.fibs.find_where(fib => case.is_shy(fib) and fib.time == taken_at)
  person = case.fibs[shy].person

  var rooms = case.actual.rooms, twin = copy case
  rooms[Int(thief)][taken_at] = case.actual.room_of(person, taken_at)
  rooms[Int(person)][taken_at] = :kitchen
  twin.actual = Afternoon { rooms, thief: person, taken_at }
  twin.fibs.swap(0, shy)  // A draft lists the thief's first.
  twin
}

type Twins { one: Window, other: Window }

fn Twins.expect_same_screen(edit self, keys: Str) {
  expect @one.frame_after(keys).runs() == @other.frame_after(keys).runs()
}

// Goes by the hint, the notebook, the lineup and the rules, and comes back to the house.
fn Twins.look_everywhere(edit self, edit rng: Rng) {
  for keys in ["h", "\rn", "a{1 + rng.below(6)}", "a?", "\r"] { @expect_same_screen(keys) }
}

// Presses a key in the house, unless it would give her different notes in the two cases.
fn Twins.try_key(edit self, key: Str) {
  var next = copy self
  (one, other) = (next.one.frame_after(key), next.other.frame_after(key))
  if next.one.game().notes.entries != next.other.game().notes.entries { return }
  expect one.runs() == other.runs()
  self = next
}

// Goes back to someone who has been caught, on a copy of both games.
fn Twins.ask_again(self, fib: Fib) {
  var next = copy self
  moves.go_to_fibber(edit next.one.state, fib)
  moves.go_to_fibber(edit next.other.state, fib)
  next.expect_same_screen("{fib.time + 1}")
  expect next.one.state.scene.passage[1].contains("You caught me!")
}

// Returns who has said that they'd rather not say.
fn Twins.play(edit self, edit rng: Rng) -> List<Person> {
  var silent = List<Person>()
  @expect_same_screen("\r")
  for _ in 0..60 {
    direction = Direction.all[rng.below(4)]
    @one.state.walk(direction)
    @other.state.walk(direction)
    before = @one.game().minutes_left
    @try_key("s")
    for time in 0..6 {
      if @one.game().case.matters(time) or rng.chance(0.3) { @try_key("{time + 1}") }
    }

    if @one.game().minutes_left == before { continue }
    @look_everywhere(edit rng)
    if rng.chance(0.5) { continue }
    while rng.choice(solver.exposed_fibs(@one.game().case, @one.game().notes)) is some(fib) {
      moves.catch_fib(edit @one.state, fib)
      moves.catch_fib(edit @other.state, fib)
      for keys in ["", "\r"] { @expect_same_screen(keys) }
      @ask_again(fib)
      @look_everywhere(edit rng)
      if fib.secret is none { silent.push(fib.person) }
    }
  }

  silent
}

test "until she accuses someone, only her notes tell the thief from a shy relative" {
  set_time_limit(120s)
  var rng = random.new(1), thieves_caught = 0
  for number in 0..40 {
    case = generate.case_numbered(u32(number), :tricky)
    twin = twin_of(case) else continue
    var twins = Twins {
      one: Window.new(App.for_case(7, case)),
      other: Window.new(App.for_case(7, twin)),
    }

    if twins.play(edit rng).has(case.actual.thief) { thieves_caught += 1 }
  }

  // Each of these was a shy relative in the twin.
  expect thieves_caught >= 5
}
