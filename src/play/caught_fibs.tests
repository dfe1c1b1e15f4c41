// Nobody tells her a fib that she has already caught.
import ../afternoon { Person, Time }
import ../moves { ask }
import ./detective { Detective }

// Returns all that they say.
fn Detective.reply(edit self, person: Person, time: Time) -> Text {
  @wander_until(her => her.relative() == person)
  @press("{time + 1}")
  [_, reply] = @story().passage() else panic("nobody answered: {@screen}")
  reply
}

test "in case 0, Mum repeats her fib only until it's caught" {
  var her = Detective.new(0)
  her.follow_all([:search(:hall), ask(:mum, 2)])
  fib = "At 3:00 I was in the Hall, all by myself."
  expect her.screen.contains(fib) and her.reply(:mum, 2).contains(fib)

  // Nor is it still on the page when she comes back from her notebook.
  her.compare(:hall, 2)
  expect not her.screen.contains(fib)

  expect her.reply(:mum, 2)
    == `Mum: "You caught me! At 3:00 I was really in the Lounge, all by myself."`
  expect her.screen.contains("Party in 57 minutes") and her.screen.contains("Notes    3")
}

test "in case 0, the room's description takes the place of a fib that's caught" {
  var her = Detective.new(0)
  her.follow_all([:search(:hall), ask(:mum, 2)])
  her.compare(:hall, 2)
  expect her.story().passage() == [
    "You pick your way across a dangerous field of building bricks.",
    "Mum is here, counting candles.",
  ]
}

test "in case 0, a later answer stays on the page when a fib is caught" {
  var her = Detective.new(0)
  her.follow_all([:search(:hall), ask(:mum, 2), ask(:mum, 0)])
  her.compare(:hall, 2)
  expect her.story().passage()[1]
    == `Mum: "Quickly, then, sweetheart. At 2:00 I was in the Study, all by myself."`
}

test "in tricky case 1, the thief and shy Ben own up alike, and Ben repeats his secret" {
  var her = Detective.new(1, :tricky)
  _ = her.follow_hints()
  expect her.screen.contains("Party in 15 minutes") and her.actual().thief == :gran
  expect her.reply(:gran, 4)
    == `Gran: "You caught me! I wasn't in the Hall at 4:00, and I'd rather not say where I was."`
  expect her.reply(:ben, 4)
    == `Ben: "You caught me! I wasn't in the Lounge at 4:00, and I'd rather not say where I was."`
  expect her.reply(:ben, 2)
    == `Ben: "You caught me! At 3:00 I was really in the Garage, all by myself."`
  expect her.screen.contains("Party in 15 minutes")
}
