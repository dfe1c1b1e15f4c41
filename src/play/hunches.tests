// The lineup warns her exactly when naming the thief wouldn't win "Proved it".
import ../afternoon { Person }
import ../moves { ask }
import ../mystery { Level }
import ./checks { hunch_warning }
import ./detective { Detective }

// Looks at the lineup with nobody chosen and then with each relative, on a copy of the game.
fn Detective.is_warned(self) -> Bool {
  var her = copy self
  her.press("a")
  is_warned = her.screen.lines().has(hunch_warning)
  for person in Person.all {
    her.press("{Int(person) + 1}")
    expect her.screen.contains("Was it {person.title}?")
    expect her.screen.lines().has(hunch_warning) == is_warned
  }

  her.press("a")
  expect her.screen == @screen
  is_warned
}

// Tries naming the thief, on a copy of the game.
fn Detective.would_prove_it(self) -> Bool {
  var her = copy self
  her.press("a{Int(@actual().thief) + 1}\r")
  expect her.screen.contains("★ Named the thief")
  her.screen.contains("★ Proved it")
}

test "in case 0, the lineup still warns her when Uncle Ted would rather not say" {
  var her = Detective.new(0)
  _ = her.follow_hints_until((_, hint) => hint == :compare(:study, 2))
  her.compare(:study, 2)
  expect her.would_not_say == [:uncle] and her.screen.contains("Party in 48 minutes")
  expect her.is_warned()

  expect her.follow_hints().last() == :name_the_thief and her.screen.contains("Party in 34 minutes")
  expect not her.is_warned() and her.accuse(:uncle) == []
}

test "in case 15, the lineup warns her when only the doors clear Dad" {
  var her = Detective.new(15)
  _ = her.follow_hints_until((_, hint) => hint == :investigate(ask(:dad, 4)))
  her.follow(ask(:dad, 4))
  expect her.screen.contains("Party in 44 minutes") and her.is_warned()

  her.press("a4\r")
  expect her.story().title == "A good hunch!"
  expect her.story().passage()[0] == "You're right, though your notes hadn't ruled out Dad."
}

test "at each step, the lineup warns her exactly when naming the thief wouldn't prove it" (
  number: u32,
  level: Level,
) {
  set_time_limit(120s)
  var her = Detective.new(number, level)
  _ = her.follow_hints_until((she, _) => {
    expect she.is_warned() == not she.would_prove_it()
    false
  })
}
