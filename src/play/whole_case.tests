// What's on the screen is true, and is all that she needs to solve a case.
import ../mystery { Level }
import ../reader
import ./checks
import ./detective { Detective }

test "the screen never misleads a child who reads it, and she wins every star" (
  number: u32,
  is_eager: Bool,
) {
  set_time_limit(120s)
  (level, minutes) = each((Level.ordinary, 6), (Level.tricky, 4))
  var her = Detective.new(number, level)
  if level == :tricky { her.learn_the_times() }
  checks.tour(edit her, is_eager)
  if not is_eager { checks.lists(edit her) }
  checks.challenge_all(edit her)
  if is_eager { checks.lists(edit her) }
  expect her.screen.contains("Party in {minutes} minutes")
  expect her.heard == her.game().notes.entries

  actual = her.actual()
  for entry in her.heard {
    expect entry.fact.is_true_of(actual) != her.taken_back.has(entry)
  }

  expect her.suspects() == [actual.thief]

  her.press("a{Int(actual.thief) + 1}")
  expect her.screen.contains("Was it {actual.thief.title}?")
  her.press("\r")
  expect her.story().title == "Case closed!" and her.screen.count("★") == 4
  (thief, taken_at, _) = reader.last_speech(her.story().passage()[1])
  expect (thief, taken_at) == (actual.thief, actual.taken_at)
  checks.what_really_happened(her)
}
