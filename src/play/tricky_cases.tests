// A tricky case has too few minutes to ask everything, and has shy relatives.
import ../afternoon { Person }
import ../moves { ask }
import ../reader
import ../screens { Panel, panels }
import ./checks
import ./detective { Detective }

// The panel with the counts of secrets and notes.
fn Detective.counts(self) -> Panel {
  panels(@screen).first_where(panel => panel.title == "So far") else panic("there are no counts")
}

test "in tricky case 0, all 36 questions leave time for only two searches" {
  var her = Detective.new(0, :tricky)
  for person in Person.all {
    for time in 0..6 { her.follow(ask(person, time)) }
  }

  expect her.screen.contains("Party in 4 minutes")
  her.follow(:search(:kitchen))
  her.follow(:search(:hall))
  her.wander_until(she => she.room() == :study)
  her.press("s")
  expect her.story().passage()[0].contains("no time for that, because the party is starting")

  checks.lists(edit her)
  checks.challenge_all(edit her)
  expect not her.taken_back.is_empty()
  her.press("a{Int(her.actual().thief) + 1}\r")
  expect her.screen.contains("★ Named the thief")
}

test "in tricky case 0, a shy fib counts for nothing, and naming its teller is wrong" {
  var her = Detective.new(0, :tricky)
  her.learn_the_times()
  checks.tour(edit her, false)
  while her.next_clash() is some((a, b)) {
    (counts, silent) = (her.counts(), her.would_not_say.size)
    her.catch_fib(a, b)
    expect (her.counts() == counts) == (her.would_not_say.size > silent)
  }

  checks.lists(edit her)
  shy = her.would_not_say.filter(person => person != her.actual().thief)
  her.press("a{Int(shy[0]) + 1}\r")
  expect her.story().title == "Not this time"
  expect reader.last_speech(her.story().passage()[1]).0 == her.actual().thief
  told_of = reader.shy_relatives(her.story().passage()[2]).map(((person, _, _)) => person)
  expect Set.of(told_of) == Set.of(shy)
  expect her.screen.contains("☆ Named the thief   ☆ Proved it   ★ Found the cake   ★ Every secret")

  her.press("p")
  expect her.screen.contains("Tricky case 1 ") and her.screen.contains("Party in 40 minutes")
}
