// A hint asks only about the three times. It passes over what her notes already show, or else says
// why she should ask anyway.
import ../hints { Hint, Question }
import ../moves { ask }
import ../notebook { Entry }
import ./detective { Detective }

const ask_flo_anyway = "Your notes show where Auntie Flo was at 3:30, but ask anyway. You might hear a fib, or learn who they saw."

fn questions_in(given: [Hint]) -> List<Question> {
  given.filter_map(hint => {
    :investigate(lead) | :keep_looking(_, lead) = hint else return none
    if lead is :ask(question) { question } else { none }
  })
}

// She does what the hints say, until one that takes time comes with so many minutes left.
fn Detective.follow_hints_to(edit self, minutes: Int) {
  given = @follow_hints_until(
    (her, hint) => hint is not :compare(_, _) and her.screen.contains("Party in {minutes} minutes")
  )
  expect given.last() is some(:investigate(_) | :keep_looking(_, _))
}

test "in cases 187 and 3, the hints don't ask about times that the crumbs rule out" {
  var her = Detective.new(187)
  expect questions_in(her.follow_hints()).all(question => question.time is 2..=4)
  expect her.screen.contains("Party in 28 minutes") and her.accuse(her.actual().thief) == []

  her = Detective.new(3)
  _ = her.follow_hints()
  expect her.screen.contains("Party in 28 minutes") and her.accuse(her.actual().thief) == []
}

test "in tricky case 1, the hints pass over everyone who was with Mum" {
  var her = Detective.new(1, :tricky)
  her.follow_all([:search(:kitchen), :search(:bedroom), :search(:garage), ask(:mum, 2)])
  expect her.thought() == "Where was Ben at 3:00? You haven't asked yet."
  her.follow(ask(:ben, 2))
  expect her.hint() == :investigate(ask(:mum, 3))

  // She may still ask Dad herself.
  expect her.screen.contains("Party in 32 minutes")
  her.follow(ask(:dad, 2))
  expect her.screen.contains("Party in 31 minutes")
  expect her.heard == her.game().notes.entries
  expect her.heard.has(Entry {
    source: :said(:dad),
    fact: :only([:mum, :dad, :gran, :uncle, :auntie], :bedroom, 2),
  })
}

test "in tricky case 12, the hint passes over Mum, whom a clue puts in the Bedroom" {
  var her = Detective.new(12, :tricky)
  her.follow_all([:search(:kitchen), :search(:playroom), :search(:bedroom), :search(:study)])
  expect her.sightings(:mum, 1) == [:surely(:bedroom)]
  expect her.hint() == :investigate(ask(:dad, 1))
}

test "in case 12, the hint passes over Auntie Flo once Gran has spotted her" {
  var her = Detective.new(12)
  her.follow_all([:search(:kitchen), :search(:laundry), :search(:hall), :search(:lounge)])
  her.follow_all([ask(:mum, 2), ask(:mum, 3), ask(:dad, 2), ask(:dad, 3)])
  expect her.screen.contains("Party in 48 minutes") and her.hint() == :investigate(ask(:auntie, 3))

  her.follow(ask(:gran, 3))
  expect her.sightings(:auntie, 3) == [:surely(:garden)]
  expect her.screen.contains("Party in 47 minutes") and her.hint() == :investigate(ask(:ben, 3))
}

test "in case 10, no hint asks about Dad" {
  var her = Detective.new(10)
  expect questions_in(her.follow_hints()).all(question => question.person != :dad)
  expect her.screen.contains("Party in 44 minutes") and her.accuse(:gran) == []
}

test "in tricky case 43, the hints pass over questions after she could name the thief too" {
  var her = Detective.new(43, :tricky)
  _ = her.follow_hints_until(
    (_, hint) => hint is :keep_looking(_, :ask(Question { is_answered: false, .. }))
  )
  expect her.screen.contains("Party in 10 minutes")
  expect her.thought()
    == "You could name the thief now, but a secret is still missing. Where was Gran at 3:30? You haven't asked yet."

  expect her.follow_hints().last() == :name_the_thief
  expect her.screen.contains("Party in 8 minutes") and her.accuse(:ben) == []
}

test "in case 2, the hint says why she should ask what she knows" {
  var her = Detective.new(2)
  her.follow_hints_to(30)
  expect her.thought()
    == "You could name the thief now, but a secret is still missing. {ask_flo_anyway}"

  _ = her.follow_hints()
  expect her.screen.contains("Party in 29 minutes") and her.accuse(:auntie) == []
}

test "in tricky case 10, it says so with four suspects left" {
  var her = Detective.new(10, :tricky)
  her.follow_hints_to(11)
  expect her.suspects().size == 4 and her.game().has_every_secret()
  expect her.thought() == ask_flo_anyway
}
