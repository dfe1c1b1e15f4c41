// The hints go on until naming the thief would win all four stars, or time is up.
import ../afternoon { Person }
import ../hints { Question }
import ../house { Room }
import ../moves { ask }
import ./checks
import ./detective { Detective }

// She has done what the hints say, until they first say that she could name the thief.
fn Detective.with_a_secret_missing(number: u32) -> Detective {
  var her = Detective.new(number)
  given = her.follow_hints_until((_, hint) => hint is :keep_looking(_, _))
  expect given.last()
    is some(:keep_looking(:secret, :ask(Question { is_answered: false, .. }) | :search(_)))
  her
}

// She challenges with her first two notes, again and again.
fn Detective.challenge_wrongly(edit self, count: Int) {
  (a, b) = (copy @heard[0], copy @heard[1])
  for _ in 0..count {
    @challenge(a, b)
    expect @story().title == "Hmm, no"
    @press("\rn")
  }
}

test "in case 2, the hints go on to the last secret" {
  var her = Detective.with_a_secret_missing(2)
  expect her.screen.contains("Party in 37 minutes") and her.screen.contains("Secrets  3 of 4")

  expect her.follow_hints().last() == :name_the_thief and her.screen.contains("Secrets  4 of 4")
  expect her.accuse(:auntie) == []
}

test "in case 50, they go on to both of the secrets that are missing" {
  var her = Detective.with_a_secret_missing(50)
  (unlocked, secrets) = her.game().secret_tally()
  expect her.screen.contains("Party in 35 minutes") and secrets - unlocked == 2

  expect her.follow_hints().last() == :name_the_thief
  expect her.accuse(her.actual().thief) == []
}

test "in case 0, they end as soon as one suspect is left, since nothing is missing" {
  var her = Detective.new(0)
  expect her.follow_hints() == [
    :investigate(:follow_crumbs(:kitchen)),
    :investigate(:follow_crumbs(:hall)),
    :investigate(:follow_crumbs(:garage)),
    :investigate(ask(:mum, 2)),
    :compare(:hall, 2),
    :investigate(ask(:dad, 2)),
    :investigate(ask(:gran, 2)),
    :compare(:laundry, 2),
    :investigate(ask(:uncle, 2)),
    :investigate(ask(:auntie, 2)),
    :investigate(ask(:ben, 2)),
    :compare(:garden, 2),
    :compare(:study, 2),
    :investigate(ask(:mum, 3)),
    :investigate(ask(:dad, 3)),
    :investigate(:search(:lounge)),
    :investigate(:search(:study)),
    :investigate(:search(:bedroom)),
    :investigate(:search(:playroom)),
    :investigate(:search(:laundry)),
    :investigate(:search(:garden)),
    :name_the_thief,
  ]
  expect her.screen.contains("Party in 34 minutes") and her.screen.contains("Secrets  3 of 3")

  her.press("a")
  expect her.grid(1) == [("The cake", ["·", "there", "·", "GONE", "·", "GONE"])]
  her.press("a")
  expect her.accuse(:uncle) == []

  her.press("p")
  expect her.screen.contains("Case 1 ") and her.screen.contains("Party in 60 minutes")
}

test "in case 0, the hints go on to the cake if it's all that's missing" {
  var her = Detective.new(0)
  for person in Person.all {
    for time in 0..6 { her.follow(ask(person, time)) }
  }

  for room in Room.all.filter(room => room != :garage) { her.follow(:search(room)) }
  checks.challenge_all(edit her)
  expect her.screen.contains("Party in 8 minutes") and her.screen.contains("still missing")

  expect her.follow_hints() == [:keep_looking(:cake, :follow_crumbs(:garage)), :name_the_thief]
  expect her.accuse(:uncle) == []
}

test "in case 0, the hints start with the crumbs even if she has found the cake by luck" {
  var her = Detective.new(0)
  her.follow(:search(:garage))
  expect her.screen.contains("Cake     found!") and her.screen.contains("CAKE!")
  expect not her.screen.contains(".·:·.")
  expect her.thought() == "Cakes leave crumbs. Try searching the Kitchen."
  her.follow(:search(:kitchen))
  expect her.thought() == "Cakes leave crumbs. Try searching the Hall."
  her.follow(:search(:hall))
  expect her.thought() == "Where was Mum at 3:00? You haven't asked yet."
}

test "in case 2, once the hour is up, the hint only says to name the thief" {
  var her = Detective.with_a_secret_missing(2)
  her.challenge_wrongly(19)
  expect her.screen.contains("Ding dong!") and her.hint() == :name_the_thief
  her.press("n")
  expect her.accuse(:auntie) == ["Every secret"]
}

test "in case 0, the last minute goes on a wrong challenge, and she has to guess" {
  var her = Detective.new(0)
  her.follow_all([:search(:kitchen), ask(:mum, 0)])
  her.challenge_wrongly(28)
  expect her.screen.lines()[0].ends_with("Party in 1 minute")

  her.challenge_wrongly(1)
  expect her.screen.lines()[0].ends_with("Ding dong! Time to name the thief.")
  expect her.thought()
    == "Grandpa is at the door. You'll have to trust your nose, and name someone."
}

test "in case 62, the hints still win every star after five wrong challenges" {
  var her = Detective.new(62)
  her.follow_all([:search(:kitchen), :search(:lounge)])
  her.challenge_wrongly(5)
  expect her.screen.contains("Party in 46 minutes")
  _ = her.follow_hints()
  expect her.screen.contains("Party in 15 minutes") and her.accuse(her.actual().thief) == []
}

test "in a tricky case, the hints on the screen lead her to every star" (number: u32) {
  set_time_limit(120s)
  var her = Detective.new(number, :tricky)
  expect her.follow_hints().last() == :name_the_thief
  expect her.accuse(her.actual().thief) == []
}
