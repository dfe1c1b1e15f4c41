import codec
import random
import sha256
import ./facts { can_both_be_true }
import ./generate
import ./moves { ask }
import ./mystery { Fib, Level, Mystery }
import ./playthrough
import ./samples
import ./story

fn walk_to(edit current: Game, room: Room) {
  for direction in moves.way_to(current, room) { _ = current.walk(direction) }
}

fn challenge_square(edit current: Game, room: Room, time: Time) {
  for a in current.notes.in_square(:room(room), time) {
    for b in copy current.notes.entries {
      if not can_both_be_true(a.fact, b.fact) { _ = current.challenge(a, b) }
    }
  }
}

fn follow(edit current: Game, lead: Lead) {
  match lead {
    :follow_crumbs(room) | :search(room) => {
      walk_to(edit current, room)
      _ = current.search()
    }
    :ask(Question { person, time, .. }) => {
      walk_to(edit current, current.case.waiting_in[Int(person)])
      _ = current.ask(time)
    }
  }
}

const every_time: List<Time> = [0, 1, 2, 3, 4, 5]

fn questions_about(times: [Time]) -> List<Lead> {
  Person.all.flat_map(person => times.map(time => ask(person, time)))
}

// She leaves out some of the searches and the questions about these times, does the rest in any
// order, and catches some of the fibs that she could.
fn play_unaided(edit current: Game, times: [Time], left_out: Size, seed: Int) {
  jobs = Room.all.map(room => Lead.search(room)) + questions_about(times)
  var rng = random.new(seed)
  for job in rng.sample(jobs, jobs.size - left_out) {
    follow(edit current, job)
    for fib in solver.exposed_fibs(current.case, current.notes) {
      if rng.chance(0.3) { challenge_square(edit current, fib.cover, fib.time) }
    }
  }
}

// Does what each hint says, until one only says to name someone or she wants to stop. Returns all
// that she was given.
fn follow_hints_until(edit current: Game, stops_at: fn(Game, Hint) -> Bool) -> List<Hint> {
  var given = List<Hint>()
  loop {
    hint = next_step(current)
    given.push(hint)
    if stops_at(current, hint) { return given }
    before = copy current.notes
    match hint {
      :compare(room, time) => challenge_square(edit current, room, time)
      :investigate(lead) | :keep_looking(_, lead) => follow(edit current, lead)
      :name_the_thief | :guess => return given
    }

    expect current.notes != before
  }
}

// She does what the hints say, until one asks what her notes already answer.
fn follow_until_answered(edit current: Game) -> Lead? {
  given = follow_hints_until(edit current, (now, hint) => {
    (hint is :investigate(lead) | :keep_looking(_, lead)) and playthrough.is_answered(now, lead)
  })

  if given.last() is some(:investigate(lead) | :keep_looking(_, lead)) { lead } else { none }
}

// Returns the hints that she was given.
fn check_hints_from(take start: Game) -> List<Hint> {
  var current = start
  given = follow_hints_until(edit current, (now, _) => {
    playthrough.check_hint(now)
    false
  })

  expect current.verdict(current.case.actual.thief) == :proved
  expect current.has_found_cake() and (current.minutes_left > 0 or current.case.level == :tricky)
  expect current.case.fibs.all(fib => fib.secret is none or current.has_caught(fib))
  given
}

type JobCount = Int where 0 <= it <= 45

test "whatever she has done so far, each hint teaches her something, and they win every star" (
  number: u32,
  left_out: JobCount,
  seed: Int,
) {
  set_time_limit(120s)
  var current = Game.new(generate.case_numbered(number))
  _ = check_hints_from(current)
  play_unaided(edit current, every_time, left_out, seed)
  _ = check_hints_from(current)
}

test "in ordinary cases 0 to 199, the hints make up for every question about the wrong times" {
  set_time_limit(120s)
  var current = Game.new(generate.case_numbered(u32(each(0..200))))
  times = playthrough.three_times(current.case)
  for question in questions_about(every_time.filter(time => not times.has(time))) {
    follow(edit current, question)
  }

  expect current.minutes_left == 42
  _ = check_hints_from(current)
}

type TrickyJobCount = Int where 0 <= it <= 27
type MistakeCount = Int where 0 <= it <= 2

test "in a tricky case, she can waste four minutes, and the hints still win every star" (
  number: u32,
  left_out: TrickyJobCount,
  mistakes: MistakeCount,
  seed: Int,
) {
  set_time_limit(120s)
  var current = Game.new(generate.case_numbered(number, :tricky)), rng = random.new(seed)
  times = playthrough.three_times(current.case)
  _ = check_hints_from(current)

  idle_questions = questions_about(every_time.filter(time => not times.has(time)))
  for question in rng.sample(idle_questions, 4 - 2 * mistakes) { follow(edit current, question) }
  play_unaided(edit current, times, left_out, seed)
  if current.notes.entries.is_empty() { _ = current.search() }
  note = copy current.notes.entries[0]
  for _ in 0..mistakes { expect current.challenge(note, note) == :both_could_be_true }
  _ = check_hints_from(current)
}

test "in tricky cases 0 to 199, the hints make up for four questions about the wrong time" {
  set_time_limit(120s)
  var current = Game.new(generate.case_numbered(u32(each(0..200)), :tricky))
  :cake_there(time) = current.search().fact else panic("the kitchen's clue is about the cake")
  for person in Person.all[..4] { follow(edit current, ask(person, time)) }
  expect current.minutes_left == 34
  _ = check_hints_from(current)
}

test "the crumbs come first even if she has found the cake by luck" {
  var case = Mystery { ..samples.case(), level: each(Level.all) }
  case.fibs.push(Fib { person: :dad, time: 3, cover: :lounge, secret: :nap })
  var current = Game.new(case)
  follow(edit current, :search(:laundry))
  for question in questions_about([1, 2]) + [ask(:mum, 3)] { follow(edit current, question) }
  while next_step(current) is :compare(room, time) { challenge_square(edit current, room, time) }
  expect next_step(current) == :keep_looking(:secret, :follow_crumbs(:kitchen))
}

test "in a tricky case, the fib that a hint picks doesn't depend on who the thief is" {
  // Dad is shy about 3:30. Gran's word gives that away, and the Study's clue gives Ben away.
  var case = Mystery { ..samples.case(), level: :tricky }
  case.fibs.insert(each(0, 4), Fib { person: :dad, time: 3, cover: :lounge, secret: none })
  case.clue_times[Int(Room.study)] = 2
  var current = Game.new(case)
  leads: List<Lead> = [ask(:dad, 3), ask(:gran, 3), ask(:ben, 2), :search(:study)]
  for lead in leads { follow(edit current, lead) }
  expect solver.exposed_fibs(current.case, current.notes).size == 2
  expect next_step(current) == :compare(:study, 2)
}

test "a note about another time, or about where someone wasn't, doesn't answer a question" {
  var current = Game.new(samples.case())
  for room in copy current.case.trail { follow(edit current, :search(room)) }
  follow(edit current, :search(:garage))
  follow(edit current, ask(:mum, 2))
  expect current.notes.entries.any(entry => entry.fact == :only([], :garage, 1))
  expect current.notes.sure_room(:mum, 2) == :hall
  expect next_step(current) == :investigate(ask(:mum, 1))
}

test "in cases 0 to 199, a hint asks what she knows only when nothing else can win a star" {
  set_time_limit(120s)
  (level, expected) = each((Level.ordinary, 77), (Level.tricky, 54))
  var clashes = 0
  for number in 0..200 {
    var current = Game.new(generate.case_numbered(u32(number), level))
    if follow_until_answered(edit current) is not none {
      clashes += 1
      expect current.notes.suspects().size > 1 or not current.has_every_secret()
      expect Room.all.all(room => current.has_searched(room))
      expect questions_about(every_time.filter(time => current.case.matters(time))).all(
        question => playthrough.is_answered(current, question)
          or (question is :ask(Question { person, time, .. }) and current.has_asked(person, time))
      )
    }

    _ = check_hints_from(current)
  }

  expect clashes == expected
}

test "in case 2, the first such question is the one that brings out the last fib" {
  var current = Game.new(generate.case_numbered(2))
  question = follow_until_answered(edit current) else panic("a secret depends on one")
  follow(edit current, question)
  expect next_step(current) is :compare(_, _)
  expect follow_until_answered(edit current) is none and current.has_every_secret()
}

test "with no time left, all that she can do is guess" {
  var current = Game.new(samples.case())
  clue = current.search()
  while current.minutes_left > 0 { _ = current.challenge(clue, clue) }
  expect next_step(current) == :guess
}

// A friend's copy may be older than hers.
test "ordinary cases 0 to 49 keep their hints" {
  set_time_limit(120s)
  var digest = sha256.Sha256.new()
  for number in 0..50 {
    given = check_hints_from(Game.new(generate.case_numbered(u32(number))))
    digest.add("{given.map(hint => story.thought(hint))}")
  }

  expect codec.hex(digest.digest())
    == "3eec9007778db5ec7e3fffeb53762b4228c1be7b57646c6dcf157aa85b7926d1"
}
