import codec
import sha256
import ./afternoon { all_times }
import ./game { is_in_budget }
import ./notebook { Entry }
import ./playthrough { clash, had_a_chance, placements }

test "every number gives a case with several secrets, and always the same one" (number: u32) {
  case = case_numbered(number)
  expect case == case_numbered(number)
  expect case.fibs.count(fib => fib.secret is not none) is 3 | 4
  expect case.fibs.filter(fib => fib.secret is none).map(fib => (fib.person, fib.time))
    == [(case.actual.thief, case.actual.taken_at)]
}

test "the crumbs go through doors, and both ends have a clue about the cake" (number: u32) {
  case = case_numbered(number, each(Level.all))
  for step in 1..case.trail.size {
    expect case.house.has_door(case.trail[step - 1], case.trail[step])
  }

  expect case.trail[0] == :kitchen and case.clue(:kitchen).fact is :cake_there(_)
  expect case.clue(case.hiding_place()).fact is :cake_gone(_)
}

test "anyone can be the thief, at several times" {
  level = each(Level.all)
  cases = List.filled_by(60, number => case_numbered(u32(number), level))
  expect Set.of(cases.map(case => case.actual.thief)).size == 6
  expect Set.of(cases.map(case => case.actual.taken_at)).size == 4
}

test "no two fibbers name the same room at the same time" (number: u32) {
  fibs = case_numbered(number, each(Level.all)).fibs
  expect Set.of(fibs.map(fib => (fib.cover, fib.time))).size == fibs.size
}

test "until someone confesses, there are three suspects and the thief's story holds" (number: u32) {
  case = case_numbered(number)
  entries = before_any_challenge(case)
  known = entries.filter(entry => entry.is_sure()).map(entry => entry.fact)
  expect Person.all.count(person => had_a_chance(known, person)) >= 3

  [alibi] = case.answer(case.actual.thief, case.actual.taken_at) else panic("a fib is one entry")
  expect not entries.any(entry => clash(entry.fact, alibi.fact))
}

test "no note, even a confession, puts anyone in the kitchen as the cake goes" (number: u32) {
  case = case_numbered(number, each(Level.all))
  for entry in before_any_challenge(case) + case.fibs.flat_map(fib => case.confession(fib)) {
    for (_, room, time) in placements(entry.fact) {
      expect (room, time) != (:kitchen, case.actual.taken_at)
    }
  }
}

test "the two clues about the cake leave three times, and every fib is about one" (number: u32) {
  case = case_numbered(number, each(Level.all))
  :cake_there(seen) = case.clue(:kitchen).fact else panic("the kitchen's clue is about the cake")
  :cake_gone(hidden) = case.clue(case.hiding_place()).fact else panic("so is the last one")
  expect hidden - seen == 4 and seen < case.actual.taken_at < hidden
  expect case.fibs.all(fib => seen < fib.time < hidden)
}

test "the thief sometimes has a harmless secret too" {
  cases = List.filled_by(60, number => case_numbered(u32(number)))
  with_secret = cases.count(case => case.fibs.count(fib => fib.person == case.actual.thief) == 2)
  expect 0 < with_secret < 60
}

test "a tricky case is always the same, and has its own house and afternoon" (number: u32) {
  (tricky, ordinary) = (case_numbered(number, :tricky), case_numbered(number))
  expect tricky.level == :tricky and tricky == case_numbered(number, :tricky)
  expect tricky.house != ordinary.house and tricky.actual != ordinary.actual
}

test "a tricky case has one or two shy relatives, besides three or four secrets" (number: u32) {
  case = case_numbered(number, :tricky)
  expect case.fibs.count(fib => fib.secret is not none) is 3 | 4

  silent = case.fibs.filter(fib => fib.secret is none)
  expect silent.size is 2 | 3 and Set.of(silent.map(fib => fib.person)).size == silent.size
  expect silent.any(fib => (fib.person, fib.time) == (case.actual.thief, case.actual.taken_at))
  expect Set.of(case.fibs.map(fib => (fib.person, fib.time))).size == case.fibs.size
}

// Lists every clue and answer, whether or not there would be time for them all.
fn before_any_challenge(case: Mystery) -> List<Entry> {
  var entries = Room.all.map(room => case.clue(room))
  for person in Person.all {
    for time in 0..6 { entries.append(case.answer(person, time)) }
  }

  entries
}

test "until someone confesses, a tricky case has three suspects too" (number: u32) {
  sure = before_any_challenge(case_numbered(number, :tricky)).filter(entry => entry.is_sure())
  known = sure.map(entry => entry.fact)
  expect Person.all.count(person => had_a_chance(known, person)) >= 3
}

test "in tricky cases 0 to 199, the thief's story and a shy one fall in the same ways" {
  set_time_limit(120s)
  var cases = Map<(Text, Text), Set<Int>>()
  for number in 0..200 {
    case = case_numbered(u32(number), :tricky)
    entries = before_any_challenge(case)
    for fib in case.fibs.filter(fib => fib.secret is none) {
      against = entries.filter(entry => clash(entry.fact, fib.entry().fact))
      traits = [
        if against.is_empty() { "holds" } else { "contradicted" },
        if against.any(entry => entry.source is :clue(_)) { "by a clue" } else { "" },
        if against.any(entry => entry.source is :said(_)) { "by a witness" } else { "" },
        if fib.time == case.actual.taken_at { "as the cake goes" } else { "" },
        if case.fibs.count(other => other.person == fib.person) == 2 { "secret" } else { "" },
      ]
      who = if fib.person == case.actual.thief { "thief" } else { "shy" }
      for what in traits { _ = cases.get_or_insert((who, what), Set()).add(number) }
    }
  }

  for who in ["thief", "shy"] {
    for what in [
      "holds", "contradicted", "by a clue", "by a witness", "as the cake goes", "secret",
    ] {
      expect (cases.get((Text(who), Text(what)))?.size else 0) >= 40
    }
  }
}

// Has every clue, every answer that there's time for, and every confession.
fn fullest_notebook(case: Mystery) -> Notebook {
  var notes = Notebook.new()
  notes.write(Room.all.map(room => case.clue(room)))
  for person in Person.all {
    for time in all_times.filter(time => is_in_budget(case, time)) {
      notes.write(case.answer(person, time))
    }
  }

  while solver.exposed_fibs(case, notes).first() is some(fib) { case.own_up(fib, edit notes) }
  notes
}

// A friend's copy may be older than hers, so a change to the drafts shouldn't pass unnoticed.
test "cases 0 to 49 keep their houses, afternoons and evidence" {
  set_time_limit(120s)
  (level, expected) = each(
    (Level.ordinary, "53c16cd0efbe44ead38b60dd438fc8959d3425916b46ee22731c3c1d799128d9"),
    (Level.tricky, "f98ae463ce6dfa4f7c2fbd6dc3282f9a089f37828100bd772d51dfb14d27f90e"),
  )
  var digest = sha256.Sha256.new()
  for number in 0..50 {
    case = case_numbered(u32(number), level)
    digest.add(
      "{case.house} {case.actual} {case.motive} {case.trail} {case.waiting_in} {case.fibs}"
    )
    digest.add("{fullest_notebook(case).entries}")
  }

  expect codec.hex(digest.digest()) == expected
}
