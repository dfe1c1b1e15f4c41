// Plays generated cases as a thorough child would, by rules of thumb that share no reasoning with
// the game or its solver.
import random
import ./afternoon { Person, Time }
import ./facts { Fact, can_both_be_true }
import ./game { Game }
import ./generate
import ./hints { Question }
import ./house { Direction, Room }
import ./mystery { Level, Mystery }
import ./story

pub table back(direction: Direction) -> Direction {
  :north => :south
  :south => :north
  :west  => :east
  :east  => :west
}

// Searches each room and asks about each of these times, and ends where she began.
fn tour(edit current: Game, times: [Time]) {
  _ = current.search()
  for time in times {
    _ = current.ask(time) catch :nobody_here {}
  }

  for direction in Direction.all {
    if not current.walk(direction) { continue }
    if not current.has_searched(current.room) { tour(edit current, times) }
    expect current.walk(back(direction))
  }
}

pub fn placements(fact: Fact) -> List<(Person, Room, Time)> {
  match fact {
    :was_in(person, room, time) => [(person, room, time)]
    :only(people, room, time) => people.map(person => (person, room, time))
    else => []
  }
}

fn denies(fact: Fact, person: Person, room: Room, time: Time) -> Bool {
  if fact is :only(people, place, at) and place == room and at == time {
    return not people.has(person)
  }

  placements(fact).any(((who, place, at)) => who == person and at == time and place != room)
}

pub fn clash(a: Fact, b: Fact) -> Bool {
  placements(a).any(((person, room, time)) => denies(b, person, room, time))
    or placements(b).any(((person, room, time)) => denies(a, person, room, time))
}

fn had_a_chance_at(known: [Fact], person: Person, time: Time) -> Bool {
  not known.any(fact => match fact {
    :cake_there(at) => time <= at
    :cake_gone(at) => time >= at
    else => denies(fact, person, :kitchen, time)
  })
}

pub fn had_a_chance(known: [Fact], person: Person) -> Bool {
  for time in 0..6 {
    if had_a_chance_at(known, person, time) { return true }
  }

  false
}

test "a thorough detective unlocks every secret and proves the case in time" (number: u32) {
  set_time_limit(120s)
  var current = Game.new(generate.case_numbered(number))
  tour(edit current, [0, 1, 2, 3, 4, 5])
  expect current.verdict(current.case.actual.thief) == :lucky_guess

  // Confessions add entries, which get their turn too.
  var next = 0
  while next < current.notes.entries.size {
    a = copy current.notes.entries[next]
    for b in copy current.notes.entries[..next] {
      expect can_both_be_true(a.fact, b.fact) == not clash(a.fact, b.fact)
      if clash(a.fact, b.fact) {
        expect current.challenge(a, b) is :succeeded(_)
        expect current.notes.crossed_out.has(a) or current.notes.crossed_out.has(b)
      }
    }

    next += 1
  }

  notes = current.notes
  for entry in notes.entries {
    expect notes.crossed_out.has(entry) != entry.fact.is_true_of(current.case.actual)
  }

  expect current.case.fibs.all(fib => current.has_caught(fib))
  expect Person.all.filter(person => had_a_chance(notes.sure_facts(), person))
    == [current.case.actual.thief]
  expect current.verdict(current.case.actual.thief) == :proved
  expect current.has_found_cake() and current.minutes_left == 6
}

// Lists the times between the two clues about the cake.
pub fn three_times(case: Mystery) -> List<Time> {
  :cake_there(seen) = case.clue(:kitchen).fact else panic("the kitchen's clue is about the cake")
  :cake_gone(hidden) = case.clue(case.hiding_place()).fact else panic("so is the last one")
  every_time: List<Time> = [0, 1, 2, 3, 4, 5]
  every_time.filter(time => seen < time < hidden)
}

test "in tricky cases 0 to 199, 36 minutes catch every fib and leave only the thief" {
  set_time_limit(120s)
  var current = Game.new(generate.case_numbered(u32(each(0..200)), :tricky))
  tour(edit current, three_times(current.case))

  var would_not_say = Set<Person>(), next = 0
  while next < current.notes.entries.size {
    a = copy current.notes.entries[next]
    for b in current.notes.entries[..next].filter(other => clash(a.fact, other.fact)) {
      outcome = current.challenge(a, b)
      if outcome is :succeeded([fib])
          and story.challenge(current.case, outcome).1[1].contains("I'd rather not say") {
        expect would_not_say.add(fib.person)
      }
    }

    next += 1
  }

  thief = current.case.actual.thief
  expect current.minutes_left == 4 and current.case.fibs.all(fib => current.has_caught(fib))
  expect would_not_say.size is 2 | 3 and would_not_say.has(thief)
  expect Person.all.filter(person => had_a_chance(current.notes.sure_facts(), person)) == [thief]
  expect current.verdict(thief) == :proved
  expect current.has_found_cake() and current.has_every_secret()
}

// Lists the questions and searches that are left, in the order that hints take them.
fn steps_left(current: Game) -> List<hints.Lead> {
  known = current.notes.sure_facts()
  var urgent = List<hints.Lead>(), others = List<hints.Lead>()
  for time in three_times(current.case) {
    is_urgent = Person.all.any(person => had_a_chance_at(known, person, time))
    for person in Person.all.filter(person => not current.has_asked(person, time)) {
      question = Question { person, time }
      if is_urgent { urgent.push(:ask(question)) } else { others.push(:ask(question)) }
    }
  }

  unsearched = Room.all.filter(room => not current.has_searched(room))
  urgent + unsearched.map(room => hints.Lead.search(room)) + others
}

// If it asks where someone was, lists everyone whom sure notes put in the same room, them included.
fn known_party(current: Game, lead: hints.Lead) -> List<Person> {
  :ask(Question { person, time, .. }) = lead else return []
  placed = current.notes.sure_facts().flat_map(fact => placements(fact))
  (_, room, _) = placed.first_where(((who, _, at)) => (who, at) == (person, time)) else return []
  Person.all.filter(other => placed.has((other, room, time)))
}

pub fn is_answered(current: Game, lead: hints.Lead) -> Bool {
  not known_party(current, lead).is_empty()
}

fn expected_step(current: Game) -> hints.Lead? {
  steps = steps_left(current)
  if steps.first_where(each => not is_answered(current, each)) is some(fresh) { return fresh }
  step = steps.first_where(each => known_party(current, each).size == 1) else steps.first()
  if step is some(:ask(question)) { :ask(Question { ..question, is_answered: true }) } else { none }
}

// A lead has to be new, and she has to have time for it.
fn check_lead(current: Game, lead: hints.Lead) {
  expect current.minutes_left > 0
  expect (lead is :follow_crumbs(_))
    == current.case.trail.any(room => not current.has_searched(room))
  if lead is :ask(question) { expect three_times(current.case).has(question.time) }
  if lead is not :follow_crumbs(_) { expect expected_step(current) == lead }
  match lead {
    :follow_crumbs(room) => {
      expect room == :kitchen or current.knows_of_crumbs(room)
      expect not current.has_searched(room)
    }
    :search(room) => expect not current.has_searched(room)
    :ask(question) => expect not current.has_asked(question.person, question.time)
  }
}

// A hint has to be worth following, and to come from what she already knows.
pub fn check_hint(current: Game) {
  notes = current.notes
  left = Person.all.filter(person => had_a_chance(notes.sure_facts(), person))
  expect left == notes.suspects()

  contradicted = notes.entries.filter(entry => {
    not entry.fact.is_true_of(current.case.actual)
      and not notes.crossed_out.has(entry)
      and notes.entries.any(other => clash(entry.fact, other.fact))
  })

  (unlocked, secrets) = current.secret_tally()
  (lacks_cake, lacks_secret) = (not current.has_found_cake(), unlocked < secrets)
  hint = hints.next_step(current)
  expect (hint is :compare(_, _)) == not contradicted.is_empty()
  if current.case.level == :tricky and hint is :compare(room, time) {
    for entry in contradicted {
      (_, place, at) = placements(entry.fact)[0]
      expect time < at or (time == at and Int(room) <= Int(place))
    }
  }

  // It tells her to ask anyway just when her notes already have the answer.
  if hint is :investigate(lead) | :keep_looking(_, lead) {
    expect story.thought(hint).contains("but ask anyway") == is_answered(current, lead)
  }

  match hint {
    :compare(room, time) => expect contradicted.any(entry => entry.square() == (:room(room), time))
    :investigate(lead) => {
      expect left.size > 1
      check_lead(current, lead)
    }
    :keep_looking(missing, lead) => {
      expect left == [current.case.actual.thief]
      expect (missing is :cake | :both) == lacks_cake
        and (missing is :secret | :both) == lacks_secret
      check_lead(current, lead)
    }
    :name_the_thief => {
      expect left == [current.case.actual.thief]
      expect current.minutes_left == 0 or not (lacks_cake or lacks_secret)
    }
    :guess => expect current.minutes_left == 0 and left.size > 1
  }
}

// What her time has been spent on. A job is a room, with the time that she asked about there, or
// none for a search.
type Timesheet { minutes_left: Int, done: List<(Room, Time?)> = [] }

// Returns false if the job is refused.
fn Timesheet.start(edit self, job: (Room, Time?), minutes: Int) -> Bool {
  if @done.has(job) { return true }
  if @minutes_left <= 0 { return false }
  @minutes_left -= minutes
  @done.push(job)
  true
}

test "a careless detective is charged the right time, and gets sound hints" (
  number: u32,
  seed: Int,
) {
  set_time_limit(120s)
  (level, minutes) = each((Level.ordinary, 60), (Level.tricky, 40))
  var current = Game.new(generate.case_numbered(number, level))
  var sheet = Timesheet { minutes_left: minutes }
  var rng = random.new(seed)
  _ = current.search()
  _ = sheet.start((:kitchen, none), 2)
  for _ in 0..250 {
    room = current.room
    match rng.below(10) {
      0..=3 => _ = current.walk(Direction.all[rng.below(4)])
      4 => if sheet.start((room, none), 2) {
        expect current.search() succeeds
      } else {
        expect current.search() fails :out_of_time
      }
      5..=8 => {
        time: Time = rng.below(6)
        if not current.case.waiting_in.has(room) {
          expect current.ask(time) fails :nobody_here
        } else if sheet.start((room, time), 1) {
          expect current.ask(time) succeeds
        } else {
          expect current.ask(time) fails :out_of_time
        }
      }
      else => {
        // She sees a contradiction of the note that she picks if there is one, and else tries her
        // luck.
        entries = copy current.notes.entries
        a = entries[rng.below(entries.size)]
        b = entries.first_where(other => clash(a.fact, other.fact))
          else entries[rng.below(entries.size)]
        expect (current.challenge(a, b) is :succeeded(_)) == clash(a.fact, b.fact)
        if not clash(a.fact, b.fact) { sheet.minutes_left -= 2 }
      }
    }

    expect current.minutes_left == max(sheet.minutes_left, 0)
    check_hint(current)
  }
}
