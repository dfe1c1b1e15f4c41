// Makes up cases. Drafts are random, and the solver decides which are good enough to play.
import random { Rng }
import ./afternoon { Afternoon, Errand, Person, Time, family_size, time_count }
import ./facts { can_both_be_true }
import ./house { Direction, House, Room }
import ./mystery { Fib, Level, Motive, Mystery, Secret }
import ./notebook { Notebook }
import ./solver
import ./theft_window { TheftWindow }

const other_rooms: List<Room> = Room.all.filter(room => room != :kitchen)

// What it takes to break the story of someone who won't say where they really were.
type Downfall = clue | witness | confession

// The same number and level always give the same case.
pub fn case_numbered(number: u32, level: Level = :ordinary) -> Mystery {
  claim solver.is_fair(result)
  claim solver.is_fit_to_play(result)
  claim result.level == level

  var rng = match level {
    :ordinary => random.new(number)
    :tricky => random.stream(number, 1)
  }

  // The first is the thief's, and each of the others is a shy relative's. They're dealt before any
  // draft is thrown away, so that none is likelier for the thief.
  downfalls: List<Downfall> = match level {
    :ordinary => [:confession]
    :tricky => rng.sample(Downfall.all, 1 + rng.between(1, 2))
  }

  loop {
    case = draft(edit rng, level, downfalls) else continue
    if is_puzzling(case, downfalls) and solver.is_fair(case) { return case }
  }
}

// The secrets have to matter. Until one is out, several people are suspects. And each story that
// hides no secret has to fall as planned.
fn is_puzzling(case: Mystery, downfalls: [Downfall]) -> Bool {
  notes = solver.open_evidence(case)
  notes.suspects().size >= 3
    and case.fibs.filter(fib => fib.is_unexplained()).map(fib => downfall_of(fib, notes))
      == downfalls
}

fn downfall_of(fib: Fib, notes: Notebook) -> Downfall {
  against = notes.entries.filter(
    entry => entry.square().1 == fib.time and not can_both_be_true(fib.entry().fact, entry.fact)
  )
  if against.is_empty() { return :confession }
  if against.any(entry => entry.source is :clue(_)) { :clue } else { :witness }
}

fn pick<T: Copy>(edit rng: Rng, choices: [T]) -> T {
  rng.choice(choices) else panic("there's always something to choose")
}

fn draft(edit rng: Rng, level: Level, downfalls: [Downfall]) -> Mystery? {
  house = House.generate(edit rng)
  thief = pick(edit rng, Person.all)

  // The afternoon is just long enough for two windows, with a clue on each side.
  window = TheftWindow { last_seen: rng.below(2) }
  times = window.times()
  taken_at = pick(edit rng, times)

  theft = Errand { person: thief, room: :kitchen, time: taken_at }
  errands = secret_errands(edit rng, level, thief, taken_at, times)
  shy = try shy_errands(edit rng, theft, downfalls[1..], errands, times)
  visits = kitchen_visits(edit rng, shy, errands, taken_at)
  actual = Afternoon.play_out(edit rng, thief, taken_at, shy + errands + visits)
  trail = try getaway(edit rng, house, actual)
  alibis = try false_alibis(edit rng, actual, [theft] + shy, downfalls, errands)
  fibs = cover_stories(edit rng, alibis, errands)

  clue_times = clue_times_for(edit rng, window, actual, trail, fibs, downfalls)

  Mystery {
    level,
    house,
    actual,
    fibs,
    clue_times,
    trail,
    motive: pick(edit rng, Motive.all),
    glances: random_glances(edit rng),
    waiting_in: rng.sample(other_rooms, family_size),
  }
}

// Three or four people have a secret, most of them at just the wrong moment. A tricky case has two
// then, which makes three suspects and leaves a secret for another time. The thief may have one
// too, so that owning up to a secret doesn't prove anyone innocent.
fn secret_errands(
  edit rng: Rng,
  level: Level,
  thief: Person,
  taken_at: Time,
  times: [Time],
) -> List<Errand> {
  count = rng.between(3, 4)
  rooms = rng.sample(other_rooms, count)
  other_times = times.filter(time => time != taken_at)
  var errands = List<Errand>()
  for index, person in rng.sample(Person.all, count) {
    is_at_theft = person != thief and match level {
      :ordinary => rng.chance(0.6)
      :tricky => hideouts(errands, taken_at).size < 2
    }

    time = if is_at_theft { taken_at } else { pick(edit rng, other_times) }
    errands.push(Errand { person, room: rooms[index], time })
  }

  errands
}

// Plans an errand for each shy relative, at a time that suits the way their story is to fall.
fn shy_errands(
  edit rng: Rng,
  theft: Errand,
  downfalls: [Downfall],
  secret: [Errand],
  times: [Time],
) -> List<Errand>? {
  var shy = List<Errand>()
  for downfall in downfalls {
    time: Time = match downfall {
      :clue if rng.chance(0.8) => theft.time
      :clue | :witness => pick(edit rng, times)

      // At the time of the theft, whatever cleared them would break their story first.
      :confession =>
        try rng.choice(secret.map(errand => errand.time).filter(time => time != theft.time))
    }

    var taken = secret.filter(errand => errand.time == time) + [theft]
    taken.extend(shy)
    people = Person.all.filter(person => taken.all(errand => errand.person != person))
    rooms = other_rooms.filter(room => taken.all(errand => errand.room != room))
    shy.push(Errand { person: pick(edit rng, people), room: pick(edit rng, rooms), time })
  }

  shy
}

// If a shy relative is away at another time than the theft's, someone looks in on the cake then.
// That's the evidence that clears them.
fn kitchen_visits(edit rng: Rng, shy: [Errand], secret: [Errand], taken_at: Time) -> List<Errand> {
  errands = shy + secret
  var visits = List<Errand>()
  for time in 0..time_count {
    if time == taken_at or hideouts(shy, time).is_empty() { continue }
    away = errands.filter(errand => errand.time == time).map(errand => errand.person)
    person = pick(edit rng, Person.all.filter(other => not away.has(other)))
    visits.push(Errand { person, room: :kitchen, time })
  }

  visits
}

// The thief carries the cake through two or three rooms that have nobody in them.
fn getaway(edit rng: Rng, house: House, actual: Afternoon) -> List<Room>? {
  empty = Room.all.filter(room => actual.people_in(room, actual.taken_at).is_empty())
  var trail: List<Room> = [:kitchen], here = Room.kitchen
  for _ in 0..3 {
    here = rng.choice(empty.filter(room => house.has_door(here, room) and not trail.has(room)))
      else break
    trail.push(here)
  }

  if trail.size >= 3 { trail } else { none }
}

// The thief and the shy choose their stories alike. It takes a confession to break one that names a
// room which seemed to be empty, but had someone with a secret hiding in it.
fn false_alibis(
  edit rng: Rng,
  actual: Afternoon,
  unexplained: [Errand],
  downfalls: [Downfall],
  secret: [Errand],
) -> List<Fib>? {
  var fibs = List<Fib>()
  for index, errand in unexplained {
    rooms = match downfalls[index] {
      :clue => copy other_rooms
      :witness => other_rooms.filter(room => actual.people_in(room, errand.time).size >= 2)
      :confession => hideouts(secret, errand.time)
    }

    cover = try rng.choice(possible_covers(rooms, errand, fibs))
    fibs.push(Fib { person: errand.person, time: errand.time, cover, secret: none })
  }

  fibs
}

// Chooses the time that each room's clue is about. A room has only one clue, so each step
// overwrites those before it. Keep them in this order, from the clues that a case can do without to
// those that it can't.
fn clue_times_for(
  edit rng: Rng,
  window: TheftWindow,
  actual: Afternoon,
  trail: [Room],
  fibs: [Fib],
  downfalls: [Downfall],
) -> List<Time> {
  // Any of the three times will do for a room that has no other job.
  times = window.times()
  var clue_times: List<Time> = Room.all.map(_ => pick(edit rng, times))

  // A secret's fib often falls to a clue in the room that it names, but a witness may do instead.
  for fib in fibs {
    if fib.hides_secret() and rng.chance(0.7) { clue_times[Int(fib.cover)] = fib.time }
  }

  // A story that was dealt a clue as its downfall has to get one, or the draft is thrown away.
  for index, fib in fibs.filter(fib => fib.is_unexplained()) {
    if downfalls[index] is :clue { clue_times[Int(room_for_clue(fib, actual))] = fib.time }
  }

  // The clues at the ends of the crumbs are her only way to learn the three times.
  clue_times[Int(Room.kitchen)] = window.last_seen
  clue_times[Int(trail[trail.size - 1])] = window.hidden_by()
  clue_times
}

// Where a clue would break this story. If a shy relative is away as the cake goes, it has to clear
// them too, so it's in the room where they really were.
fn room_for_clue(fib: Fib, actual: Afternoon) -> Room {
  needs_clearing = fib.person != actual.thief and fib.time == actual.taken_at
  if needs_clearing { actual.room_of(fib.person, fib.time) } else { fib.cover }
}

// Adds the fibs that hide secrets. Those may name someone else's hideout too.
fn cover_stories(edit rng: Rng, alibis: [Fib], errands: [Errand]) -> List<Fib> {
  var fibs: List<Fib> = copy alibis
  secrets = rng.sample(Secret.all, errands.size)
  for index, errand in errands {
    rooms = hideouts(errands, errand.time) + copy other_rooms
    fibs.push(Fib {
      person: errand.person,
      time: errand.time,
      cover: pick(edit rng, possible_covers(rooms, errand, fibs)),
      secret: secrets[index],
    })
  }

  fibs
}

// Two fibbers who named the same room would give each other away.
fn possible_covers(rooms: [Room], errand: Errand, told: [Fib]) -> List<Room> {
  used = told.filter(fib => fib.time == errand.time).map(fib => fib.cover)
  rooms.filter(room => room != errand.room and not used.has(room))
}

fn hideouts(errands: [Errand], time: Time) -> List<Room> {
  errands.filter(errand => errand.time == time).map(errand => errand.room)
}

fn random_glances(edit rng: Rng) -> [[Direction?; time_count]; family_size] {
  var glances: [[Direction?; time_count]; family_size] = [[none; time_count]; family_size]
  for edit day in glances {
    for edit glance in day {
      glance = if rng.chance(0.6) { rng.choice(Direction.all) } else { none }
    }
  }

  glances
}
