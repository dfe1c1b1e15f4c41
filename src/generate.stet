// Makes up cases. Drafts are random, and the solver decides which are good enough to play.
import random { Rng }
import ./afternoon { Afternoon, Errand, Person, Time, family_size, time_count }
import ./house { Direction, House, Room }
import ./mystery { Fib, Level, Motive, Mystery, Secret }
import ./solver

const other_rooms: List<Room> = Room.all.filter(room => room != :kitchen)

// The same number and level always give the same case.
pub fn case_numbered(number: u32, level: Level = :ordinary) -> Mystery {
  claim solver.is_fair(result)
  claim solver.is_fit_to_play(result)

  var rng = match level {
    :ordinary => random.new(number)
    :tricky => random.stream(number, 1)
  }

  loop {
    if draft(edit rng, level) is some(case) and is_puzzling(case) and solver.is_fair(case) {
      return case
    }
  }
}

// The secrets have to matter. Until one is out, several people are suspects and the thief's story
// holds.
fn is_puzzling(case: Mystery) -> Bool {
  notes = solver.open_evidence(case)
  notes.suspects().size >= 3 and solver.exposed_fibs(case, notes).all(fib => fib.secret is not none)
}

fn pick<T: Copy>(edit rng: Rng, choices: [T]) -> T {
  rng.choice(choices) else panic("there's always something to choose")
}

fn draft(edit rng: Rng, level: Level) -> Mystery? {
  plan = House.generate(edit rng)
  thief = pick(edit rng, Person.all)

  // The two clues about the cake leave three times at which it could have gone.
  last_seen = rng.below(2)
  window: List<Time> = [last_seen + 1, last_seen + 2, last_seen + 3]
  taken_at = pick(edit rng, window)

  errands = secret_errands(edit rng, thief, taken_at, window)
  actual = Afternoon.play_out(edit rng, thief, taken_at, errands)
  trail = try getaway(edit rng, plan, actual)
  fibs = try cover_stories(edit rng, actual, errands)

  var clue_times: List<Time> = Room.all.map(_ => pick(edit rng, window))
  for fib in fibs {
    if fib.secret is not none and rng.chance(0.7) { clue_times[Int(fib.cover)] = fib.time }
  }

  clue_times[Int(Room.kitchen)] = last_seen
  clue_times[Int(trail[trail.size - 1])] = last_seen + 4

  Mystery {
    level,
    plan,
    actual,
    fibs,
    clue_times,
    trail,
    motive: pick(edit rng, Motive.all),
    glances: random_glances(edit rng),
    waiting_in: rng.sample(other_rooms, family_size),
  }
}

// Three or four people have a secret, most of them at just the wrong moment. The thief may have one
// too, so that owning up to a secret doesn't prove anyone innocent.
fn secret_errands(edit rng: Rng, thief: Person, taken_at: Time, window: [Time]) -> List<Errand> {
  count = rng.between(3, 4)
  rooms = rng.sample(other_rooms, count)
  other_times = window.filter(time => time != taken_at)
  var errands = List<Errand>()
  for index, person in rng.sample(Person.all, count) {
    time = if person != thief and rng.chance(0.6) { taken_at } else { pick(edit rng, other_times) }
    errands.push(Errand { person, room: rooms[index], time })
  }

  errands
}

// The thief carries the cake through two or three rooms that have nobody in them.
fn getaway(edit rng: Rng, plan: House, actual: Afternoon) -> List<Room>? {
  empty = Room.all.filter(room => actual.people_in(room, actual.taken_at).is_empty())
  var trail: List<Room> = [:kitchen], here = Room.kitchen
  for _ in 0..3 {
    here =
      rng.choice(empty.filter(room => plan.has_door(here, room) and not trail.has(room))) else break
    trail.push(here)
  }

  if trail.size >= 3 { trail } else { none }
}

// The thief names a room that seemed to be empty, not knowing that someone was hiding in it. So it
// takes that person's confession to break the thief's story. Other fibbers may have the same luck.
fn cover_stories(edit rng: Rng, actual: Afternoon, errands: [Errand]) -> List<Fib>? {
  cover = try rng.choice(hideouts(errands, actual.taken_at))
  var fibs: List<Fib> = [Fib { person: actual.thief, time: actual.taken_at, cover, secret: none }]
  secrets = rng.sample(Secret.all, errands.size)
  for index, errand in errands {
    // Two fibbers who named the same room would give each other away.
    used = fibs.filter(fib => fib.time == errand.time).map(fib => fib.cover)
    rooms = hideouts(errands, errand.time) + copy other_rooms
    covers = rooms.filter(room => room != errand.room and not used.has(room))
    fibs.push(Fib {
      person: errand.person,
      time: errand.time,
      cover: pick(edit rng, covers),
      secret: secrets[index],
    })
  }

  fibs
}

fn hideouts(errands: [Errand], time: Time) -> List<Room> {
  errands.filter(errand => errand.time == time).map(errand => errand.room)
}

fn random_glances(edit rng: Rng) -> [[Direction?; time_count]; family_size] {
  var glances: [[Direction?; time_count]; family_size] = [[none; time_count]; family_size]
  for edit day in glances {
    for edit glance in day {
      glance = if rng.chance(0.6) { rng.choice(Direction.all) } else { none }
    }
  }

  glances
}
