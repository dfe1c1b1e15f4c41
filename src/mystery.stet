// One case: what really happened, who fibs about it, and what there is to find.
import ./afternoon { Afternoon, Person, Time, family_size, time_count }
import ./facts { Fact }
import ./house { Direction, House, Room }
import ./notebook { Entry, Notebook, Source }
import ./theft_window { TheftWindow }
import ./witness

pub table Level | title: Str {
  ordinary      | "Case"
  tricky        | "Tricky case"
}

pub type Secret = late_present | card | song | dance | vase | balloons | nap | magic

// Why the thief took the cake.
pub type Motive = cat | spelling | nibble | sunshine | sprinkles

// `person` pretends to have been alone in `cover` at `time`.
pub data Fib { person: Person, time: Time, cover: Room, secret: Secret? }

pub fn Fib.hides_secret(self) -> Bool { @secret is not none }

// Whether it's the thief's fib about the time of the theft, or a shy relative's. Neither will say
// where they really were, and nothing in a Fib tells those two apart.
pub fn Fib.is_unexplained(self) -> Bool { not @hides_secret() }

pub fn Fib.entry(self) -> Entry {
  Entry { source: :said(@person), fact: :only([@person], @cover, @time) }
}

pub data Mystery {
  level: Level = :ordinary,
  house: House,
  actual: Afternoon,
  motive: Motive,
  fibs: List<Fib>,
  glances: [[Direction?; time_count]; family_size],  // Which way each person looked at each time.
  clue_times: List<Time>,  // For each room, the time that its clue is about.
  trail: List<Room>,  // The crumbs, from the kitchen to where the cake is hidden.
  waiting_in: List<Room>,  // For each person, where they are now. No two share a room.
} where clue_times.size == Room.all.size and not trail.is_empty() and waiting_in.size == family_size

pub fn Mystery.hiding_place(self) -> Room {
  @trail.last() else panic("the trail starts in the kitchen")
}

pub fn Mystery.crumbs_lead_to(self, room: Room) -> Room? {
  step = try @trail.find(room)
  @trail.get(step + 1)
}

pub fn Mystery.window(self) -> TheftWindow {
  TheftWindow { last_seen: @clue_times[Int(Room.kitchen)] }
}

// Whether she may have to ask about that time. A case can be solved from its three times alone.
pub fn Mystery.matters(self, time: Time) -> Bool { @window().has(time) }

pub fn Mystery.relative_in(self, room: Room) -> Person? {
  Person.all.first_where(person => @waiting_in[Int(person)] == room)
}

pub fn Mystery.fib_by(self, person: Person, time: Time) -> Fib? {
  @fibs.first_where(fib => fib.person == person and fib.time == time)
}

// Only the ending may ask this. Until then, a shy relative has to pass for the thief.
pub fn Mystery.is_shy(self, fib: Fib) -> Bool {
  fib.is_unexplained() and fib.person != @actual.thief
}

pub spec fn Mystery.true_or_fibs(self, entries: [Entry]) -> Bool {
  every entry in entries {
    entry.fact.is_true_of(@actual) or any fib in @fibs { fib.entry() == entry }
  }
}

spec fn Mystery.is_honest(self, speaker: Person, entry: Entry) -> Bool {
  entry.fact.is_true_of(@actual) and witness.could_see(@house, @actual, speaker, entry.fact)
}

// The answer to "Where were you at that time, and who did you see?"
pub fn Mystery.answer(self, person: Person, time: Time) -> List<Entry> {
  claim never panics
  claim @true_or_fibs(result)
  claim not result.is_empty()
  claim every entry in result { entry.source == :said(person) and entry.square().1 == time }
  claim if @fib_by(person, time) is none {
    every entry in result { @is_honest(person, entry) }
  }

  if @fib_by(person, time) is some(told) { return [told.entry()] }

  entries_from(
    :said(person),
    witness.account(@house, @actual, person, time, @glances[Int(person)][time]),
  )
}

// A clue at either end of the trail is about the cake. The others say who was in their room.
pub fn Mystery.clue(self, room: Room) -> Entry {
  claim never panics
  claim result.source == :clue(room) and result.fact.is_true_of(@actual)

  // The story tells it as having happened here, so a true fact about another room would mislead
  // her.
  claim if result.square().0 is :room(about) { about == room }

  time = @clue_times[Int(room)]
  is_about_cake = room == :kitchen or room == @hiding_place()
  fact: Fact = if is_about_cake and witness.cake_at(@actual, time) is some(cake) {
    cake
  } else if @actual.people_in(room, time).first() is some(person) {
    :was_in(person, room, time)
  } else {
    :only([], room, time)
  }

  Entry { source: :clue(room), fact }
}

// A fibber with a harmless secret says what really happened, but the thief and the shy don't.
pub fn Mystery.confession(self, fib: Fib) -> List<Entry> {
  claim never panics
  claim every entry in result {
    entry.source == :confessed(fib.person) and @is_honest(fib.person, entry)
  }

  claim result.is_empty() == (fib.secret is none)
  claim if result.first() is some(entry) {
    entry.square() == (:room(@actual.room_of(fib.person, fib.time)), fib.time)
      and entry.people().has(fib.person)
  }

  if fib.is_unexplained() { return [] }
  entries_from(:confessed(fib.person), witness.account(@house, @actual, fib.person, fib.time, none))
}

// The room that a confession names, so that the story tells her just what her notebook gains.
pub fn Mystery.confessed_room(self, fib: Fib) -> Room? {
  claim (result is none) == (fib.secret is none)
  claim if result is some(room) { room == @actual.room_of(fib.person, fib.time) }

  entries = @confession(fib)
  if entries.first()?.fact is some(:only(_, room, _)) { room } else { none }
}

// A fibber who is caught takes the fib back, and confesses.
pub fn Mystery.own_up(self, fib: Fib, edit notes: Notebook) {
  claim notes.is_union_of((old notes).entries, @confession(fib))
  claim every entry in notes.entries {
    (old notes).entries.has(entry) or @is_honest(fib.person, entry)
  }

  claim notes.crossed_out == (old notes).crossed_out + [fib.entry()]

  notes.cross_out(fib.entry())
  notes.write(@confession(fib))
}

fn entries_from(source: Source, told: [Fact]) -> List<Entry> {
  told.map(fact => Entry { source, fact })
}
