// The detective's notebook. It knows only what she has been told or has found.
import ./afternoon { Afternoon, Person, Time }
import ./facts { Fact, all_true, could_have_taken }
import ./house { Room }

pub type Source = clue(Room) | said(Person) | confessed(Person)
pub data Entry { source: Source, fact: Fact }

// The only fib that anyone tells is that they were alone in some room. If that's what this entry
// says, this returns who said it and about when. Any other entry is sure.
pub fn Entry.possible_fib(self) -> (Person, Time)? {
  :said(speaker) = @source else return none
  :only(people, _, time) = @fact else return none
  if people == [speaker] { (speaker, time) } else { none }
}

pub fn Entry.is_sure(self) -> Bool { @possible_fib() is none }

// The notebook has a row for each room and one for the cake, and a column for each time.
pub type Row = room(Room) | cake

pub fn Entry.square(self) -> (Row, Time) {
  match @fact {
    :was_in(_, room, time) | :only(_, room, time) => (:room(room), time)
    :cake_there(time) | :cake_gone(time) => (:cake, time)
  }
}

// Lists the people whom this entry puts in its room.
pub fn Entry.people(self) -> List<Person> {
  match @fact {
    :was_in(person, _, _) => [person]
    :only(people, _, _) => people
    :cake_there(_) | :cake_gone(_) => []
  }
}

pub type Notebook {
  pub readonly entries: List<Entry> = [],
  pub readonly crossed_out: List<Entry> = [],
}

pub fn Notebook.new() -> Notebook { Notebook {} }

pub spec fn Notebook.has_all(self, wanted: [Entry]) -> Bool {
  every entry in wanted { @entries.has(entry) }
}

pub spec fn Notebook.includes(self, other: Notebook) -> Bool {
  @has_all(other.entries) and every entry in other.crossed_out { @crossed_out.has(entry) }
}

pub spec fn Notebook.is_union_of(self, earlier: [Entry], news: [Entry]) -> Bool {
  every entry: Entry {
    @entries.has(entry) == (earlier.has(entry) or news.has(entry))
  }
}

pub fn Notebook.write(edit self, news: [Entry]) {
  claim @is_union_of(old @entries, news)

  for entry in news { _ = @entries.push_unique(entry) }
}

pub fn Notebook.cross_out(edit self, entry: Entry) { @crossed_out.push(entry) }

pub fn Notebook.has_answer(self, person: Person, time: Time) -> Bool {
  @entries.any(entry => entry.source == :said(person) and entry.square().1 == time)
}

pub fn Notebook.has_clue(self, room: Room) -> Bool {
  @entries.any(entry => entry.source == :clue(room))
}

pub fn Notebook.in_square(self, row: Row, time: Time) -> List<Entry> {
  @entries.filter(entry => entry.square() == (row, time))
}

pub spec fn sure_ones_are_true(entries: [Entry], actual: Afternoon) -> Bool {
  every entry in entries {
    if entry.is_sure() { entry.fact.is_true_of(actual) }
  }
}

pub fn Notebook.sure_facts(self) -> List<Fact> {
  claim every actual: Afternoon {
    all_true(result, actual) == sure_ones_are_true(@entries, actual)
  }

  @entries.filter(entry => entry.is_sure()).map(entry => entry.fact)
}

// Lists everyone who could have taken the cake without making a sure entry false.
pub fn Notebook.suspects(self) -> List<Person> {
  claim every person: Person {
    result.has(person) == any possible: Afternoon {
      possible.thief == person and sure_ones_are_true(@entries, possible)
    }
  }

  known = @sure_facts()
  Person.all.filter(person => could_have_taken(known, person))
}

// Whether a sure entry that still stands puts someone in that room.
pub spec fn Notebook.surely_places(self, person: Person, room: Room, time: Time) -> Bool {
  any entry in @entries {
    entry.square() == (:room(room), time)
      and entry.people().has(person)
      and entry.is_sure()
      and not @crossed_out.has(entry)
  }
}

// Where her notes put someone. With `maybe`, there's only that person's own word for it.
pub type Placing = surely(Room) | maybe(Room)

// Goes by the entries that still stand, and prefers a sure one.
pub fn Notebook.whereabouts(self, person: Person, time: Time) -> Placing? {
  claim if result is some(:surely(room)) {
    every actual: Afternoon {
      if sure_ones_are_true(@entries, actual) { actual.room_of(person, time) == room }
    }
  }

  claim every room: Room {
    if @surely_places(person, room, time) { result is some(:surely(_)) }
  }

  var unsure: Placing? = none
  for entry in @entries {
    (:room(room), at) = entry.square() else continue
    if at != time or not entry.people().has(person) or @crossed_out.has(entry) { continue }
    if entry.is_sure() { return :surely(room) }
    unsure = :maybe(room)
  }

  unsure
}

pub fn Notebook.sure_room(self, person: Person, time: Time) -> Room? {
  claim if result is some(room) { @surely_places(person, room, time) }
  claim if result is none {
    every room: Room { not @surely_places(person, room, time) }
  }

  if @whereabouts(person, time) is some(:surely(room)) { room } else { none }
}

// Whether sure entries put someone else in the same room.
pub fn Notebook.shows_company(self, person: Person, time: Time) -> Bool {
  room = @sure_room(person, time) else return false
  Person.all.any(other => other != person and @sure_room(other, time) == room)
}

// What a square of the grid shows. With `maybe`, there's only that person's own word for it.
pub type Mark = surely(Person) | maybe(Person) | nobody | cake_there | cake_gone

// What a mark tells her.
pub spec fn Mark.is_true_of(self, row: Row, time: Time, actual: Afternoon) -> Bool {
  match self {
    :surely(person) => row == :room(actual.room_of(person, time))
    :maybe(_) => true
    :nobody => every person: Person { row != :room(actual.room_of(person, time)) }
    :cake_there => time < actual.taken_at
    :cake_gone => time > actual.taken_at
  }
}

// Sums up the entries that still stand in one square.
pub fn Notebook.marks(self, row: Row, time: Time) -> List<Mark> {
  claim every actual: Afternoon {
    if sure_ones_are_true(@entries, actual) {
      every mark in result { mark.is_true_of(row, time, actual) }
    }
  }

  claim every person: Person {
    if row is :room(room) and @surely_places(person, room, time) { result.has(:surely(person)) }
  }

  standing = @in_square(row, time).filter(entry => not @crossed_out.has(entry))
  first = standing.first() else return []
  if first.fact is :cake_there(_) { return [:cake_there] }
  if first.fact is :cake_gone(_) { return [:cake_gone] }

  var marks = List<Mark>()
  for index, person in Person.all {
    // Only the step after this loop can call the room empty.
    invariant every mark in marks { mark is :surely(_) | :maybe(_) }

    invariant every other: Person {
      marks.has(:surely(other))
        == (Int(other) < index
          and any entry in standing { entry.people().has(other) and entry.is_sure() })
    }

    mentions = standing.filter(entry => entry.people().has(person))
    if mentions.is_empty() { continue }
    marks.push(
      if mentions.any(entry => entry.is_sure()) { :surely(person) } else { :maybe(person) }
    )
  }

  if standing.first_where(entry => entry.people().is_empty()) is some(entry) {
    proof naming_nobody_means_empty(entry)
    marks.push(:nobody)
  }

  marks
}

proof fn naming_nobody_means_empty(entry: Entry) {
  require entry.people().is_empty()
  claim entry.is_sure()
  claim every actual: Afternoon {
    if entry.fact.is_true_of(actual) {
      Mark.nobody.is_true_of(entry.square().0, entry.square().1, actual)
    }
  }
}
