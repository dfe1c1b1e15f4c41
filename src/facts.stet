// What can be said about the afternoon, and what follows from it.
import ./afternoon { Afternoon, Person, Time, Whereabouts, family_size, time_count }
import ./house { Room }

pub type Fact =
  | was_in(Person, Room, Time)
  | only(List<Person>, Room, Time)  // These people were in the room, and nobody else was.
  | cake_there(Time)
  | cake_gone(Time)

// What a fact means. The reasoning below is proved against this, and shares no code with it.
pub fn Fact.is_true_of(self, actual: Afternoon) -> Bool {
  match self {
    :was_in(person, room, time) => actual.room_of(person, time) == room
    :only(people, room, time) =>
      Person.all.all(person => people.has(person) == (actual.room_of(person, time) == room))
    :cake_there(time) => time < actual.taken_at
    :cake_gone(time) => time > actual.taken_at
  }
}

pub spec fn all_true(facts: [Fact], actual: Afternoon) -> Bool {
  every fact in facts { fact.is_true_of(actual) }
}

fn Fact.allows(self, person: Person, room: Room, time: Time) -> Bool {
  match self {
    :was_in(who, place, at) => at != time or who != person or place == room
    :only(people, place, at) => at != time or people.has(person) == (place == room)
    :cake_there(_) | :cake_gone(_) => true
  }
}

fn Fact.allows_theft(self, thief: Person, time: Time) -> Bool {
  match self {
    :was_in(_, _, _) | :only(_, _, _) => @allows(thief, :kitchen, time)
    :cake_there(at) => at < time
    :cake_gone(at) => at > time
  }
}

fn possible_room(facts: [Fact], person: Person, time: Time) -> Room? {
  claim if result is some(room) {
    every fact in facts { fact.allows(person, room, time) }
  }

  claim if result is none {
    every other: Afternoon { not all_true(facts, other) }
  }

  Room.all.first_where(room => facts.all(fact => fact.allows(person, room, time)))
}

fn possible_theft(facts: [Fact], thief: Person) -> Time? {
  claim if result is some(time) {
    every fact in facts { fact.allows_theft(thief, time) }
  }

  claim if result is none {
    every other: Afternoon { other.thief != thief or not all_true(facts, other) }
  }

  for time in 0..time_count {
    if facts.all(fact => fact.allows_theft(thief, time)) { return time }
  }

  none
}

// Returns an afternoon in which `thief` took the cake and all the facts are true, if there is one.
// No fact ties one person's room to another's, so each can be chosen without going back.
fn imagine(facts: [Fact], thief: Person) -> Afternoon? {
  claim if result is some(found) { found.thief == thief and all_true(facts, found) }
  claim if result is none {
    every other: Afternoon { other.thief != thief or not all_true(facts, other) }
  }

  taken_at = try possible_theft(facts, thief)
  var rooms: Whereabouts = [[:kitchen; time_count]; family_size]
  for index, person in Person.all {
    invariant every i in 0..index {
      every t in 0..time_count {
        every fact in facts { fact.allows(Person.all[i], rooms[i][t], t) }
      }
    }

    rooms[index] = try possible_rooms(facts, person)
  }

  rooms[Int(thief)][taken_at] = :kitchen
  Afternoon { rooms, thief, taken_at }
}

fn possible_rooms(facts: [Fact], person: Person) -> [Room; time_count]? {
  claim if result is some(found) {
    every t in 0..time_count {
      every fact in facts { fact.allows(person, found[t], t) }
    }
  }

  claim if result is none {
    every other: Afternoon { not all_true(facts, other) }
  }

  var rooms = [Room.kitchen; time_count]
  for time in 0..time_count { rooms[time] = try possible_room(facts, person, time) }

  rooms
}

pub fn could_have_taken(facts: [Fact], person: Person) -> Bool {
  claim result == any possible: Afternoon { possible.thief == person and all_true(facts, possible) }

  imagine(facts, person) is not none
}

pub fn can_both_be_true(a: Fact, b: Fact) -> Bool {
  claim result == any possible: Afternoon { a.is_true_of(possible) and b.is_true_of(possible) }

  both = [a, b]
  Person.all.any(person => could_have_taken(both, person))
}

// For facts that are all true, says whether they leave anyone a chance at that time.
pub fn could_have_gone_at(facts: [Fact], time: Time) -> Bool {
  Person.all.any(person => facts.all(fact => fact.allows_theft(person, time)))
}
