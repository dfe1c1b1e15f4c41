// What a relative says when they tell the truth.
import ./afternoon { Afternoon, Person, Time }
import ./facts { Fact, all_true }
import ./house { Direction, House }

// A witness sees all of their own room, and can catch sight of someone through one of its doors.
pub spec fn could_see(house: House, actual: Afternoon, witness: Person, fact: Fact) -> Bool {
  match fact {
    :was_in(_, room, time) => house.has_door(actual.room_of(witness, time), room)
    :only(_, room, time) => actual.room_of(witness, time) == room
    :cake_there(time) | :cake_gone(time) => actual.room_of(witness, time) == :kitchen
  }
}

// `glance` is the way that the witness happened to look, if they looked up at all.
pub fn account(
  house: House,
  actual: Afternoon,
  witness: Person,
  time: Time,
  glance: Direction?,
) -> List<Fact> {
  claim all_true(result, actual)
  claim every fact in result { could_see(house, actual, witness, fact) }

  // It always says where they were, and who with.
  claim result.first() is some(:only(_, _, at)) and at == time

  here = actual.room_of(witness, time)
  var seen: List<Fact> = [:only(actual.people_in(here, time), here, time)]
  if here == :kitchen and cake_at(actual, time) is some(cake) { seen.push(cake) }

  if glance is some(direction) and house.through_door(here, direction) is some(there) {
    is_shut_by_thief = there == :kitchen and time == actual.taken_at
    if not is_shut_by_thief and actual.people_in(there, time).last() is some(person) {
      seen.push(:was_in(person, there, time))
    }
  }

  seen
}

// Returns none for the moment at which the cake is being taken.
pub fn cake_at(actual: Afternoon, time: Time) -> Fact? {
  if time == actual.taken_at { return none }
  if time < actual.taken_at { :cake_there(time) } else { :cake_gone(time) }
}
