// The family, and where each of them spent the afternoon.
import random { Rng }
import ./house { Room }

// No two titles have the same initial, which is all that the notebook's grid has room for.
pub table Person | title: Str   | haunts: [Room; 2] {
  mum            | "Mum"        | [:study, :garage]
  dad            | "Dad"        | [:kitchen, :laundry]
  gran           | "Gran"       | [:garden, :lounge]
  uncle          | "Uncle Ted"  | [:lounge, :hall]
  auntie         | "Auntie Flo" | [:bedroom, :garden]
  ben            | "Ben"        | [:playroom, :bedroom]
}

pub const family_size = 6
pub const time_count = 6

// The times that anyone remembers are the half hours from 2:00 to 4:30. That's long enough to cross
// the house, so where someone was at one time says nothing about the next.
pub type Time = Int where 0 <= it < time_count

pub const all_times: [Time; time_count] = [0, 1, 2, 3, 4, 5]

pub fn clock(time: Time) -> Text { "{2 + time / 2}:{(time % 2 * 30).zero_pad(2)}" }

// A room for each person, at each time.
pub type Whereabouts = [[Room; time_count]; family_size]

// Every value of this type is a way that the afternoon could have gone.
pub data Afternoon { rooms: Whereabouts, thief: Person, taken_at: Time }
  where rooms[Int(thief)][taken_at] == :kitchen

pub fn Afternoon.room_of(self, person: Person, time: Time) -> Room { @rooms[Int(person)][time] }

pub fn Afternoon.people_in(self, room: Room, time: Time) -> List<Person> {
  claim every person: Person { result.has(person) == (@room_of(person, time) == room) }

  Person.all.filter(person => @room_of(person, time) == room)
}

// Someone's plan to slip away and have a room to themselves.
pub data Errand { person: Person, room: Room, time: Time }

// Plays out an afternoon in which the thief has the kitchen to themselves at `taken_at`, and every
// errand is run. Those at the same time have to have different people and rooms.
pub fn Afternoon.play_out(
  edit rng: Rng,
  thief: Person,
  taken_at: Time,
  errands: [Errand],
) -> Afternoon {
  plans = errands + [Errand { person: thief, room: :kitchen, time: taken_at }]
  var rooms: Whereabouts = [[:hall; time_count]; family_size]
  for time in 0..time_count {
    current = plans.filter(plan => plan.time == time)
    open = Room.all.filter(room => current.all(plan => plan.room != room))
    var occupied = List<Room>()
    for person in rng.sample(Person.all, family_size) {
      edit day = rooms[Int(person)]
      day[time] = if current.first_where(plan => plan.person == person) is some(errand) {
        errand.room
      } else {
        wander(edit rng, person, day[..time].last(), occupied, open)
      }

      occupied.push(day[time])
    }
  }

  Afternoon { rooms, thief, taken_at }
}

// People stay where they are, go to a room that they like, or join someone.
fn wander(edit rng: Rng, person: Person, previous: Room?, occupied: [Room], open: [Room]) -> Room {
  var wishes = occupied + person.haunts[..]
  if previous is some(room) { wishes.push(room) }
  rng.choice(wishes.filter(wish => open.has(wish)))
    else rng.choice(open)
    else panic("there are more rooms than people")
}
