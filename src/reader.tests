// Reads the game's prose back into facts, as a child would, for the tests to compare with the facts
// that it came from. It shares no words with the game, and fails on any that it doesn't know. So
// whoever adds a sentence has to say here what a player would take it to mean.
import ./afternoon { Person, Time }
import ./facts { Fact }
import ./house { Room }

pub const person_names: List<(Text, Person)> = [
  ("Mum", :mum),
  ("Dad", :dad),
  ("Gran", :gran),
  ("Uncle Ted", :uncle),
  ("Auntie Flo", :auntie),
  ("Ben", :ben),
]

pub const room_names: List<(Text, Room)> = [
  ("Kitchen", :kitchen),
  ("Hall", :hall),
  ("Lounge", :lounge),
  ("Study", :study),
  ("Bedroom", :bedroom),
  ("Playroom", :playroom),
  ("Laundry", :laundry),
  ("Garage", :garage),
  ("Garden", :garden),
]

pub const time_names: List<(Text, Time)> = [
  ("2:00", 0),
  ("2:30", 1),
  ("3:00", 2),
  ("3:30", 3),
  ("4:00", 4),
  ("4:30", 5),
]

// In `form`, WHO, WHERE and WHEN stand for the people, rooms and times, which are listed in order.
// A list of several people is always "WHO and WHO".
pub data Wording { form: Text, people: List<Person>, rooms: List<Room>, times: List<Time> }

pub fn wording(text: Str) -> Wording {
  var form: Text = text
  people = take_out(edit form, person_names, "WHO")
  rooms = take_out(edit form, room_names, "WHERE")
  times = take_out(edit form, time_names, "WHEN")
  while form.contains("WHO, WHO and") { form = form.replace("WHO, WHO and", "WHO and") }
  Wording { form, people, rooms, times }
}

// Only whole words count, since Grandpa isn't Gran. The toy robot speaks in capitals.
fn take_out<T: Copy>(edit text: Text, names: [(Text, T)], blank: Str) -> List<T> {
  var found = List<T>(), rest = List<u8>(), at = 0
  present = names
    .flat_map(((name, value)) => [(name, value), (name.upper_ascii(), value)])
    .filter(((name, _)) => text.contains(name))
  while at < text.size {
    if present.first_where(((name, _)) => has_word_at(text, at, name)) is some((name, value)) {
      found.push(value)
      rest.extend(blank)
      at += name.size
    } else {
      rest.push(text[at])
      at += 1
    }
  }

  text = rest.into_text() else panic("names are ASCII")
  found
}

fn has_word_at(text: Str, at: Size, word: Str) -> Bool {
  text.bytes[at..].starts_with(word) and not (text.get(at + word.size) else ' ').is_letter()
}

fn exactly(people: [Person], room: Room, time: Time) -> Fact {
  :only(Person.all.filter(person => people.has(person)), room, time)
}

// Reads what a relative says about one time.
pub fn speech(speaker: Person, text: Str) -> List<Fact> {
  time = wording(text).times.first() else panic("it doesn't say when: {text}")
  text.trim_suffix(".").split_text(". ").map(sentence => {
    said = wording(sentence)
    match said.form {
      "At WHEN I was in the WHERE, all by myself" =>
        exactly([speaker], said.rooms[0], said.times[0])
      "At WHEN I was in the WHERE with WHO, and nobody else"
          | "At WHEN I was in the WHERE with WHO and WHO, and nobody else" => {
        expect not said.people.has(speaker)
        exactly(said.people + [speaker], said.rooms[0], said.times[0])
      }
      "Through the door I spotted WHO in the WHERE" => :was_in(said.people[0], said.rooms[0], time)
      "The cake was still on the table" => :cake_there(time)
      "The cake had already gone" => :cake_gone(time)
      else => panic("this says something that no fact does: {sentence}")
    }
  })
}

// Reads a note that gives its own room and time.
pub fn note(text: Str) -> Fact {
  Wording { form, people, rooms, times } = wording(text)
  match form {
    "WHO was in the WHERE at WHEN." => :was_in(people[0], rooms[0], times[0])
    "Nobody was in the WHERE at WHEN." | "WHO was alone in the WHERE at WHEN."
      | "Only WHO and WHO were in the WHERE at WHEN." => exactly(people, rooms[0], times[0])
    "Everyone was in the WHERE at WHEN." | "Everyone but WHO was in the WHERE at WHEN." =>
      exactly(Person.all.filter(person => not people.has(person)), rooms[0], times[0])
    "The cake was still there at WHEN." => :cake_there(times[0])
    "The cake had already gone at WHEN." => :cake_gone(times[0])
    else => panic("this says something that no fact does: {text}")
  }
}

// Reads a note under a heading such as "Hall at 3:00" or "The cake at 3:00".
pub fn note_under(heading: Str, text: Str) -> Fact {
  if heading.strip_prefix("The cake") is some(when) {
    return note("{text.trim_suffix(".")}{when}.")
  }

  note(text.replace("in here.", "in the {heading}."))
}
