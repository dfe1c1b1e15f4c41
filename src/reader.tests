// Reads the game's prose back into facts, as a child would, for the tests to compare with the facts
// that it came from. It shares no words with the game, and fails on any that it doesn't know. So
// whoever adds a sentence has to say here what a player would take it to mean.
import ./afternoon { Person, Time }
import ./facts { Fact }
import ./hints { Hint, Lead, Missing, Question }
import ./house { Room }
import ./notebook { Entry }

pub const person_names: List<(Text, Person)> = [
  ("Mum", :mum),
  ("Dad", :dad),
  ("Gran", :gran),
  ("Uncle Ted", :uncle),
  ("Auntie Flo", :auntie),
  ("Ben", :ben),
]

pub const room_names: List<(Text, Room)> = [
  ("Kitchen", :kitchen),
  ("Hall", :hall),
  ("Lounge", :lounge),
  ("Study", :study),
  ("Bedroom", :bedroom),
  ("Playroom", :playroom),
  ("Laundry", :laundry),
  ("Garage", :garage),
  ("Garden", :garden),
]

pub const time_names: List<(Text, Time)> = [
  ("2:00", 0),
  ("2:30", 1),
  ("3:00", 2),
  ("3:30", 3),
  ("4:00", 4),
  ("4:30", 5),
]

// In `form`, WHO, WHERE and WHEN stand for the people, rooms and times, which are listed in order.
// A list of several people is always "WHO and WHO".
pub data Wording { form: Text, people: List<Person>, rooms: List<Room>, times: List<Time> }

pub fn wording(text: Str) -> Wording {
  var form: Text = text
  people = take_out(edit form, person_names, "WHO")
  rooms = take_out(edit form, room_names, "WHERE")
  times = take_out(edit form, time_names, "WHEN")
  while form.contains("WHO, WHO and") { form = form.replace("WHO, WHO and", "WHO and") }
  Wording { form, people, rooms, times }
}

// Only whole words count, since Grandpa isn't Gran. The toy robot speaks in capitals.
fn take_out<T: Copy>(edit text: Text, names: [(Text, T)], blank: Str) -> List<T> {
  var found = List<T>(), rest = List<u8>(), at = 0
  present = names
    .flat_map(((name, value)) => [(name, value), (name.upper_ascii(), value)])
    .filter(((name, _)) => text.contains(name))
  while at < text.size {
    if present.first_where(((name, _)) => has_word_at(text, at, name)) is some((name, value)) {
      found.push(value)
      rest.extend(blank)
      at += name.size
    } else {
      rest.push(text[at])
      at += 1
    }
  }

  text = rest.into_text() else panic("names are ASCII")
  found
}

fn has_word_at(text: Str, at: Size, word: Str) -> Bool {
  text.bytes[at..].starts_with(word) and not (text.get(at + word.size) else ' ').is_letter()
}

fn exactly(people: [Person], room: Room, time: Time) -> Fact {
  :only(Person.all.filter(person => people.has(person)), room, time)
}

// Reads what a relative says about one time.
pub fn speech(speaker: Person, text: Str) -> List<Fact> {
  time = wording(text).times.first() else panic("it doesn't say when: {text}")
  text.trim_suffix(".").split_text(". ").map(sentence => {
    said = wording(sentence)
    match said.form {
      "At WHEN I was in the WHERE, all by myself" =>
        exactly([speaker], said.rooms[0], said.times[0])
      "At WHEN I was in the WHERE with WHO, and nobody else"
          | "At WHEN I was in the WHERE with WHO and WHO, and nobody else" => {
        expect not said.people.has(speaker)
        exactly(said.people + [speaker], said.rooms[0], said.times[0])
      }
      "Through the door I spotted WHO in the WHERE" => :was_in(said.people[0], said.rooms[0], time)
      "The cake was still on the table" => :cake_there(time)
      "The cake had already gone" => :cake_gone(time)
      else => panic("this says something that no fact does: {sentence}")
    }
  })
}

// Reads a note that gives its own room and time.
pub fn note(text: Str) -> Fact {
  Wording { form, people, rooms, times } = wording(text)
  match form {
    "WHO was in the WHERE at WHEN." => :was_in(people[0], rooms[0], times[0])
    "Nobody was in the WHERE at WHEN." | "WHO was alone in the WHERE at WHEN."
      | "Only WHO and WHO were in the WHERE at WHEN." => exactly(people, rooms[0], times[0])
    "Everyone was in the WHERE at WHEN." | "Everyone but WHO was in the WHERE at WHEN." =>
      exactly(Person.all.filter(person => not people.has(person)), rooms[0], times[0])
    "The cake was still there at WHEN." => :cake_there(times[0])
    "The cake had already gone at WHEN." => :cake_gone(times[0])
    else => panic("this says something that no fact does: {text}")
  }
}

// Reads a note under a heading such as "Hall at 3:00" or "The cake at 3:00".
pub fn note_under(heading: Str, text: Str) -> Fact {
  if heading.strip_prefix("The cake") is some(when) {
    return note("{text.trim_suffix(".")}{when}.")
  }

  note(text.replace("in here.", "in the {heading}."))
}

// Reads a line from the notebook's list, such as "Mum says: Ben was in here."
pub fn entry_under(heading: Str, line: Str) -> Entry {
  (credit, some(text)) = line.cut_text(": ") else panic("it has no source: {line}")
  source = wording(credit)
  fact = note_under(heading, text)
  match source.form {
    "WHERE clue" => Entry { source: :clue(source.rooms[0]), fact }
    "WHO says" => Entry { source: :said(source.people[0]), fact }
    "WHO admits" => Entry { source: :confessed(source.people[0]), fact }
    else => panic("this isn't a source: {credit}")
  }
}

// These say nothing about the afternoon, so they're safe for the thief to say.
const small_talk = [
  "Quickly, then, sweetheart.",
  "Let me check my list.",
  "Good question!",
  "Yes, Inspector!",
  "Do I need a lawyer?",
  "This one's a piece of cake.",
  "Let me think, dear.",
  "Knit one, purl one...",
  "What a sharp girl you are.",
  "Well now, old bean.",
  "Ho ho, a grilling!",
  "I remember it like it was today.",
  "Darling, how thrilling!",
  "Picture the scene.",
  "Oh, the drama!",
  "Ugh. Fine.",
  "Are you writing this down?",
  "Little sisters are so nosy.",
]

// Returns who was asked, about when, and their words.
fn exchange(passage: [Text]) -> (Person, Time, Text) {
  [question, reply] = passage else panic("an interview is a question and a reply")
  asked = wording(question)
  expect asked.form == `You: "Where were you at WHEN, and who did you see?"`
  (name, some(quote)) = reply.trim_suffix("\"").cut_text(": \"") else panic("nobody spoke: {reply}")
  (wording(name).people[0], asked.times[0], quote)
}

// Returns who was asked, about when, and what they said.
pub fn interview(passage: [Text]) -> (Person, Time, List<Fact>) {
  (speaker, time, quote) = exchange(passage)
  answer = small_talk.filter_map(opener => quote.strip_prefix("{opener} ")).first() else quote
  (speaker, time, speech(speaker, answer))
}

pub type Retraction = alone_in(Room) | not_in(Room)

// Reads an interview with someone whose fib she has caught.
pub fn retraction(passage: [Text]) -> (Person, Time, Retraction) {
  (speaker, time, quote) = exchange(passage)
  Wording { form, rooms, times, .. } = wording(quote)
  expect times == [time]
  match form {
    "You caught me! At WHEN I was really in the WHERE, all by myself." =>
      (speaker, time, :alone_in(rooms[0]))
    "You caught me! I wasn't in the WHERE at WHEN, and I'd rather not say where I was." =>
      (speaker, time, :not_in(rooms[0]))
    else => panic("this doesn't take a fib back: {quote}")
  }
}

// How each room shows that someone was in it, and that nobody was.
table signs(room: Room) -> (Str, Str) {
  :kitchen  => ("The cat's dinner camera caught WHO's ankles at WHEN.", "The cat's dinner camera shows an empty room at WHEN.")
  :hall     => ("A parcel slip is on the mat. WHO signed for it here at WHEN.", `A card from the postman says, "Looked in at WHEN. Nobody in the hall."`)
  :lounge   => ("The karaoke machine recorded someone at WHEN. That sneeze is WHO's.", `The TV says, "Switched off at WHEN, because the room was empty."`)
  :study    => ("The computer took a photo by mistake at WHEN. That's WHO's ear.", "The computer took a photo by mistake at WHEN. The whole room is empty.")
  :bedroom  => ("The old baby monitor recorded a hiccup at WHEN. Only WHO hiccups like that.", "The old baby monitor saved a picture at WHEN. Nobody's in it but the cat.")
  :playroom => (`Your toy robot never forgets a face. "BEEP. I SAW WHO AT WHEN."`, `Your toy robot was on guard. "BEEP. NO HUMANS AT WHEN. I WAS LONELY."`)
  :laundry  => ("The washer was started at WHEN. The soapy thumbprint on its button is WHO's.", "The washer spat foam over the whole room at WHEN, and nobody got soapy.")
  :garage   => ("The camera on a bike helmet was left on. At WHEN it filmed WHO's elbow.", "The burglar alarm checked the garage at WHEN, and found nobody at all.")
  :garden   => ("The bird camera snapped a rare visitor at WHEN: the top of WHO's head.", "The sprinkler soaked the whole garden at WHEN, and nobody got wet.")
}

fn clue(room: Room, text: Str) -> Fact {
  Wording { form, people, times, .. } = wording(text)
  (somebody, nobody) = signs(room)
  if form == somebody { return :was_in(people[0], room, times[0]) }
  if form == nobody { return :only([], room, times[0]) }
  match form {
    "The cat's dinner camera shows the cake, safe at WHEN. After that it only shows fur." =>
      :cake_there(times[0])
    "The crumbs end at the picnic cooler, and inside is THE CAKE! The cooler's timer shows it has been shut since before WHEN." =>
      :cake_gone(times[0])
    else => panic("this says something that no fact does: {text}")
  }
}

// Returns what a search of this room shows, and where any crumbs lead.
pub fn search(room: Room, passage: [Text]) -> (Fact, Room?) {
  if passage is [found] { return (clue(room, found), none) }
  [found, more] = passage else panic("a search finds a clue, and perhaps crumbs")
  crumbs = wording(more)
  expect crumbs.form == "Chocolate crumbs! They lead to the WHERE."
  (clue(room, found), crumbs.rooms[0])
}

// `person` wasn't in `denied` at `time`, and may say where they were alone instead.
pub data Confession { person: Person, time: Time, denied: Room, alone_in: Room? }

pub fn confession(passage: [Text]) -> Confession {
  [first, second] = passage.map(paragraph => wording(paragraph)) else panic("it has two paragraphs")
  expect first.form == `WHO turns pink. "All right, I wasn't in the WHERE at WHEN."`
  if second.form != `"Where was I really? I... I'd rather not say." How very interesting.` {
    expect second.form.starts_with(`"I was alone in the WHERE, `)
    expect second.people == first.people and second.rooms.size == 1 and second.times.is_empty()
  }

  Confession {
    person: first.people[0],
    time: first.times[0],
    denied: first.rooms[0],
    alone_in: second.rooms.first(),
  }
}

// Reads the thief's last speech, and returns who took the cake, when, and where they hid it.
pub fn last_speech(text: Str) -> (Person, Time, Room) {
  Wording { form, people, rooms, times } = wording(text)
  expect form.starts_with(`"It was me," says WHO. "I took it at WHEN. `)
  expect form.ends_with(` So I hid it in the WHERE. I'm sorry!"`)
  expect people.size == 1 and rooms.size == 1 and times.size == 1
  (people[0], times[0], rooms[0])
}

// Reads the ending's last paragraph, and returns where each shy relative really was.
pub fn shy_relatives(text: Str) -> List<(Person, Room, Time)> {
  (told, some(_)) = text.cut_text("Grandpa laughs") else panic("there's no party: {text}")
  told.split_text(". ").filter(sentence => sentence != "").map(sentence => {
    Wording { form, people, rooms, times } = wording(sentence)
    expect form.starts_with("Shy WHO was in the WHERE at WHEN, ")
    expect people.size == 1 and rooms.size == 1 and times.size == 1
    (people[0], rooms[0], times[0])
  })
}

fn lead(text: Str) -> Lead {
  Wording { form, people, rooms, times } = wording(text)
  match form {
    "Cakes leave crumbs. Try searching the WHERE." => :follow_crumbs(rooms[0])
    "Where was WHO at WHEN? You haven't asked yet." =>
      :ask(Question { person: people[0], time: times[0] })
    "Your notes show where WHO was at WHEN, but ask anyway. You might hear a fib, or learn who they saw." =>
      :ask(Question { person: people[0], time: times[0], is_answered: true })
    "There might be a clue in the WHERE." => :search(rooms[0])
    else => panic("this isn't a hint: {text}")
  }
}

fn missing(text: Str) -> Missing {
  match text {
    "the cake is still missing" => :cake
    "a secret is still missing" => :secret
    "the cake and a secret are still missing" => :both
    else => panic("this isn't something that she can miss: {text}")
  }
}

pub fn hint(text: Str) -> Hint {
  if text.strip_prefix("You could name the thief now, but ") is some(rest) {
    (what, some(step)) = rest.cut_text(". ") else panic("it gives no step: {text}")
    return :keep_looking(missing(what), lead(step))
  }

  Wording { form, rooms, times, .. } = wording(text)
  expect times.all(time => time == times[0])
  match form {
    "Something in your notebook about the WHERE at WHEN doesn't fit. Compare it with your other notes for WHEN." =>
      :compare(rooms[0], times[0])
    "Your notes rule out all but one person. When did the cake go, and who could have been in the WHERE then? Close this box, then press a to name the thief." => {
      expect rooms == [:kitchen]
      :name_the_thief
    }
    "Grandpa is at the door. You'll have to trust your nose, and name someone." => :guess
    else => :investigate(lead(text))
  }
}

// The kinds of thing that she can be told.
pub type Evidence = clue | sighting | cake | own_word | confession

pub fn kind_of(entry: Entry) -> Evidence {
  match (entry.source, entry.fact) {
    (:clue(_), _) => :clue
    (:confessed(_), _) => :confession
    (:said(_), :cake_there(_) | :cake_gone(_)) => :cake
    (:said(_), :only([_], _, _)) => :own_word
    (:said(_), _) => :sighting
  }
}

// Reads the page of rules, and returns the kinds of evidence that it promises are true.
pub fn promises(screen: Str) -> List<Evidence> {
  screen.lines().filter_map(line => line.strip_prefix(" • ")).flat_map(rule => promised_by(rule))
}

fn promised_by(rule: Str) -> List<Evidence> {
  match rule {
    "Clues never lie, and nobody fibs about seeing someone else, or the cake." => [
      :clue,
      :sighting,
      :cake,
    ]
    "What a fibber owns up to is always true, even if they say they were alone." => [:confession]
    "The cake was taken from the Kitchen at 2:00, 2:30, 3:00, 3:30, 4:00 or 4:30."
      | "Anyone who says they were ALONE might be fibbing, to hide a little secret."
      | "Only what your notes say is proof, not the doors or how someone behaves."
      | "The crumbs show which times matter, so follow them before you ask around."
      | "Someone who won't say where they were may be innocent, and just shy."
      | "Pick two notes that can't both be true, and a fibber will have to own up." => []
    else => panic("this isn't a rule: {rule}")
  }
}
