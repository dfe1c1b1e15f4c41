import ./afternoon { Time }
import ./house { Room }
import ./reader
import ./samples

expect names([:mum]) == "Mum" and names([:mum, :dad, :ben]) == "Mum, Dad and Ben"

test "the notebook says whether anyone else could have been in the room" {
  expect written(:was_in(:ben, :hall, 1)) == "Ben was in the Hall at 2:30."
  expect written(:only([], :hall, 1)) == "Nobody was in the Hall at 2:30."
  expect written(:only([:ben], :hall, 1)) == "Ben was alone in the Hall at 2:30."
  expect written(:only([:mum, :ben], :hall, 1)) == "Only Mum and Ben were in the Hall at 2:30."
}

test "a relative speaks in the first person" {
  case = samples.case()
  expect spoken(:dad, case.answer(:dad, 1))
    == "At 2:30 I was in the Kitchen with Mum, and nobody else. The cake was still on the table."
  expect spoken(:gran, case.answer(:gran, 2)) == "At 3:00 I was in the Hall, all by myself."
}

test "a crowd is described briefly enough for the notebook" {
  expect jotted(:only([:mum, :dad, :gran, :uncle, :auntie], :bedroom, 5))
    == "Everyone but Ben was in here."
  expect jotted(:only(copy Person.all[..], :bedroom, 5)) == "Everyone was in here."
}

// There are 64 sets of people, and each bit of `members` stands for one person.
fn crowd(members: Int) -> List<Person> {
  Person.all.filter(person => ((members >> Int(person)) & 1) == 1)
}

fn said_by(speaker: Person, told: [Fact]) -> Text {
  spoken(speaker, told.map(fact => Entry { source: :said(speaker), fact }))
}

test "every note that could be written reads back as its fact" {
  set_time_limit(120s)
  for (when, time) in reader.time_names {
    for fact in [Fact.cake_there(time), :cake_gone(time)] {
      expect reader.note(written(fact)) == fact
      expect reader.note_under("The cake at {when}", jotted(fact)) == fact
    }

    for (place, room) in reader.room_names {
      sightings = Person.all.map(person => Fact.was_in(person, room, time))
      for fact in sightings + List.filled_by(64, members => Fact.only(crowd(members), room, time)) {
        expect reader.note(written(fact)) == fact
        expect reader.note_under("{place} at {when}", jotted(fact)) == fact
      }
    }
  }
}

test "whoever says where they were, and who with, says just that" {
  set_time_limit(120s)
  speaker = each(Person.all)
  for people in List.filled_by(64, crowd).filter(people => people.has(speaker)) {
    for room in Room.all {
      for time in 0..6 {
        told = [Fact.only(people, room, time)]
        expect reader.speech(speaker, said_by(speaker, told)) == told
      }
    }
  }
}

// The thief says these too, so a word more about the cake could be a fib.
test "whoever tells of the cake and of a glimpse says just that" {
  speaker = each(Person.all)
  for seen in Person.all.filter(person => person != speaker) {
    for room in Room.all {
      for time in 0..6 {
        for cake in [Fact.cake_there(time), :cake_gone(time)] {
          told = [Fact.only([speaker], :kitchen, time), cake, :was_in(seen, room, time)]
          expect reader.speech(speaker, said_by(speaker, told)) == told
        }
      }
    }
  }
}
