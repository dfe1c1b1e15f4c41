import ./facts { Fact }
import ./generate
import ./mystery { Level }
import ./reader
import ./samples

fn searched(room: Room) -> Text {
  case = samples.case()
  search(case, room, case.clue(room)).join(" ")
}

test "a search tells of the crumbs, and of the cake where they end" {
  expect searched(:kitchen).ends_with("They lead to the Study.")
  expect searched(:laundry).contains("THE CAKE") and searched(:laundry).contains("before 4:00")
  expect searched(:hall) == "A parcel slip is on the mat. Uncle Ted signed for it here at 4:00."
}

test "every clue says who and when" {
  room = each(Room.all)
  found = trace_of("Gran", room, "3:30").lower_ascii()
  expect found.contains("gran") and found.contains("3:30")
  expect sign_of_nobody(room, "3:30").contains("3:30")
}

test "a confession names the real room, unless it's the thief's" {
  expect confession(samples.case(), samples.gran_fib)[1].contains("in the Bedroom, wrapping")
  expect not confession(samples.case(), samples.ben_fib).join(" ").contains("Kitchen")
}

test "every clue that could be found reads back as its fact" {
  (case, room, time) = (samples.case(), each(Room.all), each(0..6))
  others: List<Fact> = [:only([], room, time), :cake_there(time), :cake_gone(time)]
  for fact in Person.all.map(person => Fact.was_in(person, room, time)) + others {
    expect reader.search(room, search(case, room, Entry { source: :clue(room), fact })).0 == fact
  }
}

test "every hint that could be given reads back as its step" {
  (person, room, time) = (each(Person.all), each(Room.all), each(0..6))
  leads: List<Lead> = [
    :follow_crumbs(room),
    :ask(Question { person, time }),
    :ask(Question { person, time, is_answered: true }),
    :search(room),
  ]
  var steps: List<Hint> = [:compare(room, time), :name_the_thief, :guess]
  for lead in leads {
    steps.push(:investigate(lead))
    for missing in Missing.all { steps.push(:keep_looking(missing, lead)) }
  }

  for step in steps { expect reader.hint(thought(step)) == step }
}

test "what she reads in a search is true, and the crumbs lead to the cake" (number: u32) {
  case = generate.case_numbered(number, each(Level.all))
  for room in Room.all {
    passage = search(case, room, case.clue(room))
    (fact, next) = reader.search(room, passage)
    expect fact.is_true_of(case.actual)
    expect passage[0].contains("THE CAKE") == (room == case.trail.last())
    expect next == if case.trail.find(room) is some(step) { case.trail.get(step + 1) } else { none }
  }
}

test "what she hears in an interview is true, unless it's a fib" (number: u32) {
  case = generate.case_numbered(number, each(Level.all))
  for person in Person.all {
    for time in 0..6 {
      answer = case.answer(person, time)
      (speaker, asked, heard) = reader.interview(interview(person, time, answer))
      expect (speaker, asked) == (person, time) and heard == answer.map(entry => entry.fact)
      expect heard.all(fact => fact.is_true_of(case.actual))
        == not case.fibs.any(fib => fib.person == person and fib.time == time)
    }
  }
}

test "all that she hears in a confession is true" (number: u32) {
  case = generate.case_numbered(number, each(Level.all))
  for fib in case.fibs {
    heard = reader.confession(challenge(case, :succeeded([fib])).1)
    expect (heard.person, heard.time, heard.denied) == (fib.person, fib.time, fib.cover)
    expect case.actual.room_of(heard.person, heard.time) != heard.denied
    expect (heard.alone_in is none) == (fib.secret is none)
    if heard.alone_in is some(room) {
      expect case.actual.people_in(room, heard.time) == [heard.person]
    }
  }
}

test "whoever is accused, the thief's last speech tells what really happened" (number: u32) {
  case = generate.case_numbered(number, each(Level.all))
  for accused in Person.all {
    (_, passage) = ending(Game.new(case), accused)
    expect reader.last_speech(passage[1])
      == (case.actual.thief, case.actual.taken_at, case.trail[case.trail.size - 1])

    shy = case.fibs.filter(fib => fib.secret is none and fib.person != case.actual.thief)
    expect reader.shy_relatives(passage[2])
      == shy.map(fib => (fib.person, case.actual.room_of(fib.person, fib.time), fib.time))

    // With an empty notebook, a right guess has ruled out nobody else.
    expect reader.wording(passage[0]).people
      == if accused == case.actual.thief {
        Person.all.filter(person => person != accused)
      } else {
        [accused]
      }
  }
}

test "whatever a shy relative was doing, it reads back and takes one line of the ending" {
  (person, time) = (each(Person.all), each(0..6))
  var case = samples.case()
  case.actual.rooms[Int(person)][time] = if (person, time) == (:ben, 2) {
    :kitchen
  } else {
    :playroom
  }

  line = embarrassment(case, Fib { person, time, cover: :hall, secret: none })
  expect line.size <= 76
  expect reader.shy_relatives("{line} Grandpa laughs")
    == [(person, case.actual.room_of(person, time), time)]
}
