// Puts facts into words, both as they're spoken and as the notebook has them.
import ./afternoon { Person, clock }
import ./facts { Fact }
import ./notebook { Entry, Source }

// Returns "Mum", "Mum and Dad" or "Mum, Dad and Ben".
pub fn names(people: [Person]) -> Text {
  last = people.last() else return "nobody"
  if people.size == 1 { return last.title }
  "{people[..people.size - 1].map(person => person.title).join(", ")} and {last.title}"
}

pub fn written(fact: Fact) -> Text {
  match fact {
    :was_in(_, room, time) | :only(_, room, time) =>
      "{gist(fact)} in the {room.title} at {clock(time)}."
    :cake_there(time) | :cake_gone(time) => "{gist(fact)} at {clock(time)}."
  }
}

// A shorter form, for under a heading that gives the room and the time.
pub fn jotted(fact: Fact) -> Text {
  match fact {
    :was_in(_, _, _) | :only(_, _, _) => "{gist(fact)} in here."
    :cake_there(_) | :cake_gone(_) => "{gist(fact)}."
  }
}

fn gist(fact: Fact) -> Text {
  match fact {
    :was_in(person, _, _) => "{person.title} was"
    :only([], _, _) => "Nobody was"
    :only([person], _, _) => "{person.title} was alone"
    :only(people, _, _) => match Person.all.filter(person => not people.has(person)) {
      [] => "Everyone was"
      [absent] => "Everyone but {absent.title} was"
      else => "Only {names(people)} were"
    }
    :cake_there(_) => "The cake was still there"
    :cake_gone(_) => "The cake had already gone"
  }
}

pub fn credit(source: Source) -> Text {
  match source {
    :clue(room) => "{room.title} clue"
    :said(person) => "{person.title} says"
    :confessed(person) => "{person.title} admits"
  }
}

pub fn spoken(speaker: Person, answer: [Entry]) -> Text {
  answer.map(entry => sentence(speaker, entry.fact)).join(" ")
}

// A fib is worded just as the truth would be, so only the facts can give it away. The thief speaks
// these sentences too, so each has to say its fact and nothing more.
fn sentence(speaker: Person, fact: Fact) -> Text {
  match fact {
    :only(people, room, time) => {
      others = people.filter(person => person != speaker)
      company = if others.is_empty() {
        ", all by myself."
      } else {
        " with {names(others)}, and nobody else."
      }

      "At {clock(time)} I was in the {room.title}{company}"
    }
    :was_in(person, room, _) => "Through the door I spotted {person.title} in the {room.title}."
    :cake_there(_) => "The cake was still on the table."
    :cake_gone(_) => "The cake had already gone."
  }
}
