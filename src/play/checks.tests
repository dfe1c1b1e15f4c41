// The checks of each screen. They hold each mark against the real afternoon, so that what's shown
// as sure is true, and against the detective's own list, so that nothing is added or left out.
import ../afternoon { Person, Time }
import ../house { Direction, Room }
import ../notebook { Entry }
import ../playthrough { back }
import ../reader
import ../screens { panels }
import ./detective { Detective, arrow }

pub const hunch_warning =
  " Your notes leave more than one suspect, so naming anyone is only a hunch."

fn whereabouts(her: Detective, shown: Str, person: Person, time: Time) {
  said = reader.wording(shown)
  known = her.sightings(person, time)
  match said.form {
    "WHERE" => {
      expect her.actual().room_of(person, time) == said.rooms[0]
      expect known.has(:surely(said.rooms[0]))
    }
    "WHERE?" => expect known == [:maybe(said.rooms[0])]
    else => expect shown == "·" and known.is_empty()
  }
}

fn ask_panel(her: Detective, person: Person) {
  for (when, time) in reader.time_names {
    line = panels(her.screen)[0].lines[time]
    rest = line.strip_prefix("{time + 1}  {when} ") else panic("it's out of order: {line}")
    whereabouts(her, rest.trim_prefix("✓").trim(), person, time)
    expect rest.starts_with("✓") == her.heard.any(entry => {
      entry.source == :said(person) and entry.fact is :only(_, _, at) and at == time
    })
  }
}

fn cake_square(her: Detective, shown: Str, time: Time) {
  if shown == "there" { expect time < her.actual().taken_at }
  if shown == "GONE" { expect time > her.actual().taken_at }
  facts = her.heard.map(entry => entry.fact)
  expect shown
    == if facts.has(:cake_there(time)) {
      "there"
    } else if facts.has(:cake_gone(time)) {
      "GONE"
    } else {
      "·"
    }
}

fn room_square(her: Detective, shown: Str, room: Room, time: Time) {
  if shown.contains("empty") { expect her.actual().people_in(room, time).is_empty() }

  var expected = ""
  for (name, person) in reader.person_names {
    if shown.contains(name[..1]) and not shown.contains("{name[..1]}?") {
      expect her.actual().room_of(person, time) == room
    }

    known = her.sightings(person, time)
    if known.has(:surely(room)) {
      expected.add(name[..1])
    } else if known.has(:maybe(room)) {
      expected.add("{name[..1]}?")
    }
  }

  if her.heard.any(entry => entry.fact == :only([], room, time)) { expected.add("empty") }
  had_fib =
    her.taken_back.any(entry => entry.fact is :only(_, place, at) and (place, at) == (room, time))
  expect shown.replace(" ", "")
    == if expected != "" { expected } else if had_fib { "fib" } else { "·" }
}

fn grid_and_lineup(edit her: Detective) {
  her.press("n")
  rows = her.grid(10)
  expect rows[0].0 == "The cake"
  for time, shown in rows[0].1 { cake_square(her, shown, time) }
  for (name, room) in reader.room_names {
    (heading, squares) = rows[Int(room) + 1]
    expect heading == name
    for time, shown in squares { room_square(her, shown, room, time) }
  }

  her.press("na")
  lineup = her.grid(7)
  expect lineup[0] == rows[0]
  expect her.screen.lines().has(hunch_warning) == (her.suspects().size > 1)
  for index, (heading, squares) in lineup[1..] {
    (name, person) = reader.person_names[index]
    expect heading == "{index + 1} {name}"
    for time, shown in squares { whereabouts(her, shown, person, time) }
  }

  her.press("a")
}

// Reads the whole notebook, square by square.
pub fn lists(edit her: Detective) {
  var listed = List<Entry>()
  her.press("n")
  for row in 0..10 {
    for time in 0..6 {
      her.turn_to(row, time)
      for (entry, remark) in her.listed() {
        listed.push(entry)
        if remark == "" { expect entry.fact.is_true_of(her.actual()) }
        expect remark
          == if her.taken_back.has(entry) {
            "a fib!"
          } else if her.believes(entry) {
            ""
          } else {
            "or so they say"
          }
      }
    }
  }

  expect listed.size == her.heard.size and her.heard.all(entry => listed.has(entry))
  her.press("n")
}

pub fn what_really_happened(her: Detective) {
  for index, (heading, squares) in her.grid(6) {
    (name, person) = reader.person_names[index]
    expect heading == name
    for time, shown in squares {
      has_fibbed = her.taken_back.any(entry => {
        entry.source == :said(person) and entry.fact is :only(_, _, at) and at == time
      })

      said = reader.wording(shown)
      expect said.rooms == [her.actual().room_of(person, time)]
      expect said.form == if has_fibbed { "WHERE*" } else { "WHERE" }
    }
  }
}

// Catches every fib that she can, and checks the grid and the lineup after each.
pub fn challenge_all(edit her: Detective) {
  while her.next_clash() is some((a, b)) {
    her.catch_fib(a, b)
    grid_and_lineup(edit her)
  }
}

// She searches every room and asks everyone about her times, checking the screens as she goes, and
// ends where she began. If she's eager, she challenges as soon as she can.
pub fn tour(edit her: Detective, is_eager: Bool) {
  var visited = List<Room>()
  tour_from_here(edit her, edit visited, is_eager)
  expect visited.size == 9
}

fn tour_from_here(edit her: Detective, edit visited: List<Room>, is_eager: Bool) {
  visited.push(her.room())
  investigate_room(edit her)
  grid_and_lineup(edit her)
  if is_eager { challenge_all(edit her) }
  for direction in Direction.all {
    her.press(arrow(direction))
    if her.screen.contains("Bonk") { continue }
    if not visited.has(her.room()) { tour_from_here(edit her, edit visited, is_eager) }
    her.press(arrow(back(direction)))
  }
}

fn investigate_room(edit her: Detective) {
  _ = her.search()

  person = her.relative() else return
  for time in copy her.times {
    ask_panel(her, person)
    her.ask(person, time)
  }

  ask_panel(her, person)
}
