// Plays generated cases by the keys, knowing only what's on the screen. She keeps her own list of
// what she has read, and reasons from that by the plain rules in playthrough.tests.
import random
import ../afternoon { Afternoon, Person, Time }
import ../app { App }
import ../game { Game }
import ../hints { Hint, Lead }
import ../house { Direction, Room }
import ../mystery { Level }
import ../notebook { Entry }
import ../playthrough { back, clash, had_a_chance, placements }
import ../reader
import ../screens { Panel, Window, columns, down, left, panels, right, up }

pub type Detective {
  window: Window,
  pub readonly screen: Text = "",
  promised: List<reader.Evidence> = [],    // She believes only what the page of rules says she can.
  times: List<Time> = [0, 1, 2, 3, 4, 5],  // What she asks about.
  pub readonly visited: List<Room> = [],
  pub readonly heard: List<Entry> = [],
  pub readonly taken_back: List<Entry> = [],
  pub readonly would_not_say: List<Person> = [],
}

pub fn Detective.new(number: u32, level: Level = :ordinary) -> Detective {
  var her = Detective { window: Window.new(App.new(number, level)) }
  her.press("")
  her.promised = reader.promises(her.screen)
  her.press("\r")
  her
}

pub fn Detective.press(edit self, keys: Str) { @screen = @window.press(keys) }

// The lowest panel holds the story, on every page that has one.
pub fn Detective.story(self) -> Panel { panels(@screen).last() else panic("there's no panel") }

pub fn Detective.room(self) -> Room { reader.wording(@story().title).rooms[0] }

table arrow(direction: Direction) -> Str {
  :north => up
  :south => down
  :west  => left
  :east  => right
}

pub fn Detective.relative(self) -> Person? {
  reader.wording(panels(@screen)[0].title).people.first()
}

// Returns where any crumbs lead.
fn Detective.search(edit self) -> Room? {
  room = @room()
  @press("s")
  (fact, next) = reader.search(room, @story().passage())
  _ = @heard.push_unique(Entry { source: :clue(room), fact })
  next
}

fn Detective.ask(edit self, person: Person, time: Time) {
  @press("{time + 1}")
  (speaker, asked, told) = reader.interview(@story().passage())
  expect (speaker, asked) == (person, time)
  for fact in told { @heard.push(Entry { source: :said(speaker), fact }) }
}

fn Detective.investigate_room(edit self) {
  @visited.push(@room())
  _ = @search()

  person = @relative() else return
  for time in copy @times {
    @check_ask_panel(person)
    @ask(person, time)
  }

  @check_ask_panel(person)
}

// Ends where she began. If she's eager, she challenges as soon as she can.
pub fn Detective.tour(edit self, is_eager: Bool) {
  @investigate_room()
  @check_grid_and_lineup()
  if is_eager { @challenge_all() }
  for direction in Direction.all {
    @press(arrow(direction))
    if @screen.contains("Bonk") { continue }
    if not @visited.has(@room()) { @tour(is_eager) }
    @press(arrow(back(direction)))
  }
}

// Returns the heading of the notebook's open square, such as "Hall at 3:00".
fn Detective.heading(self) -> Text { @screen.lines()[12].replace("─", "").trim() }

// Returns each note in the open square, with the remark in brackets after it.
fn Detective.listed(self) -> List<(Entry, Text)> {
  @screen.lines()[13..20].filter(line => line != "" and not line.contains("No notes")).map(line => {
    (note, remark) = line[5..].cut_text(" (")
    (reader.entry_under(@heading(), note), remark?.trim_suffix(")") else "")
  })
}

// Rows are counted from the cake's, which is 0.
fn Detective.turn_to(edit self, row: Int, time: Time) {
  open = reader.wording(@heading())
  from = if open.rooms.first() is some(room) { Int(room) + 1 } else { 0 }
  @press(
    down.repeat((row - from).floor_mod(10)) + right.repeat((time - open.times[0]).floor_mod(6))
  )
}

fn Detective.pick(edit self, entry: Entry) {
  match entry.fact {
    :was_in(_, room, time) | :only(_, room, time) => @turn_to(Int(room) + 1, time)
    :cake_there(time) | :cake_gone(time) => @turn_to(0, time)
  }

  index = @listed().find_where(((note, _)) => note == entry) else panic("it isn't in her notebook")
  @press("{index + 1}")
}

fn Detective.standing(self) -> List<Entry> { @heard.filter(entry => not @taken_back.has(entry)) }

pub fn Detective.next_clash(self) -> (Entry, Entry)? {
  standing = @standing()
  for a in standing.filter(entry => not @believes(entry)) {
    if standing.first_where(other => clash(a.fact, other.fact)) is some(b) { return (a, b) }
  }

  none
}

// Leaves the box with the outcome open.
pub fn Detective.challenge(edit self, a: Entry, b: Entry) {
  @press("n")
  @pick(a)
  @pick(b)
  expect @screen.lines()[21..23].map(line => reader.note(line[3..])) == [a.fact, b.fact]

  @press("\r")
}

pub fn Detective.catch_fib(edit self, a: Entry, b: Entry) {
  @challenge(a, b)
  [denial, truth, "Enter carry on"] = @story().passage() else panic("nobody owned up: {@screen}")
  reader.Confession { person, time, denied, alone_in } = reader.confession([denial, truth])
  fib = Entry { source: :said(person), fact: :only([person], denied, time) }
  expect fib == a or fib == b
  @taken_back.push(fib)
  if alone_in is some(room) {
    @heard.push(Entry { source: :confessed(person), fact: :only([person], room, time) })
  } else {
    @would_not_say.push(person)
  }

  @press("\rn")
}

pub fn Detective.challenge_all(edit self) {
  while @next_clash() is some((a, b)) {
    @catch_fib(a, b)
    @check_grid_and_lineup()
  }
}

fn Detective.believes(self, entry: Entry) -> Bool { @promised.has(reader.kind_of(entry)) }

pub fn Detective.suspects(self) -> List<Person> {
  known = @heard.filter(entry => @believes(entry)).map(entry => entry.fact)
  Person.all.filter(person => had_a_chance(known, person))
}

// She doesn't play by this. The checks below hold each mark on the screen against it, so that
// what's shown as sure is true, and against her own list, so that nothing is added or left out.
pub fn Detective.actual(self) -> Afternoon { @game().case.actual }

pub fn Detective.game(self) -> read Game { @window.game() }

// Splits a row of a grid into its heading and its six squares.
fn cells(line: Str) -> (Text, List<Text>) {
  row = line.char_list()
  (columns(row, 0, 14), List.filled_by(6, time => columns(row, 14 + 11 * time, 25 + 11 * time)))
}

// Lists the rooms in which her standing notes put someone, and whether each note is sure.
pub fn Detective.sightings(self, person: Person, time: Time) -> List<(Room, Bool)> {
  @standing().flat_map(
    entry => placements(entry.fact)
      .filter(((who, _, at)) => who == person and at == time)
      .map(((_, room, _)) => (room, @believes(entry)))
  )
}

fn Detective.check_whereabouts(self, shown: Str, person: Person, time: Time) {
  said = reader.wording(shown)
  known = @sightings(person, time)
  match said.form {
    "WHERE" => {
      expect @actual().room_of(person, time) == said.rooms[0]
      expect known.has((said.rooms[0], true))
    }
    "WHERE?" => expect known == [(said.rooms[0], false)]
    else => expect shown == "·" and known.is_empty()
  }
}

fn Detective.check_ask_panel(self, person: Person) {
  for (when, time) in reader.time_names {
    line = panels(@screen)[0].lines[time]
    rest = line.strip_prefix("{time + 1}  {when} ") else panic("it's out of order: {line}")
    @check_whereabouts(rest.trim_prefix("✓").trim(), person, time)
    expect rest.starts_with("✓") == @heard.any(entry => {
      entry.source == :said(person) and entry.fact is :only(_, _, at) and at == time
    })
  }
}

fn Detective.check_cake_square(self, shown: Str, time: Time) {
  if shown == "there" { expect time < @actual().taken_at }
  if shown == "GONE" { expect time > @actual().taken_at }
  facts = @heard.map(entry => entry.fact)
  expect shown
    == if facts.has(:cake_there(time)) {
      "there"
    } else if facts.has(:cake_gone(time)) {
      "GONE"
    } else {
      "·"
    }
}

fn Detective.check_room_square(self, shown: Str, room: Room, time: Time) {
  if shown.contains("empty") { expect @actual().people_in(room, time).is_empty() }

  var expected = ""
  for (name, person) in reader.person_names {
    if shown.contains(name[..1]) and not shown.contains("{name[..1]}?") {
      expect @actual().room_of(person, time) == room
    }

    known = @sightings(person, time)
    if known.has((room, true)) {
      expected.add(name[..1])
    } else if known.has((room, false)) {
      expected.add("{name[..1]}?")
    }
  }

  if @heard.any(entry => entry.fact == :only([], room, time)) { expected.add("empty") }
  had_fib =
    @taken_back.any(entry => entry.fact is :only(_, place, at) and (place, at) == (room, time))
  expect shown.replace(" ", "")
    == if expected != "" { expected } else if had_fib { "fib" } else { "·" }
}

// Returns the rows under the times that head a grid.
pub fn Detective.grid(self, count: Size) -> List<(Text, List<Text>)> {
  lines = @screen.lines()
  top = lines.find_where(line => cells(line).1 == reader.time_names.map(((when, _)) => when))
    else panic("there's no grid")
  lines[top + 1..top + 1 + count].map(line => cells(line))
}

pub const hunch_warning =
  " Your notes leave more than one suspect, so naming anyone is only a hunch."

fn Detective.check_grid_and_lineup(edit self) {
  @press("n")
  rows = @grid(10)
  expect rows[0].0 == "The cake"
  for time, shown in rows[0].1 { @check_cake_square(shown, time) }
  for (name, room) in reader.room_names {
    (heading, squares) = rows[Int(room) + 1]
    expect heading == name
    for time, shown in squares { @check_room_square(shown, room, time) }
  }

  @press("na")
  lineup = @grid(7)
  expect lineup[0] == rows[0]
  expect @screen.lines().has(hunch_warning) == (@suspects().size > 1)
  for index, (heading, squares) in lineup[1..] {
    (name, person) = reader.person_names[index]
    expect heading == "{index + 1} {name}"
    for time, shown in squares { @check_whereabouts(shown, person, time) }
  }

  @press("a")
}

// Reads the whole notebook, square by square.
pub fn Detective.check_lists(edit self) {
  var listed = List<Entry>()
  @press("n")
  for row in 0..10 {
    for time in 0..6 {
      @turn_to(row, time)
      for (entry, remark) in @listed() {
        listed.push(entry)
        if remark == "" { expect entry.fact.is_true_of(@actual()) }
        expect remark
          == if @taken_back.has(entry) {
            "a fib!"
          } else if @believes(entry) {
            ""
          } else {
            "or so they say"
          }
      }
    }
  }

  expect listed.size == @heard.size and @heard.all(entry => listed.has(entry))
  @press("n")
}

pub fn Detective.check_what_really_happened(self) {
  for index, (heading, squares) in @grid(6) {
    (name, person) = reader.person_names[index]
    expect heading == name
    for time, shown in squares {
      has_fibbed = @taken_back.any(entry => {
        entry.source == :said(person) and entry.fact is :only(_, _, at) and at == time
      })

      said = reader.wording(shown)
      expect said.rooms == [@actual().room_of(person, time)]
      expect said.form == if has_fibbed { "WHERE*" } else { "WHERE" }
    }
  }
}

pub fn Detective.wander_until(edit self, has_arrived: fn(Detective) -> Bool) {
  var rng = random.new(1)
  while not has_arrived(self) { @press(arrow(Direction.all[rng.below(4)])) }
}

// Follows the crumbs, and from then on asks only about the times between their two clues.
pub fn Detective.learn_the_times(edit self) {
  while @search() is some(next) { @wander_until(her => her.room() == next) }
  (:cake_there(seen), :cake_gone(hidden)) = (@heard[0].fact, @heard[@heard.size - 1].fact)
    else panic("both ends have a clue about the cake")
  @times.retain(time => seen < time < hidden)
}

// She asks in the notebook, where the hint's box is the only panel.
pub fn Detective.thought(edit self) -> Text {
  @press("nh")
  [thought, "Enter carry on"] = @story().passage() else panic("there's no hint: {@screen}")
  @press("\rn")
  thought
}

pub fn Detective.hint(edit self) -> Hint { reader.hint(@thought()) }

pub fn Detective.compare(edit self, room: Room, time: Time) {
  standing = @standing()
  for a in standing.filter(entry => entry.square() == (:room(room), time)) {
    if standing.first_where(other => clash(a.fact, other.fact)) is some(b) {
      return @catch_fib(a, b)
    }
  }

  panic("nothing there is contradicted")
}

pub fn Detective.follow(edit self, lead: Lead) {
  match lead {
    :follow_crumbs(room) | :search(room) => {
      @wander_until(her => her.room() == room)
      _ = @search()
    }
    :ask(person, time) | :ask_anyway(person, time) => {
      @wander_until(her => her.relative() == person)
      @ask(person, time)
    }
  }
}

pub fn Detective.follow_all(edit self, leads: [Lead]) {
  for lead in leads { @follow(lead) }
}

// Does what each hint says, until one only says to name someone or she wants to stop. Returns all
// that she was given.
pub fn Detective.follow_hints_until(
  edit self,
  stops_at: fn(Detective, Hint) -> Bool,
) -> List<Hint> {
  var given = List<Hint>()
  loop {
    hint = @hint()
    given.push(hint)
    if stops_at(self, hint) { return given }
    match hint {
      :compare(room, time) => @compare(room, time)
      :investigate(lead) | :keep_looking(_, lead) => @follow(lead)
      :name_the_thief | :guess => return given
    }
  }
}

pub fn Detective.follow_hints(edit self) -> List<Hint> { @follow_hints_until((_, _) => false) }

// Names the one person whom her notes leave, and returns the stars that she misses.
pub fn Detective.accuse(edit self, person: Person) -> List<Text> {
  expect @suspects() == [person]
  @press("a{Int(person) + 1}\r")
  ["Named the thief", "Proved it", "Found the cake", "Every secret"]
    .filter(star => not @screen.contains("★ {star}"))
    .map(star => Text(star))
}
