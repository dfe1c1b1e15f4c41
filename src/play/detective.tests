// A player who works the keys, knowing only what's on the screen. She keeps her own list of what
// she has read, and reasons from that by the plain rules in playthrough.tests.
import random
import ../afternoon { Afternoon, Person, Time }
import ../app { App }
import ../game { Game }
import ../hints { Hint, Lead, Question }
import ../house { Direction, Room }
import ../mystery { Level }
import ../notebook { Entry, Placing }
import ../playthrough { clash, had_a_chance, placements }
import ../reader
import ../screens { Panel, Window, columns, down, left, panels, right, up }

pub type Detective {
  window: Window,
  pub readonly screen: Text = "",
  promised: List<reader.Evidence> = [],  // What the page of rules says that she can believe.
  pub readonly times: List<Time> = [0, 1, 2, 3, 4, 5],  // What she asks about.
  pub readonly heard: List<Entry> = [],
  pub readonly taken_back: List<Entry> = [],
  pub readonly would_not_say: List<Person> = [],
}

pub fn Detective.new(number: u32, level: Level = :ordinary) -> Detective {
  var her = Detective { window: Window.new(App.new(number, level)) }
  her.press("")
  her.promised = reader.promises(her.screen)
  her.press("\r")
  her
}

pub fn Detective.press(edit self, keys: Str) { @screen = @window.press(keys) }

// She doesn't play by these two. They're for the tests to hold the screen against.
pub fn Detective.actual(self) -> Afternoon { @game().case.actual }

pub fn Detective.game(self) -> read Game { @window.game() }

// The lowest panel holds the story, on every page that has one.
pub fn Detective.story(self) -> Panel { panels(@screen).last() else panic("there's no panel") }

pub fn Detective.room(self) -> Room { reader.wording(@story().title).rooms[0] }

pub fn Detective.relative(self) -> Person? {
  reader.wording(panels(@screen)[0].title).people.first()
}

// Returns the heading of the notebook's open square, such as "Hall at 3:00".
fn Detective.heading(self) -> Text { @screen.lines()[12].replace("─", "").trim() }

// Returns each note in the open square, with the remark in brackets after it.
pub fn Detective.listed(self) -> List<(Entry, Text)> {
  @screen.lines()[13..20].filter(line => line != "" and not line.contains("No notes")).map(line => {
    (note, remark) = line[5..].cut_text(" (")
    (reader.entry_under(@heading(), note), remark?.trim_suffix(")") else "")
  })
}

// Splits a row of a grid into its heading and its six squares.
fn cells(line: Str) -> (Text, List<Text>) {
  row = line.char_list()
  (columns(row, 0, 14), List.filled_by(6, time => columns(row, 14 + 11 * time, 25 + 11 * time)))
}

// Returns the rows under the times that head a grid.
pub fn Detective.grid(self, count: Size) -> List<(Text, List<Text>)> {
  lines = @screen.lines()
  top = lines.find_where(line => cells(line).1 == reader.time_names.map(((when, _)) => when))
    else panic("there's no grid")
  lines[top + 1..top + 1 + count].map(line => cells(line))
}

pub fn Detective.believes(self, entry: Entry) -> Bool { @promised.has(reader.kind_of(entry)) }

fn Detective.standing(self) -> List<Entry> { @heard.filter(entry => not @taken_back.has(entry)) }

// Lists where each of her standing notes puts someone.
pub fn Detective.sightings(self, person: Person, time: Time) -> List<Placing> {
  @standing()
    .flat_map(
      entry => placements(entry.fact)
        .filter(((who, _, at)) => who == person and at == time)
        .map(((_, room, _)) => if @believes(entry) { Placing.surely(room) } else { :maybe(room) })
    )
}

pub fn Detective.next_clash(self) -> (Entry, Entry)? {
  standing = @standing()
  for a in standing.filter(entry => not @believes(entry)) {
    if standing.first_where(other => clash(a.fact, other.fact)) is some(b) { return (a, b) }
  }

  none
}

pub fn Detective.suspects(self) -> List<Person> {
  known = @heard.filter(entry => @believes(entry)).map(entry => entry.fact)
  Person.all.filter(person => had_a_chance(known, person))
}

pub table arrow(direction: Direction) -> Str {
  :north => up
  :south => down
  :west  => left
  :east  => right
}

pub fn Detective.wander_until(edit self, has_arrived: fn(Detective) -> Bool) {
  var rng = random.new(1)
  while not has_arrived(self) { @press(arrow(Direction.all[rng.below(4)])) }
}

// Returns where any crumbs lead.
pub fn Detective.search(edit self) -> Room? {
  room = @room()
  @press("s")
  (fact, next) = reader.search(room, @story().passage())
  _ = @heard.push_unique(Entry { source: :clue(room), fact })
  next
}

pub fn Detective.ask(edit self, person: Person, time: Time) {
  @press("{time + 1}")
  (speaker, asked, told) = reader.interview(@story().passage())
  expect (speaker, asked) == (person, time)
  for fact in told { @heard.push(Entry { source: :said(speaker), fact }) }
}

// Rows are counted from the cake's, which is 0.
pub fn Detective.turn_to(edit self, row: Int, time: Time) {
  open = reader.wording(@heading())
  from = if open.rooms.first() is some(room) { Int(room) + 1 } else { 0 }
  @press(
    down.repeat((row - from).floor_mod(10)) + right.repeat((time - open.times[0]).floor_mod(6))
  )
}

fn Detective.pick(edit self, entry: Entry) {
  match entry.fact {
    :was_in(_, room, time) | :only(_, room, time) => @turn_to(Int(room) + 1, time)
    :cake_there(time) | :cake_gone(time) => @turn_to(0, time)
  }

  index = @listed().find_where(((note, _)) => note == entry) else panic("it isn't in her notebook")
  @press("{index + 1}")
}

// Leaves the box with the outcome open.
pub fn Detective.challenge(edit self, a: Entry, b: Entry) {
  @press("n")
  @pick(a)
  @pick(b)
  expect @screen.lines()[21..23].map(line => reader.note(line[3..])) == [a.fact, b.fact]

  @press("\r")
}

pub fn Detective.catch_fib(edit self, a: Entry, b: Entry) {
  @challenge(a, b)
  [denial, truth, "Enter carry on"] = @story().passage() else panic("nobody owned up: {@screen}")
  reader.Confession { person, time, denied, alone_in } = reader.confession([denial, truth])
  fib = Entry { source: :said(person), fact: :only([person], denied, time) }
  expect fib == a or fib == b
  @taken_back.push(fib)
  if alone_in is some(room) {
    @heard.push(Entry { source: :confessed(person), fact: :only([person], room, time) })
  } else {
    @would_not_say.push(person)
  }

  @press("\rn")
}

// Follows the crumbs, and from then on asks only about the times between their two clues.
pub fn Detective.learn_the_times(edit self) {
  while @search() is some(next) { @wander_until(her => her.room() == next) }
  (:cake_there(seen), :cake_gone(hidden)) = (@heard[0].fact, @heard[@heard.size - 1].fact)
    else panic("both ends have a clue about the cake")
  @times.retain(time => seen < time < hidden)
}

// She asks in the notebook, where the hint's box is the only panel.
pub fn Detective.thought(edit self) -> Text {
  @press("nh")
  [thought, "Enter carry on"] = @story().passage() else panic("there's no hint: {@screen}")
  @press("\rn")
  thought
}

pub fn Detective.hint(edit self) -> Hint { reader.hint(@thought()) }

pub fn Detective.compare(edit self, room: Room, time: Time) {
  standing = @standing()
  for a in standing.filter(entry => entry.square() == (:room(room), time)) {
    if standing.first_where(other => clash(a.fact, other.fact)) is some(b) {
      return @catch_fib(a, b)
    }
  }

  panic("nothing there is contradicted")
}

pub fn Detective.follow(edit self, lead: Lead) {
  match lead {
    :follow_crumbs(room) | :search(room) => {
      @wander_until(her => her.room() == room)
      _ = @search()
    }
    :ask(Question { person, time, .. }) => {
      @wander_until(her => her.relative() == person)
      @ask(person, time)
    }
  }
}

pub fn Detective.follow_all(edit self, leads: [Lead]) {
  for lead in leads { @follow(lead) }
}

// Does what each hint says, until one only says to name someone or she wants to stop. Returns all
// that she was given.
pub fn Detective.follow_hints_until(
  edit self,
  stops_at: fn(Detective, Hint) -> Bool,
) -> List<Hint> {
  var given = List<Hint>()
  loop {
    hint = @hint()
    given.push(hint)
    if stops_at(self, hint) { return given }
    match hint {
      :compare(room, time) => @compare(room, time)
      :investigate(lead) | :keep_looking(_, lead) => @follow(lead)
      :name_the_thief | :guess => return given
    }
  }
}

pub fn Detective.follow_hints(edit self) -> List<Hint> { @follow_hints_until((_, _) => false) }

// Names the one person whom her notes leave, and returns the stars that she misses.
pub fn Detective.accuse(edit self, person: Person) -> List<Text> {
  expect @suspects() == [person]
  @press("a{Int(person) + 1}\r")
  ["Named the thief", "Proved it", "Found the cake", "Every secret"]
    .filter(star => not @screen.contains("★ {star}"))
    .map(star => Text(star))
}
