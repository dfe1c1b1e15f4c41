// Plays generated cases by the keys, knowing only what's on the screen. She keeps her own list of
// what she has read, and reasons from that by the plain rules in playthrough.tests.
import random
import ./afternoon { Afternoon, Person, Time }
import ./app { App }
import ./game { Game }
import ./hints { Hint, Lead }
import ./house { Direction, Room }
import ./mystery { Level }
import ./notebook { Entry }
import ./playthrough { back, clash, had_a_chance, placements }
import ./reader
import ./screens { Panel, Window, columns, down, left, panels, right, up }

type Detective {
  window: Window,
  screen: Text = "",
  promised: List<reader.Evidence> = [],    // She believes only what the page of rules says she can.
  times: List<Time> = [0, 1, 2, 3, 4, 5],  // What she asks about.
  visited: List<Room> = [],
  heard: List<Entry> = [],
  taken_back: List<Entry> = [],
  would_not_say: List<Person> = [],
}

fn Detective.new(number: u32, level: Level = :ordinary) -> Detective {
  var her = Detective { window: Window.new(App.new(number, level)) }
  her.press("")
  her.promised = reader.promises(her.screen)
  her.press("\r")
  her
}

fn Detective.press(edit self, keys: Str) { @screen = @window.press(keys) }

// The lowest panel holds the story, on every page that has one.
fn Detective.story(self) -> Panel { panels(@screen).last() else panic("there's no panel") }

fn Detective.room(self) -> Room { reader.wording(@story().title).rooms[0] }

table arrow(direction: Direction) -> Str {
  :north => up
  :south => down
  :west  => left
  :east  => right
}

fn Detective.relative(self) -> Person? { reader.wording(panels(@screen)[0].title).people.first() }

// Returns where any crumbs lead.
fn Detective.search(edit self) -> Room? {
  room = @room()
  @press("s")
  (fact, next) = reader.search(room, @story().passage())
  _ = @heard.push_unique(Entry { source: :clue(room), fact })
  next
}

fn Detective.ask(edit self, person: Person, time: Time) {
  @press("{time + 1}")
  (speaker, asked, told) = reader.interview(@story().passage())
  expect (speaker, asked) == (person, time)
  for fact in told { @heard.push(Entry { source: :said(speaker), fact }) }
}

fn Detective.investigate_room(edit self) {
  @visited.push(@room())
  _ = @search()

  person = @relative() else return
  for time in copy @times {
    @check_ask_panel(person)
    @ask(person, time)
  }

  @check_ask_panel(person)
}

// Ends where she began. If she's eager, she challenges as soon as she can.
fn Detective.tour(edit self, is_eager: Bool) {
  @investigate_room()
  @check_grid_and_lineup()
  if is_eager { @challenge_all() }
  for direction in Direction.all {
    @press(arrow(direction))
    if @screen.contains("Bonk") { continue }
    if not @visited.has(@room()) { @tour(is_eager) }
    @press(arrow(back(direction)))
  }
}

// Returns the heading of the notebook's open square, such as "Hall at 3:00".
fn Detective.heading(self) -> Text { @screen.lines()[12].replace("─", "").trim() }

// Returns each note in the open square, with the remark in brackets after it.
fn Detective.listed(self) -> List<(Entry, Text)> {
  @screen.lines()[13..20].filter(line => line != "" and not line.contains("No notes")).map(line => {
    (note, remark) = line[5..].cut_text(" (")
    (reader.entry_under(@heading(), note), remark?.trim_suffix(")") else "")
  })
}

// Rows are counted from the cake's, which is 0.
fn Detective.turn_to(edit self, row: Int, time: Time) {
  open = reader.wording(@heading())
  from = if open.rooms.first() is some(room) { Int(room) + 1 } else { 0 }
  @press(
    down.repeat((row - from).floor_mod(10)) + right.repeat((time - open.times[0]).floor_mod(6))
  )
}

fn Detective.pick(edit self, entry: Entry) {
  match entry.fact {
    :was_in(_, room, time) | :only(_, room, time) => @turn_to(Int(room) + 1, time)
    :cake_there(time) | :cake_gone(time) => @turn_to(0, time)
  }

  index = @listed().find_where(((note, _)) => note == entry) else panic("it isn't in her notebook")
  @press("{index + 1}")
}

fn Detective.standing(self) -> List<Entry> { @heard.filter(entry => not @taken_back.has(entry)) }

fn Detective.next_clash(self) -> (Entry, Entry)? {
  standing = @standing()
  for a in standing.filter(entry => not @believes(entry)) {
    if standing.first_where(other => clash(a.fact, other.fact)) is some(b) { return (a, b) }
  }

  none
}

// Leaves the box with the outcome open.
fn Detective.challenge(edit self, a: Entry, b: Entry) {
  @press("n")
  @pick(a)
  @pick(b)
  expect @screen.lines()[21..23].map(line => reader.note(line[3..])) == [a.fact, b.fact]

  @press("\r")
}

fn Detective.catch_fib(edit self, a: Entry, b: Entry) {
  @challenge(a, b)
  [denial, truth, "Enter carry on"] = @story().passage() else panic("nobody owned up: {@screen}")
  reader.Confession { person, time, denied, alone_in } = reader.confession([denial, truth])
  fib = Entry { source: :said(person), fact: :only([person], denied, time) }
  expect fib == a or fib == b
  @taken_back.push(fib)
  if alone_in is some(room) {
    @heard.push(Entry { source: :confessed(person), fact: :only([person], room, time) })
  } else {
    @would_not_say.push(person)
  }

  @press("\rn")
}

fn Detective.challenge_all(edit self) {
  while @next_clash() is some((a, b)) {
    @catch_fib(a, b)
    @check_grid_and_lineup()
  }
}

fn Detective.believes(self, entry: Entry) -> Bool { @promised.has(reader.kind_of(entry)) }

fn Detective.suspects(self) -> List<Person> {
  known = @heard.filter(entry => @believes(entry)).map(entry => entry.fact)
  Person.all.filter(person => had_a_chance(known, person))
}

// She doesn't play by this. The checks below hold each mark on the screen against it, so that
// what's shown as sure is true, and against her own list, so that nothing is added or left out.
fn Detective.actual(self) -> Afternoon { @game().case.actual }

fn Detective.game(self) -> read Game { @window.game() }

// Splits a row of a grid into its heading and its six squares.
fn cells(line: Str) -> (Text, List<Text>) {
  row = line.char_list()
  (columns(row, 0, 14), List.filled_by(6, time => columns(row, 14 + 11 * time, 25 + 11 * time)))
}

// Lists the rooms in which her standing notes put someone, and whether each note is sure.
fn Detective.sightings(self, person: Person, time: Time) -> List<(Room, Bool)> {
  @standing().flat_map(
    entry => placements(entry.fact)
      .filter(((who, _, at)) => who == person and at == time)
      .map(((_, room, _)) => (room, @believes(entry)))
  )
}

fn Detective.check_whereabouts(self, shown: Str, person: Person, time: Time) {
  said = reader.wording(shown)
  known = @sightings(person, time)
  match said.form {
    "WHERE" => {
      expect @actual().room_of(person, time) == said.rooms[0]
      expect known.has((said.rooms[0], true))
    }
    "WHERE?" => expect known == [(said.rooms[0], false)]
    else => expect shown == "·" and known.is_empty()
  }
}

fn Detective.check_ask_panel(self, person: Person) {
  for (when, time) in reader.time_names {
    line = panels(@screen)[0].lines[time]
    rest = line.strip_prefix("{time + 1}  {when} ") else panic("it's out of order: {line}")
    @check_whereabouts(rest.trim_prefix("✓").trim(), person, time)
    expect rest.starts_with("✓") == @heard.any(entry => {
      entry.source == :said(person) and entry.fact is :only(_, _, at) and at == time
    })
  }
}

fn Detective.check_cake_square(self, shown: Str, time: Time) {
  if shown == "there" { expect time < @actual().taken_at }
  if shown == "GONE" { expect time > @actual().taken_at }
  facts = @heard.map(entry => entry.fact)
  expect shown
    == if facts.has(:cake_there(time)) {
      "there"
    } else if facts.has(:cake_gone(time)) {
      "GONE"
    } else {
      "·"
    }
}

fn Detective.check_room_square(self, shown: Str, room: Room, time: Time) {
  if shown.contains("empty") { expect @actual().people_in(room, time).is_empty() }

  var expected = ""
  for (name, person) in reader.person_names {
    if shown.contains(name[..1]) and not shown.contains("{name[..1]}?") {
      expect @actual().room_of(person, time) == room
    }

    known = @sightings(person, time)
    if known.has((room, true)) {
      expected.add(name[..1])
    } else if known.has((room, false)) {
      expected.add("{name[..1]}?")
    }
  }

  if @heard.any(entry => entry.fact == :only([], room, time)) { expected.add("empty") }
  had_fib =
    @taken_back.any(entry => entry.fact is :only(_, place, at) and (place, at) == (room, time))
  expect shown.replace(" ", "")
    == if expected != "" { expected } else if had_fib { "fib" } else { "·" }
}

// Returns the rows under the times that head a grid.
fn Detective.grid(self, count: Size) -> List<(Text, List<Text>)> {
  lines = @screen.lines()
  top = lines.find_where(line => cells(line).1 == reader.time_names.map(((when, _)) => when))
    else panic("there's no grid")
  lines[top + 1..top + 1 + count].map(line => cells(line))
}

const hunch_warning = " Your notes leave more than one suspect, so naming anyone is only a hunch."

fn Detective.check_grid_and_lineup(edit self) {
  @press("n")
  rows = @grid(10)
  expect rows[0].0 == "The cake"
  for time, shown in rows[0].1 { @check_cake_square(shown, time) }
  for (name, room) in reader.room_names {
    (heading, squares) = rows[Int(room) + 1]
    expect heading == name
    for time, shown in squares { @check_room_square(shown, room, time) }
  }

  @press("na")
  lineup = @grid(7)
  expect lineup[0] == rows[0]
  expect @screen.lines().has(hunch_warning) == (@suspects().size > 1)
  for index, (heading, squares) in lineup[1..] {
    (name, person) = reader.person_names[index]
    expect heading == "{index + 1} {name}"
    for time, shown in squares { @check_whereabouts(shown, person, time) }
  }

  @press("a")
}

// Reads the whole notebook, square by square.
fn Detective.check_lists(edit self) {
  var listed = List<Entry>()
  @press("n")
  for row in 0..10 {
    for time in 0..6 {
      @turn_to(row, time)
      for (entry, remark) in @listed() {
        listed.push(entry)
        if remark == "" { expect entry.fact.is_true_of(@actual()) }
        expect remark
          == if @taken_back.has(entry) {
            "a fib!"
          } else if @believes(entry) {
            ""
          } else {
            "or so they say"
          }
      }
    }
  }

  expect listed.size == @heard.size and @heard.all(entry => listed.has(entry))
  @press("n")
}

fn Detective.check_what_really_happened(self) {
  for index, (heading, squares) in @grid(6) {
    (name, person) = reader.person_names[index]
    expect heading == name
    for time, shown in squares {
      has_fibbed = @taken_back.any(entry => {
        entry.source == :said(person) and entry.fact is :only(_, _, at) and at == time
      })

      said = reader.wording(shown)
      expect said.rooms == [@actual().room_of(person, time)]
      expect said.form == if has_fibbed { "WHERE*" } else { "WHERE" }
    }
  }
}

test "the screen never misleads a child who reads it, and she wins every star" (
  number: u32,
  is_eager: Bool,
) {
  set_time_limit(120s)
  (level, minutes) = each((Level.ordinary, 6), (Level.tricky, 4))
  var her = Detective.new(number, level)
  if level == :tricky { her.learn_the_times() }
  her.tour(is_eager)
  if not is_eager { her.check_lists() }
  her.challenge_all()
  if is_eager { her.check_lists() }
  expect her.visited.size == 9 and her.screen.contains("Party in {minutes} minutes")
  expect her.heard == her.game().notes.entries

  actual = her.actual()
  for entry in her.heard {
    expect entry.fact.is_true_of(actual) != her.taken_back.has(entry)
  }

  expect her.suspects() == [actual.thief]

  her.press("a{Int(actual.thief) + 1}")
  expect her.screen.contains("Was it {actual.thief.title}?")
  her.press("\r")
  expect her.story().title == "Case closed!" and her.screen.count("★") == 4
  (thief, taken_at, _) = reader.last_speech(her.story().passage()[1])
  expect (thief, taken_at) == (actual.thief, actual.taken_at)
  her.check_what_really_happened()
}

fn Detective.wander_until(edit self, has_arrived: fn(Detective) -> Bool) {
  var rng = random.new(1)
  while not has_arrived(self) { @press(arrow(Direction.all[rng.below(4)])) }
}

// Follows the crumbs, and from then on asks only about the times between their two clues.
fn Detective.learn_the_times(edit self) {
  while @search() is some(next) { @wander_until(her => her.room() == next) }
  (:cake_there(seen), :cake_gone(hidden)) = (@heard[0].fact, @heard[@heard.size - 1].fact)
    else panic("both ends have a clue about the cake")
  @times.retain(time => seen < time < hidden)
}

// She asks in the notebook, where the hint's box is the only panel.
fn Detective.thought(edit self) -> Text {
  @press("nh")
  [thought, "Enter carry on"] = @story().passage() else panic("there's no hint: {@screen}")
  @press("\rn")
  thought
}

fn Detective.hint(edit self) -> Hint { reader.hint(@thought()) }

fn Detective.compare(edit self, room: Room, time: Time) {
  standing = @standing()
  for a in standing.filter(entry => entry.square() == (:room(room), time)) {
    if standing.first_where(other => clash(a.fact, other.fact)) is some(b) {
      return @catch_fib(a, b)
    }
  }

  panic("nothing there is contradicted")
}

fn Detective.follow(edit self, lead: Lead) {
  match lead {
    :follow_crumbs(room) | :search(room) => {
      @wander_until(her => her.room() == room)
      _ = @search()
    }
    :ask(person, time) | :ask_anyway(person, time) => {
      @wander_until(her => her.relative() == person)
      @ask(person, time)
    }
  }
}

// Does what each hint says, until one only says to name someone or she wants to stop. Returns all
// that she was given.
fn Detective.follow_hints_until(edit self, stops_at: fn(Detective, Hint) -> Bool) -> List<Hint> {
  var given = List<Hint>()
  loop {
    hint = @hint()
    given.push(hint)
    if stops_at(self, hint) { return given }
    match hint {
      :compare(room, time) => @compare(room, time)
      :investigate(lead) | :keep_looking(_, lead) => @follow(lead)
      :name_the_thief | :guess => return given
    }
  }
}

fn Detective.follow_hints(edit self) -> List<Hint> { @follow_hints_until((_, _) => false) }

// Lists the questions that these hints suggest, however they're worded.
fn questions_in(given: [Hint]) -> List<(Person, Time)> {
  given.filter_map(hint => {
    :investigate(lead) | :keep_looking(_, lead) = hint else return none
    :ask(person, time) | :ask_anyway(person, time) = lead else return none
    (person, time)
  })
}

// Names the one person whom her notes leave, and returns the stars that she misses.
fn Detective.accuse(edit self, person: Person) -> List<Text> {
  expect @suspects() == [person]
  @press("a{Int(person) + 1}\r")
  ["Named the thief", "Proved it", "Found the cake", "Every secret"]
    .filter(star => not @screen.contains("★ {star}"))
    .map(star => Text(star))
}

// She has done what the hints say, until they first say that she could name the thief.
fn Detective.with_a_secret_missing(number: u32) -> Detective {
  var her = Detective.new(number)
  given = her.follow_hints_until((_, hint) => hint is :keep_looking(_, _))
  expect given.last() is some(:keep_looking(:secret, :ask(_, _) | :search(_)))
  her
}

test "in case 2, the hints go on to the last secret" {
  var her = Detective.with_a_secret_missing(2)
  expect her.screen.contains("Party in 37 minutes") and her.screen.contains("Secrets  3 of 4")

  expect her.follow_hints().last() == :name_the_thief and her.screen.contains("Secrets  4 of 4")
  expect her.accuse(:auntie) == []
}

test "in case 50, they go on to both of the secrets that are missing" {
  var her = Detective.with_a_secret_missing(50)
  (unlocked, secrets) = her.game().secret_tally()
  expect her.screen.contains("Party in 35 minutes") and secrets - unlocked == 2

  expect her.follow_hints().last() == :name_the_thief
  expect her.accuse(her.actual().thief) == []
}

test "in case 0, they end as soon as one suspect is left, since nothing is missing" {
  var her = Detective.new(0)
  expect her.follow_hints() == [
    :investigate(:follow_crumbs(:kitchen)),
    :investigate(:follow_crumbs(:hall)),
    :investigate(:follow_crumbs(:garage)),
    :investigate(:ask(:mum, 2)),
    :compare(:hall, 2),
    :investigate(:ask(:dad, 2)),
    :investigate(:ask(:gran, 2)),
    :compare(:laundry, 2),
    :investigate(:ask(:uncle, 2)),
    :investigate(:ask(:auntie, 2)),
    :investigate(:ask(:ben, 2)),
    :compare(:garden, 2),
    :compare(:study, 2),
    :investigate(:ask(:mum, 3)),
    :investigate(:ask(:dad, 3)),
    :investigate(:search(:lounge)),
    :investigate(:search(:study)),
    :investigate(:search(:bedroom)),
    :investigate(:search(:playroom)),
    :investigate(:search(:laundry)),
    :investigate(:search(:garden)),
    :name_the_thief,
  ]
  expect her.screen.contains("Party in 34 minutes") and her.screen.contains("Secrets  3 of 3")

  her.press("a")
  expect her.grid(1) == [("The cake", ["·", "there", "·", "GONE", "·", "GONE"])]
  her.press("a")
  expect her.accuse(:uncle) == []

  her.press("p")
  expect her.screen.contains("Case 1 ") and her.screen.contains("Party in 60 minutes")
}

test "in case 0, the hints go on to the cake if it's all that's missing" {
  var her = Detective.new(0)
  for person in Person.all {
    for time in 0..6 { her.follow(:ask(person, time)) }
  }

  for room in Room.all.filter(room => room != :garage) { her.follow(:search(room)) }
  her.challenge_all()
  expect her.screen.contains("Party in 8 minutes") and her.screen.contains("still missing")

  expect her.follow_hints() == [:keep_looking(:cake, :follow_crumbs(:garage)), :name_the_thief]
  expect her.accuse(:uncle) == []
}

test "in case 2, once the hour is up, the hint only says to name the thief" {
  var her = Detective.with_a_secret_missing(2)
  (a, b) = (copy her.heard[0], copy her.heard[1])
  for _ in 0..19 {
    her.challenge(a, b)
    expect her.story().title == "Hmm, no"
    her.press("\rn")
  }

  expect her.screen.contains("Ding dong!") and her.hint() == :name_the_thief
  her.press("n")
  expect her.accuse(:auntie) == ["Every secret"]
}

test "in a tricky case, the hints on the screen lead her to every star" (number: u32) {
  set_time_limit(120s)
  var her = Detective.new(number, :tricky)
  expect her.follow_hints().last() == :name_the_thief
  expect her.accuse(her.actual().thief) == []
}

test "in tricky case 0, all 36 questions leave time for only two searches" {
  var her = Detective.new(0, :tricky)
  for person in Person.all {
    for time in 0..6 { her.follow(:ask(person, time)) }
  }

  expect her.screen.contains("Party in 4 minutes")
  her.follow(:search(:kitchen))
  her.follow(:search(:hall))
  her.wander_until(she => she.room() == :study)
  her.press("s")
  expect her.story().passage()[0].contains("no time for that, because the party is starting")

  her.check_lists()
  her.challenge_all()
  expect not her.taken_back.is_empty()
  her.press("a{Int(her.actual().thief) + 1}\r")
  expect her.screen.contains("★ Named the thief")
}

fn Detective.follow_all(edit self, leads: [Lead]) {
  for lead in leads { @follow(lead) }
}

test "in tricky case 1, the hints pass over everyone who was with Mum" {
  var her = Detective.new(1, :tricky)
  her.follow_all([:search(:kitchen), :search(:bedroom), :search(:garage), :ask(:mum, 2)])
  expect her.thought() == "Where was Ben at 3:00? You haven't asked yet."
  her.follow(:ask(:ben, 2))
  expect her.hint() == :investigate(:ask(:mum, 3))

  // She may still ask Dad herself.
  expect her.screen.contains("Party in 32 minutes")
  her.follow(:ask(:dad, 2))
  expect her.screen.contains("Party in 31 minutes")
  expect her.heard == her.game().notes.entries
  expect her.heard.has(Entry {
    source: :said(:dad),
    fact: :only([:mum, :dad, :gran, :uncle, :auntie], :bedroom, 2),
  })
}

test "in tricky case 12, the hint passes over Mum, whom a clue puts in the Bedroom" {
  var her = Detective.new(12, :tricky)
  her.follow_all([:search(:kitchen), :search(:playroom), :search(:bedroom), :search(:study)])
  expect her.sightings(:mum, 1) == [(:bedroom, true)]
  expect her.hint() == :investigate(:ask(:dad, 1))
}

test "in case 12, the hint passes over Auntie Flo once Gran has spotted her" {
  var her = Detective.new(12)
  her.follow_all([:search(:kitchen), :search(:laundry), :search(:hall), :search(:lounge)])
  her.follow_all([:ask(:mum, 2), :ask(:mum, 3), :ask(:dad, 2), :ask(:dad, 3)])
  expect her.screen.contains("Party in 48 minutes") and her.hint() == :investigate(:ask(:auntie, 3))

  her.follow(:ask(:gran, 3))
  expect her.sightings(:auntie, 3) == [(:garden, true)]
  expect her.screen.contains("Party in 47 minutes") and her.hint() == :investigate(:ask(:ben, 3))
}

test "in case 10, no hint asks about Dad" {
  var her = Detective.new(10)
  expect questions_in(her.follow_hints()).all(((person, _)) => person != :dad)
  expect her.screen.contains("Party in 44 minutes") and her.accuse(:gran) == []
}

test "in tricky case 43, the hints pass over questions after she could name the thief too" {
  var her = Detective.new(43, :tricky)
  _ = her.follow_hints_until((_, hint) => hint is :keep_looking(_, :ask(_, _)))
  expect her.screen.contains("Party in 10 minutes")
  expect her.thought()
    == "You could name the thief now, but a secret is still missing. Where was Gran at 3:30? You haven't asked yet."

  expect her.follow_hints().last() == :name_the_thief
  expect her.screen.contains("Party in 8 minutes") and her.accuse(:ben) == []
}

// The panel with the counts of secrets and notes.
fn Detective.counts(self) -> Panel {
  panels(@screen).first_where(panel => panel.title == "So far") else panic("there are no counts")
}

test "in tricky case 0, a shy fib counts for nothing, and naming its teller is wrong" {
  var her = Detective.new(0, :tricky)
  her.learn_the_times()
  her.tour(false)
  while her.next_clash() is some((a, b)) {
    (counts, silent) = (her.counts(), her.would_not_say.size)
    her.catch_fib(a, b)
    expect (her.counts() == counts) == (her.would_not_say.size > silent)
  }

  her.check_lists()
  shy = her.would_not_say.filter(person => person != her.actual().thief)
  her.press("a{Int(shy[0]) + 1}\r")
  expect her.story().title == "Not this time"
  expect reader.last_speech(her.story().passage()[1]).0 == her.actual().thief
  told_of = reader.shy_relatives(her.story().passage()[2]).map(((person, _, _)) => person)
  expect Set.of(told_of) == Set.of(shy)
  expect her.screen.contains("☆ Named the thief   ☆ Proved it   ★ Found the cake   ★ Every secret")

  her.press("p")
  expect her.screen.contains("Tricky case 1 ") and her.screen.contains("Party in 40 minutes")
}

// Looks at the lineup with nobody chosen and then with each relative, on a copy of the game.
fn Detective.is_warned(self) -> Bool {
  var her = copy self
  her.press("a")
  is_warned = her.screen.lines().has(hunch_warning)
  for person in Person.all {
    her.press("{Int(person) + 1}")
    expect her.screen.contains("Was it {person.title}?")
    expect her.screen.lines().has(hunch_warning) == is_warned
  }

  her.press("a")
  expect her.screen == @screen
  is_warned
}

test "in case 0, the lineup still warns her when Uncle Ted would rather not say" {
  var her = Detective.new(0)
  _ = her.follow_hints_until((_, hint) => hint == :compare(:study, 2))
  her.compare(:study, 2)
  expect her.would_not_say == [:uncle] and her.screen.contains("Party in 48 minutes")
  expect her.is_warned()

  expect her.follow_hints().last() == :name_the_thief and her.screen.contains("Party in 34 minutes")
  expect not her.is_warned() and her.accuse(:uncle) == []
}

test "in case 15, the lineup warns her when only the doors clear Dad" {
  var her = Detective.new(15)
  _ = her.follow_hints_until((_, hint) => hint == :investigate(:ask(:dad, 4)))
  her.follow(:ask(:dad, 4))
  expect her.screen.contains("Party in 44 minutes") and her.is_warned()

  her.press("a4\r")
  expect her.story().title == "A good hunch!"
  expect her.story().passage()[0] == "You're right, though your notes hadn't ruled out Dad."
}

// Tries naming the thief, on a copy of the game.
fn Detective.would_prove_it(self) -> Bool {
  var her = copy self
  her.press("a{Int(@actual().thief) + 1}\r")
  expect her.screen.contains("★ Named the thief")
  her.screen.contains("★ Proved it")
}

test "at each step, the lineup warns her exactly when naming the thief wouldn't prove it" (
  number: u32,
  level: Level,
) {
  set_time_limit(120s)
  var her = Detective.new(number, level)
  _ = her.follow_hints_until((she, _) => {
    expect she.is_warned() == not she.would_prove_it()
    false
  })
}

// Returns all that they say.
fn Detective.reply(edit self, person: Person, time: Time) -> Text {
  @wander_until(her => her.relative() == person)
  @press("{time + 1}")
  [_, reply] = @story().passage() else panic("nobody answered: {@screen}")
  reply
}

test "in case 0, Mum repeats her fib only until it's caught" {
  var her = Detective.new(0)
  her.follow_all([:search(:hall), :ask(:mum, 2)])
  fib = "At 3:00 I was in the Hall, all by myself."
  expect her.screen.contains(fib) and her.reply(:mum, 2).contains(fib)

  // Nor is it still on the page when she comes back from her notebook.
  her.compare(:hall, 2)
  expect not her.screen.contains(fib)

  expect her.reply(:mum, 2)
    == `Mum: "You caught me! At 3:00 I was really in the Lounge, all by myself."`
  expect her.screen.contains("Party in 57 minutes") and her.screen.contains("Notes    3")
}

test "in tricky case 1, the thief and shy Ben own up alike, and Ben repeats his secret" {
  var her = Detective.new(1, :tricky)
  _ = her.follow_hints()
  expect her.screen.contains("Party in 15 minutes") and her.actual().thief == :gran
  expect her.reply(:gran, 4)
    == `Gran: "You caught me! I wasn't in the Hall at 4:00, and I'd rather not say where I was."`
  expect her.reply(:ben, 4)
    == `Ben: "You caught me! I wasn't in the Lounge at 4:00, and I'd rather not say where I was."`
  expect her.reply(:ben, 2)
    == `Ben: "You caught me! At 3:00 I was really in the Garage, all by myself."`
  expect her.screen.contains("Party in 15 minutes")
}

test "in cases 187 and 3, the hints don't ask about times that the crumbs rule out" {
  var her = Detective.new(187)
  expect questions_in(her.follow_hints()).all(((_, time)) => time is 2..=4)
  expect her.screen.contains("Party in 28 minutes") and her.accuse(her.actual().thief) == []

  her = Detective.new(3)
  _ = her.follow_hints()
  expect her.screen.contains("Party in 28 minutes") and her.accuse(her.actual().thief) == []
}

test "in case 62, the hints still win every star after five wrong challenges" {
  var her = Detective.new(62)
  her.follow_all([:search(:kitchen), :search(:lounge)])
  (a, b) = (copy her.heard[0], copy her.heard[1])
  for _ in 0..5 {
    her.challenge(a, b)
    her.press("\rn")
  }

  expect her.screen.contains("Party in 46 minutes")
  _ = her.follow_hints()
  expect her.screen.contains("Party in 15 minutes") and her.accuse(her.actual().thief) == []
}

const ask_flo_anyway = "Your notes show where Auntie Flo was at 3:30, but ask anyway. You might hear a fib, or learn who they saw."

// She does what the hints say, until one that takes time comes with so many minutes left.
fn Detective.follow_hints_to(edit self, minutes: Int) {
  given = @follow_hints_until(
    (her, hint) => hint is not :compare(_, _) and her.screen.contains("Party in {minutes} minutes")
  )
  expect given.last() is some(:investigate(_) | :keep_looking(_, _))
}

test "in case 2, the hint says why she should ask what she knows" {
  var her = Detective.new(2)
  her.follow_hints_to(30)
  expect her.thought()
    == "You could name the thief now, but a secret is still missing. {ask_flo_anyway}"

  _ = her.follow_hints()
  expect her.screen.contains("Party in 29 minutes") and her.accuse(:auntie) == []
}

test "in tricky case 10, it says so with four suspects left" {
  var her = Detective.new(10, :tricky)
  her.follow_hints_to(11)
  expect her.suspects().size == 4 and her.game().has_every_secret()
  expect her.thought() == ask_flo_anyway
}
