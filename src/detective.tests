// Plays generated cases by the keys, knowing only what's on the screen. She keeps her own list of
// what she has read, and reasons from that by the plain rules in playthrough.tests.
import extra/term_ui as ui
import ./afternoon { Person, Time }
import ./app { App }
import ./house { Direction, Room }
import ./notebook { Entry }
import ./playthrough { back, clash, had_a_chance }
import ./reader
import ./screens { Panel, down, left, panels, right, up }
import ./view

type Detective {
  state: App,
  session: ui.Session,
  screen: Text = "",
  visited: List<Room> = [],
  heard: List<Entry> = [],
  taken_back: List<Entry> = [],
}

fn Detective.new(number: u32) -> Detective {
  var her = Detective { state: App.new(number), session: ui.Session.new((80, 24)) }
  her.press("\r")
  her
}

fn Detective.press(edit self, keys: Str) {
  @session.send_keys(keys, uses_alt: false)
  @screen = @session
    .render((edit provider) => with ui.View = edit provider { view.show(edit @state) })
    .text()
}

// The lowest panel holds the story, on every page that has one.
fn Detective.story(self) -> Panel { panels(@screen).last() else panic("there's no panel") }

fn Detective.room(self) -> Room { reader.wording(@story().title).rooms[0] }

table arrow(direction: Direction) -> Str {
  :north => up
  :south => down
  :west  => left
  :east  => right
}

fn Detective.investigate_room(edit self) {
  room = @room()
  @visited.push(room)
  @press("s")
  @heard.push(Entry { source: :clue(room), fact: reader.search(room, @story().passage()).0 })

  person = reader.wording(panels(@screen)[0].title).people.first() else return
  for time in 0..6 {
    @press("{time + 1}")
    (speaker, asked, told) = reader.interview(@story().passage())
    expect (speaker, asked) == (person, time)
    for fact in told { @heard.push(Entry { source: :said(speaker), fact }) }
  }
}

// Ends where she began. If she's eager, she challenges as soon as she can.
fn Detective.tour(edit self, is_eager: Bool) {
  @investigate_room()
  if is_eager { @challenge_all() }
  for direction in Direction.all {
    @press(arrow(direction))
    if @screen.contains("Bonk") { continue }
    if not @visited.has(@room()) { @tour(is_eager) }
    @press(arrow(back(direction)))
  }
}

// Returns the heading of the notebook's open square, such as "Hall at 3:00".
fn Detective.heading(self) -> Text { @screen.lines()[12].replace("─", "").trim() }

// Returns each note in the open square, with the remark in brackets after it.
fn Detective.listed(self) -> List<(Entry, Text)> {
  @screen.lines()[13..20].filter(line => line != "" and not line.contains("No notes")).map(line => {
    (note, remark) = line[5..].cut_text(" (")
    (reader.entry_under(@heading(), note), remark?.trim_suffix(")") else "")
  })
}

// Rows are counted from the cake's, which is 0.
fn Detective.turn_to(edit self, row: Int, time: Time) {
  open = reader.wording(@heading())
  from = if open.rooms.first() is some(room) { Int(room) + 1 } else { 0 }
  @press(
    down.repeat((row - from).floor_mod(10)) + right.repeat((time - open.times[0]).floor_mod(6))
  )
}

fn Detective.pick(edit self, entry: Entry) {
  match entry.fact {
    :was_in(_, room, time) | :only(_, room, time) => @turn_to(Int(room) + 1, time)
    :cake_there(time) | :cake_gone(time) => @turn_to(0, time)
  }

  index = @listed().find_where(((note, _)) => note == entry) else panic("it isn't in her notebook")
  @press("{index + 1}")
}

fn Detective.next_clash(self) -> (Entry, Entry)? {
  standing = @heard.filter(entry => not @taken_back.has(entry))
  for a in standing.filter(entry => not is_sure(entry)) {
    if standing.first_where(other => clash(a.fact, other.fact)) is some(b) { return (a, b) }
  }

  none
}

fn Detective.challenge_all(edit self) {
  while @next_clash() is some((a, b)) {
    @press("n")
    @pick(a)
    @pick(b)
    expect @screen.lines()[21..23].map(line => reader.note(line[3..])) == [a.fact, b.fact]

    @press("\r")
    [denial, truth, "Enter carry on"] = @story().passage() else panic("nobody owned up: {@screen}")
    reader.Confession { person, time, denied, alone_in } = reader.confession([denial, truth])
    fib = Entry { source: :said(person), fact: :only([person], denied, time) }
    expect fib == a or fib == b
    @taken_back.push(fib)
    if alone_in is some(room) {
      @heard.push(Entry { source: :confessed(person), fact: :only([person], room, time) })
    }

    @press("\rn")
  }
}

// As the first page puts it, "Anyone who says they were ALONE might be fibbing."
fn is_sure(entry: Entry) -> Bool {
  not (entry.source is :said(_) and entry.fact is :only([_], _, _))
}

fn Detective.suspects(self) -> List<Person> {
  known = @heard.filter(entry => is_sure(entry)).map(entry => entry.fact)
  Person.all.filter(person => had_a_chance(known, person))
}

test "a child who only reads the screen wins every star in time" (number: u32, is_eager: Bool) {
  set_time_limit(120s)
  var her = Detective.new(number)
  her.tour(is_eager)
  her.challenge_all()
  expect her.visited.size == 9 and her.screen.contains("Party in 6 minutes")
  expect her.heard == her.state.game.notes.entries

  actual = copy her.state.game.case.actual
  for entry in her.heard {
    expect entry.fact.is_true_of(actual) != her.taken_back.has(entry)
  }

  expect her.suspects() == [actual.thief]

  her.press("a{Int(actual.thief) + 1}")
  expect her.screen.contains("Was it {actual.thief.title}?")
  her.press("\r")
  expect her.story().title == "Case closed!" and her.screen.count("★") == 4
  (thief, taken_at, _) = reader.last_speech(her.story().passage()[1])
  expect (thief, taken_at) == (actual.thief, actual.taken_at)
}
