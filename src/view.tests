import random
import ./afternoon { Person }
import ./game { is_in_budget }
import ./house { Direction, Room }
import ./moves
import ./mystery { Level, Motive, Mystery }
import ./samples
import ./screens { Window, after, left, panels, right, up }
import ./solver
import ./story
import ./words

fn has_quit_after(typed: Str) -> Bool {
  var window = Window.new(App.new(1))
  _ = window.press(typed)
  window.session.has_quit()
}

test "the README's first confession goes as it says" {
  var window = Window.new(App.new(0))
  expect window.press("\r{right}s").contains("Looked in at 3:00. Nobody in the hall.")
  expect window.press("{left}{up}{up}3").contains("At 3:00 I was in the Hall")
  expect window.press("n12\r")
    .contains(`Mum turns pink. "All right, I wasn't in the Hall at 3:00."`)
}

test "she can read the rules again without losing her place" {
  expect after("s?").contains("What every detective knows") and after("s?\r") == after("s")
}

test "Caps Lock makes no difference" { expect after("SN") == after("sn") }

test "a stray q doesn't throw her notes away" {
  expect has_quit_after("q") and has_quit_after("\rsqy") and has_quit_after("\rsa1\rq")
  expect not has_quit_after("\rsq") and not has_quit_after("\rsqny")
}

test "q quits at once from a hint, if she has no notes" {
  var window = Window.new(App.new(12))
  expect window.press("\rh").contains("You chew your pencil")
  _ = window.press("q")
  expect window.session.has_quit()
}

test "q asks first from a hint, and the hint stays if she keeps going" {
  var window = Window.new(App.new(12))
  hint = window.press("\rsh")
  expect hint.contains("Cakes leave crumbs.")
  expect window.press("q").contains("Give up the case?")
  expect window.press("n") == hint and window.state.page == :house
  expect not window.session.has_quit()
  _ = window.press("qy")
  expect window.session.has_quit()
}

test "q asks first from a confession, which stays until she closes it" {
  var window = Window.new(App.new(0))

  // She searches the Hall, asks Mum about 3:00, and picks those two notes.
  confession = window.press("\r{right}s{left}{up}{up}3n12\r")
  expect confession.contains("Mum turns pink. \"All right, I wasn't in the Hall at 3:00.")
  expect window.press("q").contains("Give up the case?")
  expect window.press("\r") == confession and not window.session.has_quit()
  expect not window.press("\r").contains("turns pink")
}

test "the game waits while the window is too small" {
  var window = Window.new(App.new(1), each((79, 24), (80, 23)))
  expect window.press("\rs").contains("at least 80 by 24")
  window.session.resize((200, 60))
  expect window.text().contains("Party in 60 minutes")
}

test "a larger window has the same page in its middle" {
  var usual = Window.new(App.new(0)), larger = Window.new(App.new(0), (100, 30))
  page = usual.press("\r").lines().map(line => if line == "" { "" } else { " ".repeat(10) + line })
  expect page.size == 24
  expect larger.press("\r").trim_end() == "\n\n\n{page.join("\n")}"
}

// She types `before` in a window of the right size, and then it shrinks.
fn shrunk_after(before: Str, size: (Int, Int)) -> Window {
  var window = Window.new(App.new(1))
  _ = window.press(before)
  window.session.resize(size)
  window
}

test "a small window asks before it throws her notes away" {
  size = each((79, 24), (80, 23), (30, 3))
  var window = shrunk_after(each("\rs", "\rsn", "\rsa", "\rs?", "\rsh"), size)
  expect window.press("q").contains("Give up") and not window.session.has_quit()
  expect window.press("qny").contains("80 by 24") and not window.session.has_quit()
  expect window.game().has_searched(:kitchen)
  _ = window.press("qy")
  expect window.session.has_quit()
}

test "a small window quits at once if there's nothing to lose" {
  var window = shrunk_after(each("", "\r", "\rsa1\r"), (79, 24))
  _ = window.press("q")
  expect window.session.has_quit()
}

test "the question about quitting stays while the window changes size" {
  var window = shrunk_after("\rsq", (79, 24))
  expect window.text().contains("Give up")
  window.session.resize((80, 24))
  expect window.text().contains("Give up") and not window.session.has_quit()
}

// Returns the text on the screen, none of which may be cut off.
fn Window.uncut_text(edit self) -> Text {
  screen = @text()
  expect not screen.contains("…")
  screen
}

test "whatever she presses, nothing on the screen is cut off" (number: u32, choices: List<u8>) {
  set_time_limit(480s)
  var window = Window.new(App.new(number, each(Level.all)))
  _ = window.uncut_text()
  for choice in choices {
    events = window.session.active_events()
    window.session.send_event(events[choice % events.size])
    _ = window.uncut_text()
    if window.session.has_quit() { break }
  }
}

// Tries q on a copy of the game, with each way to answer it.
fn check_quitting(open: Window, screen: Str) {
  before = open.state
  has_something_to_lose = not before.game.notes.entries.is_empty() and before.page is not :ending(_)
  for answer in ["y", "n", "\r", " ", "\x1b"] {
    var window = copy open
    question = window.press("q")
    expect window.session.has_quit() == not has_something_to_lose
    if window.session.has_quit() { return }

    expect question.contains("Give up the case")
    next = window.press(answer)
    expect window.session.has_quit() == (answer == "y")
    if window.session.has_quit() { continue }

    expect next == screen
      and window.state.page == before.page
      and window.state.notice == before.notice
    expect window.game().notes == before.game.notes and window.state.place == before.place
  }
}

test "q works from a hint in the notebook, and the notes that she has picked stay picked" {
  var window = Window.new(App.for_case(7, samples.case()))
  hint = window.press("\rs{right}3{right}3n12h")
  expect hint.contains("You chew your pencil") and window.state.place.picked.size == 2
  check_quitting(window, hint)
}

// Each key is followed by up to ten more frames, so a long list is slow.
type ShortGame = List<u8> where it.size <= 40

test "whatever is on the screen, q quits or asks, and keeping going loses nothing" (
  choices: ShortGame,
  is_about_to_challenge: Bool,
) {
  set_time_limit(120s)
  var window = Window.new(App.for_case(7, samples.case()))
  first = window.press(if is_about_to_challenge { "\rs{right}3{right}3n12" } else { "" })
  check_quitting(window, first)
  for choice in choices {
    events = window.session.active_events()
    window.session.send_event(events[choice % events.size])
    screen = window.text()
    if window.session.has_quit() { break }
    if not window.state.is_confirming_quit { check_quitting(window, screen) }
  }
}

fn gather_everything(edit window: Window) {
  window.state.page = :house
  for room in Room.all {
    moves.stroll_to(edit window.state, room)
    for time in 0..6 {
      if is_in_budget(window.game().case, time) { window.state.ask(time) }
    }

    _ = window.uncut_text()
    window.state.search()
    _ = window.uncut_text()
  }

  while solver.exposed_fibs(window.game().case, window.game().notes).first() is some(fib) {
    moves.catch_fib(edit window.state, fib)
    expect window.uncut_text().contains("{fib.person.title} turns pink")
    window.state.notice = none
  }
}

fn read_and_pick_every_note(edit window: Window) {
  window.state.page = :notebook
  for entry in copy window.game().notes.entries {
    window.state.place.turn_to(entry)
    expect window.state.entries_in_view().size <= 7
    key = 1 + (window.state.entries_in_view().find(entry) else panic("it isn't in its square"))
    expect window.uncut_text()
      .contains("{key}   {words.credit(entry.source)}: {words.jotted(entry.fact)}")

    _ = window.press("{key}")
    expect window.state.place.picked == [entry]
    window.state.place.pick(entry)
  }
}

test "the last note in the fullest square can be read and picked" {
  var window = Window.new(App.new(11))
  gather_everything(edit window)
  notes = copy window.game().notes
  expect notes.entries.any(entry => notes.in_square(entry.square().0, entry.square().1).size == 7)
  read_and_pick_every_note(edit window)
}

test "every note in a full notebook can be read and picked, and each ending fits" (number: u32) {
  set_time_limit(120s)
  var window = Window.new(App.new(number, each(Level.all)))
  gather_everything(edit window)
  read_and_pick_every_note(edit window)

  for person in Person.all {
    expect whole_ending(edit window, person).contains("Case closed!")
      == (person == window.game().case.actual.thief)
  }
}

fn whole_ending(edit window: Window, accused: Person) -> Text {
  window.state.page = :ending(accused)
  screen = window.uncut_text()
  expect panels(screen)[0].passage() == story.ending(window.game(), accused).1
  expect screen.contains("Every secret") and screen.contains("play the next case")
  screen
}

test "a tricky case's endings fit, whatever the motive" {
  set_time_limit(120s)
  case = copy App.new(u32(each(0..20)), :tricky).game.case
  for motive in Motive.all {
    var window = Window.new(App.for_case(7, Mystery { ..case, motive }))
    for person in Person.all { _ = whole_ending(edit window, person) }
    gather_everything(edit window)
    _ = whole_ending(edit window, case.actual.thief)
  }
}

test "the longest heading fits" {
  var window = Window.new(App.new(4294967295, :tricky)), rng = random.new(1)
  while window.game().minutes_left > 0 {
    window.state.walk(Direction.all[rng.below(4)])
    window.state.search()
    for time in 0..6 { window.state.ask(time) }
  }

  expect window.uncut_text().lines()[0]
    == " WHO TOOK THE CAKE?  Tricky case 4294967295  Ding dong! Time to name the thief."
}
