import random
import ./afternoon { Person }
import ./facts { can_both_be_true }
import ./house { Direction, Room }
import ./mystery { Level, Motive, Mystery }
import ./samples
import ./screens { after, left, panels, right, up }
import ./solver
import ./story
import ./words

fn render(edit session: ui.Session, edit state: App) -> Text {
  session.render((edit provider) => with ui.View = edit provider { show(edit state) }).text()
}

fn has_quit_after(typed: Str) -> Bool {
  var state = App.new(1), session = ui.Session.new((80, 24))
  session.send_keys(typed)
  _ = render(edit session, edit state)
  session.has_quit()
}

test "she can read the rules again without losing her place" {
  expect after("s?").contains("What every detective knows") and after("s?\r") == after("s")
}

test "Caps Lock makes no difference" { expect after("SN") == after("sn") }

test "a stray q doesn't throw her notes away" {
  expect has_quit_after("q") and has_quit_after("\rsqy") and has_quit_after("\rsa1\rq")
  expect not has_quit_after("\rsq") and not has_quit_after("\rsqny")
}

test "q quits at once from a hint, if she has no notes" {
  var state = App.new(12), session = ui.Session.new((80, 24))
  expect type_in(edit session, edit state, "\rh").contains("You chew your pencil")
  _ = type_in(edit session, edit state, "q")
  expect session.has_quit()
}

test "q asks first from a hint, and the hint stays if she keeps going" {
  var state = App.new(12), session = ui.Session.new((80, 24))
  hint = type_in(edit session, edit state, "\rsh")
  expect hint.contains("Cakes leave crumbs.")
  expect type_in(edit session, edit state, "q").contains("Give up the case?")
  expect type_in(edit session, edit state, "n") == hint and state.page == :house
  expect not session.has_quit()
  _ = type_in(edit session, edit state, "qy")
  expect session.has_quit()
}

test "q asks first from a confession, which stays until she closes it" {
  var state = App.new(0), session = ui.Session.new((80, 24))

  // She searches the Hall, asks Mum about 3:00, and picks those two notes.
  confession = type_in(edit session, edit state, "\r{right}s{left}{up}{up}3n12\r")
  expect confession.contains("Mum turns pink. \"All right, I wasn't in the Hall at 3:00.")
  expect type_in(edit session, edit state, "q").contains("Give up the case?")
  expect type_in(edit session, edit state, "\r") == confession and not session.has_quit()
  expect not type_in(edit session, edit state, "\r").contains("turns pink")
}

test "the game waits while the window is too small" {
  var state = App.new(1), session = ui.Session.new(each((79, 24), (80, 23)))
  session.send_keys("\rs")
  expect render(edit session, edit state).contains("at least 80 by 24")
  session.resize((200, 60))
  expect render(edit session, edit state).contains("Party in 60 minutes")
}

// She types `before` in a window of the right size, and then it shrinks.
fn shrunk_after(before: Str, size: (Int, Int)) -> (ui.Session, App) {
  var state = App.new(1), session = ui.Session.new((80, 24))
  session.send_keys(before)
  _ = render(edit session, edit state)
  session.resize(size)
  (session, state)
}

fn type_in(edit session: ui.Session, edit state: App, typed: Str) -> Text {
  session.send_keys(typed)
  render(edit session, edit state)
}

test "a small window asks before it throws her notes away" {
  size = each((79, 24), (80, 23), (30, 3))
  var (session, state) = shrunk_after(each("\rs", "\rsn", "\rsa", "\rs?", "\rsh"), size)
  expect type_in(edit session, edit state, "q").contains("Give up") and not session.has_quit()
  expect type_in(edit session, edit state, "qny").contains("80 by 24") and not session.has_quit()
  expect state.game.has_searched(:kitchen)
  _ = type_in(edit session, edit state, "qy")
  expect session.has_quit()
}

test "a small window quits at once if there's nothing to lose" {
  var (session, state) = shrunk_after(each("", "\r", "\rsa1\r"), (79, 24))
  _ = type_in(edit session, edit state, "q")
  expect session.has_quit()
}

test "the question about quitting stays while the window changes size" {
  var (session, state) = shrunk_after("\rsq", (79, 24))
  expect render(edit session, edit state).contains("Give up")
  session.resize((80, 24))
  expect render(edit session, edit state).contains("Give up") and not session.has_quit()
}

test "whatever she presses, nothing on the screen is cut off" (number: u32, choices: List<u8>) {
  set_time_limit(480s)
  var state = App.new(number, each(Level.all)), session = ui.Session.new((80, 24))
  expect not render(edit session, edit state).contains("…")
  for choice in choices {
    events = session.active_events()
    session.send_event(events[choice % events.size])
    expect not render(edit session, edit state).contains("…")
    if session.has_quit() { break }
  }
}

// Tries q on a copy of the game, with each way to answer it.
fn check_quitting(open: ui.Session, before: App, screen: Str) {
  has_something_to_lose = not before.game.notes.entries.is_empty() and before.page is not :ending(_)
  for answer in ["y", "n", "\r", " ", "\x1b"] {
    var session = copy open, state = copy before
    question = type_in(edit session, edit state, "q")
    expect session.has_quit() == not has_something_to_lose
    if session.has_quit() { return }

    expect question.contains("Give up the case")
    next = type_in(edit session, edit state, answer)
    expect session.has_quit() == (answer == "y")
    if session.has_quit() { continue }

    expect next == screen and state.page == before.page and state.notice == before.notice
    expect state.game.notes == before.game.notes and state.place == before.place
  }
}

test "q works from a hint in the notebook, and the notes that she has picked stay picked" {
  var state = App.for_case(7, samples.case()), session = ui.Session.new((80, 24))
  hint = type_in(edit session, edit state, "\rs{right}3{right}3n12h")
  expect hint.contains("You chew your pencil") and state.place.picked.size == 2
  check_quitting(session, state, hint)
}

// Each key is followed by up to ten more frames, so a long list is slow.
type ShortGame = List<u8> where it.size <= 40

test "whatever is on the screen, q quits or asks, and keeping going loses nothing" (
  choices: ShortGame,
  is_about_to_challenge: Bool,
) {
  set_time_limit(120s)
  var state = App.for_case(7, samples.case()), session = ui.Session.new((80, 24))
  if is_about_to_challenge { session.send_keys("\rs{right}3{right}3n12") }
  first = render(edit session, edit state)
  check_quitting(session, state, first)
  for choice in choices {
    events = session.active_events()
    session.send_event(events[choice % events.size])
    screen = render(edit session, edit state)
    if session.has_quit() { break }
    if not state.is_confirming_quit { check_quitting(session, state, screen) }
  }
}

fn whole_screen(edit state: App) -> Text {
  var session = ui.Session.new((80, 24))
  screen = render(edit session, edit state)
  expect not screen.contains("…")
  screen
}

fn gather_everything(edit state: App) {
  state.page = :house
  var rng = random.new(1)
  while not Room.all.all(room => state.game.has_searched(room)) {
    state.walk(Direction.all[rng.below(4)])
    if state.game.has_searched(state.game.room) { continue }
    for time in 0..6 {
      if state.game.case.allows_for(time) { state.ask(time) }
    }

    _ = whole_screen(edit state)
    state.search()
    _ = whole_screen(edit state)
  }

  while solver.exposed_fibs(state.game.case, state.game.notes).first() is some(fib) {
    against =
      state.game.notes.entries.filter(entry => not can_both_be_true(entry.fact, fib.entry().fact))
    state.place.pick(fib.entry())
    state.place.pick(against[0])
    state.challenge()
    expect whole_screen(edit state).contains("{fib.person.title} turns pink")
    state.notice = none
  }
}

fn read_and_pick_every_note(edit state: App) {
  var session = ui.Session.new((80, 24))
  state.page = :notebook
  for entry in copy state.game.notes.entries {
    state.place.turn_to(entry)
    expect state.entries_in_view().size <= 7
    key = 1 + (state.entries_in_view().find(entry) else panic("it isn't in its square"))
    expect whole_screen(edit state)
      .contains("{key}   {words.credit(entry.source)}: {words.jotted(entry.fact)}")

    _ = type_in(edit session, edit state, "{key}")
    expect state.place.picked == [entry]
    state.place.pick(entry)
  }
}

test "the last note in the fullest square can be read and picked" {
  var state = App.new(11)
  gather_everything(edit state)
  notes = copy state.game.notes
  expect notes.entries.any(entry => notes.in_square(entry.square().0, entry.square().1).size == 7)
  read_and_pick_every_note(edit state)
}

test "every note in a full notebook can be read and picked, and each ending fits" (number: u32) {
  set_time_limit(120s)
  var state = App.new(number, each(Level.all))
  gather_everything(edit state)
  read_and_pick_every_note(edit state)

  for person in Person.all {
    expect whole_ending(edit state, person).contains("Case closed!")
      == (person == state.game.case.actual.thief)
  }
}

fn whole_ending(edit state: App, accused: Person) -> Text {
  state.page = :ending(accused)
  screen = whole_screen(edit state)
  expect panels(screen)[0].passage() == story.ending(state.game, accused).1
  expect screen.contains("Every secret") and screen.contains("play the next case")
  screen
}

test "a tricky case's endings fit, whatever the motive" {
  set_time_limit(120s)
  case = copy App.new(u32(each(0..20)), :tricky).game.case
  for motive in Motive.all {
    var state = App.for_case(7, Mystery { ..case, motive })
    for person in Person.all { _ = whole_ending(edit state, person) }
    gather_everything(edit state)
    _ = whole_ending(edit state, case.actual.thief)
  }
}

test "the longest heading fits" {
  var state = App.new(4294967295, :tricky), rng = random.new(1)
  while state.game.minutes_left > 0 {
    state.walk(Direction.all[rng.below(4)])
    state.search()
    for time in 0..6 { state.ask(time) }
  }

  expect whole_screen(edit state).lines()[0]
    == " WHO TOOK THE CAKE?  Tricky case 4294967295  Ding dong! Time to name the thief."
}
