import ./screens { after }

fn render(edit session: ui.Session, edit state: App) -> Text {
  session.render((edit provider) => with ui.View = edit provider { show(edit state) }).text()
}

fn has_quit_after(typed: Str) -> Bool {
  var state = App.new(1), session = ui.Session.new((80, 24))
  session.send_keys(typed)
  _ = render(edit session, edit state)
  session.has_quit()
}

test "she can read the rules again without losing her place" {
  expect after("s?").contains("What every detective knows") and after("s?\r") == after("s")
}

test "Caps Lock makes no difference" { expect after("SN") == after("sn") }

test "a stray q doesn't throw her notes away" {
  expect has_quit_after("q") and has_quit_after("\rsqy") and has_quit_after("\rsa1\rq")
  expect not has_quit_after("\rsq") and not has_quit_after("\rsqny")
}

test "the game waits while the window is too small" {
  var state = App.new(1), session = ui.Session.new(each((79, 24), (80, 23)))
  session.send_keys("\rs")
  expect render(edit session, edit state).contains("at least 80 by 24")
  session.resize((200, 60))
  expect render(edit session, edit state).contains("Party in 60 minutes")
}

test "whatever she presses, nothing on the screen is cut off" (number: u32, choices: List<u8>) {
  set_time_limit(120s)
  var state = App.new(number), session = ui.Session.new((80, 24))
  expect not render(edit session, edit state).contains("…")
  for choice in choices {
    events = session.active_events()
    session.send_event(events[choice % events.size])
    expect not render(edit session, edit state).contains("…")
    if session.has_quit() { break }
  }
}
