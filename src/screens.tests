// Runs the view with no terminal, for the tests of each page.
import extra/term_ui as ui
import ./app { App }
import ./samples
import ./view

pub const up = "\x1b[A"
pub const down = "\x1b[B"
pub const right = "\x1b[C"
pub const left = "\x1b[D"

// Returns the text on the screen after these keys are typed in the sample case, from its kitchen.
pub fn after(keys: Str) -> Text { after_in(App.for_case(7, samples.case()), keys) }

pub fn after_in(take start: App, keys: Str) -> Text {
  var state = start, session = ui.Session.new((80, 24))
  session.send_keys("\r{keys}", uses_alt: false)
  frame = session.render((edit provider) => with ui.View = edit provider { view.show(edit state) })
  frame.text()
}
