// Runs the view with no terminal, for the tests of each page.
import extra/term_ui as ui
import extra/tui { Frame }
import ./app { App }
import ./game { Game }
import ./samples
import ./view

pub const up = "\x1b[A"
pub const down = "\x1b[B"
pub const right = "\x1b[C"
pub const left = "\x1b[D"

// In the sample case, she finds the cake and asks around.
pub const gathered: Text = "s{down}3{down}s{right}3{up}{right}3{up}3{left}243"

// A game in a terminal's window.
pub type Window { pub state: App, pub session: ui.Session }

pub fn Window.new(take state: App, size: (Int, Int) = (80, 24)) -> Window {
  Window { state, session: ui.Session.new(size) }
}

pub fn Window.game(self) -> read Game { @state.game }

// Types these keys on the page that's open, and returns what she then sees, with its colors.
pub fn Window.frame_after(edit self, keys: Str) -> Frame {
  @session.send_keys(keys, uses_alt: false)
  @session.render((edit provider) => with ui.View = edit provider { view.show(edit @state) })
}

pub fn Window.press(edit self, keys: Str) -> Text { @frame_after(keys).text() }

pub fn Window.text(edit self) -> Text { @press("") }

// Returns the text on the screen after these keys are typed in the sample case, from its kitchen.
pub fn after(keys: Str) -> Text { after_in(App.for_case(7, samples.case()), keys) }

pub fn after_in(take start: App, keys: Str) -> Text {
  var window = Window.new(start)
  window.press("\r{keys}")
}

pub data Panel { title: Text, lines: List<Text> }

// Finds the boxes with round corners, from the top of the screen down.
pub fn panels(screen: Str) -> List<Panel> {
  rows = screen.lines().map(line => line.char_list())
  var found = List<Panel>()
  for top, row in rows {
    (some(first), some(last)) = (row.find('╭'), row.find('╮')) else continue
    height = rows[top..].find_where(below => below.get(first) == '╰') else panic("it's cut off")
    found.push(Panel {
      title: columns(row, first + 1, last).replace("─", "").trim(),
      lines: rows[top + 1..top + height].map(inside => columns(inside, first + 1, last)),
    })
  }

  found
}

// Returns the text between two columns of a row, without the spaces around it.
pub fn columns(row: [Char], from: Size, to: Size) -> Text {
  var text = ""
  for at in from..min(to, row.size) { text.push_char(row[at]) }
  text.trim()
}

// Joins the lines that were wrapped.
pub fn Panel.passage(self) -> List<Text> {
  @lines
    .split_where(line => line.is_empty())
    .map(lines => lines.join(" "))
    .filter(text => text != "")
}
