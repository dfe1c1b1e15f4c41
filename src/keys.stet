// The kinds of key that the pages listen for.
import extra/term_ui as ui
import extra/tui { Key }
import ./house { Direction }

table arrow_for(direction: Direction) -> Key {
  :north => :up
  :south => :down
  :west  => :left
  :east  => :right
}

pub fn arrow() -> Direction? {
  for direction in Direction.all {
    if ui.is_pressed(arrow_for(direction)) { return direction }
  }

  none
}

// Listens for the digits from 1 to `count`, and returns a position that starts at 0.
pub fn digit(count: Size) -> Size? {
  require count <= 9
  claim if result is some(index) { index < count }

  for index in 0..count {
    if ui.is_pressed(:char(Char(u8('1' + index)))) { return index }
  }

  none
}

// A letter works with Caps Lock on, too.
pub fn letter(lower: Char) -> Bool {
  ui.is_pressed(:char(lower)) or ui.is_pressed(:char(lower.upper_ascii()))
}

pub fn carry_on() -> Bool {
  ui.is_pressed(:enter) or ui.is_pressed(:escape) or ui.is_pressed(:char(' '))
}
