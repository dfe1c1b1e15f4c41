// The page on which she walks around: the map, the questions that she can ask, and the story.
import extra/term_ui as ui
import extra/tui { Frame, Style }
import ./afternoon { clock, time_count }
import ./app { App }
import ./game { Game }
import ./house { Room, side }
import ./keys
import ./look

// A room's size on the map, with its north and west walls.
const room_width = 15
const room_height = 4

pub fn show(edit state: App) {
  ui.row(height: :fixed(side * room_height + 1), gap: 1, () => {
    ui.canvas(width: :fixed(side * room_width + 1), (edit frame) => {
      draw_walls(edit frame)
      for room in Room.all { draw_room(edit frame, state.game, room) }
    })

    ui.column(width: :fill, () => {
      questions(state.game)
      progress(state.game)
    })
  })

  ui.panel(
    state.game.room.title,
    height: :fill,
    padding: (1, 0),
    () => look.passage(state.scene.passage),
  )
  look.key_bar([
    ("←↑↓→", "walk"),
    ("1-6", "ask"),
    ("s", "search"),
    ("n", "notebook"),
    ("a", "accuse"),
    ("h", "hint"),
    ("?", "help"),
    ("q", "quit"),
  ])

  if keys.arrow() is some(direction) { state.walk(direction) }
  if keys.digit(time_count) is some(time) { state.ask(time) }
  if keys.letter('s') { state.search() }
  if keys.letter('n') { state.page = :notebook }
  if keys.letter('a') { state.page = :lineup(none) }
  if keys.letter('h') { state.think() }
  if ui.is_pressed(:char('?')) { state.page = :welcome }
}

fn draw_walls(edit frame: Frame) {
  for row in 0..=side * room_height {
    (left, fill, joint, right) = if row == 0 {
      ("┌", "─", "┬", "┐")
    } else if row == side * room_height {
      ("└", "─", "┴", "┘")
    } else if row % room_height == 0 {
      ("├", "─", "┼", "┤")
    } else {
      ("│", " ", "│", "│")
    }

    middle = List.filled(side, fill.repeat(room_width - 1)).join(joint)
    frame.put(0, row, "{left}{middle}{right}", look.plain)
  }
}

fn draw_room(edit frame: Frame, current: Game, room: Room) {
  house = current.case.house
  (column, row) = house.position(room)
  (left, top) = (column * room_width, row * room_height)
  if house.through_door(room, :north) is not none { frame.put(left + 5, top, "┤    ├", look.plain) }
  if house.through_door(room, :west) is not none {
    for down, piece in ["┴", " ", "┬"] { frame.put(left, top + 1 + down, piece, look.plain) }
  }

  is_here = room == current.room
  frame.put(left + 2, top + 1, room.title, if is_here { look.strong } else { look.faint })
  if is_here {
    frame.put(left + 2, top + 3, "[YOU]", Style { ..look.golden, reverse: true })
  }

  if current.case.relative_in(room) is some(person) {
    frame.put(left + 2, top + 2, person.title, look.of_person(person))
  }

  if current.has_searched(room) { frame.put(left + room_width - 2, top + 1, "✓", look.faint) }
  if room == current.case.hiding_place() and current.has_found_cake() {
    frame.put(left + 9, top + 3, "CAKE!", look.golden)
  } else if current.knows_of_crumbs(room) {
    frame.put(left + 9, top + 3, ".·:·.", look.golden)
  }
}

fn questions(current: Game) {
  person = current.case.relative_in(current.room) else return ui.panel(
    "Ask",
    height: :fill,
    padding: (1, 0),
    () => ui.label("Nobody is here.", style: look.faint),
  )

  ui.panel(
    "Ask {person.title} about",
    height: :fill,
    padding: (1, 0),
    border_style: look.of_person(person),
    () => {
      for time in 0..time_count {
        tick = if current.has_asked(person, time) { "✓" } else { " " }
        look.line([
          look.run("{time + 1}", look.golden),
          look.run("  {clock(time)} {tick} "),
          look.whereabouts(current.notes, person, time),
        ])
      }
    },
  )
}

fn progress(current: Game) {
  (unlocked, secrets) = current.secret_tally()
  ui.panel("So far", padding: (1, 0), () => {
    ui.label("Cake     {if current.has_found_cake() { "found!" } else { "still missing" }}")
    ui.label("Secrets  {unlocked} of {secrets}")
    ui.label("Notes    {current.notes.entries.size}")
  })
}
