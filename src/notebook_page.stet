// The notebook's page: a grid of rooms and times, the entries in one square, and the two that she
// has picked for a challenge.
import extra/term_ui as ui
import extra/tui { Run, Style }
import ./afternoon { Time, clock, family_size, time_count }
import ./app { App }
import ./bookmark
import ./keys
import ./look
import ./notebook { Entry, Mark, Notebook, Row }
import ./words

// A square holds at most one entry from each relative, and one clue.
const most_in_square = family_size + 1

pub fn show(edit state: App) {
  grid(state)
  square(state)
  picked(state.place.picked)
  look.key_bar([
    ("←↑↓→", "move"),
    ("1-{most_in_square}", "pick a note"),
    ("Enter", "challenge"),
    ("a", "accuse"),
    ("h", "hint"),
    ("n", "close"),
  ])

  if keys.arrow() is some(direction) { state.place.move(direction) }
  if keys.digit(most_in_square) is some(index) { state.pick(index) }
  if ui.is_pressed(:enter) { state.challenge() }
  if keys.letter('a') { state.page = :lineup(none) }
  if keys.letter('h') { state.think() }
  if keys.letter('n') or ui.is_pressed(:escape) { state.page = :house }
}

fn title(row: Row) -> Str {
  match row {
    :room(room) => room.title
    :cake => "The cake"
  }
}

fn row_heading(row: Row) -> Run {
  look.run(title(row), if row is :cake { look.golden } else { look.plain })
}

// The lineup shows this row too.
pub fn cake_row(notes: Notebook) {
  look.grid_row(row_heading(:cake), time => summary(notes, :cake, time))
}

fn grid(state: App) {
  notes = state.game.notes
  look.time_headings()
  for row in bookmark.rows {
    look.grid_row(row_heading(row), time => {
      marks = summary(notes, row, time)
      if (row, time) != (state.place.row, state.place.time) { return marks }
      text = marks.map(mark => mark.text).join("").pad_end(look.cell_width)
      [look.run(text, Style { reverse: true })]
    })
  }
}

fn drawn(mark: Mark) -> Run {
  match mark {
    :surely(person) => look.run(person.title[..1], look.of_person(person))
    :maybe(person) => look.run("{person.title[..1]}?", look.of_person(person))
    :nobody => look.run("empty")
    :cake_there => look.run("there", look.strong)
    :cake_gone => look.run("GONE", look.urgent)
  }
}

// The marks in a square have spaces between them, if there's room.
fn summary(notes: Notebook, row: Row, time: Time) -> List<Run> {
  if notes.in_square(row, time).is_empty() { return [look.run("·", look.faint)] }
  var marks = notes.marks(row, time).map(drawn)
  if marks.is_empty() { return [look.run("fib", look.faint)] }
  if tui.row_width(marks) + marks.size - 1 <= look.cell_width {
    for edit mark in marks[1..] { mark.text.insert(0, " ") }
  }

  marks
}

fn square(state: App) {
  notes = state.game.notes
  entries = state.entries_in_view()
  rule("{title(state.place.row)} at {clock(state.place.time)}")
  ui.column(height: :fill, padding: (1, 0), () => {
    if entries.is_empty() {
      ui.label("No notes yet. Ask around, and search the rooms.", style: look.faint)
    }

    for index, entry in entries {
      is_fib = notes.crossed_out.has(entry)
      remark = if is_fib { " (a fib!)" } else if entry.is_sure() { "" } else { " (or so they say)" }
      look.line([
        look.run(
          "{index + 1} {if state.place.picked.has(entry) { "*" } else { " " }} ",
          look.golden,
        ),
        look.run("{words.credit(entry.source)}: ", look.strong),
        look.run(words.jotted(entry.fact), Style { strike: is_fib }),
        look.run(remark, look.faint),
      ])
    }
  })
}

fn picked(entries: [Entry]) {
  rule(
    if entries.size == 2 {
      "If these can't both be true, press Enter"
    } else {
      "Pick two notes that can't both be true"
    }
  )
  for slot in 0..2 {
    text = if entries.get(slot) is some(entry) { words.written(entry.fact) } else { "..." }
    look.line([look.run(" * ", look.golden), look.run(text)])
  }
}

fn rule(heading: Str) {
  ui.canvas(height: :fixed(1), (edit frame) => {
    frame.put(0, 0, "─".repeat(frame.columns), look.faint)
    frame.put(2, 0, " {heading} ", look.strong)
  })
}
