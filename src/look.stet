// The colors and small parts that the pages share. Color is never the only sign of anything.
import extra/term_ui as ui
import extra/tui { Color, Run, Style }
import ./afternoon { Person, Time, clock, time_count }
import ./notebook { Notebook }

pub const plain = Style {}
pub const strong = Style { bold: true }
pub const faint = Style { dim: true }
pub const golden = Style { color: :yellow, bold: true }
pub const urgent = Style { color: :red, bold: true }

table color_of(person: Person) -> Color {
  :mum    => :magenta
  :dad    => :numbered(33)
  :gran   => :green
  :uncle  => :numbered(172)
  :auntie => :cyan
  :ben    => :red
}

pub fn of_person(person: Person) -> Style { Style { color: color_of(person), bold: true } }

pub fn run(text: Str, style: Style = plain) -> Run { Run { text, style } }

pub fn line(take runs: List<Run>) { ui.styled_text(runs, wraps: false) }

pub fn passage(paragraphs: [Text]) {
  ui.column(gap: 1, () => {
    for paragraph in paragraphs { ui.text(paragraph) }
  })
}

// Shows each key beside what it does.
pub fn key_bar(keys: [(Str, Str)]) {
  line(keys.flat_map(((key, action)) => [run(" {key} ", golden), run("{action} ")]))
}

// Where the notebook has someone at that time. It's marked if there's only their own word for it.
pub fn whereabouts(notes: Notebook, person: Person, time: Time) -> Run {
  match notes.whereabouts(person, time) {
    some(:surely(room)) => run(room.title)
    some(:maybe(room)) => run("{room.title}?", Style { color: :yellow })
    none => run("·", faint)
  }
}

// The room for text in one square of a grid.
pub const cell_width = 10

// Draws one row of a grid that has a column for each time.
pub fn grid_row(heading: Run, cell: fn(Time) -> List<Run>) {
  ui.row(gap: 1, padding: (1, 0), () => {
    ui.styled_text([heading], wraps: false, width: :fixed(12))
    for time in 0..time_count {
      ui.styled_text(cell(time), wraps: false, width: :fixed(cell_width))
    }
  })
}

pub fn time_headings() {
  grid_row(run(""), time => [run(clock(time), Style { bold: true, underline: true })])
}
