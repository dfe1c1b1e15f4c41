// The page on which she names someone, with what her notes say about each relative.
import extra/term_ui as ui
import ./afternoon { Person, family_size }
import ./app { App }
import ./keys
import ./look
import ./notebook_page

pub fn show(edit state: App, chosen: Person?) {
  ui.column(height: :fill, gap: 1, padding: (0, 1), () => {
    ui.label(" Who took the cake? Here's where your notes put everyone.", style: look.strong)
    ui.column(() => {
      look.time_headings()
      notebook_page.cake_row(state.game.notes)
      for index, person in Person.all {
        look.grid_row(look.run("{index + 1} {person.title}", look.of_person(person)), time => [
          look.whereabouts(state.game.notes, person, time),
        ])
      }
    })

    ui.label(" A question mark means that you only have their own word for it.", style: look.faint)
    if state.game.has_several_suspects() {
      ui.label(
        " Your notes leave more than one suspect, so naming anyone is only a hunch.",
        style: look.urgent,
      )
    }

    if chosen is some(person) {
      ui.label(
        " Was it {person.title}? You only get one try. Press Enter if you're sure.",
        style: look.golden,
      )
    }
  })

  look.key_bar([("1-6", "choose"), ("Enter", "name the thief"), ("a", "not yet")])

  if keys.digit(family_size) is some(index) { state.page = :lineup(Person.all[index]) }
  if chosen is some(person) and ui.is_pressed(:enter) { state.page = :ending(person) }
  if keys.letter('a') or ui.is_pressed(:escape) { state.page = :house }
}
