// The last two pages: she names someone, and then learns what really happened.
import extra/term_ui as ui
import ./afternoon { Person, family_size }
import ./app { App }
import ./game { Game }
import ./keys
import ./look
import ./mystery { Mystery }
import ./notebook_page
import ./story

pub fn lineup(edit state: App, chosen: Person?) {
  ui.column(height: :fill, gap: 1, padding: (0, 1), () => {
    ui.label(" Who took the cake? Here's where your notes put everyone.", style: look.strong)
    ui.column(() => {
      look.time_headings()
      notebook_page.cake_row(state.game.notes)
      for index, person in Person.all {
        look.grid_row(look.run("{index + 1} {person.title}", look.of_person(person)), time => [
          look.whereabouts(state.game.notes, person, time),
        ])
      }
    })

    ui.label(" A question mark means that you only have their own word for it.", style: look.faint)
    if state.game.has_several_suspects() {
      ui.label(
        " Your notes leave more than one suspect, so naming anyone is only a hunch.",
        style: look.urgent,
      )
    }

    if chosen is some(person) {
      ui.label(
        " Was it {person.title}? You only get one try. Press Enter if you're sure.",
        style: look.golden,
      )
    }
  })

  look.key_bar([("1-6", "choose"), ("Enter", "name the thief"), ("a", "not yet")])

  if keys.digit(family_size) is some(index) { state.page = :lineup(Person.all[index]) }
  if chosen is some(person) and ui.is_pressed(:enter) { state.page = :ending(person) }
  if keys.letter('a') or ui.is_pressed(:escape) { state.page = :house }
}

pub fn ending(edit state: App, accused: Person) {
  (title, passage) = story.ending(state.game, accused)
  ui.panel(title, height: :fill, padding: (1, 0), () => look.passage(passage))
  real_afternoon(state.game.case)
  ui.separator()
  stars(state.game, accused)
  look.key_bar([("p", "play the next case"), ("q", "quit")])

  if keys.letter('p') { state = App.new(state.number +% 1, state.game.case.level) }
}

fn real_afternoon(case: Mystery) {
  ui.label(" What really happened (* is where someone fibbed)", style: look.strong)
  look.time_headings()
  for person in Person.all {
    look.grid_row(look.run(person.title, look.of_person(person)), time => {
      room = case.actual.room_of(person, time)
      fib = case.fib_by(person, time) else return [look.run(room.title)]
      is_harmless = fib.hides_secret() or case.is_shy(fib)
      [look.run("{room.title}*", if is_harmless { look.golden } else { look.urgent })]
    })
  }
}

fn stars(current: Game, accused: Person) {
  verdict = current.verdict(accused)
  awards = [
    ("Named the thief", verdict is not :wrong),
    ("Proved it", verdict is :proved),
    ("Found the cake", current.has_found_cake()),
    ("Every secret", current.has_every_secret()),
  ]
  look.line(awards.map(((name, is_won)) => if is_won {
    look.run(" ★ {name}  ", look.golden)
  } else {
    look.run(" ☆ {name}  ", look.faint)
  }))
}
