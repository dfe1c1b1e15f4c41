// The last page, on which she learns what really happened and gets her stars.
import extra/term_ui as ui
import ./afternoon { Person }
import ./app { App }
import ./game { Game }
import ./keys
import ./look
import ./mystery { Mystery }
import ./story

pub fn show(edit state: App, accused: Person) {
  (title, passage) = story.ending(state.game, accused)
  ui.panel(title, height: :fill, padding: (1, 0), () => look.passage(passage))
  real_afternoon(state.game.case)
  ui.separator()
  stars(state.game, accused)
  look.key_bar([("p", "play the next case"), ("q", "quit")])

  if keys.letter('p') { state = App.new(state.number +% 1, state.game.case.level) }
}

fn real_afternoon(case: Mystery) {
  ui.label(" What really happened (* is where someone fibbed)", style: look.strong)
  look.time_headings()
  for person in Person.all {
    look.grid_row(look.run(person.title, look.of_person(person)), time => {
      room = case.actual.room_of(person, time)
      fib = case.fib_by(person, time) else return [look.run(room.title)]
      is_harmless = fib.hides_secret() or case.is_shy(fib)
      [look.run("{room.title}*", if is_harmless { look.golden } else { look.urgent })]
    })
  }
}

fn stars(current: Game, accused: Person) {
  verdict = current.verdict(accused)
  awards = [
    ("Named the thief", verdict is not :wrong),
    ("Proved it", verdict is :proved),
    ("Found the cake", current.has_found_cake()),
    ("Every secret", current.has_every_secret()),
  ]
  look.line(awards.map(((name, is_won)) => if is_won {
    look.run(" ★ {name}  ", look.golden)
  } else {
    look.run(" ☆ {name}  ", look.faint)
  }))
}
