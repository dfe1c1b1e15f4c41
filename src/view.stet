// What every page has around it.
import extra/term_ui as ui
import ./app { App }
import ./ending_page
import ./house_page
import ./keys
import ./look
import ./notebook_page

// This runs again after every key, so the state changes only inside a handler.
pub fn show(edit state: App) {
  heading(state)
  match state.page {
    :house => house_page.show(edit state)
    :notebook => notebook_page.show(edit state)
    :lineup(chosen) => ending_page.lineup(edit state, chosen)
    :ending(accused) => ending_page.ending(edit state, accused)
  }

  if keys.letter('q') { ui.quit() }
  notice(edit state)
}

fn notice(edit state: App) {
  shown = copy state.notice else return
  ui.dialog("notice", shown.title, width: :fixed(74), gap: 1, () => {
    look.passage(shown.passage)
    look.key_bar([("Enter", "carry on")])
    if ui.is_pressed(:enter) or ui.is_pressed(:escape) or ui.is_pressed(:char(' ')) {
      state.notice = none
    }
  })
}

fn heading(state: App) {
  minutes = state.game.minutes_left
  ui.row(gap: 2, padding: (1, 0), () => {
    ui.label("WHO TOOK THE CAKE?", style: look.golden)
    ui.label("Case {state.number}", style: look.faint)
    ui.spacer()
    ui.label(
      if minutes == 0 {
        "Ding dong! Time to name the thief."
      } else {
        "Party in {minutes.with_noun("minute", "minutes")}"
      },
      style: if minutes <= 10 { look.urgent } else { look.plain },
    )
  })
}
