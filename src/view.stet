// What every page has around it.
import extra/term_ui as ui
import ./app { App }
import ./house_page
import ./look

// This runs again after every key, so the state changes only inside a handler.
pub fn show(edit state: App) {
  heading(state)
  house_page.show(edit state)
  if ui.is_pressed(:char('q')) { ui.quit() }
}

fn heading(state: App) {
  minutes = state.game.minutes_left
  ui.row(gap: 2, padding: (1, 0), () => {
    ui.label("WHO TOOK THE CAKE?", style: look.golden)
    ui.label("Case {state.number}", style: look.faint)
    ui.spacer()
    ui.label(
      if minutes == 0 {
        "Ding dong! Time to name the thief."
      } else {
        "Party in {minutes.with_noun("minute", "minutes")}"
      },
      style: if minutes <= 10 { look.urgent } else { look.plain },
    )
  })
}
