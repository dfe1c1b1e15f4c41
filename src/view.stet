// What every page has around it.
import extra/term_ui as ui
import ./app { App }
import ./ending_page
import ./house_page
import ./keys
import ./lineup_page
import ./look
import ./notebook_page
import ./welcome_page

// The size that the notebook's grid needs. With less, some of her evidence could be out of sight.
const columns_needed = 80
const rows_needed = 24

// This runs again after every key, so the state changes only inside a handler.
pub fn show(edit state: App) {
  ui.with_size((columns, rows) => {
    if columns < columns_needed or rows < rows_needed {
      too_small(edit state)
    } else {
      margins = ((columns - columns_needed) / 2, (rows - rows_needed) / 2)
      ui.column(height: :fill, padding: margins, () => current_page(edit state))
    }
  })
}

// There may be no room for a dialog, so the question about quitting is plain text here.
fn too_small(edit state: App) {
  if state.is_confirming_quit {
    ui.text("Give up the case, and lose your notebook? Press y or n.")
    answer_quit(edit state)
  } else {
    ui.text(
      "Please make this window at least {columns_needed} by {rows_needed}, or press q to quit."
    )
    offer_quit(edit state)
  }
}

fn current_page(edit state: App) {
  heading(state)
  match state.page {
    :welcome => welcome_page.show(edit state)
    :house => house_page.show(edit state)
    :notebook => notebook_page.show(edit state)
    :lineup(chosen) => lineup_page.show(edit state, chosen)
    :ending(accused) => ending_page.show(edit state, accused)
  }

  offer_quit(edit state)
  notice(edit state)
  if state.is_confirming_quit { confirm_quit(edit state) }
}

fn offer_quit(edit state: App) {
  if not keys.letter('q') { return }
  if state.page is :ending(_) or state.game.notes.entries.is_empty() {
    ui.quit()
  } else {
    state.is_confirming_quit = true
  }
}

fn answer_quit(edit state: App) {
  if keys.letter('y') { ui.quit() }
  if keys.letter('n') or keys.carry_on() { state.is_confirming_quit = false }
}

fn confirm_quit(edit state: App) {
  ui.dialog("quit", "Give up the case?", gap: 1, () => {
    ui.text("Your notebook won't be kept.")
    look.key_bar([("y", "give up"), ("n", "keep going")])
    answer_quit(edit state)
  })
}

fn notice(edit state: App) {
  shown = copy state.notice else return
  ui.dialog("notice", shown.title, width: :fixed(74), gap: 1, () => {
    look.passage(shown.passage)
    look.key_bar([("Enter", "carry on")])
    if keys.carry_on() { state.notice = none }
    offer_quit(edit state)  // A dialog takes every key, so the page behind it never sees a q.
  })
}

fn heading(state: App) {
  minutes = state.game.minutes_left
  ui.row(gap: 2, padding: (1, 0), () => {
    ui.label("WHO TOOK THE CAKE?", style: look.golden)
    ui.label("{state.game.case.level.title} {state.number}", style: look.faint, width: :fill)
    ui.label(
      if minutes == 0 {
        "Ding dong! Time to name the thief."
      } else {
        "Party in {minutes.with_noun("minute", "minutes")}"
      },
      style: if minutes <= 10 { look.urgent } else { look.plain },
    )
  })
}
