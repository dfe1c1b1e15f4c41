// The first page, which sets the scene and gives the rules that her reasoning can rely on.
import extra/term_ui as ui
import ./app { App }
import ./game { minutes_for_mistake, minutes_to_ask, minutes_to_party, minutes_to_search }
import ./keys
import ./look
import ./mystery { Level }

const cake = [
  "    i  i  i",
  "  __|__|__|__",
  " |~~~~~~~~~~~|",
  " |  ?  ?  ?  |",
  "=+===========+=",
]

const rules = [
  "The cake was taken from the Kitchen at 2:00, 2:30, 3:00, 3:30, 4:00 or 4:30.",
  "Clues never lie, and nobody fibs about seeing someone else, or the cake.",
  "Anyone who says they were ALONE might be fibbing, to hide a little secret.",
  "Pick two notes that can't both be true, and a fibber will have to own up.",
  "What a fibber owns up to is always true, even if they say they were alone.",
  "Only what your notes say is proof, not the doors or how someone behaves.",
]

const tricky_rules = [
  "The crumbs show which times matter, so follow them before you ask around.",
  "Someone who won't say where they were may be innocent, and just shy.",
]

fn opening(level: Level) -> List<Text> {
  minutes = minutes_to_party(level)
  match level {
    :ordinary => [
      "It's five o'clock. Grandpa's party starts in an hour, and his birthday cake has VANISHED!",
      "Six relatives were home all afternoon. Luckily, you've just come in, and you have a brand new notebook.",
    ]
    :tricky => [
      "It's twenty past five. Grandpa's party starts in {minutes} minutes, and his birthday cake has VANISHED!",
      "Six relatives were home all afternoon. You have a brand new notebook, but {minutes} minutes are too few to ask everything.",
    ]
  }
}

pub fn show(edit state: App) {
  level = state.game.case.level

  ui.column(height: :fill, padding: (1, 0), () => {
    // A tricky case's two extra rules take the place of the margins above and below the opening.
    ui.row(gap: 3, padding: (0, if level is :tricky { 0 } else { 1 }), () => {
      ui.column(width: :fixed(15), () => {
        for line in cake { ui.label(line, style: look.golden) }
      })

      ui.column(width: :fill, () => look.passage(opening(level)))
    })

    ui.column(() => {
      ui.label("What every detective knows", style: look.strong)
      for rule in rules { ui.label("• {rule}") }
      if level is :tricky {
        for rule in tricky_rules { ui.label("• {rule}") }
      }
    })

    ui.label("")
    ui.column(() => {
      ui.label("What to do", style: look.strong)
      instruction("←↑↓→", "Walk from room to room.")
      instruction("s", "Search a room, and follow the crumbs ({minutes_to_search} minutes).")
      instruction("1-6", "Ask someone where they were, and who they saw ({minutes_to_ask} minute).")
      instruction(
        "n",
        "Open your notebook, and challenge a fib ({minutes_for_mistake} minutes if you're wrong).",
      )
      instruction("a", "Accuse the only person who could have done it. You get one try.")
      instruction("h", "Get a hint. Thinking is free, so take as long as you like.")
    })
  })

  can_switch = state.game.notes.entries.is_empty()
  (other, offer) = other_level(level)
  var offered: List<(Str, Str)> = [("Enter", "investigate"), ("?", "see this page again later")]
  if can_switch { offered.push(("t", offer)) }
  offered.push(("q", "quit"))
  look.key_bar(offered)

  if keys.carry_on() { state.page = :house }
  if can_switch and keys.letter('t') { state = App.new(state.number, other) }
}

table other_level(level: Level) -> (Level, Str) {
  :ordinary => (:tricky, "tricky case")
  :tricky   => (:ordinary, "ordinary case")
}

fn instruction(key: Str, action: Str) {
  look.line([look.run(key.pad_end(6), look.golden), look.run(action)])
}
