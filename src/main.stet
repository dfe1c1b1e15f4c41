// cake [--tricky] [--case NUMBER]
//
// Who Took the Cake, a detective game for the terminal.
import cli
import io
import screen_io { ScreenIo }
import terminal
import extra/term_ui as ui
import ./app { App }
import ./mystery { Level }
import ./view

// Find out who took the birthday cake, before the party starts.
data Options {
  case: u32?,    // play this case, and not a random one
  tricky: Bool,  // play a tricky case, with less time and some shy relatives
}

Options is cli.Cli { case as "--case NUMBER" }

// A random case has a number that's short enough to tell a friend.
const random_cases = 100_000

// How long the program has to finish after a signal such as SIGTERM.
const time_to_stop = 5s

// Takes over the terminal, runs the view until it ends, and then puts the terminal back.
fn run_on_screen(edit app: App) -> ui.Ending {
  (ending, received) = terminal.full_screen(time_to_stop, screen => with ScreenIo = screen.io() {
    ui.run(
      edit app,
      ui.Options { uses_mouse: false, uses_alt: false },
      (edit draft, edit provider) => with ui.View = edit provider { view.show(edit draft) },
    )
  })

  // If a signal stopped the program, it exits by that signal once main has returned.
  if received is some(signal) { Signals.exit_with_signal(signal) }
  ending
}

fn main() -> u8 {
  options = cli.read<Options>("cake") catch e { return cli.report(e) }
  level: Level = if options.tricky { :tricky } else { :ordinary }
  var app = App.new(options.case else u32(Random.below(random_cases)), level)
  ending = run_on_screen(edit app) catch e {
    return io.report(1, "cake: can't use the terminal: {e}")
  }

  match ending {
    :quit => 0
    :interrupted => 130  // as a shell reports Ctrl-C
  }
}
