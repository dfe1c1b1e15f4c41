// These tests run the real main on a fake terminal. Time is simulated, so waiting takes no time.
import sockets { FakeSignals }
import system { FakeEnv, FakeLog, FakeStdin, FakeStdout }
import unix { FakeTerminal }

with Env = FakeEnv.new(),
  Log = FakeLog.new(),
  Signals = FakeSignals.new(),
  Stdin = FakeStdin { input: [], stays_open: true },
  Stdout, Console = FakeStdout.new(),
  Terminal = FakeTerminal.new()

test "q quits, and the terminal is put back" {
  // If the q were lost, the program would rightly keep running.
  run_as_written()
  Stdin.after(1s, "\rs")
  Stdin.after(2s, "qy")
  expect main() == 0 and Terminal.mode is :normal
  expect Stdout.out.contains("crumbs")
}

test "q quits while a hint is open" {
  run_as_written()
  Env.arguments = ["--case", "12"]
  Stdin.after(1s, "\rh")
  Stdin.after(2s, "q")
  Stdin.after(3s, "\x03")  // This ends it with another status, if q doesn't.
  expect main() == 0
}

test "--case chooses the case" {
  run_as_written()
  Env.arguments = ["--case", "4294967295"]
  Stdin.after(1s, "q")
  expect main() == 0 and Stdout.out.contains("Case 4294967295")
}

test "--tricky starts a tricky case, with or without --case" {
  run_as_written()
  has_number = each(true, false)
  Env.arguments = if has_number { ["--tricky", "--case", "12"] } else { ["--tricky"] }
  Stdin.after(1s, "q")
  expect main() == 0
  expect Stdout.out.contains(if has_number { "Tricky case 12" } else { "Tricky case " })
}

test "a case number that's out of range is refused" {
  run_as_written()
  Env.arguments = ["--case", each("-1", "4294967296", "cake")]
  expect main() == 2
}

test "Ctrl-C isn't a success" {
  run_as_written()
  Stdin.after(1s, "\x03")
  expect main() == 130
}

test "the terminal is put back after SIGTERM" {
  run_as_written()  // If the signal were lost, the program would rightly keep running.
  Signals.after(1s, :term)
  _ = main()
  expect Terminal.mode is :normal and Signals.exit_signal == :term
}

test "it says so if there's no terminal" {
  Terminal.attached = false
  expect main() == 1 and Log.lines.any(line => line.contains("can't use the terminal"))
}
