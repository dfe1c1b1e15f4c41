import extra/tui { Frame, Style }
import ./mystery { Fib, Level }
import ./samples
import ./screens { Window, after, after_in, down, gathered }

// She goes on to follow the chain of fibs in her notebook.
const solved: Text = "{gathered}n12\r\r{down.repeat(3)}12\r\r{down.repeat(3)}12\r\rn"

test "a case that's solved in full wins every star" {
  screen = after("{solved}a6\r")
  expect screen.contains("Case closed!") and screen.count("★") == 4
  expect screen.contains("Ben          Playroom   Hall       Kitchen*")
}

test "a guess says who else it could have been" {
  screen = after("{gathered}a6\r")
  expect screen.contains("hadn't ruled out Gran, Uncle Ted and") and screen.count("★") == 2
}

test "each star is won by itself, and one secret isn't every secret" {
  expect after("a6\r")
    .contains("★ Named the thief   ☆ Proved it   ☆ Found the cake   ☆ Every secret")
  expect after("{gathered}n12\r\rna1\r")
    .contains("☆ Named the thief   ☆ Proved it   ★ Found the cake   ☆ Every secret")
  expect after("{solved}a1\r")
    .contains("☆ Named the thief   ☆ Proved it   ★ Found the cake   ★ Every secret")
}

test "naming the wrong person ends the case, with no second try" {
  screen = after("a1\r")
  expect screen.contains("Not this time") and screen.contains("says Ben") and screen.count("★") == 0
  expect after("a1\ra6\r") == screen
}

test "the next case starts afresh" {
  screen = after("sa1\rp")
  expect screen.contains("Case 8") and screen.contains("Party in 60 minutes")
  expect after("sa1\rp\r") == after_in(App.new(8), "")
}

fn style_of(frame: Frame, text: Str) -> Style {
  runs = frame.runs().flat_map(row => row).filter(run => run.text.contains(text))
  expect runs.size == 1
  runs[0].style
}

test "the ending tells what a shy relative was doing, and marks their fib as it does a secret's" {
  var case = Mystery { ..samples.case(), level: :tricky }
  case.fibs.push(Fib { person: :dad, time: 3, cover: :lounge, secret: none })
  var window = Window.new(App.for_case(7, case))
  frame = window.frame_after("\ra2\r")
  expect frame.text().contains("Not this time")
  expect frame.text().contains("Shy Dad was in the Laundry at 3:30, counting his grey hairs.")
  expect style_of(frame, "Laundry*") == style_of(frame, "Bedroom*")
  expect style_of(frame, "Laundry*") != style_of(frame, "Kitchen*")
}

test "the next case keeps the level" {
  expect after_in(App.new(7, :tricky), "sa1\rp\r") == after_in(App.new(8, :tricky), "")
}

test "after the last number comes case 0" {
  (level, heading, minutes) =
    each((Level.ordinary, "Case 0 ", 60), (Level.tricky, "Tricky case 0 ", 40))
  screen = after_in(App.new(4294967295, level), "a{each(1..=6)}\rp")
  expect screen.lines()[0].contains(heading) and screen.contains("Party in {minutes} minutes")
}
