import ./screens { Window, after, down, left, right, up }

// She asks Mum and Gran about 3:00, and opens the notebook.
const opened: Text = "s{right}3{right}3n"

fn row_of(screen: Str, name: Str) -> Text {
  line = screen.lines().first_where(each => each.starts_with(" {name}")) else panic("no such row")
  line.words().list().join(" ")
}

test "the grid arranges notes by room and time, and opens at the latest" {
  screen = after(opened)
  expect row_of(screen, "The cake") == "The cake there · · · · ·"
  expect row_of(screen, "Hall") == "Hall · · M D G? · · ·"
  expect screen.contains("1   Mum says: Only Mum and Dad were in here.")
  expect screen.contains("2   Gran says: Gran was alone in here. (or so they say)")
}

test "the arrows go around the edges of the grid" {
  expect after("n{up}{left}").contains("Garden at 4:30")
  expect after("n{down}{right}").contains("Kitchen at 2:30")
}

test "a challenge brings a confession, which goes in the notebook" {
  expect after("{opened}12\r").contains("Gran turns pink")
  screen = after("{opened}12\r\r")
  expect screen.contains("(a fib!)") and row_of(screen, "Hall") == "Hall · · M D · · ·"
  expect row_of(screen, "Bedroom") == "Bedroom · · G · · ·"
  expect after("{opened}12\r\r12\r").contains("already caught")
}

test "notes can be picked from different squares, and a mistake takes time" {
  screen = after("{opened}2{up}{up}{left}{left}1\r")
  expect screen.contains("could both be true") and screen.contains("Party in 54 minutes")
}

test "picking a note again puts it back, and a third replaces the first" {
  expect after("{opened}11\r7") == after(opened)
  screen = after("{opened}12{up}{up}{left}{left}1")
  expect screen.contains(
    " * Gran was alone in the Hall at 3:00.\n * The cake was still there at 2:00."
  )
}

test "she can open the lineup from the notebook" {
  expect after(opened).contains("a accuse") and after("{opened}a") == after("{opened}na")
}

test "Escape leads to the house, and keeps the note that she picked but not whom she chose" {
  var window = Window.new(App.new(0))
  escape = "\x1b"

  // She searches the Hall, and asks Mum about 3:00.
  in_house = window.press("\r{right}s{left}{up}{up}3")
  picked = window.press("n1")
  expect picked.contains(" * Nobody was in the Hall at 3:00.")
  expect window.press(escape) == in_house and window.press("n") == picked

  nobody_chosen = window.press("a")
  expect not nobody_chosen.contains("Was it") and window.press("2").contains("Was it Dad?")
  expect window.press(escape) == in_house and window.press("a") == nobody_chosen
}
