import ./screens { Window, after, right }

test "the rules let her believe Gran, who owns up to having been alone" {
  expect after("{right}3{right}3n12\r").contains("I was alone in the Bedroom")
  expect after("?").contains("What a fibber owns up to is always true")
}

test "t switches to the other level's case, until she has a note" {
  var window = Window.new(App.new(12, :tricky))
  (first, case) = (window.text(), copy window.game().case)
  expect first.contains("Tricky case 12") and first.contains("Party in 40 minutes")
  expect first.contains(" t ordinary case")

  other = window.press("t")
  expect other.contains("Case 12") and other.contains("Party in 60 minutes")
  expect other.contains(" t tricky case") and window.game().case == App.new(12).game.case
  expect window.press("t") == first and window.game().case == case

  expect window.press("\rs").contains("Party in 38 minutes")
  rules_again = window.press("?")
  expect not rules_again.contains(" t ") and window.press("t") == rules_again
  expect rules_again.contains("Tricky case 12") and rules_again.contains("Party in 38 minutes")
  expect window.game().case == case and window.game().notes.entries.size == 1
}

test "she can still switch after a walk, but only from the page of rules" {
  expect after("{right}t") == after(right)
  expect after("{right}?T").contains("Tricky case 7")
}

test "a tricky case's page of rules says what's different, and leaves nothing out" {
  var window = Window.new(App.new(12, :tricky))
  screen = window.text()
  prose = screen.lines()[1..6].map(line => line[min(19, line.size)..]).join(" ")
  expect prose.contains("It's twenty past five. Grandpa's party starts in 40 minutes")
  expect prose.contains("40 minutes are too few to ask everything.")
  expect screen.contains("The crumbs show which times matter")
  expect screen.contains("Someone who won't say where they were may be innocent")
  expect not screen.contains("hour") and not screen.contains("…")

  // Below the opening, it has all that an ordinary case's page does.
  ordinary = window.press("t")
  expect ordinary.lines()[7..23].all(line => screen.lines().has(line))
  expect not ordinary.contains("shy") and not ordinary.contains("40")
}

test "both pages of rules say what counts as proof" {
  var window = Window.new(App.new(12, each(Level.all)))
  screen = window.text()
  expect screen.contains("Only what your notes say is proof, not the doors or how someone behaves.")

  // The page is full, so its last line has to be there too.
  expect screen.contains("Thinking is free, so take as long as you like.")
}
