import ./screens { after, gathered }

test "the lineup shows what her notes say, and she can still back out" {
  expect after("{gathered}a").contains("3 Gran       ·          ·          Hall?")
  expect after("a6").contains("Was it Ben?")
  expect after("a6a") == after("") and after("a\r") == after("a")
}
