import ./house { Direction }
import ./reader
import ./screens { after, after_in, columns, down, left, right, up }

test "she starts in the kitchen, with an hour to go" {
  screen = after("")
  expect screen.contains("Party in 60 minutes") and screen.contains("The cake stand is empty")
  expect screen.lines()[4].starts_with("│ [YOU]")
  expect screen.lines()[5].starts_with("├────┤    ├────┼────┤    ├────┼")
}

test "the arrows walk through doors, but not walls" {
  expect after(right).contains("Mum is here, counting candles.")
  expect after(up).contains("That's a wall.")
}

test "a digit asks whoever is here about a time" {
  screen = after("{right}3")
  expect screen.contains("At 3:00 I was in the Hall with Dad") and screen.contains("3  3:00 ✓ Hall")
  expect screen.contains("Party in 59 minutes")
  expect after("{right}{right}3").contains("3:00 ✓ Hall?")
  expect after("3").contains("There's nobody in here to ask.")
}

test "Dad, who hid the cake in case 12, doesn't pretend to wonder where it went" {
  start = App.new(12)
  expect start.game.case.actual.thief == :dad
  screen = after_in(start, "{right}{up}6")
  expect screen.contains("At 4:30 I was in the Kitchen") and screen.contains("had already gone.\"")
}

test "the map shows the crumbs as far as she has followed them" {
  expect after("").count(".·:·.") == 0 and after("s").count(".·:·.") == 2
  expect after("s{down}s{down}s").contains("[YOU]  CAKE!")
}

test "when the hour is up, she's told to name the thief" {
  wasted = "s{right}3n{"1{up}{up}{left}{left}1\r\r{down}{down}{right}{right}".repeat(29)}n"
  screen = after("{wasted}{each("s", "4")}")
  expect screen.contains("Ding dong!") and screen.contains("There's no time for that")
  expect after("{wasted}3").contains("At 3:00 I was in the Hall with Dad")
}

test "a hint is free, and follows the crumbs first" {
  screen = after("sh")
  expect screen.contains("Try searching the Study.") and screen.contains("Party in 58 minutes")
}

test "the map shows each room, who is in it, and just the doors that she can use" (number: u32) {
  start = App.new(number)
  case = copy start.game.case
  map = after_in(start, "").lines()[1..].map(line => line.char_list())
  for index, room in case.house.plan {
    (x, y) = (index % 3 * 15, index / 3 * 4)
    expect reader.wording(columns(map[y + 1], x + 2, x + 15)).rooms == [room]
    expect reader.wording(columns(map[y + 2], x + 2, x + 15)).people
      == reader.person_names
        .map(((_, person)) => person)
        .filter(person => case.waiting_in[Int(person)] == room)

    gaps = [map[y][x + 7], map[y + 4][x + 7], map[y + 2][x], map[y + 2][x + 15]].map(c => c == ' ')
    expect gaps == [Direction.north, :south, :west, :east].map(
      way => case.house.through_door(room, way) is not none
    )
  }
}
