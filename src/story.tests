import ./samples

fn searched(room: Room) -> Text {
  case = samples.case()
  search(case, room, case.clue(room)).join(" ")
}

test "a search tells of the crumbs, and of the cake where they end" {
  expect searched(:kitchen).ends_with("They lead to the Study.")
  expect searched(:laundry).contains("THE CAKE") and searched(:laundry).contains("before 4:00")
  expect searched(:hall) == "A parcel slip is on the mat. Uncle Ted signed for it here at 4:00."
}

test "every clue says who and when" {
  room = each(Room.all)
  found = trace_of("Gran", room, "3:30").lower_ascii()
  expect found.contains("gran") and found.contains("3:30")
  expect sign_of_nobody(room, "3:30").contains("3:30")
}

test "a confession names the real room, unless it's the thief's" {
  expect confession(samples.case(), samples.gran_fib)[1].contains("in the Bedroom, wrapping")
  expect not confession(samples.case(), samples.ben_fib).join(" ").contains("Kitchen")
}
