fn house_for(seed: Int) -> House {
  var rng = random.new(seed)
  House.generate(edit rng)
}

test "every room can be walked to from every other" (seed: Int, start: Room) {
  house = house_for(seed)
  var reached: List<Room> = [start], next = 0
  while reached.get(next) is some(room) {
    for direction in Direction.all {
      if house.through_door(room, direction) is some(other) { _ = reached.push_unique(other) }
    }

    next += 1
  }

  expect reached.size == 9
}

test "a door joins two rooms that share a wall" (seed: Int) {
  house = house_for(seed)
  expect house.doors.size == 10
  for (a, b) in house.doors {
    (from, to) = (house.position(a), house.position(b))
    expect (from.0 - to.0).abs() + (from.1 - to.1).abs() == 1
  }
}

test "the kitchen can be anywhere on the plan" {
  expect Set.of(List.filled_by(100, seed => house_for(seed).position(:kitchen))).size == 9
}
