expect clock(0) == "2:00" and clock(1) == "2:30" and clock(5) == "4:30"
expect Set.of(Person.all.map(person => person.title[0])).size == family_size

test "the thief, and anyone on an errand, is alone" (seed: Int, taken_at: Time, time: Time) {
  var rng = random.new(seed)
  afternoon =
    Afternoon.play_out(edit rng, :ben, taken_at, [Errand { person: :dad, room: :lounge, time }])
  expect afternoon.people_in(:kitchen, taken_at) == [:ben]
  expect afternoon.people_in(:lounge, time) == [:dad]
}

test "people have company more often than not, but are often alone" {
  var rng = random.new(1), alone = 0
  for _ in 0..100 {
    afternoon = Afternoon.play_out(edit rng, :ben, 1, [])
    if afternoon.people_in(afternoon.room_of(:mum, 3), 3).size == 1 { alone += 1 }
  }

  expect 15 <= alone < 50
}
