import ./mystery { Level }
import ./samples

test "each confession exposes the next fib, until only the thief is left" {
  case = samples.case()
  notes = open_evidence(case)
  expect notes.suspects() == [:gran, :uncle, :auntie, :ben]
  expect exposed_fibs(case, notes) == [samples.gran_fib]
  expect all_evidence(case).crossed_out == case.fibs.map(fib => fib.entry())
  expect is_fair(case)
}

test "a case is unfair if a fib can't be caught" {
  var case = samples.case()
  case.fibs[3].cover = :garden
  expect all_evidence(case).suspects() == [:ben] and not is_fair(case)
}

test "a case is unfair if someone innocent has no alibi" {
  var case = samples.case()
  _ = case.fibs.remove(2)
  expect all_evidence(case).suspects() == [:auntie, :ben] and not is_fair(case)
}

test "a case is unfair if someone would own up to telling the truth" {
  var case = samples.case()
  case.fibs[2].cover = :study
  expect all_evidence(case).crossed_out.size == 4 and not is_fair(case)
}

test "a case is unfair if a confession would say more than is true" {
  var in_company = samples.case()
  in_company.fibs.push(Fib { person: :gran, time: 3, cover: :garden, secret: :nap })
  expect all_evidence(in_company).crossed_out.size == 5 and not is_fair(in_company)

  // Mum really was in the Kitchen at 2:30, though not alone.
  var same_room = samples.case()
  same_room.fibs.push(Fib { person: :mum, time: 1, cover: :kitchen, secret: none })
  expect all_evidence(same_room).crossed_out.size == 5 and not is_fair(same_room)
}

test "a case is unfair if she can't get into a room" {
  var case = samples.case()
  room = each(Room.all)
  case.house.doors.retain(((a, b)) => a != room and b != room)
  expect not is_fair(case)
}

test "a case is unfair if there's a relative whom she can't ask" {
  var case = samples.case()
  case.waiting_in[Int(Person.ben)] = case.waiting_in[Int(Person.mum)]
  expect not is_fair(case)
}

test "a case is unfair if it needs a question about another time" {
  var case = Mystery { ..samples.case(), level: each(Level.all) }
  case.fibs.push(Fib { person: :gran, time: 4, cover: :hall, secret: :nap })
  expect not is_fair(case)
}

test "a case is unfair unless the clues about the cake leave three times" {
  var case = Mystery { ..samples.case(), level: each(Level.all) }
  expect is_fair(case)
  case.clue_times[Int(Room.laundry)] = each(2, 3, 5)
  expect not is_fair(case)
}
