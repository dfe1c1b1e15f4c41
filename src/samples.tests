// A case that's written out by hand, for the tests to share.
import ./afternoon { Afternoon }
import ./house { House, Room }

//   Kitchen - Hall    - Lounge
//      |       |          |
//   Study     Bedroom - Playroom
//      |       |          |
//   Laundry - Garage    Garden
pub fn plan() -> House {
  House {
    plan: copy Room.all[..],
    doors: [
      (:kitchen, :hall),
      (:hall, :lounge),
      (:kitchen, :study),
      (:hall, :bedroom),
      (:lounge, :playroom),
      (:bedroom, :playroom),
      (:study, :laundry),
      (:bedroom, :garage),
      (:playroom, :garden),
      (:laundry, :garage),
    ],
  }
}

// Ben takes the cake at 3:00.
pub fn actual() -> Afternoon {
  Afternoon {
    rooms: [
      [:study, :kitchen, :hall, :kitchen, :study, :study],           // Mum
      [:kitchen, :kitchen, :hall, :laundry, :laundry, :kitchen],     // Dad
      [:garden, :garden, :bedroom, :lounge, :lounge, :lounge],       // Gran
      [:lounge, :lounge, :garage, :lounge, :hall, :hall],            // Uncle Ted
      [:garden, :garden, :study, :bedroom, :bedroom, :garden],       // Auntie Flo
      [:playroom, :hall, :kitchen, :bedroom, :playroom, :playroom],  // Ben
    ],
    thief: :ben,
    taken_at: 2,
  }
}
