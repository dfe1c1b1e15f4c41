// A case that's written out by hand, for the tests to share.
import ./afternoon { Afternoon }
import ./house { House, Room }
import ./mystery { Fib, Mystery }

//   Kitchen - Hall    - Lounge
//      |       |          |
//   Study     Bedroom - Playroom
//      |       |          |
//   Laundry - Garage    Garden
pub fn house() -> House {
  House {
    plan: copy Room.all[..],
    doors: [
      (:kitchen, :hall),
      (:hall, :lounge),
      (:kitchen, :study),
      (:hall, :bedroom),
      (:lounge, :playroom),
      (:bedroom, :playroom),
      (:study, :laundry),
      (:bedroom, :garage),
      (:playroom, :garden),
      (:laundry, :garage),
    ],
  }
}

// Ben takes the cake at 3:00.
pub fn actual() -> Afternoon {
  Afternoon {
    rooms: [
      [:study, :kitchen, :hall, :kitchen, :study, :study],           // Mum
      [:kitchen, :kitchen, :hall, :laundry, :laundry, :kitchen],     // Dad
      [:garden, :garden, :bedroom, :lounge, :lounge, :lounge],       // Gran
      [:lounge, :lounge, :garage, :lounge, :hall, :hall],            // Uncle Ted
      [:garden, :garden, :study, :bedroom, :bedroom, :garden],       // Auntie Flo
      [:playroom, :hall, :kitchen, :bedroom, :playroom, :playroom],  // Ben
    ],
    thief: :ben,
    taken_at: 2,
  }
}

// Mum and Dad give away Gran's fib. Her confession gives away Uncle Ted's, his gives away Auntie
// Flo's, and hers gives away Ben's.
pub const gran_fib = Fib { person: :gran, time: 2, cover: :hall, secret: :late_present }
pub const uncle_fib = Fib { person: :uncle, time: 2, cover: :bedroom, secret: :dance }
pub const auntie_fib = Fib { person: :auntie, time: 2, cover: :garage, secret: :vase }
pub const ben_fib = Fib { person: :ben, time: 2, cover: :study, secret: none }

pub fn case() -> Mystery {
  Mystery {
    house: house(),
    actual: actual(),
    motive: :cat,
    fibs: [gran_fib, uncle_fib, auntie_fib, ben_fib],
    glances: [[none; 6]; 6],
    clue_times: [0, 4, 2, 0, 4, 0, 4, 1, 0],
    trail: [:kitchen, :study, :laundry],
    waiting_in: [:hall, :laundry, :lounge, :garage, :study, :playroom],
  }
}
