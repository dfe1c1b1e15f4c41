// The house: nine rooms on a square plan, and the doors between them.
import random { Rng }

pub table Room | title: Str {
  kitchen      | "Kitchen"
  hall         | "Hall"
  lounge       | "Lounge"
  study        | "Study"
  bedroom      | "Bedroom"
  playroom     | "Playroom"
  laundry      | "Laundry"
  garage       | "Garage"
  garden       | "Garden"
}

pub table Direction | columns: Int | rows: Int {
  north             | 0            | -1
  south             | 0            | 1
  west              | -1           | 0
  east              | 1            | 0
}

// The number of rooms along each side of the plan.
pub const side = 3

// Doors beyond those that connect the house, so that there's more than one way around it.
const spare_doors = 2

// The rooms row by row, from the north-west corner.
pub type Plan = List<Room> where it.size == side * side and Room.all.all(room => it.has(room))

pub data House { plan: Plan, doors: List<(Room, Room)> }

pub fn House.generate(edit rng: Rng) -> House {
  var house = House { plan: rng.sample(Room.all, Room.all.size), doors: [] }
  var reached: List<Room> = [:kitchen]
  while rng.choice(
    house.solid_walls().filter(((from, to)) => reached.has(from) and not reached.has(to))
  ) is some(wall) {
    house.doors.push(wall)
    reached.push(wall.1)
  }

  for _ in 0..spare_doors {
    house.doors.push(
      rng.choice(house.solid_walls()) else panic("four walls are left to choose from")
    )
  }

  house
}

// Lists each wall that has no door twice, once from each side.
fn House.solid_walls(self) -> List<(Room, Room)> {
  var walls = List<(Room, Room)>()
  for room in Room.all {
    for direction in Direction.all {
      if @beside(room, direction) is some(other) and not @has_door(room, other) {
        walls.push((room, other))
      }
    }
  }

  walls
}

// Returns the room's column and row on the plan.
pub fn House.position(self, room: Room) -> (Int, Int) {
  index = @plan.find(room) else panic("every room is on the plan")
  (index % side, index / side)
}

fn House.beside(self, room: Room, direction: Direction) -> Room? {
  (from_column, from_row) = @position(room)
  column = from_column + direction.columns
  row = from_row + direction.rows
  if 0 <= column < side and 0 <= row < side { @plan[row * side + column] } else { none }
}

pub fn House.has_door(self, a: Room, b: Room) -> Bool { @doors.has((a, b)) or @doors.has((b, a)) }

// Returns the room through the door on that side, or none if there's only a wall.
pub fn House.through_door(self, room: Room, direction: Direction) -> Room? {
  other = try @beside(room, direction)
  if @has_door(room, other) { other } else { none }
}

// Whether someone in these rooms could never walk out of them.
spec fn House.shuts_in(self, rooms: [Room]) -> Bool {
  every room in rooms {
    every direction: Direction {
      if @through_door(room, direction) is some(next) { rooms.has(next) }
    }
  }
}

// Any room can be walked to from any other, since only the whole house shuts anyone in.
pub spec fn House.is_connected(self) -> Bool {
  every rooms: List<Room> {
    if not rooms.is_empty() and @shuts_in(rooms) {
      every room: Room { rooms.has(room) }
    }
  }
}

pub fn House.can_be_toured(self) -> Bool {
  claim if result { @is_connected() }

  Room.all.all(start => {
    reached = @rooms_reached_from(start)
    Room.all.all(room => reached.has(room))
  })
}

fn House.rooms_reached_from(self, start: Room) -> List<Room> {
  claim every rooms: List<Room> {
    if rooms.has(start) and @shuts_in(rooms) {
      every room in result { rooms.has(room) }
    }
  }

  var reached: List<Room> = [start]
  for index in 0..Room.all.size {
    room = reached.get(index) else break
    for direction in Direction.all {
      if @through_door(room, direction) is some(next) { _ = reached.push_unique(next) }
    }
  }

  reached
}
