// Her place in the notebook: the square that she's reading, and the entries that she has picked.
import ./afternoon { Time, time_count }
import ./house { Direction, Room }
import ./notebook { Entry, Row }

pub const rows: List<Row> = all_rows()

fn all_rows() -> List<Row> {
  var all: List<Row> = [:cake]
  for room in Room.all { all.push(:room(room)) }
  all
}

pub type Bookmark {
  pub readonly row: Row = :cake,
  pub readonly time: Time = 0,
  pub readonly picked: List<Entry> = [],
}
  claim @picked.size <= 2

pub fn Bookmark.new() -> Bookmark { Bookmark {} }

pub fn Bookmark.turn_to(edit self, entry: Entry) { (@row, @time) = entry.square() }

// Going off one edge of the grid comes back at the other.
pub fn Bookmark.move(edit self, direction: Direction) {
  index = rows.find(@row) else panic("every row is listed")
  @row = rows[(index + direction.rows).floor_mod(rows.size)]
  @time = (@time + direction.columns).floor_mod(time_count)
}

// Picking an entry again puts it back, and a third takes the place of the first.
pub fn Bookmark.pick(edit self, entry: Entry) {
  if @picked.has(entry) { return @picked.retain(other => other != entry) }
  if @picked.size == 2 { _ = @picked.remove(0) }
  @picked.push(entry)
}

// Gives up the picked entries, if there are two.
pub fn Bookmark.take_pair(edit self) -> (Entry, Entry)? {
  if @picked.size < 2 { return none }
  pair = replace(edit @picked, [])
  (pair[0], pair[1])
}
