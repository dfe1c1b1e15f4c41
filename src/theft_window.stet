// The three times at which the cake could have gone, going by the clues at the ends of the crumbs.
import ./afternoon { Time, all_times }

const length = 3

// The kitchen's clue shows the cake at `last_seen`, just before the first of the three.
pub data TheftWindow { last_seen: Time }

// The time just after the last of the three, by which the cake is found to have been hidden.
pub fn TheftWindow.hidden_by(self) -> Int { @last_seen + length + 1 }

pub fn TheftWindow.has(self, time: Time) -> Bool { @last_seen < time < @hidden_by() }

pub fn TheftWindow.times(self) -> List<Time> {
  claim every time: Time { result.has(time) == @has(time) }

  all_times.filter(time => @has(time))
}
