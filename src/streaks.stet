// Counts how many times in a row each bike has had one kind of trouble. A long streak is logged,
// and one of refused orders also makes its bike give way to others.

// Once or twice is usually a rider's doing, or a late message.
const long_streak = 3

pub type Streaks { lengths: Map<Text, Int> }

pub fn Streaks.new() -> Streaks { Streaks { lengths: Map() } }

pub fn Streaks.length(self, bike: Str) -> Int { @lengths.get(bike) else 0 }

pub fn Streaks.is_long(self, bike: Str) -> Bool { @length(bike) >= long_streak }

// Returns true if the streak has just become long.
pub fn Streaks.extend(edit self, bike: Str) -> Bool {
  @lengths.get_or_insert(bike, 0) += 1
  @lengths[bike] == long_streak
}

pub fn Streaks.end(edit self, bike: Str) { @lengths.swap_remove(bike) }

pub fn Streaks.end_unless(edit self, goes_on: fn(Str) -> Bool) {
  @lengths.retain((bike, _) => goes_on(bike))
}
