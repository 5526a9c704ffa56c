// Counts how many times in a row each bike has had one kind of trouble. Once or twice is usually a
// rider's doing or a late message, so it's only worth logging at the third.
pub type Streaks { lengths: Map<Text, Int> }

pub fn Streaks.new() -> Streaks { Streaks { lengths: Map() } }

pub fn Streaks.length(self, bike: Str) -> Int { @lengths.get(bike) else 0 }

// Returns true if this is the time to log it, which comes once in each streak.
pub fn Streaks.extend(edit self, bike: Str) -> Bool {
  @lengths.get_or_insert(bike, 0) += 1
  @lengths[bike] == 3
}

pub fn Streaks.end(edit self, bike: Str) { @lengths.swap_remove(bike) }

pub fn Streaks.end_unless(edit self, goes_on: fn(Str) -> Bool) {
  @lengths.retain((bike, _) => goes_on(bike))
}
