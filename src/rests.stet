// A bike rests after each setback, for longer each time, so that a faulty one can't keep a
// station's other bikes waiting.
import backoff
import ./reports { Listing }

const first_rest = 2s
const longest_rest = 5m

data Rest { setbacks: Int, until: MonotonicTime }

pub type Rests { by_bike: Map<Text, Rest> }

pub fn Rests.new() -> Rests { Rests { by_bike: Map() } }

pub fn Rests.setbacks(self, bike: Str) -> Int { @by_bike.get(bike)?.setbacks else 0 }

pub fn Rests.is_resting(self, bike: Str, now: MonotonicTime) -> Bool {
  // Only a bike that has had a setback rests.
  claim if result { @by_bike.has(bike) }

  @by_bike.get(bike) is some(rest) and now < rest.until
}

pub fn Rests.note_setback(edit self, bike: Str, now: MonotonicTime) {
  // A rest is over within five minutes, and holds up no other bike.
  claim every later: MonotonicTime {
    if later >= now + 5m { not @is_resting(bike, later) }
  }

  claim every other: Text {
    other == bike or @by_bike.get(other) == (old @by_bike).get(other)
  }

  setbacks = @setbacks(bike) + 1
  until = now + backoff.delay_after(setbacks, first_rest, longest_rest)
  @by_bike[bike] = Rest { setbacks, until }
}

pub fn Rests.note_success(edit self, bike: Str) { @by_bike.swap_remove(bike) }

// The trouble may have been the dock's, so a bike that leaves starts afresh when it comes back.
pub fn Rests.forget_departed(edit self, listing: Listing) {
  @by_bike.retain((bike, _) => listing.names(bike))
}
