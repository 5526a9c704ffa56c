// Keeps track of how one station's orders to install have ended.
import ./installs { Order }
import ./reports { Listing }
import ./rests { Rests }
import ./streaks { Streaks }

data Refusal { order: Order, at: MonotonicTime }

pub type Attempts {
  pub readonly rests: Rests,
  refusals: Streaks,

  // Only the next listing can show whether a refusal was a rider's doing.
  unexplained: Refusal? = none,
}

pub fn Attempts.new() -> Attempts { Attempts { rests: Rests.new(), refusals: Streaks.new() } }

// Returns true if it's time to log that the station keeps refusing this bike.
pub fn Attempts.note_refusal(edit self, order: Order, now: MonotonicTime) -> Bool {
  claim identical(@rests, old @rests) and @unexplained == Refusal { order, at: now }

  @unexplained = Refusal { order, at: now }
  @refusals.extend(order.bike)
}

// Takes in any result but a refusal. A bike is only chosen again if its order came to nothing, and
// then the others go first.
pub fn Attempts.note_other_result(edit self, order: Order, now: MonotonicTime) {
  @rests.note_setback(order.bike, now)
  @refusals.end(order.bike)
}

pub fn Attempts.hear_listing(edit self, listing: Listing) {
  // A refusal counts against its bike once, and only if the station's revision hasn't changed.
  claim @unexplained is none
  claim if old @unexplained is some(refusal) and listing.names(refusal.order.bike) {
    @rests.setbacks(refusal.order.bike)
      == (old @rests).setbacks(refusal.order.bike)
        + if listing.revision == refusal.order.revision { 1 } else { 0 }
  }

  if @unexplained.take() is some(refusal) and listing.revision == refusal.order.revision {
    @rests.note_setback(refusal.order.bike, refusal.at)
  }

  @rests.forget_departed(listing)
  @refusals.end_unless(bike => listing.names(bike))
}
