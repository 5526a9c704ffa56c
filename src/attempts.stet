// Keeps track of how one station's orders to install have ended.
import ./installs { Order }
import ./reports { Listing }
import ./rests { Rests }
import ./streaks { Streaks }

data Refusal { order: Order, at: MonotonicTime }

pub type Attempts {
  pub readonly rests: Rests,
  pub readonly refusals: Streaks,

  // How many orders each bike has had since it docked. If it's ready again, they came to nothing.
  order_counts: Map<Text, Int> = Map(),

  // Only the next listing can show whether a refusal was a rider's doing.
  unexplained: Refusal? = none,
}

pub fn Attempts.new() -> Attempts { Attempts { rests: Rests.new(), refusals: Streaks.new() } }

pub fn Attempts.orders(self, bike: Str) -> Int { @order_counts.get(bike) else 0 }

// Returns true if it's time to log that the station keeps refusing this bike.
pub fn Attempts.note_refusal(edit self, order: Order, now: MonotonicTime) -> Bool {
  claim identical(@rests, old @rests) and @unexplained == Refusal { order, at: now }
  claim @orders(order.bike) == (old self).orders(order.bike) + 1
  claim @refusals.length(order.bike) == (old @refusals).length(order.bike) + 1

  @unexplained = Refusal { order, at: now }
  @order_counts.get_or_insert(order.bike, 0) += 1
  @refusals.extend(order.bike)
}

// Takes in any result but a refusal. A bike is only chosen again if its order came to nothing, and
// then the others go first.
pub fn Attempts.note_other_result(edit self, order: Order, now: MonotonicTime) {
  @rests.note_setback(order.bike, now)
  @order_counts.get_or_insert(order.bike, 0) += 1
  @refusals.end(order.bike)
}

pub fn Attempts.hear_listing(edit self, listing: Listing) {
  // A refusal counts against its bike once, and only if the station's revision hasn't changed.
  claim @unexplained is none
  claim if old @unexplained is some(refusal) and listing.names(refusal.order.bike) {
    @rests.setbacks(refusal.order.bike)
      == (old @rests).setbacks(refusal.order.bike)
        + if listing.revision == refusal.order.revision { 1 } else { 0 }
  }

  if @unexplained.take() is some(refusal) and listing.revision == refusal.order.revision {
    @rests.note_setback(refusal.order.bike, refusal.at)
  }

  @rests.forget_departed(listing)
  @order_counts.retain((bike, _) => listing.names(bike))
  @refusals.end_unless(bike => listing.names(bike))
}
