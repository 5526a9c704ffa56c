// Decides when a bike that keeps having trouble goes behind the others at its station.
import ./attempts { Attempts }
import ./rests { Rests }

const forgiven_setbacks = 2

// Returns how far back a bike goes for its setbacks, when a chunk or an order is chosen. Those with
// only a few are level, at 0, so that the usual order decides among them.
//
// Rests aren't enough, since one can be over before the next listing, or before another faulty
// bike's chunk is given up on. Then it lets no sound bike go first.
pub fn for_setbacks(earlier: Rests, bike: Str) -> Int {
  setbacks = earlier.setbacks(bike)
  if setbacks > forgiven_setbacks { setbacks } else { 0 }
}

// Returns true if a bike's orders keep being refused, and another ready bike has had fewer. At a
// busy station those refusals aren't setbacks, since a rider may have caused each one.
pub fn for_refusals(earlier: Attempts, bike: Str, fewest_orders: Int) -> Bool {
  earlier.refusals.is_long(bike) and earlier.orders(bike) > fewest_orders
}
