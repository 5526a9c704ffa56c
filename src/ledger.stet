// Keeps the fleet's members, each bike's history, and a running count of those histories, since
// that's needed for every order.
import ./history { History }

pub data Tally { tried: Int, pending: Int, proven: Int, failed: Int }

fn tally_of(past: History) -> Tally {
  Tally {
    tried: Int(past.is_tried()),
    pending: Int(past.is_pending()),
    proven: Int(past.is_proven),
    failed: Int(past.has_failed),
  }
}

pub type Ledger {
  pub readonly members: Set<Text>,

  // A bike that's taken out of the fleet keeps its history, in case it's put back.
  pub readonly histories: Map<Text, History>,
  pub readonly tally: Tally,
}
  // The counts are never stale, and are of the fleet's bikes alone.
  claim @tally.tried == @histories.count((bike, past) => @members.has(bike) and past.is_tried())
  claim @tally.pending == @histories.count((bike, past) => @members.has(bike) and past.is_pending())
  claim @tally.proven == @histories.count((bike, past) => @members.has(bike) and past.is_proven)
  claim @tally.failed == @histories.count((bike, past) => @members.has(bike) and past.has_failed)

pub fn Ledger.new(take members: Set<Text>, take histories: Map<Text, History>) -> Ledger {
  tally = Tally {
    tried: histories.count((bike, past) => members.has(bike) and past.is_tried()),
    pending: histories.count((bike, past) => members.has(bike) and past.is_pending()),
    proven: histories.count((bike, past) => members.has(bike) and past.is_proven),
    failed: histories.count((bike, past) => members.has(bike) and past.has_failed),
  }

  Ledger { members, histories, tally }
}

pub fn Ledger.is_tried(self, bike: Str) -> Bool {
  @histories.get(bike) is some(past) and past.is_tried()
}

pub fn Ledger.is_pending(self, bike: Str) -> Bool {
  @histories.get(bike) is some(past) and past.is_pending()
}

pub fn Ledger.was_ordered_at(self, station: Str, bike: Str) -> Bool {
  @histories.get(bike) is some(past) and past.orders.any(order => order.station == station)
}

pub fn Ledger.change(edit self, bike: Str, update: fn(edit History)) {
  edit past = @histories.get_or_insert(bike, History {})
  before = tally_of(past)
  update(edit past)
  after = tally_of(past)
  if not @members.has(bike) { return }
  @tally.tried += after.tried - before.tried
  @tally.pending += after.pending - before.pending
  @tally.proven += after.proven - before.proven
  @tally.failed += after.failed - before.failed
}
