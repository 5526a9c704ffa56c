import ./fleet { Fleet }
import ./reports { Report }
import ./samples { an_answer, holding, new_image, no_delay }

fn broken(bike: Str, serial: Int = 1) -> Report {
  Report { ..holding(bike, 10, serial), install_failed: true }
}

test "a bike counts once, and only while it's in the fleet" {
  var ledger = Ledger.new(Set.of(["a", "b"]), Map())
  for bike in ["a", "a", "b"] {
    ledger.change(bike, past => past.note_order("quay", "r1", 1))
  }

  expect ledger.tally == Tally { tried: 2, pending: 2, proven: 0, failed: 0 }

  smaller = Ledger.new(Set.of(["b"]), ledger.histories)
  expect smaller.tally == Tally { tried: 1, pending: 1, proven: 0, failed: 0 }
  expect Ledger.new(ledger.members, smaller.histories).tally == ledger.tally
}

test "neither a visitor's failure nor a late report of one is counted" {
  var bikes = Fleet.new(new_image, ["a"])
  bikes.hear("quay", an_answer, holding("a", 10, serial: 5), no_delay())
  bikes.hear("park", an_answer, broken("a", serial: each(4, 5)), no_delay())
  bikes.hear("park", an_answer, broken("visitor"), no_delay())
  expect bikes.ledger.tally.failed == 0

  bikes.hear("park", an_answer, broken("a", serial: 6), no_delay())
  expect bikes.ledger.tally.failed == 1
}

test "a failure that was saved with no history is counted, even after a repair" {
  var earlier = Fleet.new(new_image, [])
  earlier.hear("quay", an_answer, broken("a"), no_delay())
  var bikes = Fleet.new(new_image, ["a"], earlier.sightings)
  bikes.hear("quay", an_answer, holding("a", 0, serial: 2), no_delay())
  expect bikes.ledger.tally.failed == 1
}
