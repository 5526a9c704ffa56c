// Decides whether a station can spare a bike for its installation.
import ./attempts { Attempts }
import ./campaign { Rollout, Station }
import ./fleet { Fleet }
import ./giving_way
import ./reports { Listing, Report }
import ./rollout

// An order to install. Only `choose` makes one. The station carries it out only if it's still at
// this revision, so the bikes that were counted are still there, however late the order arrives.
pub type Order {
  pub readonly station: Text,
  pub readonly bike: Text,
  pub readonly revision: Text,
  pub readonly is_for_trial: Bool = false,
}

// A listing can be behind what's known, so a bike's newest report has to agree with it.
fn can_be_rented(report: Report, station: Str, bikes: Fleet) -> Bool {
  report.status is :available and bikes.is_available_at(station, report.bike)
}

// Returns true if the bike could be ordered now, should the station be able to spare it.
fn is_ready(
  report: Report,
  station: Str,
  bikes: Fleet,
  limits: Rollout?,
  earlier: Attempts,
  now: MonotonicTime,
) -> Bool {
  can_be_rented(report, station, bikes)
    and report.stage(bikes.image) is :copied
    and bikes.stage_at(station, report.bike) == :copied
    and not bikes.bars.has(station, report.bike)
    and not earlier.rests.is_resting(report.bike, now)
    and rollout.allows(limits, bikes.ledger, report.bike)
}

// Refusals decide first, then setbacks, and then the order of the listing.
fn first_in_line(ready: [Report], earlier: Attempts) -> read Report? {
  least_ordered = try ready.min_by(report => earlier.orders(report.bike))
  fewest_orders = earlier.orders(least_ordered.bike)
  ready.min_by(
    report => (
      giving_way.for_refusals(earlier, report.bike, fewest_orders),
      giving_way.for_setbacks(earlier.rests, report.bike),
    )
  )
}

// The bikes that are listed as available, less any that's known to be elsewhere or out of service.
pub spec fn available_in(listing: Listing, station: Str, bikes: Fleet) -> Int {
  listing.bikes.count(report => {
    report.status is :available
      and bikes.sightings.get(report.bike) is some(seen)
      and seen.station == station
      and seen.is_available
  })
}

// What the claims mean by ready. It's kept apart from `is_ready`, so that one slip can't change
// both.
spec fn counts_as_ready(
  report: Report,
  station: Str,
  bikes: Fleet,
  limits: Rollout?,
  earlier: Attempts,
  now: MonotonicTime,
) -> Bool {
  bikes.ledger.members.has(report.bike)
    and report.status is :available
    and report.stage(bikes.image) is :copied
    and bikes.sightings.get(report.bike) is some(seen)
    and seen.station == station
    and seen.stage is :copied
    and seen.is_available
    and not bikes.bars.has(station, report.bike)
    and not earlier.rests.is_resting(report.bike, now)
    and rollout.allows(limits, bikes.ledger, report.bike)
}

// Picks one bike. Its installation changes the revision, so a second needs a new listing.
pub fn choose(
  station: Station,
  listing: Listing,
  for_riders: Size,
  bikes: Fleet,
  limits: Rollout?,
  earlier: Attempts,
  now: MonotonicTime,
) -> Order? {
  spec available = available_in(listing, station.id, bikes)

  // The station is left with its minimum, even after the expected riders have come.
  claim if result is some(order) {
    available - 1 - for_riders >= station.minimum
      and order.station == station.id
      and order.revision == listing.revision
  }

  // Nobody's reserved bike is taken, and nor is one that lacks a chunk, has failed to install or
  // doesn't need the software.
  claim if result is some(order) {
    any report in listing.bikes {
      report.bike == order.bike
        and report.status is :available
        and report.image == bikes.image.id
        and report.chunks == bikes.image.chunk_count
        and not report.install_failed
        and report.running != bikes.image.id
    }
  }

  // Nor is one from outside the fleet, or one whose newest report tells another story.
  claim if result is some(order) {
    bikes.ledger.members.has(order.bike)
      and bikes.sightings.get(order.bike) is some(seen)
      and seen.station == station.id
      and seen.stage is :copied
      and seen.is_available
  }

  // Nor is one that's barred here.
  claim if result is some(order) { not bikes.bars.has(station.id, order.bike) }

  // Nor is one that the rollout holds back.
  claim if result is some(order) { rollout.allows(limits, bikes.ledger, order.bike) }

  // It's part of a trial until enough bikes are proven.
  claim if result is some(order) {
    order.is_for_trial == (limits is some(given) and bikes.ledger.tally.proven < given.rides)
  }

  // A ready bike that can be spared isn't left waiting. Nor is it put behind one that keeps
  // failing, unless it has to give way for its own refusals.
  claim every report in listing.bikes {
    if available - 1 - for_riders >= station.minimum
        and counts_as_ready(report, station.id, bikes, limits, earlier, now) {
      result is some(order)
        and (earlier.rests.setbacks(order.bike) < 3
          or earlier.rests.setbacks(order.bike) <= earlier.rests.setbacks(report.bike)
          or (earlier.refusals.length(report.bike) >= 3 and any other in listing.bikes {
            counts_as_ready(other, station.id, bikes, limits, earlier, now)
              and earlier.orders(other.bike) < earlier.orders(report.bike)
          }))
    }
  }

  // After three refusals in a row, a bike isn't chosen over a ready one that has had fewer orders.
  claim if result is some(order) and earlier.refusals.length(order.bike) >= 3 {
    every report in listing.bikes {
      if counts_as_ready(report, station.id, bikes, limits, earlier, now) {
        earlier.orders(order.bike) <= earlier.orders(report.bike)
      }
    }
  }

  for_rent = listing.bikes.count(report => can_be_rented(report, station.id, bikes))
  if for_rent - for_riders <= station.minimum { return none }
  ready = listing.bikes.filter(report => is_ready(report, station.id, bikes, limits, earlier, now))
  chosen = try first_in_line(ready, earlier)
  is_for_trial = rollout.standing(limits, bikes.ledger.tally)?.phase == :trial
  Order { station: station.id, bike: chosen.bike, revision: listing.revision, is_for_trial }
}
