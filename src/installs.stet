// Decides whether a station can spare a bike for its installation.
import ./campaign { Station }
import ./fleet { Fleet }
import ./reports { Listing, Report }
import ./rests { Rests }

// A rest can be over before the next listing, and then it lets no other bike go first. So a bike
// that has had more setbacks than this also goes behind those that have had fewer.
const forgiven_setbacks = 2

// An order to install. Only `choose` makes one. The station carries it out only if it's still at
// this revision, so the bikes that were counted are still there, however late the order arrives.
pub type Order { pub readonly station: Text, pub readonly bike: Text, pub readonly revision: Text }

// A listing can be behind what's known, so a bike's newest report has to agree with it.
fn can_be_rented(report: Report, station: Str, bikes: Fleet) -> Bool {
  report.status is :available and bikes.is_available_at(station, report.bike)
}

fn is_ready(report: Report, station: Str, bikes: Fleet) -> Bool {
  can_be_rented(report, station, bikes)
    and report.stage(bikes.image) is :copied
    and bikes.stage_at(station, report.bike) == :copied
}

// The bikes that are listed as available, less any that's known to be elsewhere or out of service.
pub spec fn available_in(listing: Listing, station: Str, bikes: Fleet) -> Int {
  listing.bikes.count(report => {
    report.status is :available
      and bikes.sightings.get(report.bike) is some(seen)
      and seen.station == station
      and seen.is_available
  })
}

// Picks one bike. Its installation changes the revision, so a second needs a new listing.
pub fn choose(
  station: Station,
  listing: Listing,
  for_riders: Size,
  bikes: Fleet,
  resting: Rests,
  now: MonotonicTime,
) -> Order? {
  spec available = available_in(listing, station.id, bikes)

  // The station is left with its minimum, even after the expected riders have come.
  claim if result is some(order) {
    available - 1 - for_riders >= station.minimum
      and order.station == station.id
      and order.revision == listing.revision
  }

  // Nobody's reserved bike is taken, and nor is one that lacks a chunk, has already been tried or
  // doesn't need the software.
  claim if result is some(order) {
    any report in listing.bikes {
      report.bike == order.bike
        and report.status is :available
        and report.image == bikes.image.id
        and report.chunks == bikes.image.chunk_count
        and not report.install_failed
        and report.running != bikes.image.id
    }
  }

  // Nor is one from outside the fleet, or one whose newest report tells another story.
  claim if result is some(order) {
    bikes.members.has(order.bike)
      and bikes.sightings.get(order.bike) is some(seen)
      and seen.station == station.id
      and seen.stage is :copied
      and seen.is_available
  }

  // A ready bike that can be spared isn't left waiting, nor put behind one that keeps failing.
  claim every report in listing.bikes {
    if available - 1 - for_riders >= station.minimum
        and bikes.members.has(report.bike)
        and report.status is :available
        and report.stage(bikes.image) is :copied
        and bikes.sightings.get(report.bike) is some(seen)
        and seen.station == station.id
        and seen.stage is :copied
        and seen.is_available
        and not resting.is_resting(report.bike, now) {
      result is some(order)
        and (resting.setbacks(order.bike) < 3
          or resting.setbacks(order.bike) <= resting.setbacks(report.bike))
    }
  }

  for_rent = listing.bikes.count(report => can_be_rented(report, station.id, bikes))
  if for_rent - for_riders <= station.minimum { return none }
  ready = listing.bikes.filter(report => {
    is_ready(report, station.id, bikes) and not resting.is_resting(report.bike, now)
  })

  chosen = try ready.min_by(report => max(resting.setbacks(report.bike), forgiven_setbacks))
  Order { station: station.id, bike: chosen.bike, revision: listing.revision }
}
