// All that's known of the bikes. Their sightings and histories are saved, while their holds, bars
// and silence timers last for one run. hearing.stet says what a report does to each of those.
part hearing

import ./bars { Bars }
import ./firmware { Image }
import ./history { History }
import ./holds { Holds }
import ./installs { Order }
import ./ledger { Ledger, Tally }
import ./reports { Listing, Report, Source, Stage, Timing }

// A bike's location is the station where it last docked, though it may since have been ridden off.
pub data Sighting { station: Text, serial: Int, stage: Stage, is_available: Bool = false }

pub type Fleet {
  pub readonly image: Image,

  // Visiting bikes are followed too, since they count toward a station's minimum.
  pub readonly sightings: Map<Text, Sighting>,
  pub readonly ledger: Ledger,

  // No request outlives its run, so these aren't saved.
  holds: Holds,

  // When each pending bike last had a believed report or an order, if it has had one in this run.
  pub readonly quiet_since: Map<Text, MonotonicTime> = Map(),

  // The bikes that mustn't be ordered again where they are, in this run.
  pub readonly bars: Bars,

  // The failed bikes that haven't been logged yet, each with the station whose report showed it.
  new_failures: Map<Text, Text> = Map(),
}
  claim every method { only_moves_on(old @sightings, @sightings) }
  claim every method { keeps_verdicts(old @ledger.histories, @ledger.histories) }
  claim every bike, hold in @holds.by_bike { @sightings.get(bike)?.serial == hold.serial }
  claim every station: Text, bike: Text {
    if @bars.has(station, bike) { @sightings.get(bike)?.station == station }
  }

// No bike is forgotten or goes back to a lower serial, and only a higher one puts it somewhere
// else.
pub spec fn only_moves_on(before: Map<Text, Sighting>, after: Map<Text, Sighting>) -> Bool {
  every bike, known in before {
    after.get(bike) is some(seen)
      and (seen.serial > known.serial
        or (seen.serial == known.serial and seen.station == known.station))
  }
}

// No proof or failure is taken back, and a bike that has failed doesn't become proven.
pub spec fn keeps_verdicts(before: Map<Text, History>, after: Map<Text, History>) -> Bool {
  every bike, earlier in before {
    after.get(bike) is some(later)
      and (not earlier.is_proven or later.is_proven)
      and (not earlier.has_failed or (later.has_failed and later.is_proven == earlier.is_proven))
  }
}

pub fn Fleet.new(
  image: Image,
  members: [Text],
  take sightings: Map<Text, Sighting> = Map(),
  take histories: Map<Text, History> = Map(),
) -> Fleet {
  // A failure may have been saved before there were histories, or before its bike joined the fleet.
  for bike in members {
    if sightings.get(bike)?.stage == :workshop(:install_failed) {
      histories.get_or_insert(bike, History {}).has_failed = true
    }
  }

  ledger = Ledger.new(Set.of(members), histories)
  Fleet { image, sightings, ledger, holds: Holds.new(), bars: Bars.new() }
}

pub fn Fleet.note_departures(edit self, station: Str, listing: Listing) {
  @bars.lift_for_departed(station, listing)
}

pub fn Fleet.take_failures(edit self) -> Map<Text, Text> { replace(edit @new_failures, Map()) }

pub fn Fleet.note_order(edit self, order: Order, now: MonotonicTime) {
  @quiet_since[order.bike] = now
  serial = @sightings[order.bike].serial
  @ledger.change(order.bike, past => past.note_order(order.station, order.revision, serial))
}

pub fn Fleet.note_refusal(edit self, order: Order) {
  @ledger.change(order.bike, past => past.note_refusal(order.station))
}

pub fn Fleet.drop_order(edit self, order: Order) {
  @ledger.change(order.bike, past => past.drop_order(order.station))
}

// Returns the fleet's pending bikes that have been quiet for this long since the run started.
pub fn Fleet.lost(
  self,
  lost_after: Duration,
  started_at: MonotonicTime,
  now: MonotonicTime,
) -> List<Text> {
  claim every bike: Text {
    result.has(bike)
      == (@ledger.members.has(bike)
        and @ledger.is_pending(bike)
        and now - (@quiet_since.get(bike) else started_at) >= lost_after)
  }

  var found = List<Text>()
  for bike, past in @ledger.histories {
    if not past.is_pending() or not @ledger.members.has(bike) { continue }
    since = @quiet_since.get(bike) else started_at
    if now - since >= lost_after { found.push(bike) }
  }

  found
}

// Returns the station of the bike's last order.
pub fn Fleet.give_up(edit self, bike: Str) -> Text {
  claim @ledger.tally == Tally { ..old @ledger.tally, pending: @ledger.tally.pending }
  claim @ledger.tally.pending <= old @ledger.tally.pending

  latest = @ledger.histories[bike].orders.last() else panic("a pending bike has an order")
  @ledger.change(bike, past => past.write_off())
  latest.station
}

// Returns true if the bike's newest report came from this station, and said that it could be
// rented.
pub fn Fleet.is_available_at(self, station: Str, bike: Str) -> Bool {
  @sightings.get(bike) is some(seen) and seen.station == station and seen.is_available
}

// Returns the stage of one of the fleet's bikes, if this station is the last that it's known to
// have docked at. A sighting isn't enough, since it may have been saved when the fleet was
// different.
pub fn Fleet.stage_at(self, station: Str, bike: Str) -> Stage? {
  if not @ledger.members.has(bike) { return none }
  sighting = try @sightings.get(bike)
  if sighting.station == station { sighting.stage } else { none }
}

pub data LowSerial { listed: Int, known: Int }

// Returns the fleet's bikes whose serials in these reports are below the ones that are known.
pub fn Fleet.low_serials(self, listed: [Report]) -> Map<Text, LowSerial> {
  var found = Map<Text, LowSerial>()
  for report in listed {
    known = @sightings.get(report.bike) else continue
    if report.serial < known.serial and @ledger.members.has(report.bike) {
      found[report.bike] = LowSerial { listed: report.serial, known: known.serial }
    }
  }

  found
}

pub fn Fleet.is_all_updated(self) -> Bool {
  claim result == every bike in @ledger.members {
    @sightings.get(bike) is some(seen) and seen.stage is :updated
  }

  @ledger.members.all(bike => @sightings.get(bike)?.stage == :updated)
}
