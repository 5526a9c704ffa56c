// Follows the bikes from station to station. All that's known of a bike is its newest report, and
// its history.
import ./firmware { Image }
import ./history { History }
import ./holds { Holds }
import ./installs { Order }
import ./ledger { Ledger, Tally }
import ./reports { Listing, Report, Source, Stage, Timing }
import ./bars { Bars }

// A bike's location is the station where it last docked, though it may since have been ridden off.
pub data Sighting { station: Text, serial: Int, stage: Stage, is_available: Bool = false }

pub type Fleet {
  pub readonly image: Image,

  // Visiting bikes are followed too, since they count toward a station's minimum.
  pub readonly sightings: Map<Text, Sighting>,
  pub readonly ledger: Ledger,

  // No request outlives its run, so these aren't saved.
  holds: Holds,

  // When each pending bike last had a believed report or an order, if it has had one in this run.
  pub readonly quiet_since: Map<Text, MonotonicTime> = Map(),

  // The bikes that mustn't be ordered again where they are, in this run.
  pub readonly bars: Bars,

  // The failed bikes that haven't been logged yet, each with the station whose report showed it.
  new_failures: Map<Text, Text> = Map(),
}
  claim every method { only_moves_on(old @sightings, @sightings) }
  claim every method { keeps_verdicts(old @ledger.histories, @ledger.histories) }
  claim every bike, hold in @holds.by_bike { @sightings.get(bike)?.serial == hold.serial }
  claim every station: Text, bike: Text {
    if @bars.has(station, bike) { @sightings.get(bike)?.station == station }
  }

// No bike is forgotten or goes back to a lower serial, and only a higher one puts it somewhere
// else.
pub spec fn only_moves_on(before: Map<Text, Sighting>, after: Map<Text, Sighting>) -> Bool {
  every bike, known in before {
    after.get(bike) is some(seen)
      and (seen.serial > known.serial
        or (seen.serial == known.serial and seen.station == known.station))
  }
}

// No proof or failure is taken back, and a bike that has failed doesn't become proven.
pub spec fn keeps_verdicts(before: Map<Text, History>, after: Map<Text, History>) -> Bool {
  every bike, earlier in before {
    after.get(bike) is some(later)
      and (not earlier.is_proven or later.is_proven)
      and (not earlier.has_failed or (later.has_failed and later.is_proven == earlier.is_proven))
  }
}

pub fn Fleet.new(
  image: Image,
  members: [Text],
  take sightings: Map<Text, Sighting> = Map(),
  take histories: Map<Text, History> = Map(),
) -> Fleet {
  // A failure may have been saved before there were histories, or before its bike joined the fleet.
  for bike in members {
    if sightings.get(bike)?.stage == :workshop(:install_failed) {
      histories.get_or_insert(bike, History {}).has_failed = true
    }
  }

  ledger = Ledger.new(Set.of(members), histories)
  Fleet { image, sightings, ledger, holds: Holds.new(), bars: Bars.new() }
}

// A station can change a bike's status without the lock knowing, as when it's reserved. So the
// same serial is news from the same station, though never from another.
fn Fleet.is_late(self, station: Str, source: Source, report: Report, timing: Timing) -> Bool {
  known = @sightings.get(report.bike) else return false
  if report.serial != known.serial { return report.serial < known.serial }
  station != known.station or @holds.outlasts(source, report, timing)
}

pub spec fn Sighting.is_from(self, station: Str, report: Report, image: Image) -> Bool {
  @station == station
    and @serial == report.serial
    and @stage == report.stage(image)
    and @is_available == (report.status is :available)
}

// Takes in a report that came through this station, unless it's late.
pub fn Fleet.hear(edit self, station: Str, source: Source, report: Report, timing: Timing) {
  // A late message from a previous station changes nothing.
  claim if (old @sightings).get(report.bike) is some(known)
      and station != known.station
      and report.serial <= known.serial {
    identical(self, old self)
  }

  // A newer one is always believed, even if its count is lower. So is its own station's next word,
  // unless that would end a hold for repair that wasn't yet known when it was asked for, or
  // that came after its revision.
  spec crosses_hold = holds.is_crossed(old @holds, source, report, timing)
  spec is_believed = (old @sightings).get(report.bike) is not some(known)
    or report.serial > known.serial
    or (report.serial == known.serial and station == known.station and not crosses_hold)
  claim if is_believed {
    @sightings.get(report.bike) is some(seen)
      and seen.is_from(station, report, @image)
      and (not @ledger.is_pending(report.bike) or @quiet_since.get(report.bike) == timing.heard_at)
  }

  // Such a report may be older than the hold, so like one with a lower serial, it changes nothing.
  claim if (old @sightings).get(report.bike) is some(known)
      and (report.serial < known.serial or (report.serial == known.serial and crosses_hold)) {
    identical(self, old self)
  }

  claim if is_believed {
    holds.follow_report(old @holds, @holds, source, report, timing)
  }

  // Nothing is made up, and no other bike is touched.
  claim @sightings.get(report.bike) == (old @sightings).get(report.bike)
    or (@sightings.get(report.bike) is some(seen) and seen.is_from(station, report, @image))
  claim every other: Text {
    other == report.bike
      or (@sightings.get(other) == (old @sightings).get(other)
        and @holds.by_bike.get(other) == (old @holds).by_bike.get(other)
        and @quiet_since.get(other) == (old @quiet_since).get(other))
  }

  // A bike is barred once it's seen installing where it was ordered, and until it's seen at
  // another station or as a workshop bike.
  spec is_for_workshop = report.status is :workshop or report.stage(old @image) is :workshop(_)
  claim every at: Text, bike: Text {
    @bars.has(at, bike)
      == if is_believed and bike == report.bike {
        at == station
          and ((report.status is :installing and @ledger.was_ordered_at(at, bike))
            or ((old @bars).has(at, bike) and not is_for_workshop))
      } else {
        (old @bars).has(at, bike)
      }
  }

  // A failure is kept for the log exactly when it's counted.
  claim every bike: Text {
    @new_failures.get(bike)
      == if bike == report.bike and @ledger.tally.failed > old @ledger.tally.failed {
        some(station)
      } else {
        (old @new_failures).get(bike)
      }
  }

  if @is_late(station, source, report, timing) { return }
  @holds.hear(source, report, timing)
  stage = report.stage(@image)
  if @sightings.get(report.bike) is some(known)
      and (known.station != station or report.status is :workshop or stage is :workshop(_)) {
    @bars.lift(known.station, report.bike)
  }

  @sightings[report.bike] = Sighting {
    station,
    serial: report.serial,
    stage,
    is_available: report.status is :available,
  }

  if @ledger.members.has(report.bike) or @ledger.histories.has(report.bike) {
    failed_before = @ledger.tally.failed
    @ledger.change(report.bike, past => past.hear(station, source, report, @image))
    if @ledger.tally.failed > failed_before { @new_failures[report.bike] = station }
  }

  if @ledger.is_pending(report.bike) { @quiet_since[report.bike] = timing.heard_at }
  if report.status is :installing and @ledger.was_ordered_at(station, report.bike) {
    @bars.add(station, report.bike)
  }
}

pub fn Fleet.note_departures(edit self, station: Str, listing: Listing) {
  @bars.lift_for_departed(station, listing)
}

pub fn Fleet.take_failures(edit self) -> Map<Text, Text> { replace(edit @new_failures, Map()) }

pub fn Fleet.note_order(edit self, order: Order, now: MonotonicTime) {
  @quiet_since[order.bike] = now
  serial = @sightings[order.bike].serial
  @ledger.change(order.bike, past => past.note_order(order.station, order.revision, serial))
}

pub fn Fleet.note_refusal(edit self, order: Order) {
  @ledger.change(order.bike, past => past.note_refusal(order.station))
}

pub fn Fleet.drop_order(edit self, order: Order) {
  @ledger.change(order.bike, past => past.drop_order(order.station))
}

// Returns the fleet's pending bikes that have been quiet for this long since the run started.
pub fn Fleet.lost(
  self,
  lost_after: Duration,
  started_at: MonotonicTime,
  now: MonotonicTime,
) -> List<Text> {
  claim every bike: Text {
    result.has(bike)
      == (@ledger.members.has(bike)
        and @ledger.is_pending(bike)
        and now - (@quiet_since.get(bike) else started_at) >= lost_after)
  }

  var found = List<Text>()
  for bike, past in @ledger.histories {
    if not past.is_pending() or not @ledger.members.has(bike) { continue }
    since = @quiet_since.get(bike) else started_at
    if now - since >= lost_after { found.push(bike) }
  }

  found
}

// Returns the station of the bike's last order.
pub fn Fleet.give_up(edit self, bike: Str) -> Text {
  claim @ledger.tally == Tally { ..old @ledger.tally, pending: @ledger.tally.pending }
  claim @ledger.tally.pending <= old @ledger.tally.pending

  latest = @ledger.histories[bike].orders.last() else panic("a pending bike has an order")
  @ledger.change(bike, past => past.write_off())
  latest.station
}

// Returns true if the bike's newest report came from this station, and said that it could be
// rented.
pub fn Fleet.is_available_at(self, station: Str, bike: Str) -> Bool {
  @sightings.get(bike) is some(seen) and seen.station == station and seen.is_available
}

// Returns the stage of one of the fleet's bikes, if this station is the last that it's known to
// have docked at. A sighting isn't enough, since it may have been saved when the fleet was
// different.
pub fn Fleet.stage_at(self, station: Str, bike: Str) -> Stage? {
  if not @ledger.members.has(bike) { return none }
  sighting = try @sightings.get(bike)
  if sighting.station == station { sighting.stage } else { none }
}

pub data LowSerial { listed: Int, known: Int }

// Returns the fleet's bikes whose serials in these reports are below the ones that are known.
pub fn Fleet.low_serials(self, listed: [Report]) -> Map<Text, LowSerial> {
  var found = Map<Text, LowSerial>()
  for report in listed {
    known = @sightings.get(report.bike) else continue
    if report.serial < known.serial and @ledger.members.has(report.bike) {
      found[report.bike] = LowSerial { listed: report.serial, known: known.serial }
    }
  }

  found
}

pub fn Fleet.is_all_updated(self) -> Bool {
  claim result == every bike in @ledger.members {
    @sightings.get(bike) is some(seen) and seen.stage is :updated
  }

  @ledger.members.all(bike => @sightings.get(bike)?.stage == :updated)
}

// However two messages are delayed, they leave a bike in the same place and at the same stage.
pub fn order_of_arrival_is_ignored(
  fleet: Fleet,
  a: (Text, Source, Report, Timing),
  b: (Text, Source, Report, Timing),
) -> Bool {
  claim if a.2.bike == b.2.bike and a.2.serial != b.2.serial { result }

  var in_order = copy fleet, swapped = copy fleet
  in_order.hear(a.0, a.1, a.2, a.3)
  in_order.hear(b.0, b.1, b.2, b.3)
  swapped.hear(b.0, b.1, b.2, b.3)
  swapped.hear(a.0, a.1, a.2, a.3)
  in_order.sightings.get(a.2.bike) == swapped.sightings.get(a.2.bike)
}
