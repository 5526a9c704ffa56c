// The state that the worker's tasks share. No other task runs during one of these methods.
import ./attempts { Attempts }
import ./campaign { Rollout, Station, Stations }
import ./feeding { Chunk, Feed }
import ./fleet { Fleet, LowSerial }
import ./installs { Order }
import ./ledger { Tally }
import ./reports { Listing, Report, Timing }
import ./rollout { Phase, Standing }

pub type Progress {
  bikes: Fleet,
  feeds: Map<Text, Feed>,
  limits: Rollout?,
  announced: Phase?,  // The phase that the log last gave.
}
  // Each station's feed is its own, and no method changes how many slots it has.
  claim every id, feed in @feeds { feed.station == id }
  claim every method {
    every id, feed in old @feeds { @feeds.get(id)?.slots == feed.slots }
  }

  // Whatever the tasks hear, in whatever order, a late message never moves a bike.
  claim every method { fleet.only_moves_on(old @bikes.sightings, @bikes.sightings) }

  // Nor does a bike that has failed ever become proven.
  claim every method {
    fleet.keeps_verdicts(old @bikes.ledger.histories, @bikes.ledger.histories)
  }

  // Whatever they hear or choose, the rollout keeps its limits.
  claim every method {
    @limits == old @limits and keeps_to(@limits, old @bikes.ledger.tally, @bikes.ledger.tally)
  }

// A count can start above its limit, if an earlier run had other limits, but then it doesn't grow.
// No proof or failure is forgotten, so a halt lasts for the rest of the run.
spec fn keeps_to(limits: Rollout?, before: Tally, after: Tally) -> Bool {
  given = limits else return true
  after.pending <= max(before.pending, given.at_once)
    and (before.proven >= given.rides or after.tried <= max(before.tried, given.trial))
    and after.proven >= before.proven
    and after.failed >= before.failed
}

pub shared port Shared = Progress {
  hear_answer,
  hear_listing,
  pause,
  start_chunk,
  is_settled,
  finish_chunk,
  count_refusals,
  choose_install,
  note_refusal,
  drop_order,
  give_up_on_lost,
  is_written_off,
  standing,
  take_failures,
  take_phase_change,
  low_serials,
  is_all_updated,
  snapshot,
}

pub fn Progress.new(take bikes: Fleet, stations: Stations, limits: Rollout?) -> Progress {
  // Each station gets the slots that the campaign gives it, and nothing that's known is lost.
  claim every id, feed in result.feeds {
    any station in stations { station.id == id and station.slots == feed.slots }
  }

  claim every station in stations { result.feeds.has(station.id) }
  claim identical(result.bikes, old bikes) and result.limits == limits

  var feeds = Map<Text, Feed>()
  for station in stations { feeds[station.id] = Feed.new(station.id, station.slots) }
  announced = rollout.standing(limits, bikes.ledger.tally)?.phase
  Progress { bikes, feeds, limits, announced }
}

fn Progress.hear_answer(
  edit self,
  station: Str,
  after_revision: Str,
  report: Report,
  timing: Timing,
) {
  claim before Fleet.hear(_, id, source, heard, timed) {
    id == station and source == :answer(after_revision) and heard == report and timed == timing
  }

  claim Fleet.hear called

  @bikes.hear(station, :answer(after_revision), report, timing)
}

fn Progress.hear_listing(edit self, station: Str, listing: Listing, timing: Timing) {
  // Every report is heard, so nothing that's known of a listed bike is older than the listing.
  claim every report in listing.bikes {
    @bikes.sightings.get(report.bike) is some(seen) and seen.serial >= report.serial
  }

  // What's known of a bike is changed only by a readable report of it, whose serial is no lower.
  claim every bike: Text {
    @bikes.sightings.get(bike) == (old @bikes.sightings).get(bike) or any report in listing.bikes {
      report.bike == bike
        and ((old @bikes.sightings).get(bike) is not some(known) or report.serial >= known.serial)
    }
  }

  claim before Fleet.hear(_, id, source, heard, timed) {
    id == station
      and listing.bikes.has(heard)
      and timed == timing
      and source == :listing(listing.revision)
  }

  // The station's feed hears it too, even if it's empty.
  claim before Feed.hear_listing(feed, heard) { feed.station == station and heard == listing }
  claim Feed.hear_listing called

  for report in listing.bikes {
    // These are Progress's own claims, which are slow to prove of this loop unless they're stated.
    invariant fleet.only_moves_on(old @bikes.sightings, @bikes.sightings)
    invariant keeps_to(@limits, old @bikes.ledger.tally, @bikes.ledger.tally)
    invariant fleet.keeps_verdicts(old @bikes.ledger.histories, @bikes.ledger.histories)

    @bikes.hear(station, :listing(listing.revision), report, timing)
  }

  @bikes.note_departures(station, listing)
  @feeds[station].hear_listing(listing)
}

fn Progress.pause(edit self, station: Str) {
  claim @feeds[station].is_paused

  @feeds[station].pause()
}

fn Progress.start_chunk(edit self, station: Str, now: MonotonicTime) -> Chunk? {
  // A chunk goes to the station that asked, if its bike last docked there and reported that count.
  claim if result is some(chunk) {
    chunk.station == station
      and not @feeds[station].is_paused
      and @bikes.sightings.get(chunk.bike) is some(seen)
      and seen.station == station
      and seen.stage == :copying(chunk.number)
  }

  // The choice is the feed's own, so no chunk that it would send is held back.
  claim before Feed.start_next(feed, bikes, at) {
    identical(feed, (old @feeds)[station]) and identical(bikes, old @bikes) and at == now
  }

  claim last Feed.start_next returned chosen and chosen == result

  @feeds[station].start_next(@bikes, now)
}

fn Progress.is_settled(self, chunk: Chunk) -> Bool {
  @feeds[chunk.station].is_settled(chunk, @bikes)
}

fn Progress.finish_chunk(edit self, chunk: Chunk, reply: Report?, timing: Timing) {
  claim before Fleet.hear(_, id, source, heard, timed) {
    id == chunk.station and reply == heard and timed == timing and source == :answer(chunk.revision)
  }

  claim if reply is not none { Fleet.hear called }

  // The chunk's own slot is always given back.
  claim before Feed.finish(feed, finished, _, _) {
    feed.station == chunk.station and finished == chunk
  }

  claim Feed.finish called

  if reply is some(report) {
    @bikes.hear(chunk.station, :answer(chunk.revision), report, timing)
  }

  @feeds[chunk.station].finish(chunk, @bikes, timing.heard_at)
}

fn Progress.count_refusals(edit self, chunk: Chunk, is_refused: Bool) -> Bool {
  @feeds[chunk.station].count_refusals(chunk, is_refused)
}

// The order is counted in the same step, so that no other station can take its place.
fn Progress.choose_install(
  edit self,
  station: Station,
  listing: Listing,
  for_riders: Size,
  earlier: Attempts,
  now: MonotonicTime,
) -> Order? {
  claim if result is some(order) {
    order.station == station.id
      and order.revision == listing.revision
      and installs.available_in(listing, station.id, old @bikes) - 1 - for_riders >= station.minimum
  }

  // Its bike is tried and pending from this moment, and any earlier silence no longer counts.
  claim if result is some(order) {
    @bikes.ledger.is_tried(order.bike)
      and @bikes.ledger.is_pending(order.bike)
      and @bikes.quiet_since.get(order.bike) == now
  }

  // None is chosen once enough bikes have failed.
  claim if @limits is some(limits) and (old @bikes).ledger.tally.failed >= limits.halt_after {
    result is none
  }

  // No order that the rule allows is held back.
  claim result == installs.choose(station, listing, for_riders, old @bikes, @limits, earlier, now)

  order = try installs.choose(station, listing, for_riders, @bikes, @limits, earlier, now)
  @bikes.note_order(order, now)
  order
}

fn Progress.note_refusal(edit self, order: Order) { @bikes.note_refusal(order) }
fn Progress.drop_order(edit self, order: Order) { @bikes.drop_order(order) }

// Finds the lost bikes and gives up on them in one step, so that no report can come in between.
// Returns the station of each one's last order.
fn Progress.give_up_on_lost(
  edit self,
  started_at: MonotonicTime,
  now: MonotonicTime,
) -> Map<Text, Text> {
  // A bike is given up on exactly when it's in the fleet, is pending and has been quiet for so
  // long.
  claim every bike: Text {
    result.has(bike)
      == (@limits?.lost_after is some(limit)
        and @bikes.ledger.members.has(bike)
        and (old @bikes).ledger.is_pending(bike)
        and now - ((old @bikes).quiet_since.get(bike) else started_at) >= 1s * limit)
  }

  // It's then no longer pending, and no other bike is touched.
  claim every bike: Text {
    if result.has(bike) {
      not @bikes.ledger.is_pending(bike)
    } else {
      @bikes.ledger.histories.get(bike) == (old @bikes).ledger.histories.get(bike)
    }
  }

  // Being lost isn't a failure or a proof, and frees no place in a trial.
  claim @bikes.ledger.tally
    == Tally { ..(old @bikes).ledger.tally, pending: @bikes.ledger.tally.pending }

  // Nothing changes that the list's entries are made from.
  claim identical(@bikes.sightings, old @bikes.sightings)
    and identical(@bikes.ledger.members, old @bikes.ledger.members)
    and @bikes.image == old @bikes.image

  seconds = @limits?.lost_after else return Map()
  var stations = Map<Text, Text>()
  for bike in @bikes.lost(1s * seconds, started_at, now) { stations[bike] = @bikes.give_up(bike) }
  stations
}

fn Progress.is_written_off(self, order: Order) -> Bool {
  @bikes.ledger.histories[order.bike].is_written_off_at(order.station)
}

fn Progress.standing(self) -> Standing? { rollout.standing(@limits, @bikes.ledger.tally) }

// Returns each bike that has just failed, with its station, to the first task that asks.
fn Progress.take_failures(edit self) -> Map<Text, Text> { @bikes.take_failures() }

// Returns the rollout's standing to the first task that asks after its phase has changed.
fn Progress.take_phase_change(edit self) -> Standing? {
  current = try @standing()
  if @announced == current.phase { return none }
  @announced = current.phase
  current
}

fn Progress.low_serials(self, listing: Listing) -> Map<Text, LowSerial> {
  @bikes.low_serials(listing.bikes)
}

fn Progress.is_all_updated(self) -> Bool { @bikes.is_all_updated() }
fn Progress.snapshot(self) -> Fleet { @bikes }
