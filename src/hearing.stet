// What a report does to what's known of its bike. Each rule has a section, with the spec function
// that `Fleet.hear` claims of it, and then its code.
part of fleet

// Takes in a report that came through this station, unless it's late.
pub fn Fleet.hear(edit self, station: Str, source: Source, report: Report, timing: Timing) {
  // A late message from a previous station changes nothing.
  claim if (old @sightings).get(report.bike) is some(known)
      and station != known.station
      and report.serial <= known.serial {
    identical(self, old self)
  }

  // Nor does any other report that isn't believed.
  spec is_believed = believes(old self, station, source, report, timing)
  claim if not is_believed { identical(self, old self) }

  // A believed report has the effects that are set out in holds.stet, and below.
  claim if is_believed {
    holds.follow_report(old @holds, @holds, source, report, timing)
  }

  claim if is_believed { sighting_follows(self, station, report) }
  claim if is_believed { failures_follow(old self, self, station, report) }
  claim if is_believed { timer_follows(self, report, timing) }
  claim if is_believed { bars_follow(old self, self, station, report) }

  // No other bike is touched.
  claim every other: Text {
    other == report.bike
      or (@sightings.get(other) == (old @sightings).get(other)
        and @holds.by_bike.get(other) == (old @holds).by_bike.get(other)
        and @quiet_since.get(other) == (old @quiet_since).get(other))
  }

  if @is_late(station, source, report, timing) { return }
  @update_sighting(station, source, report, timing)
  @update_history(station, source, report)
  @restart_timer(report.bike, timing.heard_at)
  @update_bar(station, report)
}

// ## Which reports are believed

// A newer one always is, even if its count is lower. So is its own station's next word, unless that
// may be older than a hold for repair.
spec fn believes(
  bikes: Fleet,
  station: Str,
  source: Source,
  report: Report,
  timing: Timing,
) -> Bool {
  bikes.sightings.get(report.bike) is not some(known)
    or report.serial > known.serial
    or (report.serial == known.serial
      and station == known.station
      and not holds.is_crossed(bikes.holds, source, report, timing))
}

// A station can change a bike's status without the lock knowing, as when it's reserved. So the
// same serial is news from the same station, though never from another.
fn Fleet.is_late(self, station: Str, source: Source, report: Report, timing: Timing) -> Bool {
  known = @sightings.get(report.bike) else return false
  if report.serial != known.serial { return report.serial < known.serial }
  station != known.station or @holds.outlasts(source, report, timing)
}

// ## Sightings

spec fn sighting_follows(after: Fleet, station: Str, report: Report) -> Bool {
  after.sightings.get(report.bike) is some(seen)
    and seen.station == station
    and seen.serial == report.serial
    and seen.stage == report.stage(after.image)
    and seen.is_available == (report.status is :available)
}

// A hold has its sighting's serial, and a bar is at its sighting's station, so they move on with
// it.
fn Fleet.update_sighting(edit self, station: Str, source: Source, report: Report, timing: Timing) {
  proved require believes(self, station, source, report, timing)

  if @sightings.get(report.bike) is some(previous) and previous.station != station {
    @bars.lift(previous.station, report.bike)
  }

  @sightings[report.bike] = Sighting {
    station,
    serial: report.serial,
    stage: report.stage(@image),
    is_available: report.status is :available,
  }

  @holds.hear(source, report, timing)
}

// ## Histories, and the failures to log

// A failure is kept for the log exactly when it's counted.
spec fn failures_follow(before: Fleet, after: Fleet, station: Str, report: Report) -> Bool {
  every bike: Text {
    after.new_failures.get(bike)
      == if bike == report.bike and after.ledger.tally.failed > before.ledger.tally.failed {
        some(station)
      } else {
        before.new_failures.get(bike)
      }
  }
}

// A visitor has no history, but a bike that was taken out of the fleet is still followed.
fn Fleet.update_history(edit self, station: Str, source: Source, report: Report) {
  if not @ledger.members.has(report.bike) and not @ledger.histories.has(report.bike) { return }
  failed_before = @ledger.tally.failed
  @ledger.change(report.bike, past => past.hear(station, source, report, @image))
  if @ledger.tally.failed > failed_before { @new_failures[report.bike] = station }
}

// ## Silence timers

spec fn timer_follows(after: Fleet, report: Report, timing: Timing) -> Bool {
  not after.ledger.is_pending(report.bike) or after.quiet_since.get(report.bike) == timing.heard_at
}

// Only a pending bike can be lost.
fn Fleet.restart_timer(edit self, bike: Str, now: MonotonicTime) {
  if @ledger.is_pending(bike) { @quiet_since[bike] = now }
}

// ## Bars

// A bike is barred once it's seen installing where it was ordered, and until it's seen at another
// station or as a workshop bike.
spec fn bars_follow(before: Fleet, after: Fleet, station: Str, report: Report) -> Bool {
  is_for_workshop = report.status is :workshop or report.stage(before.image) is :workshop(_)
  every at: Text, bike: Text {
    after.bars.has(at, bike)
      == if bike == report.bike {
        at == station
          and ((report.status is :installing and after.ledger.was_ordered_at(at, bike))
            or (before.bars.has(at, bike) and not is_for_workshop))
      } else {
        before.bars.has(at, bike)
      }
  }
}

// A held bike that runs the new software has the stage `updated`, so its status is needed too.
fn Fleet.update_bar(edit self, station: Str, report: Report) {
  proved require @sightings.get(report.bike)?.station == station

  if report.status is :workshop or report.stage(@image) is :workshop(_) {
    @bars.lift(station, report.bike)
  } else if report.status is :installing and @ledger.was_ordered_at(station, report.bike) {
    @bars.add(station, report.bike)
  }
}

// However two messages are delayed, they leave a bike in the same place and at the same stage.
pub fn order_of_arrival_is_ignored(
  fleet: Fleet,
  a: (Text, Source, Report, Timing),
  b: (Text, Source, Report, Timing),
) -> Bool {
  claim if a.2.bike == b.2.bike and a.2.serial != b.2.serial { result }

  var in_order = copy fleet, swapped = copy fleet
  in_order.hear(a.0, a.1, a.2, a.3)
  in_order.hear(b.0, b.1, b.2, b.3)
  swapped.hear(b.0, b.1, b.2, b.3)
  swapped.hear(a.0, a.1, a.2, a.3)
  in_order.sightings.get(a.2.bike) == swapped.sightings.get(a.2.bike)
}
