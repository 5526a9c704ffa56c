// A station can hold a bike for repair, or release it, without the lock's serial changing. So this
// keeps what else can put such reports in order. When in doubt the hold stays, since the bike may
// be fetched before another listing can tell of it again.
import ./reports { Report, Source, Timing }

pub data Hold {
  serial: Int,              // The bike's, when the hold was last reported.
  heard_at: MonotonicTime,  // When that was.

  // The revisions that the station gave before the answers that told of it, at that serial. A slow
  // chunk and an order can each bring one.
  stale_revisions: Set<Text> = Set(),
}

pub type Holds { pub readonly by_bike: Map<Text, Hold> }

pub fn Holds.new() -> Holds { Holds { by_bike: Map() } }

// The report would end a hold that wasn't yet known when it was asked for, or that came after its
// revision.
pub spec fn is_crossed(known: Holds, source: Source, report: Report, timing: Timing) -> Bool {
  report.status is not :workshop
    and known.by_bike.get(report.bike) is some(hold)
    and (timing.asked_at <= hold.heard_at
      or (source is :listing(listed) and hold.stale_revisions.has(listed)))
}

// Returns true if the bike stays held in spite of this report, which has the hold's serial. One
// that was under way when the hold was heard may be the older of the two, and a listing with a
// stale revision is.
pub fn Holds.outlasts(self, source: Source, report: Report, timing: Timing) -> Bool {
  hold = @by_bike.get(report.bike) else return false
  is_stale = source is :listing(revision) and hold.stale_revisions.has(revision)
  report.status is not :workshop and (timing.asked_at <= hold.heard_at or is_stale)
}

// The bike is held exactly if the report says so. A revision is stale if it came before an answer
// with the hold, until the serial changes.
pub spec fn follow_report(
  before: Holds,
  after: Holds,
  source: Source,
  report: Report,
  timing: Timing,
) -> Bool {
  hold = after.by_bike.get(report.bike) else return report.status is not :workshop
  report.status is :workshop and hold.heard_at == timing.heard_at and every given: Text {
    hold.stale_revisions.has(given)
      == ((source is :answer(revision) and revision == given)
        or (before.by_bike.get(report.bike) is some(earlier)
          and earlier.stale_revisions.has(given)
          and earlier.serial == report.serial))
  }
}

// Takes in a report that's believed.
pub fn Holds.hear(edit self, source: Source, report: Report, timing: Timing) {
  if report.status is not :workshop {
    @by_bike.swap_remove(report.bike)
    return
  }

  edit hold =
    @by_bike.get_or_insert(report.bike, Hold { serial: report.serial, heard_at: timing.heard_at })
  if hold.serial != report.serial { hold.stale_revisions.clear() }
  hold.serial = report.serial
  hold.heard_at = timing.heard_at
  if source is :answer(revision) { hold.stale_revisions.add(revision) }
}
