// The state that the worker's tasks share. No other task runs during one of these methods.
import ./campaign { Station }
import ./feeding { Chunk, Feed }
import ./fleet { Fleet }
import ./installs { Order }
import ./reports { Listing, Report }
import ./rests { Rests }

pub type Progress { bikes: Fleet, feeds: Map<Text, Feed> }

pub shared port Shared = Progress {
  hear,
  hear_listing,
  pause,
  start_chunk,
  is_settled,
  finish_chunk,
  choose_install,
  is_all_updated,
  snapshot,
}

pub fn Progress.new(take bikes: Fleet, stations: [Station]) -> Progress {
  var feeds = Map<Text, Feed>()
  for station in stations { feeds[station.id] = Feed.new(station.id, station.slots) }
  Progress { bikes, feeds }
}

fn Progress.hear(edit self, station: Str, report: Report) { @bikes.hear(station, report) }

fn Progress.hear_listing(edit self, station: Str, listing: Listing) {
  for report in listing.bikes { @bikes.hear(station, report) }
  @feeds[station].hear_listing(listing)
}

fn Progress.pause(edit self, station: Str) { @feeds[station].pause() }

fn Progress.start_chunk(edit self, station: Str, now: MonotonicTime) -> Chunk? {
  @feeds[station].start_next(@bikes, now)
}

fn Progress.is_settled(self, chunk: Chunk) -> Bool {
  @feeds[chunk.station].is_settled(chunk, @bikes)
}

fn Progress.finish_chunk(edit self, chunk: Chunk, reply: Report?, now: MonotonicTime) {
  if reply is some(report) { @bikes.hear(chunk.station, report) }
  @feeds[chunk.station].finish(chunk, @bikes, now)
}

fn Progress.choose_install(
  self,
  station: Station,
  listing: Listing,
  for_riders: Size,
  resting: Rests,
  now: MonotonicTime,
) -> Order? {
  installs.choose(station, listing, for_riders, @bikes, resting, now)
}

fn Progress.is_all_updated(self) -> Bool { @bikes.is_all_updated() }
fn Progress.snapshot(self) -> Fleet { @bikes }
