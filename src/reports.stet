// What a station says about a docked bike, and how far along that shows the bike to be.
import json { Json }
import ./firmware { Image }

// Only an available bike can be rented. An unavailable one may be reserved, or low on charge.
pub type Status = available | unavailable | installing | workshop

pub data Report {
  bike: Text,
  // The lock raises this whenever it docks or anything below changes, so it puts the reports of
  // different stations in order.
  serial: Int,
  status: Status,
  running: Text,  // The id of the software that the lock runs.

  // The id of the software that it's receiving, if any, and what has become of that.
  image: Text? = none,
  chunks: Int = 0,
  install_failed: Bool = false,
}

// A report as it's sent, in which a null means the same as leaving its field out.
pub data SentReport is Json {
  bike: Text,
  serial: Int,
  status: Status,
  running: Text,
  image: Text?,
  chunks: Int?,
  install_failed: Bool?,
}

pub Report is StandIn {
  fn stand_in(self) -> SentReport {
    Report { bike, serial, status, running, image, chunks, install_failed } = self
    SentReport { bike, serial, status, running, image, chunks, install_failed }
  }

  fn from_stand_in(take sent: SentReport) -> Report? {
    SentReport { bike, serial, status, running, image, chunks, install_failed } = take sent
    Report {
      bike,
      serial,
      status,
      running,
      image,
      chunks: chunks else 0,
      install_failed: install_failed else false,
    }
  }
}

// What's known of when a report was made. A listing can be older than its request.
pub data Timing { asked_at: MonotonicTime, heard_at: MonotonicTime }

// What brought a report. An answer to a chunk or an order has no revision of its own, so it goes
// with the last one that the station gave before the request was sent.
pub type Source = listing(revision: Str) | answer(after_revision: Str)

// All the bikes that were docked at a station at one moment. The revision is one that the station
// has never used before whenever a bike arrives, leaves or changes its status.
pub data Listing {
  revision: Text,
  bikes: Docked,  // The reports that could be read.

  // Why each of the others couldn't, by its bike. Those with no readable id share the key none.
  unreadable: Map<Text?, Text> = Map(),
}

// A bike that was listed twice would count as two available ones.
pub type Docked = List<Report>
  where Set.of(it.map(report => report.bike)).size == it.size, "has the same bike twice"

// Returns true if the bike is shown to be docked, even by a report that can't be read.
pub fn Listing.names(self, bike: Str) -> Bool {
  @bikes.any(report => report.bike == bike) or @unreadable.has(bike)
}

// A listing as it's sent. Each report is read by itself, so that a bad one spoils no other.
pub data SentListing is Json { revision: Text, bikes: RawReports }

pub type RawReports = List<json.RawJson> where has_distinct_ids(it), "has the same bike twice"

data Named is Json { bike: Text }

fn id_in(raw: json.RawJson) -> Text? {
  raw.decode<Named>().bike catch _ { none }
}

fn has_distinct_ids(listed: [json.RawJson]) -> Bool {
  ids = listed.filter_map(raw => id_in(raw))
  Set.of(ids).size == ids.size
}

pub fn SentListing.decode(self) -> Listing {
  claim result.revision == @revision

  var bikes = List<Report>(), unreadable = Map<Text?, Text>()
  for raw in @bikes {
    report = raw.decode<Report>() catch e {
      _ = unreadable.get_or_insert(id_in(raw), "{e}")
      continue
    }

    bikes.push(report)
  }

  Listing { revision: @revision, bikes, unreadable }
}

pub table Fault  | text: Str {
  in_repair      | "held for repair"
  install_failed | "the installation failed"
  bad_count      | "its lock reports an impossible chunk count"
}

pub type Stage = copying(chunks: Size) | copied | installing | updated | workshop(Fault)

pub fn Report.stage(self, image: Image) -> Stage {
  claim (result is :updated) == (@running == image.id)

  // The count is the lock's own. Chunks of other software don't count.
  claim if result is :copying(count) {
    count < image.chunk_count and count == if @image == image.id { @chunks } else { 0 }
  }

  claim (result is :copied)
    == (@running != image.id
      and @status is :available | :unavailable
      and @image == image.id
      and @chunks == image.chunk_count
      and not @install_failed)

  // A working bike that lacks some chunks isn't given up on.
  claim if @running != image.id
      and @status is :available | :unavailable
      and (@image != image.id or (0 <= @chunks < image.chunk_count and not @install_failed)) {
    result is :copying(_)
  }

  // A bike is for the workshop exactly when it lacks the software and has one of the three faults.
  claim (result is :workshop(_))
    == (@running != image.id
      and (@status is :workshop
        or (@status is not :installing
          and @image == image.id
          and (@install_failed or @chunks < 0 or @chunks > image.chunk_count))))

  // Nothing is copied to a bike that's in the middle of an installation.
  claim (result is :installing) == (@running != image.id and @status is :installing)

  if @running == image.id { return :updated }
  if @status is :workshop { return :workshop(:in_repair) }
  if @status is :installing { return :installing }
  if @image != image.id { return :copying(0) }
  if @install_failed { return :workshop(:install_failed) }
  if not 0 <= @chunks <= image.chunk_count { return :workshop(:bad_count) }
  if @chunks == image.chunk_count { :copied } else { :copying(@chunks) }
}
