// A fake city, whose stations behave as PROTOCOL.md says unless a test makes them stray.
import codec
import json
import sha256
import server/scenarios { FakeResponse, PeerRequest, Peers }
import ./reports { Listing, Report, Status }

// The usual city's software has five chunks, of which the last is short. Its campaigns allow an
// installation a minute, so one that lasts no longer has none. The quick city's has four chunks.
pub table Pace | bytes: Int     | install_time: Duration | install_seconds: Int | poll_every: Duration {
  usual        | 4 * 4096 + 100 | 20s                    | 60                   | 5s
  quick        | 4 * 4096       | 1s                     | 1                    | 1s
}

pub data Bike {
  station: Text?,  // This is none during a ride.
  report: Report,
  stored: List<u8> = [],
  install_ends: Moment? = none,
  ending: Ending? = none,  // That of its latest installation.
}

pub const chunk_time = 1s

// This stands for the status of a chunk that's never answered or stored.
pub const no_answer = 0

pub data Delivery { station: Text, bike: Text, number: Int, at: Moment, ends: Moment }

data Transfer { delivery: Delivery, image: Text, bytes: List<u8> }

pub data Installation { station: Text, bike: Text, at: Moment }

// How an installation ends.
pub type Ending =
  | updated(Status)
  | unchanged(Status)  // It keeps its old software, and doesn't say that anything failed.
  | install_failed
  | serial_restarted  // It's updated, and its serial starts again.
  | hangs

pub fn coming_out(is_updated: Bool, status: Status) -> Ending {
  if is_updated { :updated(status) } else { :unchanged(status) }
}

// A listing that was made. An unreadable report is given by its id, if that can be read.
pub data Look { revision: Text, readable: List<Report>, unreadable: List<Text?> }

pub fn Look.has(self, bike: Str) -> Bool {
  @unreadable.any(id => id == bike) or @readable.any(report => report.bike == bike)
}

data KeptListing { listing: Listing, until: Moment }

pub type Call = listing(Look) | chunk(bike: Text, status: Int) | order(bike: Text, status: Int)
pub data Exchange { station: Text, at: Moment, call: Call }

// What can become of an order: a visitor docks just before it, or it gets a 409 or a 500 for no
// reason.
pub type Mishap = overtaken | refused | failed

// A station that's out answers 503 to everything, or doesn't answer at all.
pub type Outage = unavailable | silent

// The ways to spoil a report, each of which gives one field some JSON that it can't have.
pub table Flaw | field: Str       | value: Str {
  charging     | "status"         | `"charging"`
  no_serial    | "serial"         | "null"
  huge_serial  | "serial"         | "99999999999999999999"
  odd_running  | "running"        | "[]"
  odd_image    | "image"          | "7"
  odd_chunks   | "chunks"         | "1.5"
  odd_failure  | "install_failed" | `"no"`
  no_id        | "bike"           | "null"
  odd_id       | "bike"           | "7"
}

pub shared type City {
  pub pace: Pace,
  // What the locks are being updated to, and how long that takes once it's copied.
  pub software: List<u8>,
  pub image: Text,
  pub install_time: Duration,
  pub bikes: Map<Text, Bike> = Map(),
  pub deliveries: List<Delivery> = [],
  pub installations: List<Installation> = [],
  pub history: List<Exchange> = [],
  pub stale_orders: Int = 0,
  // Each bike's status in the last listing or chunk's answer that was made of it.
  pub last_told: Map<Text, Status> = Map(),
  minimums: Map<Text, Int> = Map(),
  revisions: Map<Text, Int> = Map(),
  // How long each station's answers take to arrive.
  delays: Map<Text, Duration> = Map(),
  // How much longer than that its listings take.
  listing_delays: Map<Text, Duration> = Map(),
  // How long each station repeats a fresh listing, and the one that it's repeating.
  listing_lives: Map<Text, Duration> = Map(),
  kept_listings: Map<Text, KeptListing> = Map(),
  // How long each slow station takes over a chunk. It never answers 503.
  slow_chunks: Map<Text, Duration> = Map(),
  // The chunks that slow stations are still feeding.
  transfers: List<Transfer> = [],
  // The bikes whose locks store nothing.
  deaf: Set<Text> = Set(),
  // The bikes that will be held for repair as their next chunk or order arrives.
  suspect: Set<Text> = Set(),
  // How each bike's next installations will end. After those, it's updated and available.
  endings: Map<Text, List<Ending>> = Map(),
  // The bikes whose orders are answered with 200, and not carried out.
  stubborn: Set<Text> = Set(),
  // The bikes whose orders are carried out, and answered with 504.
  unconfirmed: Set<Text> = Set(),
  // The stations that can't be listed, though they'd still take chunks and orders.
  unlistable: Set<Text> = Set(),
  // The stations that are out from the moment that they've begun installing a certain bike.
  outages: Map<Text, (Text, Outage)> = Map(),
  // The old reports that each station goes on listing, whatever has become of their bikes.
  stuck: Map<Text, List<Report>> = Map(),
  // The bikes whose reports in a listing can't be read.
  garbled: Map<Text, Flaw> = Map(),
  // The bikes that report null for the image and its progress, until they have a chunk.
  with_nulls: Set<Text> = Set(),
  // What will become of each bike's next orders.
  mishaps: Map<Text, List<Mishap>> = Map(),
  // The statuses that each bike's next chunks will get. One that gets 200 is fed as usual.
  chunk_statuses: Map<Text, List<Int>> = Map(),
}

pub fn City.new(pace: Pace = :usual) -> City {
  software = List.filled_by(pace.bytes, at => u8(at % 251))
  image = codec.hex(sha256.sha256(software))
  City { pace, software, image, install_time: pace.install_time }
}

pub fn City.start_over(edit self, pace: Pace) { self = City.new(pace) }
pub fn City.set_install_time(edit self, time: Duration) { @install_time = time }

pub fn City.add(
  edit self,
  bike: Str,
  station: Str,
  status: Status = :available,
  running: Str = "old",
) {
  @bikes[bike] = Bike { station, report: Report { bike, serial: 1, status, running } }
  @revisions.increment(station)
}

// Adds bikes that have every chunk.
pub fn City.add_copied(edit self, bikes: [Text], station: Str) {
  for bike in bikes {
    @add(bike, station)
    @set_chunks(bike, @software.size.ceil_div(4096))
  }
}

pub fn City.set_report(edit self, report: Report) { @bikes[report.bike].report = report }
pub fn City.set_delay(edit self, station: Str, delay: Duration) { @delays[station] = delay }

pub fn City.set_listing_delay(edit self, station: Str, delay: Duration) {
  @listing_delays[station] = delay
}

pub fn City.repeat_listings(edit self, station: Str, lasting: Duration) {
  @listing_lives[station] = lasting
}

pub fn City.make_slow(edit self, station: Str, each_chunk: Duration) {
  @slow_chunks[station] = each_chunk
}

pub fn City.set_minimum(edit self, station: Str, minimum: Int) { @minimums[station] = minimum }
pub fn City.make_stubborn(edit self, bike: Str) { @stubborn.add(bike) }
pub fn City.lose_confirmations(edit self, bike: Str) { @unconfirmed.add(bike) }
pub fn City.make_deaf(edit self, bike: Str) { @deaf.add(bike) }
pub fn City.end_deafness(edit self, bike: Str) { @deaf.swap_remove(bike) }
pub fn City.hold_at_next_request(edit self, bike: Str) { @suspect.add(bike) }
pub fn City.report_nulls(edit self, bike: Str) { @with_nulls.add(bike) }
pub fn City.plan_orders(edit self, bike: Str, mishaps: [Mishap]) { @mishaps[bike] = mishaps }
pub fn City.plan_endings(edit self, bike: Str, endings: [Ending]) { @endings[bike] = endings }
pub fn City.plan_chunks(edit self, bike: Str, statuses: [Int]) { @chunk_statuses[bike] = statuses }

pub fn City.set_flaw(edit self, id: Str, flaw: Flaw?) {
  if flaw is some(kind) { @garbled[id] = kind } else { @garbled.swap_remove(id) }
  if @bikes[id].station is some(station) { @revisions.increment(station) }
}

pub fn City.set_listable(edit self, station: Str, is_listable: Bool) {
  if is_listable { @unlistable.swap_remove(station) } else { @unlistable.add(station) }
}

pub fn City.plan_outage(edit self, station: Str, after_bike: Str, outage: Outage) {
  @outages[station] = (after_bike, outage)
}

pub fn City.end_outage(edit self, station: Str) { @outages.swap_remove(station) }

fn City.outage_at(self, station: Str) -> Outage? {
  (bike, outage) = try @outages.get(station)
  if @installations.any(order => order.bike == bike) { outage } else { none }
}

// From now on, the bike's station lists it as it is at this moment.
pub fn City.stick_in_listing(edit self, id: Str) {
  bike = @bikes[id]
  @stuck.get_or_insert(bike.station else panic("it's docked"), []).push(bike.report)
}

// From now on, this station lists this report too.
pub fn City.list_also_at(edit self, report: Report, station: Str) {
  @stuck.get_or_insert(station, []).push(report)
}

// Leaves the lock with this many chunks of the new software.
pub fn City.set_chunks(edit self, id: Str, chunks: Int) {
  edit bike = @bikes[id]
  bike.stored = copy @software.first_items(chunks * 4096)
  bike.report = Report { ..bike.report, serial: bike.report.serial + 1, image: @image, chunks }
}

// The station does this without the lock knowing, so the serial stays the same.
pub fn City.set_status(edit self, id: Str, status: Status) {
  @bikes[id].report.status = status
  if @bikes[id].station is some(station) { @revisions.increment(station) }
}

// The lock forgets what it was receiving, and numbers its reports afresh from its next docking.
pub fn City.reset_lock(edit self, id: Str) {
  edit bike = @bikes[id]
  bike.stored = []
  bike.report = Report { bike: id, serial: 0, status: :available, running: bike.report.running }
}

// Undocks the bike whatever its status, as a mechanic can.
pub fn City.take_away(edit self, id: Str) {
  if @bikes[id].station.take() is some(station) { @revisions.increment(station) }
}

// Returns false if the bike isn't there for a rider to take.
pub fn City.rent(edit self, id: Str) -> Bool {
  if @bikes[id].station is none or @bikes[id].report.status is not :available { return false }
  @take_away(id)
  true
}

pub fn City.dock(edit self, id: Str, station: Str) {
  edit bike = @bikes[id]
  expect bike.station is none
  bike.station = station
  bike.report.serial += 1
  @revisions.increment(station)
}

// Returns the most bikes that the station was ever feeding at one moment.
pub fn City.most_fed_at_once(self, station: Str) -> Int {
  sent = @deliveries.filter(chunk => chunk.station == station)
  sent.map(chunk => sent.count(other => other.at <= chunk.at < other.ends)).max() else 0
}

pub fn listing_json(revision: Str, listed: [Text]) -> Text {
  "\{\"revision\": {json.quote(revision)}, \"bikes\": [{listed.join(", ")}]}"
}

fn City.listing(self, station: Str) -> Listing {
  docked = @bikes.values().filter(bike => bike.station == station)
  Listing { revision: "r{@revisions.get(station) else 0}", bikes: docked.map(bike => bike.report) }
}

fn City.kept_listing(edit self, station: Str, at: Moment) -> Listing {
  life = @listing_lives.get(station) else return @listing(station)
  if @kept_listings.get(station) is not some(kept) or at >= kept.until {
    @kept_listings[station] = KeptListing { listing: @listing(station), until: at + life }
  }

  @kept_listings[station].listing
}

fn with_field(object: Str, field: Str, value: Str) -> Text {
  {
    var tree = json.parse(object).tree()
    expect tree.put(field, json.parse(value).tree())
    tree.json()
  } catch _ {
    panic("both are JSON")
  }
}

fn City.as_listed(self, report: Report) -> Text {
  var text = json.encode(report)
  if @with_nulls.has(report.bike) and report.image is none {
    for field in ["image", "chunks", "install_failed"] { text = with_field(text, field, "null") }
  }

  flaw = @garbled.get(report.bike) else return text
  with_field(text, flaw.field, flaw.value)
}

fn City.list(edit self, station: Str, at: Moment) -> FakeResponse {
  if @unlistable.has(station) { return FakeResponse { status: 500 } }
  real = @kept_listing(station, at)
  stuck = @stuck.get(station) else []
  fresh = real.bikes.filter(report => not stuck.any(kept => kept.bike == report.bike))
  listed = stuck + fresh
  var look = Look { revision: real.revision, readable: [], unreadable: [] }
  for report in listed {
    if @garbled.get(report.bike) is some(flaw) {
      look.unreadable.push(if flaw.field == "bike" { none } else { report.bike })
    } else {
      look.readable.push(report)
      @last_told[report.bike] = report.status
    }
  }

  @history.push(Exchange { station, at, call: :listing(look) })
  delay = @listing_delays.get(station) else 0s
  body = listing_json(real.revision, listed.map(report => @as_listed(report)))
  FakeResponse { body, delay_ms: delay.ms() }
}

fn take_next<T>(edit plans: Map<Text, List<T>>, bike: Str) -> T? {
  edit planned = plans.get(bike) else return none
  if planned.is_empty() { none } else { planned.remove(0) }
}

// Returns true if the bike has just been held.
fn City.hold_if_suspect(edit self, bike: Str) -> Bool {
  if not @suspect.has(bike) { return false }
  @suspect.swap_remove(bike)
  @set_status(bike, :workshop)
  true
}

fn City.receive(edit self, delivery: Delivery, image: Str, bytes: [u8]) -> FakeResponse {
  if @bikes[delivery.bike].station != delivery.station { return FakeResponse { status: 404 } }
  if take_next(edit @chunk_statuses, delivery.bike) is some(status) {
    if status == no_answer { return FakeResponse { status: 504, delay_ms: 1h.ms() } }
    if status != 200 { return FakeResponse { status } }
  }

  @deliveries.push(delivery)
  transfer = Transfer { delivery, image, bytes }
  if not @hold_if_suspect(delivery.bike) {
    if @slow_chunks.has(delivery.station) { @transfers.push(transfer) } else { @store(transfer) }
  }

  @last_told[delivery.bike] = @bikes[delivery.bike].report.status
  delay = delivery.ends - delivery.at
  FakeResponse { body: json.encode(@bikes[delivery.bike].report), delay_ms: delay.ms() }
}

fn City.finish_transfers(edit self, now: Moment) {
  for transfer in @transfers.filter(transfer => transfer.delivery.ends <= now) { @store(transfer) }
  @transfers.retain(transfer => transfer.delivery.ends > now)
}

fn City.store(edit self, take transfer: Transfer) {
  Transfer { delivery, image, bytes } = take transfer
  edit bike = @bikes[delivery.bike]
  if bike.station != delivery.station { return }
  held = if bike.report.image == image { bike.report.chunks } else { 0 }
  if delivery.number == held and not @deaf.has(delivery.bike) {
    bike.stored.truncate(held * 4096)
    bike.stored.extend(bytes)
    expect @software.starts_with(bike.stored)
    bike.report = Report { ..bike.report, serial: bike.report.serial + 1, image, chunks: held + 1 }
  }
}

// The station itself only compares revisions. The rules are the worker's to keep.
fn City.install(edit self, order: Installation, image: Str, revision: Str) -> FakeResponse {
  if take_next(edit @mishaps, order.bike) is some(mishap) {
    match mishap {
      :overtaken => @add("v{@bikes.size}", order.station)
      :refused => return FakeResponse { status: 409 }
      :failed => return FakeResponse { status: 500 }
    }
  }

  listing = @listing(order.station)
  if revision != listing.revision {
    @stale_orders += 1
    return FakeResponse { status: 409 }
  }

  if @hold_if_suspect(order.bike) {
    return FakeResponse { body: json.encode(@bikes[order.bike].report) }
  }

  edit bike = @bikes[order.bike]
  expect bike.station == order.station and bike.report.status is :available
  expect bike.stored == @software and image == @image
  readable = listing.bikes.filter(report => not @garbled.has(report.bike))
  expect readable.count(report => report.status is :available) - 1 >= @minimums[order.station]
  expect bike.ending is none | some(:unchanged(_))
  if @stubborn.has(order.bike) { return FakeResponse { body: json.encode(bike.report) } }

  bike.report = Report { ..bike.report, serial: bike.report.serial + 1, status: :installing }
  bike.install_ends = order.at + @install_time
  bike.ending = take_next(edit @endings, order.bike) else Ending.updated(:available)
  @revisions.increment(order.station)
  @installations.push(order)
  if @unconfirmed.has(order.bike) { return FakeResponse { status: 504 } }
  FakeResponse { body: json.encode(bike.report) }
}

fn City.finish_installations(edit self, now: Moment) {
  for order in reverse @installations {
    edit bike = @bikes[order.bike]
    if bike.install_ends is not some(end) or now < end { continue }
    bike.install_ends = none
    out = Report { ..bike.report, serial: bike.report.serial + 1, status: :available }
    ending = bike.ending else panic("it was chosen when the installation began")
    bike.report = match ending {
      :updated(status) => Report { ..out, status, running: @image }
      :unchanged(status) => Report { ..out, status }
      :install_failed => Report { ..out, install_failed: true }
      :serial_restarted => Report { ..out, serial: 1, running: @image }
      :hangs => continue
    }

    @revisions.increment(order.station)
  }
}

pub City is Peers {
  fn respond(edit self, request: PeerRequest) -> FakeResponse {
    if request.header("authorization") != "Bearer test-token" {
      return FakeResponse { status: 401 }
    }

    @finish_transfers(request.at)
    @finish_installations(request.at)
    if @outage_at(request.route[2]) is some(outage) {
      return FakeResponse { status: 503, delay_ms: if outage is :silent { 1h.ms() } else { 0 } }
    }

    response = match request.route {
      ["GET", "stations", station] => @list(station, request.at)
      ["PUT", "stations", station, "bikes", bike, "images", image, "chunks", digits] => {
        number = digits.to_int() else panic("a chunk's number is a number")
        bytes = request.binary_body else copy request.body.bytes
        ends = request.at + (@slow_chunks.get(station) else chunk_time)
        answer = @receive(Delivery { station, bike, number, at: request.at, ends }, image, bytes)
        @history.push(Exchange { station, at: request.at, call: :chunk(bike, answer.status) })
        answer
      }
      ["POST", "stations", station, "bikes", bike, "images", image, "install"] => {
        order = Installation { station, bike, at: request.at }
        answer = @install(order, image, request.text_at("if_revision"))
        @history.push(Exchange { station, at: request.at, call: :order(bike, answer.status) })
        answer
      }
      else => panic("the protocol has no such request")
    }

    delay = @delays.get(request.route[2]) else 0s
    FakeResponse { ..response, delay_ms: response.delay_ms + delay.ms() }
  }
}
