// The HTTP gateway through which all the stations are reached. PROTOCOL.md describes it.
import error
import json { Json }
import web
import ./feeding { Chunk }
import ./firmware { Firmware }
import ./installs { Order }
import ./reports { Listing, Report, SentListing }

const timeout = 10s

// How long a station may go on with a chunk that it didn't answer in time.
const slow_station_time = 1m

pub type Gateway { api: web.Client }

// No call is retried here. The worker first looks at what has changed, and then decides again.
pub fn Gateway.from_env() -> Gateway {
  api = web.from_env(url: "STATIONS_URL", bearer: "STATIONS_TOKEN")
  Gateway { api: web.Client { ..api, timeout } }
}

pub fn Gateway.list_bikes(self, station: Str) -> Listing {
  @api.get_json<SentListing>("/stations/{station}").decode()
}

// Only a listing shows which bikes a station has, so an answer about another bike isn't believed.
fn check_bike(report: Report, asked_about: Str) {
  if report.bike != asked_about { fail error.other("the answer is about {report.bike}") }
}

// Returns the bike's report, or none if it has left. The request holds nothing, so a rider can take
// the bike at any moment.
pub fn Gateway.send_chunk(self, chunk: Chunk, software: Firmware) -> Report? {
  claim if succeeds and result is some(report) { report.bike == chunk.bike }

  body: web.Body = :bytes("application/octet-stream", software.chunk(chunk.number))
  response = @api.request(
    "/stations/{chunk.station}/bikes/{chunk.bike}/images/{software.image.id}/chunks/{chunk.number}",
    web.Request { method: "PUT", body },
  ) catch e {
    if e.code == "404" { return none }
    fail e
  }

  report = response.parse_json<Report>()
  check_bike(report, chunk.bike)
  report
}

// Returns how much longer a station might go on feeding a chunk whose request has failed like this.
// An answer from the station itself, unlike a gateway's 502 or 504, shows that it has stopped.
pub fn feeding_time_after(failure: error.Error) -> Duration {
  if failure.had_no_effect() { return 0s }
  if failure.cause is :timed_out or failure.code == "504" { return slow_station_time }
  if failure.code == "" or failure.code == "502" { timeout } else { 0s }
}

data InstallRequest is Json { if_revision: Text }

// Returns the bike's report once it has begun, or none if the station has changed since it was
// listed. This is the only request that takes a bike out of service.
pub fn Gateway.install(self, order: Order, software: Firmware) -> Report? {
  claim if succeeds and result is some(report) { report.bike == order.bike }

  report = @api.post_json<Report>(
    "/stations/{order.station}/bikes/{order.bike}/images/{software.image.id}/install",
    json.encode(InstallRequest { if_revision: order.revision }),
  ) catch e {
    if e.code == "409" { return none }
    fail e
  }

  check_bike(report, order.bike)
  report
}
