// A fake city, whose stations behave as PROTOCOL.md says.
import codec
import json
import sha256
import server/scenarios { FakeResponse, PeerRequest, Peers }
import ./reports { Listing, Report, Status }

// Five chunks, of which the last is short.
pub fn software() -> List<u8> { List.filled_by(4 * 4096 + 100, at => u8(at % 251)) }
pub fn software_id() -> Text { codec.hex(sha256.sha256(software())) }

pub data Bike {
  station: Text?,  // This is none during a ride.
  report: Report,
}

pub shared type City {
  pub bikes: Map<Text, Bike> = Map(),
  revisions: Map<Text, Int> = Map(),
  // How long each station's answers take to arrive.
  delays: Map<Text, Duration> = Map(),
}

pub fn City.new() -> City { City {} }

pub fn City.add(
  edit self,
  bike: Str,
  station: Str,
  status: Status = :available,
  running: Str = "old",
) {
  @bikes[bike] = Bike { station, report: Report { bike, serial: 1, status, running } }
  @revisions.increment(station)
}

pub fn City.set_delay(edit self, station: Str, delay: Duration) { @delays[station] = delay }

// Returns false if the bike isn't there for a rider to take.
pub fn City.rent(edit self, id: Str) -> Bool {
  edit bike = @bikes[id]
  station = copy (bike.station else return false)
  if bike.report.status is not :available { return false }
  bike.station = none
  @revisions.increment(station)
  true
}

pub fn City.dock(edit self, id: Str, station: Str) {
  edit bike = @bikes[id]
  expect bike.station is none
  bike.station = station
  bike.report.serial += 1
  @revisions.increment(station)
}

fn City.listing(self, station: Str) -> Listing {
  docked = @bikes.values().filter(bike => bike.station == station)
  Listing { revision: "r{@revisions.get(station) else 0}", bikes: docked.map(bike => bike.report) }
}

pub City is Peers {
  fn respond(edit self, request: PeerRequest) -> FakeResponse {
    if request.header("authorization") != "Bearer test-token" {
      return FakeResponse { status: 401 }
    }

    response = match request.route {
      ["GET", "stations", station] => FakeResponse { body: json.encode(@listing(station)) }
      else => panic("the protocol has no such request")
    }

    FakeResponse { ..response, delay_ms: (@delays.get(request.route[2]) else 0s).ms() }
  }
}
