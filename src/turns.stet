// A bike has had its turn at a station once it's seen installing after an order there. If it had
// another straight away, one that keeps coming out as it went in would never be back in service,
// and could keep the rollout's only place.
import ./reports { Listing }

pub type Turns { by_station: Map<Text, Set<Text>> }

pub fn Turns.new() -> Turns { Turns { by_station: Map() } }

pub fn Turns.has(self, station: Str, bike: Str) -> Bool {
  @by_station.get(station) is some(bikes) and bikes.has(bike)
}

pub fn Turns.add(edit self, station: Str, bike: Str) {
  @by_station.get_or_insert(station, Set()).add(bike)
}

pub fn Turns.forget(edit self, station: Str, bike: Str) {
  if edit @by_station.get(station) is some(bikes) { bikes.swap_remove(bike) }
}

pub fn Turns.forget_departed(edit self, station: Str, listing: Listing) {
  claim every at: Text, bike: Text {
    @has(at, bike) == ((old self).has(at, bike) and (at != station or listing.names(bike)))
  }

  edit bikes = @by_station.get(station) else return

  // In the end most bikes have had a turn, so the listing isn't searched for each one.
  readable = Set.of(listing.bikes.map(report => report.bike[..]))
  bikes.retain(bike => readable.has(bike) or listing.unreadable.has(bike))
}
