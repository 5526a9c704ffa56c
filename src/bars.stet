// A bike is barred from another order at a station once it's seen installing after an order there.
// Otherwise one that keeps coming out as it went in would never be back in service, and could keep
// the rollout's only place.
import ./reports { Listing }

pub type Bars { by_station: Map<Text, Set<Text>> }

pub fn Bars.new() -> Bars { Bars { by_station: Map() } }

pub fn Bars.has(self, station: Str, bike: Str) -> Bool {
  @by_station.get(station) is some(bikes) and bikes.has(bike)
}

pub fn Bars.add(edit self, station: Str, bike: Str) {
  @by_station.get_or_insert(station, Set()).add(bike)
}

pub fn Bars.lift(edit self, station: Str, bike: Str) {
  if edit @by_station.get(station) is some(bikes) { bikes.swap_remove(bike) }
}

pub fn Bars.lift_for_departed(edit self, station: Str, listing: Listing) {
  claim every at: Text, bike: Text {
    @has(at, bike) == ((old self).has(at, bike) and (at != station or listing.names(bike)))
  }

  edit bikes = @by_station.get(station) else return

  // In the end most bikes are barred, so the listing isn't searched for each one.
  readable = Set.of(listing.bikes.map(report => report.bike[..]))
  bikes.retain(bike => readable.has(bike) or listing.unreadable.has(bike))
}
