// Times installations around a station's demand, and around the campaign's end.
import zone
import ./campaign { Campaign, InstallSeconds, Rate, Station }

// How long an order to install may take to reach its station.
const order_time = 10s

// An hour on a local clock lasts longer than this, even on a day when the clocks change.
const sample_step = 15m

// Returns how many bikes riders are expected to take during an installation, rounded up.
pub fn rentals_during(per_hour: Rate, install_seconds: InstallSeconds) -> Size {
  claim (result - 1) * 3600 < per_hour * install_seconds <= result * 3600

  (Int(per_hour) * install_seconds).ceil_div(3600)
}

spec fn rate_at(station: Station, local: zone.Zone, at: Moment) -> Int {
  station.rentals_per_hour[local.to_local(at).time.hour]
}

// Returns the rate of the busiest hour that any part of this period is in.
fn peak_rate(station: Station, local: zone.Zone, start: Moment, end: Moment) -> Rate {
  claim result >= rate_at(station, local, start)
  claim if start <= end { result >= rate_at(station, local, end) }

  var peak: Rate = 0, at = start
  loop {
    peak = max(peak, station.rentals_per_hour[local.to_local(at).time.hour])
    if at >= end { return peak }
    at = min(at + sample_step, end)
  }
}

// Returns how many bikes to keep for riders, above the station's minimum, if an installation is
// ordered now. Returns none if the campaign would end before the worker could see its result.
pub fn bikes_for_riders(plan: Campaign, local: zone.Zone, station: Station, now: Moment) -> Size? {
  // An installation is ordered exactly when there's time to see its result.
  claim (result is not none)
    == (now + 10s + 1s * plan.install_seconds + plan.poll_every <= plan.ends_at)

  // Enough bikes are kept for the hour in which it's ordered, and for the one in which it may end.
  claim if result is some(kept) {
    kept * 3600 >= rate_at(station, local, now) * plan.install_seconds
      and kept * 3600
        >= rate_at(station, local, now + 10s + 1s * plan.install_seconds) * plan.install_seconds
  }

  done_at = now + order_time + 1s * plan.install_seconds
  if done_at + plan.poll_every > plan.ends_at { return none }
  rentals_during(peak_rate(station, local, now, done_at), plan.install_seconds)
}
