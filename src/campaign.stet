// The campaign file, which says which bikes to update, at which stations, and until when.
import json { Json }
import time
import tzdata

// An id is one part of a URL's path, and one word of the final list.
pub type Id = Text where is_id(it), "must be one word with no slash, and not . or .."

fn is_id(text: Str) -> Bool {
  text != ""
    and text != "."
    and text != ".."
    and not text.chars.any(char => char == '/' or char.is_space() or char.is_unsafe_to_print())
}

pub type Slots = Int where it >= 1
pub type BikeCount = Int where it >= 0
pub type Rate = u32

pub data Station {
  id: Id,
  slots: Slots,        // How many bikes it can feed at once.
  minimum: BikeCount,  // How many available bikes an installation has to leave there.

  // The rentals that it expects in each hour of the day, from local midnight on.
  rentals_per_hour: [Rate; 24] = [0; 24],
}

pub Station is Json

pub type BikeIds = List<Id> where Set.of(it).size == it.size, "has the same bike twice"

pub type Stations = List<Station>
  where Set.of(it.map(station => station.id)).size == it.size, "has the same station twice"

pub type Period = time.Seconds where it > 0s, "must be more than 0"

pub type ZoneName = Text
  where tzdata.load(it) is not none, "must be a time zone, such as Europe/Paris"

// The spec says that an installation is brief.
pub type InstallSeconds = Int where 1 <= it <= 3600

pub type Limit = Int where it >= 1
pub type QuietSeconds = Int where 1 <= it <= 86_400

pub data Rollout {
  trial: Limit,       // How many bikes may be tried until enough are proven.
  rides: Limit,       // How many proven bikes are enough.
  at_once: Limit,     // How many may be pending, across all stations.
  halt_after: Limit,  // How many failed bikes stop all orders.

  // How long a pending bike may be quiet before it's given up on.
  lost_after: QuietSeconds? = none,
} where rides <= trial, "rides must be at most trial"

pub Rollout is Json { null_is_none = false }

pub data Campaign {
  ends_at: Moment,
  time_zone: ZoneName,
  install_seconds: InstallSeconds,  // How long an installation keeps a bike out of service.
  poll_every: Period = 5s,          // How long to leave between two looks at a station.
  fleet: BikeIds,
  stations: Stations,
  rollout: Rollout? = none,
}

pub Campaign is Json {
  poll_every as "poll_seconds"
  null_is_none = false
}
