import time
import tzdata

fn utc(text: Str) -> Moment { time.parse(text) else panic("that's a time") }

// The station expects 60 rentals from 08:00 to 09:00 in Paris, and none at any other time.
fn kept_at(now: Str, install_seconds: InstallSeconds = 120) -> Size? {
  var station = Station { id: "quay", slots: 1, minimum: 2 }
  station.rentals_per_hour[8] = 60
  plan = Campaign {
    ends_at: utc("2027-08-01T00:00:00Z"),
    time_zone: "Europe/Paris",
    install_seconds,
    fleet: [],
    stations: [],
  }

  bikes_for_riders(plan, tzdata.load(plan.time_zone) else panic("that's a zone"), station, utc(now))
}

test rentals_during {
  0, 120  => 0
  1, 120  => 1
  60, 120 => 2
  61, 120 => 3
}

test "the rush hour is by the local clock, in winter and in summer" {
  expect kept_at("2027-01-07T07:30:00Z") == 2 and kept_at("2027-01-07T06:30:00Z") == 0
  expect kept_at("2027-07-07T07:30:00Z") == 0 and kept_at("2027-07-07T06:30:00Z") == 2
}

test "an installation that could run into the rush hour is treated as in it" {
  expect kept_at("2027-01-07T06:57:49Z") == 0 and kept_at("2027-01-07T06:57:50Z") == 2
  expect kept_at("2027-01-07T07:59:59Z") == 2 and kept_at("2027-01-07T08:00:00Z") == 0
  expect kept_at("2027-01-07T06:59:55Z", install_seconds: 3600) == 60
}

test "no installation is ordered too late to see its result" {
  expect kept_at("2027-07-31T23:57:45Z") == 0
  expect kept_at("2027-07-31T23:57:46Z") is none
  expect kept_at("2100-01-01T00:00:00Z") is none
}
