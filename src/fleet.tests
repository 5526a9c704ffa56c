import ./samples { at_once, holding, new_image }

test "a bike is followed to its next station, and a late message doesn't bring it back" {
  var fleet = Fleet.new(new_image, ["b"])
  fleet.hear("quay", holding("b", 2, serial: 5), at_once())
  fleet.hear("park", holding("b", 4, serial: 8), at_once())
  fleet.hear("quay", holding("b", 3, serial: each(6, 8)), at_once())
  expect fleet.stage_at("park", "b") == :copying(4)
  expect fleet.stage_at("quay", "b") is none

  fleet.hear("quay", holding("b", 4, serial: 9), at_once())
  expect fleet.stage_at("quay", "b") == :copying(4)
}

test "a lock that has lost chunks is believed" {
  var fleet = Fleet.new(new_image, ["b"])
  fleet.hear("quay", holding("b", 7, serial: 5), at_once())
  fleet.hear("quay", holding("b", 1, serial: 6), at_once())
  expect fleet.stage_at("quay", "b") == :copying(1)
}

test "a station can hold a bike for repair without the lock's serial changing" {
  var fleet = Fleet.new(new_image, ["b"])
  fleet.hear("quay", holding("b", 7), at_once())
  fleet.hear("quay", holding("b", 7, status: :workshop), at_once())
  expect fleet.stage_at("quay", "b") == :workshop(:in_repair)
}

test "a hold for repair is ended only by a higher serial, or a report that's asked for after it" {
  (serial, asked_after, stage) = each<(Int, Duration, Stage)>(
    (1, 4s, :workshop(:in_repair)),
    (1, 5s, :workshop(:in_repair)),
    (1, 6s, :copying(7)),
    (2, 4s, :copying(7)),
  )

  start = Clock.monotonic()
  var fleet = Fleet.new(new_image, ["b"])
  fleet.hear("quay", holding("b", 7, status: :workshop), Timing {
    asked_at: start,
    heard_at: start + 5s,
  })

  fleet.hear("quay", holding("b", 7, serial), Timing {
    asked_at: start + asked_after,
    heard_at: start + 9s,
  })

  expect fleet.stage_at("quay", "b") == stage
}

test "a bike from another fleet can be rented, and is otherwise ignored" {
  var fleet = Fleet.new(new_image, ["b"])
  fleet.hear("quay", holding("visitor", 0), at_once())
  expect fleet.is_available_at("quay", "visitor")
  expect fleet.stage_at("quay", "visitor") is none and fleet.members.keys() == ["b"]
}

type Serial = Int where 0 <= it <= 9

test "in whatever order reports arrive, the newest decides" (arrivals: List<Serial>) {
  stations: List<Text> = ["quay", "park", "mill"]
  var fleet = Fleet.new(new_image, ["b"])
  for serial in arrivals {
    fleet.hear(stations[serial % 3], holding("b", serial, serial), at_once())
  }

  newest = arrivals.max() else return
  expect fleet.stage_at(stations[newest % 3], "b") == :copying(newest)
}
