import ./samples { holding, new_image }

test "a bike is followed to its next station, and a late message doesn't bring it back" {
  var fleet = Fleet.new(new_image, ["b"])
  fleet.hear("quay", holding("b", 2, serial: 5))
  fleet.hear("park", holding("b", 4, serial: 8))
  fleet.hear("quay", holding("b", 3, serial: each(6, 8)))
  expect fleet.stage_at("park", "b") == :copying(4)
  expect fleet.stage_at("quay", "b") is none

  fleet.hear("quay", holding("b", 4, serial: 9))
  expect fleet.stage_at("quay", "b") == :copying(4)
}

test "a lock that has lost chunks is believed" {
  var fleet = Fleet.new(new_image, ["b"])
  fleet.hear("quay", holding("b", 7, serial: 5))
  fleet.hear("quay", holding("b", 1, serial: 6))
  expect fleet.stage_at("quay", "b") == :copying(1)
}

test "a station can hold a bike for repair without the lock's serial changing" {
  var fleet = Fleet.new(new_image, ["b"])
  fleet.hear("quay", holding("b", 7))
  fleet.hear("quay", holding("b", 7, status: :workshop))
  expect fleet.stage_at("quay", "b") == :workshop(:in_repair)
}

test "a bike from another fleet can be rented, and is otherwise ignored" {
  var fleet = Fleet.new(new_image, ["b"])
  fleet.hear("quay", holding("visitor", 0))
  expect fleet.is_available_at("quay", "visitor")
  expect fleet.stage_at("quay", "visitor") is none and fleet.members.keys() == ["b"]
}

type Serial = Int where 0 <= it <= 9

test "in whatever order reports arrive, the newest decides" (arrivals: List<Serial>) {
  stations: List<Text> = ["quay", "park", "mill"]
  var fleet = Fleet.new(new_image, ["b"])
  for serial in arrivals {
    fleet.hear(stations[serial % 3], holding("b", serial, serial))
  }

  newest = arrivals.max() else return
  expect fleet.stage_at(stations[newest % 3], "b") == :copying(newest)
}
