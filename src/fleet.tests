import ./samples { an_answer, holding, new_image, no_delay }

test "a bike is followed to its next station, and a late message doesn't bring it back" {
  var fleet = Fleet.new(new_image, ["b"])
  fleet.hear("quay", an_answer, holding("b", 2, serial: 5), no_delay())
  fleet.hear("park", an_answer, holding("b", 4, serial: 8), no_delay())
  fleet.hear("quay", an_answer, holding("b", 3, serial: each(6, 8)), no_delay())
  expect fleet.stage_at("park", "b") == :copying(4)
  expect fleet.stage_at("quay", "b") is none

  fleet.hear("quay", an_answer, holding("b", 4, serial: 9), no_delay())
  expect fleet.stage_at("quay", "b") == :copying(4)
}

test "a lock that has lost chunks is believed" {
  var fleet = Fleet.new(new_image, ["b"])
  fleet.hear("quay", an_answer, holding("b", 7, serial: 5), no_delay())
  fleet.hear("quay", an_answer, holding("b", 1, serial: 6), no_delay())
  expect fleet.stage_at("quay", "b") == :copying(1)
}

test "a station can hold a bike for repair without the lock's serial changing" {
  var fleet = Fleet.new(new_image, ["b"])
  fleet.hear("quay", an_answer, holding("b", 7), no_delay())
  fleet.hear("quay", an_answer, holding("b", 7, status: :workshop), no_delay())
  expect fleet.stage_at("quay", "b") == :workshop(:in_repair)
}

test "a hold for repair is ended only by a higher serial, or a report that's asked for after it" {
  (serial, asked_after, stage) = each<(Int, Duration, Stage)>(
    (1, 4s, :workshop(:in_repair)),
    (1, 5s, :workshop(:in_repair)),
    (1, 6s, :copying(7)),
    (2, 4s, :copying(7)),
  )

  start = Clock.monotonic()
  var fleet = Fleet.new(new_image, ["b"])
  fleet.hear("quay", an_answer, holding("b", 7, status: :workshop), Timing {
    asked_at: start,
    heard_at: start + 5s,
  })

  fleet.hear("quay", an_answer, holding("b", 7, serial), Timing {
    asked_at: start + asked_after,
    heard_at: start + 9s,
  })

  expect fleet.stage_at("quay", "b") == stage
}

test "a hold that answers brought outlasts just the listings that came before their requests" {
  (station, serial, source, is_held) = each<(Str, Int, Source, Bool)>(
    ("quay", 1, :listing("r1"), true),
    ("quay", 1, :listing("r2"), true),
    ("quay", 1, :listing("r3"), false),
    ("quay", 1, :answer("r1"), false),
    ("quay", 2, :listing("r1"), false),
    ("park", 2, :listing("r1"), false),
  )

  var fleet = Fleet.new(new_image, ["b"])
  for after_revision in ["r2", "r1"] {
    fleet.hear("quay", :answer(after_revision), holding("b", 7, status: :workshop), no_delay())
  }

  is_listed_as_held = each(false, true)
  if is_listed_as_held {
    fleet.hear(station, :listing("r9"), holding("b", 7, serial, :workshop), no_delay())
  }

  later = Clock.monotonic() + 1s
  fleet.hear(station, source, holding("b", 7, serial), Timing { asked_at: later, heard_at: later })
  expect fleet.stage_at(station, "b") == if is_held { :workshop(:in_repair) } else { :copying(7) }
}

test "a bike from another fleet can be rented, and is otherwise ignored" {
  var fleet = Fleet.new(new_image, ["b"])
  fleet.hear("quay", an_answer, holding("visitor", 0), no_delay())
  expect fleet.is_available_at("quay", "visitor")
  expect fleet.stage_at("quay", "visitor") is none and fleet.ledger.members.keys() == ["b"]
}

type Serial = Int where 0 <= it <= 9

test "in whatever order reports arrive, the newest decides" (arrivals: List<Serial>) {
  stations: List<Text> = ["quay", "park", "mill"]
  var fleet = Fleet.new(new_image, ["b"])
  for serial in arrivals {
    fleet.hear(stations[serial % 3], an_answer, holding("b", serial, serial), no_delay())
  }

  newest = arrivals.max() else return
  expect fleet.stage_at(stations[newest % 3], "b") == :copying(newest)
}

// In an earlier run, b was ordered at the quay.
fn with_pending_bike(members: [Text]) -> Fleet {
  var past = History {}
  past.note_order("quay", "r1", serial: 5)
  seen = Sighting { station: "quay", serial: 5, stage: :copied }
  Fleet.new(new_image, members, Map.of_pairs([("b", seen)]), Map.of_pairs([("b", past)]))
}

test "only a pending bike of the fleet is lost, and only time in this run counts" {
  start = Clock.monotonic() + 1h
  fleet = with_pending_bike(["a", "b"])
  expect fleet.lost(10s, start, start + 9999ms).is_empty()
  expect fleet.lost(10s, start, start + 10s) == ["b"]
  expect with_pending_bike(["a"]).lost(10s, start, start + 24h).is_empty()
}

test "only a believed report of that bike puts off its being lost" {
  (station, report, lost_at) = each<(Str, Report, Duration)>(
    ("quay", holding("b", 10, serial: 5), 14s),
    ("park", holding("b", 10, serial: 6, status: :installing), 14s),
    ("quay", holding("b", 10, serial: 4), 10s),
    ("park", holding("b", 10, serial: 5), 10s),
    ("quay", holding("a", 10, serial: 5), 10s),
  )

  start = Clock.monotonic()
  var fleet = with_pending_bike(["a", "b"])
  fleet.hear(station, :listing("r1"), report, Timing { asked_at: start + 1s, heard_at: start + 4s })
  expect fleet.lost(10s, start, start + lost_at - 1ms).is_empty()
  expect fleet.lost(10s, start, start + lost_at) == ["b"]
}

test "only a believed report from elsewhere, or of a workshop bike, lifts a bike's bar" {
  (station, report, is_barred) = each<(Str, Report, Bool)>(
    ("quay", holding("b", 10, serial: 7), true),
    ("quay", holding("b", 0, serial: 7, status: :unavailable), true),
    ("quay", Report { ..holding("b", 10, serial: 7), running: "new" }, true),
    ("quay", holding("b", 10, serial: 5, status: :workshop), true),
    ("park", holding("b", 10, serial: 6), true),
    ("park", holding("b", 10, serial: 7), false),
    ("quay", holding("b", 10, serial: 6, status: :workshop), false),
    ("quay", holding("b", 11, serial: 7), false),
    ("quay", Report { ..holding("b", 10, serial: 7), install_failed: true }, false),
  )

  var fleet = with_pending_bike(["b"])
  fleet.hear("quay", an_answer, holding("b", 10, serial: 6, status: :installing), no_delay())
  fleet.hear(station, an_answer, report, no_delay())
  fleet.hear("quay", an_answer, holding("b", 10, serial: 9), no_delay())
  expect fleet.bars.has("quay", "b") == is_barred
}

test "an installation at a station that never ordered it doesn't bar its bike" {
  var fleet = with_pending_bike(["b"])
  fleet.hear("park", an_answer, holding("b", 10, serial: 7, status: :installing), no_delay())
  expect not fleet.bars.has("park", "b")
}
