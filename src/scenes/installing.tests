// Ordering installations around each station's minimum and its demand.
import time
import server/scenarios {
  Behavior, Peers, checkpoint, move_clock, run_command, set_peer_behavior, start_command, wait,
}
import ../campaign { Station }
import ../city { City }
import ../main { arguments, finish, ride, station_at, two_stations, with_city, write_campaign }

with scenarios, Peers = City.new()

test "a station installs as many at once as its minimum allows, until all are updated" {
  with_city(() => {
    fleet: List<Text> = ["a", "b", "c", "d", "e"]
    for bike in fleet { Peers.add(bike, "quay") }
    write_campaign(fleet, 10m, two_stations(slots: 5, minimum: 3))
    run = run_command(arguments)
    expect run.exit_code == 0 and run.stdout.starts_with("updated (5)\n")

    begun = Peers.installations.map(order => order.at)
    expect begun[1] - begun[0] < 1s and begun[2] - begun[0] >= Peers.install_time
  })
}

// Returns how many installations have begun at the quay, and how many at the park.
fn begun_at_each() -> List<Int> {
  ["quay", "park"].map(id => Peers.installations.count(order => order.station == id))
}

test "each station keeps its own minimum, and its own riders' bikes" {
  (at_quay, at_park) = each((0, 2), (2, 0), (3, 1))
  is_for_riders = each(false, true)
  with_city(() => {
    Peers.add_copied(["a", "b", "c"], "quay")
    Peers.add_copied(["d", "e", "f"], "park")

    // An installation is allowed a minute, in which 60 rentals an hour take one bike.
    stations = [("quay", at_quay), ("park", at_park)].map(((id, kept)) => if is_for_riders {
      Station { ..station_at(id), rentals_per_hour: [u32(60 * kept); 24] }
    } else {
      station_at(id, minimum: kept)
    })

    write_campaign(["a", "b", "c", "d", "e", "f"], 10m, stations)
    _worker = start_command(arguments)
    wait(Peers.install_time - 1s)
    expect begun_at_each() == [3 - at_quay, 3 - at_park]
  })
}

test "at a station with no bike to spare, the installation waits for one to come" {
  with_city(() => {
    Peers.add_copied(["a"], "quay")
    Peers.add("visitor", "park")
    write_campaign(["a"], 10m, two_stations(minimum: 1))
    worker = start_command(arguments)
    wait(2m)
    expect Peers.installations.is_empty()

    ride("visitor", "quay")
    expect finish(worker).exit_code == 0
  })
}

test "a bike that's still listed after it has docked elsewhere doesn't count toward the minimum" {
  fleet: List<Text> = each(["a", "b"], ["a"])
  with_city(() => {
    Peers.add_copied(["a"], "quay")
    Peers.add("b", "quay", running: Peers.image)
    Peers.stick_in_listing("b")
    ride("b", "park")
    Peers.set_delay("quay", 1s)  // The park is heard first.
    write_campaign(fleet, 3m, two_stations(minimum: 1))

    expect run_command(arguments).stdout.contains("a: all chunks, but not installed")
    expect Peers.installations.is_empty()
  })
}

test "a bike that's still listed as available while it installs doesn't count toward the minimum" {
  with_city(() => {
    Peers.add_copied(["a", "b"], "quay")
    Peers.stick_in_listing("a")
    write_campaign(["a", "b"], 3m, two_stations(minimum: 1))
    _ = run_command(arguments)
    expect Peers.installations.map(order => order.bike) == ["a"]
  })
}

test "a rider who takes the spare bike just before the order arrives stops the installation" {
  with_city(() => {
    Peers.add_copied(["a"], "quay")
    Peers.add("visitor", "quay")
    Peers.set_delay("quay", 3s)
    write_campaign(["a"], 2m, two_stations(minimum: 1))
    worker = start_command(arguments)
    wait(1s)
    expect Peers.rent("visitor")

    run = finish(worker)
    expect run.stdout.contains("a: all chunks, but not installed") and run.stderr == ""
    expect Peers.stale_orders == 1 and Peers.installations.is_empty()
  })
}

test "an installation waits for the end of the rush hour, by the city's own clock" {
  // Each of these rush hours is from 09:00 to 10:00 in UTC.
  (time_zone, rush_hour) = each(("UTC", 9), ("Asia/Tokyo", 18), ("America/New_York", 4))
  with_city(() => {
    Peers.add_copied(["a"], "quay")
    var quay = station_at("quay")
    quay.rentals_per_hour[rush_hour] = 30
    move_clock(57m)  // Each test begins at 09:00 in UTC.
    write_campaign(["a"], 10m, [quay], time_zone: time_zone)
    expect run_command(arguments).exit_code == 0

    begun = time.time_of_day(Peers.installations[0].at)
    expect begun.hour == 10 and begun.minute == 0
  })
}

test "a bike whose installation fails goes on the workshop list, and isn't tried again" {
  with_city(() => {
    Peers.add_copied(["a", "b"], "quay")
    Peers.plan_endings("a", [:install_failed])
    write_campaign(["a", "b"], 5m)
    expect run_command(arguments).stdout
      == "updated (1)\n  b\npartial (0)\nunseen (0)\n"
        + "workshop (1)\n  a: the installation failed, last at quay\n"
  })
}

test "an order that's refused for one bike doesn't keep the others waiting" {
  with_city(() => {
    Peers.add_copied(["a", "b"], "quay")
    set_peer_behavior("gateway", Behavior {
      path: "/stations/quay/bikes/a",
      response: :status(500),
    })

    write_campaign(["a", "b"], 3m)
    run = run_command(arguments)
    expect run.stdout.starts_with("updated (1)\n  b\n") and run.stderr.contains("no confirmation")
  })
}

test "a bike whose orders came to nothing starts afresh after a ride" {
  with_city(() => {
    Peers.add_copied(["a"], "quay")
    Peers.make_stubborn("a")
    write_campaign(["a"], 1h)
    _worker = start_command(arguments)
    wait(10m)
    expect Peers.rent("a")
    wait(6s)

    since = checkpoint()
    Peers.dock("a", "quay")
    wait(11s)
    expect since.outgoing_calls("POST").size == 2
  })
}

test "an order counts as begun only if its answer says that the bike is installing" {
  with_city(() => {
    Peers.add_copied(["a", "b"], "quay")
    Peers.make_stubborn("a")
    write_campaign(["a", "b"], 3m)

    run = run_command(arguments)
    expect run.stdout.starts_with("updated (1)\n  b\npartial (1)\n  a: all chunks, but not")
    expect Set.of(run.stderr.lines().map(line => copy line)).keys() == [
      "quay: no confirmation that a is installing: it's reported as available",
      `quay: "b" is installing`,
    ]
  })
}
