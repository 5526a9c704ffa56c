// Sending chunks, resuming transfers and sharing out the slots.
import json
import server/scenarios {
  Behavior, PeerResponse, Peers, run_command, set_peer_behavior, start_command, wait,
}
import ../city { City }
import ../main {
  arguments, deliveries, fed, finish, ride, station_at, two_stations, wait_for_deliveries,
  with_city, with_quick_city, write_campaign,
}
import ../reports { Report }

with scenarios, Peers = City.new()

test "a bike is rented in the middle of a chunk, and carries on at the next station" {
  with_city(() => {
    Peers.add("a", "quay")
    write_campaign(["a"], 1m)
    worker = start_command(arguments)
    wait_for_deliveries(2)
    ride("a", "park")

    expect finish(worker).stderr == ""
    expect deliveries() == "quay:a0 quay:a1 park:a2 park:a3 park:a4"
    expect Peers.bikes["a"].stored == Peers.software
  })
}

test "a bike that lost chunks on a ride carries on from its own count" {
  with_city(() => {
    Peers.add("a", "quay")
    write_campaign(["a"], 1m)
    worker = start_command(arguments)
    wait_for_deliveries(3)
    Peers.set_chunks("a", 1)
    ride("a", "park")

    _ = finish(worker)
    expect deliveries() == "quay:a0 quay:a1 quay:a2 park:a1 park:a2 park:a3 park:a4"
  })
}

test "a late answer to a chunk neither holds up the next station nor moves the bike back" {
  with_city(() => {
    Peers.add("a", "quay")
    Peers.set_delay("quay", 8s)
    write_campaign(["a"], 1m)
    worker = start_command(arguments)
    wait_for_deliveries(1)
    ride("a", "park")

    expect finish(worker).stdout.contains("a: all chunks, but not installed, last at park")
    expect deliveries() == "quay:a0 park:a1 park:a2 park:a3 park:a4"
    expect Peers.deliveries[1].at - Peers.deliveries[0].at < 6s
  })
}

test "a bike that arrives nearly done takes the slot at once" {
  with_city(() => {
    Peers.add("a", "quay")
    Peers.add("b", "quay")
    Peers.add("c", "quay")
    Peers.set_chunks("b", 1)
    Peers.set_chunks("c", 4)
    expect Peers.rent("c")
    write_campaign(["a", "b", "c"], 1m)
    worker = start_command(arguments)
    wait_for_deliveries(1)
    Peers.dock("c", "quay")

    _ = finish(worker)
    expect deliveries()
      == "quay:b1 quay:b2 quay:b3 quay:b4 quay:a0 quay:c4 quay:a1 quay:a2 quay:a3 quay:a4"
  })
}

test "each station fills its own slots, and no more" {
  (at_quay, at_park) = each((2, 2), (1, 3), (4, 1))
  with_city(() => {
    fleet: List<Text> = ["a", "b", "c", "d", "e", "f", "g", "h"]
    for at, bike in fleet {
      Peers.add(bike, if at < 5 { "quay" } else { "park" })
    }

    stations = [station_at("quay", slots: at_quay), station_at("park", slots: at_park)]
    write_campaign(fleet, 1m, stations)
    _ = run_command(arguments)

    expect Peers.most_fed_at_once("quay") == at_quay and Peers.most_fed_at_once("park") == at_park
    expect Peers.deliveries.size == 8 * 5
  })
}

test "a station that's too slow to answer a chunk in time gets no more than it has slots for" {
  slots = each(1, 2)
  each_chunk = each(13s, 65s)
  with_city(() => {
    for bike in ["a", "b", "c"] {
      Peers.add(bike, "quay")
      Peers.set_chunks(bike, 3)
    }

    Peers.make_slow("quay", each_chunk)
    write_campaign(["a", "b", "c"], 20m, two_stations(slots))
    started = Clock.now()
    expect run_command(arguments).exit_code == 0
    expect Peers.most_fed_at_once("quay") == slots and Peers.deliveries.size == 6

    // A slot is given out again as soon as a listing shows that its chunk has arrived.
    expect Peers.deliveries[5].at - started < (each_chunk + 6s) * 5
  })
}

test "an unanswered chunk keeps its slot while the station can't be listed" {
  with_city(() => {
    for bike in ["a", "b"] { Peers.add(bike, "quay") }
    Peers.make_slow("quay", 40s)
    write_campaign(["a", "b"], 1m)
    worker = start_command(arguments)
    wait(1s)
    Peers.set_listable("quay", false)
    wait(20s)
    Peers.set_listable("quay", true)

    _ = finish(worker)
    expect deliveries() == "quay:a0 quay:a1" and Peers.most_fed_at_once("quay") == 1
  })
}

test "an unanswered chunk gives up its slot once its bike has left" {
  with_city(() => {
    for bike in ["a", "b"] { Peers.add(bike, "quay") }
    Peers.make_slow("quay", 1m)
    write_campaign(["a", "b"], 20s)
    worker = start_command(arguments)
    wait(12s)
    expect Peers.rent("a")

    _ = finish(worker)
    expect deliveries() == "quay:a0 quay:b0"
  })
}

test "a chunk that never arrives keeps its slot only as long as the station might be feeding it" {
  (response, kept_for) = each<(PeerResponse, Duration)>(
    (:stall, 70s),
    (:status(504), 1m),
    (:drop, 10s),
    (:status(502), 10s),
    (:status(500), 0s),
    (:status(503), 0s),
    (:status(429), 0s),
    (:status(404), 0s),
  )

  with_city(() => {
    for bike in ["a", "b"] { Peers.add(bike, "quay") }
    set_peer_behavior("gateway", Behavior { path: "/stations/quay/bikes/a", response })
    write_campaign(["a", "b"], 2m)
    started = Clock.now()
    _ = run_command(arguments)
    expect kept_for <= Peers.deliveries[0].at - started < kept_for + 1s
  })
}

test "a lock that stores nothing doesn't keep the others waiting" {
  with_city(() => {
    Peers.add("a", "quay")
    Peers.add("b", "quay")
    Peers.set_chunks("a", 4)
    Peers.make_deaf("a")
    write_campaign(["a", "b"], 1m)
    expect run_command(arguments).stdout.contains("a: 4 of 5 chunks")
    expect Peers.bikes["b"].stored == Peers.software
    expect 3 <= Peers.deliveries.count(sent => sent.bike == "a") <= 6
  })
}

test "bikes that never answer their chunks get three each, and then a sound one is updated" {
  (pairs, chunks, status, lasting) = each(
    (1, 0, city.no_answer, 15m),
    (1, 3, city.no_answer, 15m),
    (1, 0, 502, 15m),
    (3, 0, city.no_answer, 30m),
  )

  set_time_limit(120s)
  with_quick_city(() => {
    silent = List.filled_by(2 * pairs, at => "b{at + 1}")
    for bike in silent {
      Peers.add(bike, "quay")
      Peers.set_chunks(bike, chunks)
      Peers.plan_chunks(bike, List.filled(100, status))
    }

    Peers.add("sound", "quay")
    write_campaign(silent + ["sound"], lasting)
    expect finish(start_command(arguments)).stdout.starts_with("updated (1)\n  sound\n")

    by_pairs = List.filled_by(pairs, at => "{silent[2 * at]} {silent[2 * at + 1]} ".repeat(3))
    expect fed().join(" ").starts_with(by_pairs.join("") + "sound sound sound sound")
  })
}

test "a bike that's closest to done keeps its place after two chunks that came to nothing" {
  with_quick_city(() => {
    for bike in ["b1", "b2"] { Peers.add(bike, "quay") }
    Peers.set_chunks("b1", 3)
    Peers.make_deaf("b1")
    Peers.set_delay("quay", 3s - city.chunk_time)
    write_campaign(["b1", "b2"])
    worker = start_command(arguments)
    wait_for_deliveries(3)
    Peers.end_deafness("b1")

    expect finish(worker).exit_code == 0
    expect fed() == ["b1", "b2", "b1", "b2", "b2", "b1", "b2"]
  })
}

test "an answer that names another bike is ignored" {
  chunks = each(0, 5)  // With all five, it's an order that gets the answer.
  with_city(() => {
    Peers.add("a", "quay")
    Peers.set_chunks("a", chunks)
    Peers.add("b", "park", status: :workshop)
    body = json.encode(Report { ..Peers.bikes["a"].report, bike: "b", serial: 9, chunks: 5 })
    set_peer_behavior("gateway", Behavior { path: "/stations/quay/bikes/a", body })
    write_campaign(["a", "b"], 2m)

    run = run_command(arguments)
    expect run.stdout.ends_with("workshop (1)\n  b: held for repair, last at park\n")
    expect run.stderr.contains("the answer is about b")
  })
}

test "a station that can't be listed gets no chunks until it can, and the others go on" {
  with_city(() => {
    for bike in ["a", "b", "c"] { Peers.add(bike, "quay") }
    for bike in ["d", "e", "f"] { Peers.add(bike, "park") }
    write_campaign(["a", "b", "c", "d", "e", "f"], 1m)
    worker = start_command(arguments)
    wait(1s)
    Peers.set_listable("quay", false)

    // The worker finds out at its next look.
    wait(5s)
    before = Peers.deliveries.count(sent => sent.station == "quay")
    wait(20s)
    expect 0 < before < 15 and Peers.deliveries.size == before + 15

    Peers.set_listable("quay", true)
    _ = finish(worker)
    expect Peers.deliveries.size == 30
  })
}
