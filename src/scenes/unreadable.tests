// Listings with reports that can't be read.
import random
import server/scenarios {
  Behavior, Peers, checkpoint, run_command, set_peer_behavior, start_command, wait,
}
import ../city { City, Flaw }
import ../main {
  arguments, deliveries, finish, lines_with, station_at, with_city, with_quick_city, write_campaign,
}

with scenarios, Peers = City.new()

test "a visitor's unreadable report is logged once, and the bike beside it is updated" {
  with_quick_city(() => {
    for bike in ["b1", "v1"] { Peers.add(bike, "quay") }
    Peers.set_flaw("v1", :charging)
    write_campaign(["b1"])

    run = run_command(arguments)
    expect run.exit_code == 0 and run.stdout.starts_with("updated (1)\n  b1\n")
    expect run.stderr.lines() == [
      `quay: can't read the report of "v1": `
        + `"status": must be available, unavailable, installing or workshop`,
      `quay: "b1" is installing`,
    ]
  })
}

test "a bike whose report becomes unreadable stays as it was, and isn't counted or ordered" {
  with_quick_city(() => {
    Peers.add("b2", "quay")
    Peers.set_chunks("b2", 4)
    stations = [station_at("quay", minimum: 1), station_at("park")]
    write_campaign(["b1", "b2"], 1m, stations)
    since = checkpoint()
    worker = start_command(arguments)
    wait(3s)
    Peers.set_flaw("b2", :charging)
    Peers.add("b1", "quay")

    run = finish(worker)
    expect deliveries() == "quay:b10 quay:b11 quay:b12 quay:b13"
    expect since.outgoing_calls("POST").is_empty()
    for bike in ["b1", "b2"] {
      expect run.stdout.contains("  {bike}: all chunks, but not installed, last at quay\n")
    }

    expect run.stderr.lines().size == 1
    expect run.stderr.starts_with(`quay: can't read the report of "b2": `)
  })
}

test "a null image, chunk count or failure is the same as none" {
  with_quick_city(() => {
    Peers.add("b1", "quay")
    Peers.report_nulls("b1")
    write_campaign(["b1"])

    run = run_command(arguments)
    expect run.exit_code == 0 and run.stderr.lines() == [`quay: "b1" is installing`]
    expect deliveries() == "quay:b10 quay:b11 quay:b12 quay:b13"
  })
}

test "a listing that names a bike twice is refused, even if one of its reports can't be read" {
  report: Text = `{"bike": "b1", "serial": 1, "status": "available", "running": "old"}`
  body = city.listing_json("1", [report, report.replace("available", "charging")])
  with_quick_city(() => {
    set_peer_behavior("gateway", Behavior { path: "/stations/quay", body })
    write_campaign(["b1"])

    run = run_command(arguments)
    expect run.stdout.contains("unseen (1)\n  b1\n") and run.stderr.lines().size == 1
    expect run.stderr.starts_with("quay: can't list its bikes: ")
    expect run.stderr.contains("has the same bike twice")
  })
}

test "an unanswered chunk keeps its slot while its bike is listed, if only by its id" {
  (flaw, sent) = each<(Flaw, Text)>((:charging, "quay:a0"), (:no_id, "quay:a0 quay:b0"))
  with_city(() => {
    for bike in ["a", "b"] { Peers.add(bike, "quay") }
    Peers.make_slow("quay", 1m)
    write_campaign(["a", "b"], 50s)
    worker = start_command(arguments)
    wait(12s)
    Peers.set_flaw("a", flaw)

    _ = finish(worker)
    expect deliveries() == sent
  })
}

test "whichever reports are unreadable, only their own bikes wait" (seed: u64) {
  set_time_limit(120s)
  with_quick_city(() => {
    var dice = random.new(seed)
    for bike in ["never", "b1", "v1", "b2", "sound"] { Peers.add(bike, "quay") }
    Peers.add("spare", "quay")
    Peers.set_flaw("never", dice.choice(Flaw.all))
    stations = [station_at("quay", minimum: 1), station_at("park")]
    write_campaign(["never", "b1", "b2", "sound"], 1m, stations)
    worker = start_command(arguments)
    for _ in 0..20 {
      flaw = if dice.below(2) == 0 { dice.choice(Flaw.all) } else { none }
      Peers.set_flaw(["b1", "b2", "v1"][dice.below(3)], flaw)
      wait(700ms)
    }

    for bike in ["b1", "b2"] { Peers.set_flaw(bike, none) }
    run = finish(worker)
    expect run.stdout
      == "updated (3)\n  b1\n  b2\n  sound\npartial (0)\nunseen (1)\n  never\nworkshop (0)\n"

    var lines = List<Text>(), troubled = Set<Text?>(), readable_at = Map<Text, Moment>()
    for exchange in Peers.history.filter(exchange => exchange.station == "quay") {
      match exchange.call {
        :listing(look) => {
          for id in Set.of(look.unreadable).difference(troubled) {
            subject: Text = if id is some(bike) { "the report of \"{bike}\"" } else { "a report" }
            lines.push("quay: can't read {subject}: ")
          }

          troubled = Set.of(look.unreadable)
          for report in look.readable { readable_at[report.bike] = exchange.at }
        }

        // A request can cross the next listing, which is made a second later.
        :chunk(bike, _) | :order(bike, _) => { expect exchange.at - readable_at[bike] < 1100ms }
      }
    }

    logged = lines_with(run.stderr, "can't")
    expect logged.size == lines.size
    for at, line in logged { expect line.starts_with(lines[at]) }
  })
}
