// Chunks and orders that a station refuses.
import random
import server/scenarios { Peers, checkpoint, run_command, start_command, wait }
import ../city { City, Flaw, Mishap }
import ../main {
  Stop, arguments, finish, lines_with, station_at, with_city, with_quick_city, write_campaign,
}

with scenarios, Peers = City.new()

// Returns what the quay was asked, with an L for a listing, and for a request its answer's status.
fn calls_to_quay() -> Text {
  calls = Peers.history.filter(exchange => exchange.station == "quay")
  calls
    .map(exchange => match exchange.call {
      :listing(_) => "L"
      :chunk(_, status) | :order(_, status) => "{status}"
    })
    .join(" ")
}

test "a bike whose orders riders overtake is ordered again from each next listing" {
  with_quick_city(() => {
    Peers.add("b1", "quay")
    Peers.set_chunks("b1", 4)
    Peers.plan_orders("b1", List.filled(6, Mishap.overtaken))
    write_campaign(["b1"])

    started = Clock.now()
    run = run_command(arguments)
    expect calls_to_quay().starts_with("L 409 ".repeat(6) + "L 200")
    expect run.exit_code == 0 and 6s <= Clock.now() - started <= 15s
    expect run.stderr.lines()
      == [`quay: keeps refusing orders for "b1"`, `quay: "b1" is installing`]
  })
}

test "a bike that's always refused gives way after three orders, though the revision changes" {
  with_quick_city(() => {
    Peers.add_copied(["b1", "b2"], "quay")
    Peers.plan_orders("b1", List.filled(100, Mishap.overtaken))
    write_campaign(["b1", "b2"])

    run = run_command(arguments)
    expect calls_to_quay().starts_with("L 409 L 409 L 409 L 200 L 409 L 409")
    expect run.exit_code == 1 and run.stdout.starts_with("updated (1)\n  b2\n")
    expect not run.stdout.contains("rollout:") and not run.stderr.contains("rollout:")
  })
}

test "a refusal is judged by the next listing that succeeds" {
  (mishap, calls) = each<(Mishap, Text)>((:overtaken, "L 200"), (:refused, "L L 200"))
  with_quick_city(() => {
    Peers.add("b1", "quay")
    Peers.set_chunks("b1", 4)
    Peers.plan_orders("b1", [:refused, mishap])
    write_campaign(["b1"])
    worker = start_command(arguments)

    // The second order is sent after 2 s, and a rest for it would end after 6 s.
    wait(2500ms)
    Peers.set_listable("quay", false)
    wait(2s)
    Peers.set_listable("quay", true)

    expect finish(worker).exit_code == 0
    expect calls_to_quay().starts_with("L 409 L L 409 {calls}")
  })
}

type Mishaps = List<Mishap> where it.size <= 6

test "whatever becomes of its orders, a bike rests only for those that no rider overtook" (
  mishaps: Mishaps,
) {
  set_time_limit(120s)
  with_quick_city(() => {
    Peers.add("b1", "quay")
    Peers.set_chunks("b1", 4)
    Peers.plan_orders("b1", mishaps)
    write_campaign(["b1"], 10m, [station_at("quay")], install_seconds: 60)
    expect run_command(arguments).exit_code == 0

    orders = Peers.history.filter(exchange => exchange.call is :order(_, _))
    expect orders.size == mishaps.size + 1
    var next_rest = 2s
    for at, mishap in mishaps {
      pause = if mishap is :overtaken { 1s } else { replace(edit next_rest, next_rest * 2) }
      expect pause <= orders[at + 1].at - orders[at].at < pause + 500ms
    }
  })
}

test "a bike that's always refused doesn't keep another waiting, even if looks are far apart" {
  with_city(() => {
    Peers.add_copied(["a", "b"], "quay")
    Peers.plan_orders("a", List.filled(100, Mishap.refused))
    write_campaign(["a", "b"], 25m, [station_at("quay")], poll_every: 5m)
    expect finish(start_command(arguments)).stdout.starts_with("updated (1)\n  b\n")
  })
}

type RefusedCount = Int where 1 <= it <= 5
type PollSeconds = Int where 1 <= it <= 400

test "at any pace, a sound bike waits for at most three orders for each refused one" (
  count: RefusedCount,
  poll_seconds: PollSeconds,
  is_busy: Bool,
) {
  set_time_limit(120s)
  with_city(() => {
    refused = List.filled_by(count, at => "b{at}")
    fleet: List<Text> = refused + ["sound"]
    Peers.add_copied(fleet, "quay")
    mishap: Mishap = if is_busy { :overtaken } else { :refused }
    for bike in refused { Peers.plan_orders(bike, List.filled(100, mishap)) }
    write_campaign(fleet, 24h, [station_at("quay")], poll_every: 1s * poll_seconds)

    _worker = start_command(arguments)
    wait(1s * poll_seconds * 3 * count + 500ms)
    expect Peers.installations.map(order => order.bike) == ["sound"]
  })
}

test "endless refusals are logged once, and hold up no other bike" {
  with_quick_city(() => {
    for bike in ["b1", "b2", "b3"] { Peers.add(bike, "quay") }
    Peers.set_chunks("b1", 4)
    Peers.plan_orders("b1", List.filled(100, Mishap.refused))
    Peers.plan_chunks("b2", List.filled(100, 404))
    write_campaign(["b1", "b2", "b3"])

    since = checkpoint()
    run = run_command(arguments)
    expect run.stdout.starts_with("updated (1)\n  b3\n")
    expect since.outgoing_calls("POST /stations/quay/bikes/b1").size <= 6
    expect since.outgoing_calls("PUT /stations/quay/bikes/b2").size <= 6
    expect run.stderr.lines().sorted() == [
      `quay: "b3" is installing`,
      `quay: keeps refusing chunks for "b2"`,
      `quay: keeps refusing orders for "b1"`,
    ]
  })
}

test "any other result of a chunk ends its run of refusals" {
  other = each(200, 409, 410, 500, 503)
  (each_run, lines) = each((2, 0), (3, 2))
  with_quick_city(() => {
    Peers.add("b1", "quay")
    refusals = List.filled(each_run, 404)
    Peers.plan_chunks("b1", refusals + [other] + refusals)
    write_campaign(["b1"], 10m, poll_every: 5s, install_seconds: 60)

    run = run_command(arguments)
    expect run.exit_code == 0 and run.stderr.count(`quay: keeps refusing chunks for "b1"`) == lines
  })
}

// Returns the lines that a station's refusals call for, going by the city's own history.
fn refusal_lines(station: Str, bike: Str, kind: Str) -> List<Text> {
  var story = ""  // An x for each refusal, and a space for whatever ends a run of them.
  for exchange in Peers.history.filter(exchange => exchange.station == station) {
    story.add(match exchange.call {
      :chunk(id, status) if id == bike and kind == "chunks" => if status == 404 { "x" } else { " " }
      :order(id, status) if id == bike and kind == "orders" => if status == 409 { "x" } else { " " }
      :listing(look) if not look.has(bike) => " "
      else => ""
    })
  }

  long_runs = story.words().filter(run => run.size >= 3)
  long_runs.map(_ => "{station}: keeps refusing {kind} for \"{bike}\"")
}

test "whatever is refused, each run of three or more has one line in the log" (seed: u64) {
  set_time_limit(120s)
  with_quick_city(() => {
    var dice = random.new(seed)
    fleet = List.filled_by(6, at => "b{at}")
    for bike in fleet {
      Peers.add(bike, "quay")
      Peers.set_chunks(bike, 2 * dice.below(3))
      Peers.plan_chunks(bike, List.filled_by(9, _ => [404, 404, 404, 404, 503, 200][dice.below(6)]))
      Peers.plan_orders(bike, List.filled_by(12, _ => Mishap.all[dice.below(4) % 3]))
    }

    write_campaign(fleet)
    worker = start_command(arguments)
    wait(500ms)
    for _ in 0..40 {
      bike = fleet[dice.below(fleet.size)]
      Peers.set_flaw(bike, if dice.below(8) == 0 { dice.choice(Flaw.all) } else { none })
      if dice.below(4) == 0 and Peers.rent(bike) { Peers.dock(bike, Stop.all[dice.below(2)].id) }
      wait(1s)
    }

    var lines = List<Text>()
    for stop in Stop.all {
      for bike in fleet {
        for kind in ["chunks", "orders"] { lines += refusal_lines(stop.id, bike, kind) }
      }
    }

    expect lines_with(worker.stderr(), "refusing").sorted() == lines.sorted()
  })
}
