// The helpers that are shared by the tests in scenes/, which has a file for each subject. Those run
// the real main against the fake city in city.tests, on a simulated network, disk and clock.
//
// In every scene, the city itself fails the test if an installation breaks the minimum, is repeated
// without need or lacks a chunk, or if a lock stores a wrong byte.
import codec
import json
import random
import unix
import server/scenarios {
  Behavior, Checkpoint, CommandResult, HostProcess, Peers, checkpoint, move_clock, peer_address,
  read_file, set_disk_fault, run_command, set_peer, set_peer_behavior, start_command, wait,
  wait_for, write_file,
}
import ./campaign { Rollout, Station }
import ./city { City, Ending, Flaw, Outage }
import ./reports { Report, Status }

with scenarios, Peers = City.new()

// ## Setting the scene

pub table Stop | id: Str {
  quay         | "quay"
  park         | "park"
}

pub const arguments = "campaign.json lock.bin state"

pub fn with_city(scene: fn()) {
  variables: [Str] = ["STATIONS_URL={peer_address("gateway")}", "STATIONS_TOKEN=test-token"]
  scenarios.run(
    main,
    autostart: false,
    settings: variables,
    files: [("lock.bin", Peers.software)],
    scene,
  )
}

pub fn with_quick_city(scene: fn()) {
  Peers.start_over(:quick)
  with_city(scene)
}

pub fn station_at(id: Str, slots: Int = 1, minimum: Int = 0) -> Station {
  Station { id, slots, minimum }
}

pub fn two_stations(slots: Int = 1, minimum: Int = 0) -> List<Station> {
  Stop.all.map(stop => station_at(stop.id, slots, minimum))
}

pub fn limits(
  trial: Int = 1,
  rides: Int = 1,
  at_once: Int = 1,
  halt_after: Int = 1,
  lost_after: campaign.QuietSeconds? = none,
) -> Rollout {
  Rollout { trial, rides, at_once, halt_after, lost_after }
}

// The times that are left out come from the city's pace.
pub fn write_campaign(
  fleet: [Text],
  lasting: Duration = 1m,
  stations: [Station] = two_stations(),
  rollout: Rollout? = none,
  poll_every: Duration? = none,
  install_seconds: Int? = none,
  time_zone: campaign.ZoneName = "UTC",
) {
  for station in stations { Peers.set_minimum(station.id, station.minimum) }
  plan = Campaign {
    ends_at: Clock.now() + lasting,
    time_zone,
    install_seconds: install_seconds else Peers.pace.install_seconds,
    poll_every: poll_every else Peers.pace.poll_every,
    fleet: fleet.map(bike => campaign.Id(bike)),
    stations: copy stations,
    rollout,
  }

  write_file("campaign.json", json.encode(plan))
}

// ## Playing it

pub fn ride(bike: Str, to: Str) {
  expect Peers.rent(bike)
  Peers.dock(bike, to)
}

pub fn finish(worker: HostProcess) -> CommandResult {
  exit_code = worker.wait_for_exit(1h) else panic("the campaign didn't end")
  CommandResult { exit_code, stdout: worker.stdout(), stderr: worker.stderr() }
}

pub fn interrupt(worker: HostProcess, signal: unix.SignalKind) -> ignorable CommandResult {
  worker.signal(signal)
  finish(worker)
}

pub fn crash(worker: HostProcess) -> ignorable CommandResult { interrupt(worker, :kill) }

// ## What the city was sent

// Returns the chunks that reached a docked bike, each as its station, its bike and its number.
pub fn deliveries() -> Text {
  Peers.deliveries.map(sent => "{sent.station}:{sent.bike}{sent.number}").join(" ")
}

pub fn wait_for_deliveries(count: Int) { wait_for(1m, () => Peers.deliveries.size >= count) }

// Returns the bike of each chunk that reached the city, whatever became of it.
pub fn fed() -> List<Text> {
  Peers.history.filter_map(exchange => {
    :chunk(bike, _) = exchange.call else return none
    copy bike
  })
}

// Returns the bike of each order that reached the city, whatever became of it.
pub fn ordered() -> List<Text> {
  Peers.history.filter_map(exchange => {
    :order(bike, _) = exchange.call else return none
    copy bike
  })
}

pub fn requests_for(bike: Str) -> Int { (fed() + ordered()).count(id => id == bike) }

// ## What the worker said

pub fn lines_with(log: Str, words: Str) -> List<Text> {
  log.lines().filter(line => line.contains(words)).map(line => copy line)
}

pub fn failures_in(run: CommandResult) -> List<Text> { lines_with(run.stderr, "has failed") }

pub fn expect_exit(run: CommandResult, exit_code: Int, standing: Str) {
  expect run.stdout.lines().last() == "rollout: {standing}"
  expect run.exit_code == exit_code
}

pub fn expect_no_start(command: Str, message: Str) {
  run = run_command(command)
  expect run.exit_code == 2 and run.stdout == ""
  expect run.stderr.contains(message)
}

// ## Rollouts

test "a run with no rollout says nothing of one, but what it counted is there for the next" {
  (halt_after, exit_code, phase) = each((1, 4, "halted"), (2, 1, "open"))
  with_quick_city(() => {
    Peers.add_copied(["b1", "b2"], "quay")
    Peers.plan_endings("b2", [:install_failed])
    write_campaign(["b1", "b2"])
    worker = start_command(arguments)
    wait(10s)
    ride("b1", "park")
    first = finish(worker)
    expect first.exit_code == 1 and not "{first.stdout}{first.stderr}".contains("rollout")

    for bike in ["b1", "b2"] { Peers.take_away(bike) }
    write_campaign(["b1", "b2"], rollout: limits(halt_after: halt_after))
    second = run_command(arguments)
    standing = "{phase}, 2 tried, 0 pending, 1 proven, 1 failed"
    expect_exit(second, exit_code, standing)
    expect second.stderr == "rollout: {standing}\n"
  })
}

test "each change of phase is logged once" {
  with_quick_city(() => {
    Peers.add_copied(["b1"], "quay")
    Peers.plan_endings("b2", [:install_failed])
    write_campaign(["b1", "b2"], rollout: limits())
    worker = start_command(arguments)
    wait(10s)
    ride("b1", "park")
    wait(10s)
    Peers.add_copied(["b2"], "quay")

    expect finish(worker).stderr.lines() == [
      "rollout: trial, 0 tried, 0 pending, 0 proven, 0 failed",
      `quay: "b1" is installing`,
      "rollout: open, 1 tried, 0 pending, 1 proven, 0 failed",
      `quay: "b2" is installing`,
      `quay: "b2" has failed`,
      "rollout: halted, 2 tried, 0 pending, 1 proven, 1 failed",
    ]
  })
}

test "a rollout that asks for more rides than its trial has bikes is refused" {
  with_quick_city(() => {
    Peers.add_copied(["b1"], "quay")
    write_campaign(["b1"], rollout: limits(trial: 2))
    plan = read_file("campaign.json") else panic("it was just written")
    write_file("campaign.json", plan.replace(`"rides":1`, `"rides":3`))
    expect_no_start(arguments, "rides must be at most trial")
    expect Peers.history.is_empty()
  })
}

fn add_four_at_quay() -> List<Text> {
  Peers.add_copied(["b1", "b2", "b3"], "quay")
  Peers.add("b4", "quay")
  ["b1", "b2", "b3", "b4"]
}

test "until a bike is ridden, only the trial's bikes are installed, and copying goes on" {
  with_quick_city(() => {
    write_campaign(add_four_at_quay(), rollout: limits(trial: 2, at_once: 2))
    run = run_command(arguments)
    expect run.exit_code == 1
    expect run.stdout == """
      updated (2)
        b1
        b2
      partial (2)
        b3: all chunks, but not installed, last at quay
        b4: all chunks, but not installed, last at quay
      unseen (0)
      workshop (0)
      rollout: trial, 2 tried, 0 pending, 0 proven, 0 failed

      """
  })
}

test "a ride opens the rollout, and the bikes that were held back are ordered at once" {
  with_quick_city(() => {
    write_campaign(add_four_at_quay(), rollout: limits(trial: 2, at_once: 2))
    worker = start_command(arguments)
    wait(10s)
    expect ordered() == ["b1", "b2"]
    ride("b1", "park")
    wait(2500ms)
    expect ordered() == ["b1", "b2", "b3", "b4"]

    run = finish(worker)
    expect_exit(run, 0, "open, 4 tried, 0 pending, 1 proven, 0 failed")
    expect run.stderr.lines()[3..] == [
      "rollout: open, 2 tried, 0 pending, 1 proven, 0 failed",
      `quay: "b3" is installing`,
      `quay: "b4" is installing`,
    ]
  })
}

test "nothing is proved by an untried bike, one in the workshop or a report that isn't believed" {
  with_quick_city(() => {
    Peers.add("b5", "park", running: Peers.image)
    write_campaign(add_four_at_quay() + ["b5"], rollout: limits(trial: 2, at_once: 2))
    worker = start_command(arguments)
    wait(10s)
    ride("b5", "quay")
    ride("b1", "park")
    Peers.set_status("b1", :workshop)
    Peers.list_also_at(Peers.bikes["b2"].report, "park")

    expect_exit(finish(worker), 1, "trial, 2 tried, 0 pending, 0 proven, 0 failed")
    expect ordered() == ["b1", "b2"]
  })
}

test "failures halt the rollout, in later runs too, until its limit is raised" {
  with_quick_city(() => {
    fleet: List<Text> = ["b1", "b2", "b3", "b4"]
    Peers.add_copied(fleet, "quay")
    for bike in fleet { Peers.plan_endings(bike, [:install_failed]) }
    for _ in 0..2 {
      write_campaign(fleet, rollout: limits(trial: 5, halt_after: 2))
      expect_exit(run_command(arguments), 4, "halted, 2 tried, 0 pending, 0 proven, 2 failed")
      expect ordered() == ["b1", "b2"]
      Peers.set_status("b1", :workshop)
    }

    write_campaign(fleet, rollout: limits(trial: 5, halt_after: 3))
    expect_exit(run_command(arguments), 4, "halted, 3 tried, 0 pending, 0 proven, 3 failed")
    expect ordered() == ["b1", "b2", "b3"]
  })
}

test "a failed bike stops counting while it's out of the fleet, and counts again when it's back" {
  with_quick_city(() => {
    Peers.add_copied(["b1", "b2"], "quay")
    Peers.plan_endings("b1", [:install_failed])
    write_campaign(["b1", "b2"], rollout: limits())
    expect_exit(run_command(arguments), 4, "halted, 1 tried, 0 pending, 0 proven, 1 failed")
    expect ordered() == ["b1"]

    write_campaign(["b2"], rollout: limits())
    second = run_command(arguments)
    expect_exit(second, 0, "trial, 1 tried, 0 pending, 0 proven, 0 failed")
    expect second.stdout.starts_with("updated (1)\n  b2\n")

    write_campaign(["b1", "b2"], rollout: limits())
    third = run_command(arguments)
    expect_exit(third, 4, "halted, 2 tried, 0 pending, 0 proven, 1 failed")
    expect ordered() == ["b1", "b2"] and failures_in(third).is_empty()
  })
}

test "a run ends once its last bike reports the new software, even if it's still installing" {
  with_quick_city(() => {
    Peers.add_copied(["b1"], "quay")
    Peers.plan_endings("b1", [:hangs])
    write_campaign(["b1"], rollout: limits())
    started = Clock.now()
    worker = start_command(arguments)
    wait_for(1s, () => ordered() == ["b1"])
    wait(1s)
    report = Peers.bikes["b1"].report
    Peers.set_report(Report { ..report, serial: report.serial + 1, running: Peers.image })

    expect_exit(finish(worker), 0, "trial, 1 tried, 1 pending, 0 proven, 0 failed")
    expect Clock.now() - started <= 5s
  })
}

test "an installation that never ends keeps its place, and fails if its bike is held for repair" {
  (is_held, exit_code, standing) = each(
    (false, 1, "open, 3 tried, 2 pending, 1 proven, 0 failed"),
    (true, 4, "halted, 3 tried, 1 pending, 1 proven, 1 failed"),
  )

  with_quick_city(() => {
    fleet: List<Text> = ["b1", "b2", "b3", "b4", "b5"]
    Peers.add_copied(fleet, "quay")
    for bike in fleet[1..] { Peers.plan_endings(bike, [:hangs]) }
    write_campaign(fleet, rollout: limits(at_once: 2))
    worker = start_command(arguments)
    wait(10s)
    ride("b1", "park")
    wait(10s)
    if is_held { Peers.set_status("b2", :workshop) }

    expect_exit(finish(worker), exit_code, standing)
    expect ordered() == ["b1", "b2", "b3"]
  })
}

test "an unanswered order keeps its place until a listing shows that it can't begin" {
  with_quick_city(() => {
    Peers.add_copied(["b1"], "quay")
    set_peer_behavior("gateway", Behavior { path: "/stations/quay/bikes", response: :status(504) })
    write_campaign(["b1", "b2"], rollout: limits())
    since = checkpoint()
    worker = start_command(arguments)
    wait(3s)
    Peers.add_copied(["b2"], "park")
    wait(9s)
    expect since.outgoing_calls("POST /stations/quay/bikes/b1").size == 3 and ordered().is_empty()
    Peers.set_status("b1", :unavailable)

    run = finish(worker)
    expect_exit(run, 1, "trial, 1 tried, 0 pending, 0 proven, 0 failed")
    expect run.stdout.starts_with("updated (1)\n  b2\n")
  })
}

test "a refused order frees its place, even if its bike is heard of elsewhere before the 409" {
  with_quick_city(() => {
    Peers.add_copied(["b1", "b2"], "quay")
    Peers.set_delay("quay", 4s)
    write_campaign(["b1", "b2"], rollout: limits())
    worker = start_command(arguments)
    wait(1s)
    expect Peers.rent("b1")
    wait(4s)
    Peers.dock("b1", "park")
    Peers.set_status("b1", :unavailable)

    expect_exit(finish(worker), 1, "trial, 1 tried, 0 pending, 0 proven, 0 failed")
    expect ordered() == ["b1", "b2"]
  })
}

test "two stations that choose at the same moment don't both take the last place" {
  (trial, at_once) = each((1, 2), (2, 1))
  with_quick_city(() => {
    Peers.add_copied(["b1"], "quay")
    Peers.add_copied(["b2"], "park")
    for bike in ["b1", "b2"] { Peers.plan_endings(bike, [:hangs]) }
    write_campaign(["b1", "b2"], rollout: limits(trial, at_once: at_once))
    expect_exit(run_command(arguments), 1, "trial, 1 tried, 1 pending, 0 proven, 0 failed")
    expect ordered().size == 1
  })
}

// ## Rollouts and crashes

// A save syncs its file, and then its folder. A run syncs once as it starts, so that's slowed too.
fn make_saves_take(time_each: Duration) { set_disk_fault(:slow(time_each / 2)) }

test "a bike that was ordered just before a crash keeps its place in the trial" {
  with_quick_city(() => {
    Peers.add_copied(["b1", "b2"], "quay")
    Peers.set_delay("quay", 2s)  // The worker doesn't live to hear the answer.
    write_campaign(["b1", "b2"], rollout: limits(at_once: 2))
    worker = start_command(arguments)
    wait_for(1m, () => ordered() == ["b1"])
    crash(worker)
    expect not worker.stderr().contains("installing")
    wait(2s)
    Peers.take_away("b1")

    write_campaign(["b1", "b2"], rollout: limits(at_once: 2))
    expect_exit(run_command(arguments), 1, "trial, 1 tried, 1 pending, 0 proven, 0 failed")
    expect ordered() == ["b1"]
  })
}

test "a trial's order that can't be saved is dropped, and that's logged once until a save works" {
  with_quick_city(() => {
    write_campaign(["b1", "b2"], rollout: limits(trial: 2))
    worker = start_command(arguments)
    wait(500ms)
    set_disk_fault(:full)
    Peers.add_copied(["b1"], "quay")
    wait(10s)
    expect ordered().is_empty() and worker.stderr().count("can't save the state: ") == 1

    // The bike hasn't rested for it.
    set_disk_fault(:ok)
    wait(1s)
    expect ordered() == ["b1"]

    set_disk_fault(:full)
    Peers.add_copied(["b2"], "park")
    wait(10s)
    expect worker.stderr().count("can't save the state: ") == 2
    expect_exit(finish(worker), 3, "trial, 1 tried, 0 pending, 0 proven, 0 failed")
    expect ordered() == ["b1"]
  })
}

test "an open rollout needs no disk" {
  with_quick_city(() => {
    Peers.add_copied(["b1", "b2"], "quay")
    write_campaign(["b1", "b2"], rollout: limits())
    worker = start_command(arguments)
    wait(10s)
    set_disk_fault(:full)
    ride("b1", "park")
    expect_exit(finish(worker), 3, "open, 2 tried, 0 pending, 1 proven, 0 failed")
  })
}

test "an order is dropped if its save takes it too near the campaign's end" {
  with_quick_city(() => {
    write_campaign(["b1"], rollout: limits())
    worker = start_command(arguments)
    wait(45s)
    set_disk_fault(:slow(3s))
    Peers.add_copied(["b1"], "quay")
    expect_exit(finish(worker), 1, "trial, 0 tried, 0 pending, 0 proven, 0 failed")
    expect ordered().is_empty()
  })
}

test "an order is dropped if its save takes it into a busier hour" {
  rentals = each<campaign.Rate>(60, 0)
  with_quick_city(() => {
    Peers.add_copied(["b1"], "quay")
    var stations = two_stations()
    stations[0].rentals_per_hour[10] = rentals
    move_clock(1h - 13s - Duration.from_ms(Clock.now().ms() % 1h.ms()))  // It's now 09:59:47.
    write_campaign(["b1"], 1m, stations, rollout: limits())
    make_saves_take(3s)

    run = run_command(arguments)
    if rentals == 0 {
      expect run.exit_code == 0 and run.stdout.starts_with("updated (1)\n  b1\n")
    } else {
      standing = "trial, 0 tried, 0 pending, 0 proven, 0 failed"
      expect_exit(run, 1, standing)
      expect ordered().is_empty() and run.stderr == "rollout: {standing}\n"
    }
  })
}

test "an order that's waiting for its save is still sent after a halt" {
  with_quick_city(() => {
    Peers.add_copied(["b1"], "quay")
    write_campaign(["b1", "b2"], rollout: limits())
    make_saves_take(3s)
    worker = start_command(arguments)
    wait_for(2s, () => not Peers.history.is_empty())
    wait(500ms)
    Peers.add_copied(["b2"], "park")
    Peers.set_report(Report { ..Peers.bikes["b2"].report, install_failed: true })
    wait(2s)
    expect worker.stderr().lines().has(`park: "b2" has failed`) and ordered().is_empty()

    run = finish(worker)
    expect_exit(run, 4, "halted, 1 tried, 0 pending, 0 proven, 1 failed")
    expect ordered() == ["b1"] and run.stdout.starts_with("updated (1)\n  b1\n")
    expect 3s <= Peers.installations[0].at - Peers.history[0].at < 3100ms
  })
}

test "a slow save doesn't replace the later one for an order" {
  with_quick_city(() => {
    write_campaign(["b1", "b2"], rollout: limits(at_once: 2))
    worker = start_command(arguments)
    wait(29s)
    set_disk_fault(:slow(5s))
    wait(1500ms)
    set_disk_fault(:ok)
    Peers.add_copied(["b1", "b2"], "quay")
    wait(10s)
    crash(worker)

    write_campaign(["b1", "b2"], rollout: limits(at_once: 2))
    _ = run_command(arguments)
    expect ordered() == ["b1"]
  })
}

test "a halt is saved at once, whether a listing or an answer brings it" {
  chunks = each<Int?>(none, 0, 4)  // With all four, it's an order that gets the answer.
  with_quick_city(() => {
    Peers.add_copied(["b1"], "quay")
    Peers.plan_endings("b1", [:install_failed])
    if chunks is some(held) {
      body = json.encode(Report { ..Peers.bikes["b1"].report, serial: 9, install_failed: true })
      set_peer_behavior("gateway", Behavior { path: "/stations/quay/bikes", body })
      Peers.set_chunks("b1", held)
    }

    write_campaign(["b1", "b2"], rollout: limits(trial: 2, at_once: 2))
    worker = start_command(arguments)
    wait(500ms)
    for stop in Stop.all { Peers.set_listable(stop.id, chunks is none) }
    wait(1s)  // That's how long a chunk or an installation takes.
    crash(worker)
    expect worker.stderr().count("rollout: halted") == 1
    expect worker.stderr().count(`quay: "b1" has failed`) == 1

    Peers.take_away("b1")
    Peers.add_copied(["b2"], "park")
    expect run_command(arguments).exit_code == 4 and not ordered().has("b2")
  })
}

// This goes by what happened in the street, and not by what the worker counted.
test "whatever is ridden, late, lost or killed, a rollout keeps its limits" (seed: u64) {
  set_time_limit(120s)
  lost_after = each<campaign.QuietSeconds?>(none, 1)
  with_quick_city(() => {
    var dice = random.new(seed)
    fleet = List.filled_by(8, at => "b{at}")
    for at, bike in fleet {
      Peers.add_copied([bike], Stop.all[at % 2].id)
      if dice.below(5) == 0 { Peers.plan_endings(bike, [:install_failed]) }
    }

    trial = 1 + dice.below(4)
    rollout = Rollout {
      trial,
      rides: 1 + dice.below(trial),
      at_once: 1 + dice.below(3),
      halt_after: 1 + dice.below(3),
      lost_after,
    }

    stop_by: unix.SignalKind = if dice.below(2) == 0 { :kill } else { :term }
    set_peer("gateway", :flaky(10 * dice.below(4)))
    write_campaign(fleet + ["unseen"], rollout: rollout)

    var worker = start_command(arguments), ridden = Set<Text>(), halt: Checkpoint? = none
    for _ in 0..60 {
      wait(700ms)
      if ridden.size < rollout.rides { expect Peers.installations.size <= trial }
      if halt is none and worker.stderr().contains("rollout: halted") {
        wait(100ms)  // An order that was chosen just before the halt is still sent.
        halt = checkpoint()
      }

      bike = fleet[dice.below(fleet.size)]
      stop = Stop.all[dice.below(2)]
      Peers.set_delay(stop.id, 1s * dice.below(3))
      if dice.below(2) == 0 and Peers.rent(bike) {
        Peers.dock(bike, stop.id)
        if Peers.bikes[bike].report.running == Peers.image { ridden.add(bike) }
      }

      if dice.below(8) == 0 {
        interrupt(worker, stop_by)
        worker = start_command(arguments)
      }
    }

    if halt is some(since) { expect since.outgoing_calls("POST").is_empty() }

    // A crash can lose the orders of an open rollout, and a lost bike may still be installing.
    if lost_after is none and (stop_by is :term or ridden.size < rollout.rides) {
      begun = Peers.installations.map(order => order.at)
      expect begun.all(at => begun.count(other => other <= at < other + 1s) <= rollout.at_once)
    }
  })
}

test "whatever fails, a trial installs no more bikes than it may, and the next run fills it" {
  set_time_limit(120s)
  with_quick_city(() => {
    fleet: List<Text> = ["b1", "b2", "b3", "b4"]
    Peers.add_copied(fleet[..2], "quay")
    Peers.add_copied(fleet[2..], "park")
    write_campaign(fleet, rollout: limits(trial: 2, at_once: 2))
    _ = simulate(() => {
      worker = start_command(arguments)
      wait(2500ms)
      crash(worker)
    })

    write_campaign(fleet, rollout: limits(trial: 2, at_once: 2))
    expect_exit(run_command(arguments), 1, "trial, 2 tried, 0 pending, 0 proven, 0 failed")
    expect Peers.installations.size == 2
  })
}

// ## Lost bikes

const three_bikes: List<Text> = ["b1", "b2", "b3"]
const giving_up = `quay: giving up on "b2"`

// In an earlier run, b1 was updated at the quay and ridden to the park. Now b2 is ready at the
// quay.
fn with_open_rollout(scene: fn()) {
  with_quick_city(() => {
    Peers.add_copied(["b1"], "quay")
    write_campaign(three_bikes, rollout: limits())
    worker = start_command(arguments)
    wait(3s)
    ride("b1", "park")
    expect_exit(finish(worker), 1, "open, 1 tried, 0 pending, 1 proven, 0 failed")
    Peers.add_copied(["b2"], "quay")
    scene()
  })
}

// Starts a run that orders b2 at once, and returns when b3 docks at the park 3 seconds later.
fn start_until_b3_docks(lost_after: campaign.QuietSeconds?) -> HostProcess {
  write_campaign(three_bikes, rollout: limits(lost_after: lost_after))
  worker = start_command(arguments)
  wait(3s)
  Peers.add_copied(["b3"], "park")
  worker
}

fn expect_b2_lost_in_time(worker: HostProcess, quiet_since: Moment) {
  wait(quiet_since + 9999ms - Clock.now())
  expect not worker.stderr().contains("giving up") and ordered() == ["b1", "b2"]
  wait(2s)
  expect lines_with(worker.stderr(), "giving up") == [giving_up]
}

const list_with_b2_lost = """
  updated (2)
    b1
    b3
  partial (1)
    b2: installing, but not known to have finished, last at quay
  unseen (0)
  workshop (0)
  rollout: open, 3 tried, 0 pending, 1 proven, 0 failed

  """

test "the rollout goes on without a quiet bike, even if an old report of it keeps coming" {
  outage = each(Outage.all)
  has_old_report = each(false, true)
  with_open_rollout(() => {
    Peers.plan_outage("quay", "b2", outage)
    if has_old_report {
      Peers.list_also_at(Report { ..Peers.bikes["b2"].report, serial: 1 }, "park")
    }

    worker = start_until_b3_docks(lost_after: 10)
    expect_b2_lost_in_time(worker, Peers.installations[1].at)

    run = finish(worker)
    expect run.exit_code == 1 and run.stdout == list_with_b2_lost
    expect run.stderr.count("giving up") == 1
    expect run.stderr.lines().last() == `park: "b3" is installing`
  })
}

test "with no lost_after a quiet bike keeps its place, and a later run with one waits afresh" {
  with_open_rollout(() => {
    Peers.plan_outage("quay", "b2", :unavailable)
    first = finish(start_until_b3_docks(lost_after: none))
    expect_exit(first, 1, "open, 2 tried, 1 pending, 1 proven, 0 failed")
    expect not first.stderr.contains("giving up") and ordered() == ["b1", "b2"]

    write_campaign(three_bikes, rollout: limits(lost_after: 10))
    worker = start_command(arguments)
    expect_b2_lost_in_time(worker, Clock.now())
    second = finish(worker)
    expect second.stderr.starts_with("rollout: open, 2 tried, 1 pending, 1 proven, 0 failed\n")
    expect second.exit_code == 1 and second.stdout == list_with_b2_lost
  })
}

test "a lost_after that isn't a whole number from 1 to 86,400 is refused" {
  value = each("0", "-1", "86401", "1.5", "null", `"10"`)
  with_quick_city(() => {
    Peers.add_copied(["b1"], "quay")
    write_campaign(["b1"], rollout: limits(lost_after: 10))
    plan = read_file("campaign.json") else panic("it was just written")
    write_file("campaign.json", plan.replace(`"lost_after":10`, `"lost_after":` + value))
    expect_no_start(arguments, "lost_after")
    expect Peers.history.is_empty()
  })
}

test "a bike that's still listed isn't given up on, however long it takes to install" {
  with_open_rollout(() => {
    Peers.plan_endings("b2", [:hangs])
    run = finish(start_until_b3_docks(lost_after: 10))
    expect_exit(run, 1, "open, 2 tried, 1 pending, 1 proven, 0 failed")
    expect not run.stderr.contains("giving up") and ordered() == ["b1", "b2"]
  })
}

test "a lost bike that turns up is updated or has failed, as its report says" {
  (is_updated, exit_code, standing) = each(
    (true, 0, "open, 3 tried, 0 pending, 1 proven, 0 failed"),
    (false, 4, "halted, 3 tried, 0 pending, 1 proven, 1 failed"),
  )

  with_open_rollout(() => {
    Peers.plan_outage("quay", "b2", :unavailable)
    worker = start_until_b3_docks(lost_after: 10)
    wait(22s)
    if not is_updated {
      Peers.set_report(Report { ..Peers.bikes["b2"].report, running: "old" })
    }

    Peers.end_outage("quay")

    run = finish(worker)
    expect_exit(run, exit_code, standing)
    expect lines_with(run.stderr, "giving up") == [giving_up] and ordered() == three_bikes
  })
}

test "that a bike was given up on is kept by the last save, or by an earlier one before a crash" {
  is_killed = each(false, true)
  with_open_rollout(() => {
    Peers.plan_outage("quay", "b2", :unavailable)
    worker = start_until_b3_docks(lost_after: 10)
    wait(28s)
    if is_killed { crash(worker) } else { _ = finish(worker) }

    write_campaign(three_bikes, rollout: limits())
    run = run_command(arguments)
    expect run.stderr.starts_with("rollout: open, 3 tried, 0 pending, 1 proven, 0 failed\n")
    expect run.stdout == list_with_b2_lost and not run.stderr.contains("giving up")
  })
}

test "a bike is given up on in time even if no station answers" {
  with_open_rollout(() => {
    Peers.plan_outage("quay", "b2", :silent)
    worker = start_until_b3_docks(lost_after: 10)
    set_peer("gateway", :stall)
    expect_b2_lost_in_time(worker, Peers.installations[1].at)
    expect_exit(finish(worker), 1, "open, 2 tried, 0 pending, 1 proven, 0 failed")
  })
}

test "a lost bike keeps its place in the trial" {
  with_quick_city(() => {
    Peers.add_copied(["b2"], "quay")
    Peers.plan_outage("quay", "b2", :unavailable)
    run = finish(start_until_b3_docks(lost_after: 10))
    expect_exit(run, 1, "trial, 1 tried, 0 pending, 0 proven, 0 failed")
    expect lines_with(run.stderr, "giving up") == [giving_up] and ordered() == ["b2"]
  })
}

test "a bike that's ordered again can be lost again, and is logged at its last order's station" {
  with_open_rollout(() => {
    for stop in Stop.all {
      set_peer_behavior("gateway", Behavior {
        path: "/stations/{stop.id}/bikes",
        response: :status(504),
      })
    }

    write_campaign(three_bikes, rollout: limits(lost_after: 10))
    worker = start_command(arguments)
    wait(1s)
    expect Peers.rent("b2")
    wait(15s)
    Peers.dock("b2", "park")
    wait(1500ms)

    // Its last report comes from the quay, and doesn't end the park's order.
    ride("b2", "quay")
    Peers.set_status("b2", :installing)
    wait(2s)
    Peers.take_away("b2")

    run = finish(worker)
    expect_exit(run, 1, "open, 2 tried, 0 pending, 1 proven, 0 failed")
    expect lines_with(run.stderr, "giving up") == [giving_up, `park: giving up on "b2"`]
  })
}

test "an order that's written off during its save isn't sent, since its place may be taken" {
  with_quick_city(() => {
    write_campaign(["b1", "b2"], rollout: limits(trial: 2, lost_after: 2))
    for bike in ["b1", "b2"] { Peers.plan_endings(bike, [:hangs]) }
    worker = start_command(arguments)
    wait(500ms)
    set_disk_fault(:slow(4s))
    Peers.add_copied(["b2"], "quay")
    wait(3s)
    set_disk_fault(:ok)
    Peers.add_copied(["b1"], "park")

    run = finish(worker)
    expect lines_with(run.stderr, "giving up") == [giving_up] and ordered() == ["b1"]
    expect_exit(run, 1, "trial, 1 tried, 1 pending, 0 proven, 0 failed")
  })
}

// Returns the longest that the bike has gone without a readable report, since its first.
fn longest_silence(bike: Str) -> Duration {
  listings = Peers.history.filter(exchange => {
    exchange.call is :listing(look) and look.readable.any(report => report.bike == bike)
  })

  times = listings.map(exchange => exchange.at) + [Clock.now()]
  List.filled_by(listings.size, at => times[at + 1] - times[at]).max() else panic("it was listed")
}

test "whatever keeps a bike quiet, it's given up on once, and only after a long enough gap" (
  seed: u64,
) {
  set_time_limit(120s)
  with_quick_city(() => {
    var dice = random.new(seed)
    fleet: List<Text> = ["b1", "b2", "b3", "b4"]
    for at, bike in fleet {
      Peers.add_copied([bike], Stop.all[at % 2].id)
      Peers.plan_endings(bike, [:hangs])
    }

    seconds = 2 + dice.below(12)
    write_campaign(fleet, rollout: limits(trial: 4, at_once: 4, lost_after: seconds))
    worker = start_command(arguments)
    wait(500ms)
    for _ in 0..50 {
      is_troubled = dice.below(5) == 0
      if dice.below(3) == 0 {
        Peers.set_listable(Stop.all[dice.below(2)].id, not is_troubled)
      } else {
        Peers.set_flaw(fleet[dice.below(4)], if is_troubled { Flaw.charging } else { none })
      }

      wait(700ms)
      for bike in fleet {
        silence = longest_silence(bike)
        lines = worker.stderr().count("giving up on \"{bike}\"")
        if silence < 1s * seconds { expect lines == 0 }
        if silence >= 1s * seconds + 2s { expect lines == 1 }
      }
    }

    entries = List.filled_by(4, at => {
      "  {fleet[at]}: installing, but not known to have finished, last at {Stop.all[at % 2].id}"
    })

    expect lines_with(finish(worker).stdout, "  b") == entries
  })
}

// ## Bikes that fail

const four_bikes: List<Text> = ["b1", "b2", "b3", "b4"]
const b2_has_failed = `quay: "b2" has failed`

test "a bike that comes out held for repair has failed, though it's listed as updated" {
  with_open_rollout(() => {
    Peers.add_copied(["b3", "b4"], "quay")
    for bike in four_bikes[1..] { Peers.plan_endings(bike, [:updated(:workshop)]) }
    write_campaign(four_bikes, rollout: limits())

    run = run_command(arguments)
    expect_exit(run, 4, "halted, 2 tried, 0 pending, 1 proven, 1 failed")
    expect ordered() == ["b1", "b2"] and run.stdout.starts_with("updated (2)\n  b1\n  b2\n")
    expect failures_in(run) == [b2_has_failed]
  })
}

test "a halted run exits with 0 if its only bike came out updated, though held for repair" {
  with_quick_city(() => {
    Peers.add_copied(["b1"], "quay")
    Peers.plan_endings("b1", [:updated(:workshop)])
    write_campaign(["b1"], rollout: limits())

    run = run_command(arguments)
    expect_exit(run, 0, "halted, 1 tried, 0 pending, 0 proven, 1 failed")
    expect run.stdout.starts_with("updated (1)\n  b1\n")
  })
}

test "a bike that's never seen installing is ordered again after each rest, and hasn't failed" {
  with_quick_city(() => {
    Peers.set_install_time(300ms)
    Peers.add_copied(["b1"], "quay")
    Peers.lose_confirmations("b1")
    Peers.plan_endings("b1", List.filled(100, Ending.unchanged(:available)))
    write_campaign(["b1"], rollout: limits())

    run = run_command(arguments)
    expect_exit(run, 1, "trial, 1 tried, 0 pending, 0 proven, 0 failed")
    expect ordered().size == 5 and Peers.installations.size == 5 and failures_in(run).is_empty()
    expect run.stdout.lines().has("  b1: all chunks, but not installed, last at quay")
  })
}

test "a bike with an impossible chunk count is sent nothing, and hasn't failed" {
  with_quick_city(() => {
    Peers.add_copied(["b1", "b2"], "quay")
    Peers.set_chunks("b1", 5)
    write_campaign(["b1", "b2"], rollout: limits())

    run = run_command(arguments)
    expect_exit(run, 1, "trial, 1 tried, 0 pending, 0 proven, 0 failed")
    expect requests_for("b1") == 0
    expect run.stdout.starts_with(
      "updated (1)\n  b2\npartial (0)\nunseen (0)\n"
        + "workshop (1)\n  b1: its lock reports an impossible chunk count, last at quay\n"
    )
  })
}

test "a bike that's held for repair after it has come out hasn't failed" {
  with_open_rollout(() => {
    Peers.add_copied(["b3", "b4"], "quay")
    write_campaign(four_bikes, rollout: limits())
    Peers.set_listing_delay("quay", 500ms)  // This keeps the run going until it has seen a hold.
    worker = start_command(arguments)
    for at in 1..4 {
      wait_for(1m, () => Peers.installations.size > at)
      wait(Peers.installations[at].at + 4s - Clock.now())
      Peers.set_status(four_bikes[at], :workshop)
    }

    expect_exit(finish(worker), 0, "open, 4 tried, 0 pending, 1 proven, 0 failed")
    expect Peers.last_told["b2"] is :workshop
  })
}

data DrawnEnding { is_updated: Bool, status: Status }
type DrawnEndings = List<DrawnEnding> where it.size <= 8
type FewBikes = Int where 1 <= it <= 3

test "however bikes come out, a rollout goes on until halt_after are spoiled, and no further" (
  endings: DrawnEndings,
  halt_after: FewBikes,
) {
  set_time_limit(120s)
  with_quick_city(() => {
    fleet = List.filled_by(endings.size, at => "b{at}")
    Peers.add_copied(fleet, "quay")
    for at, ending in endings {
      Peers.plan_endings(fleet[at], [city.coming_out(ending.is_updated, ending.status)])
    }

    write_campaign(fleet, rollout: limits(trial: 8, halt_after: halt_after))
    run = run_command(arguments)

    var due = Set<Text>(), spoiled = 0
    for at, ending in endings {
      due.add(fleet[at])
      if ending.status is :installing { break }  // It keeps the only place.
      if ending.status is :workshop or not ending.is_updated { spoiled += 1 }
      if spoiled == halt_after { break }
    }

    expect Set.of(ordered()) == due and run.stdout.ends_with(", {spoiled} failed\n")
  })
}

fn update_by_hand(bike: Str, then_dock_at: Str) {
  Peers.take_away(bike)
  serial = Peers.bikes[bike].report.serial
  Peers.set_report(Report { bike, serial, status: :available, running: Peers.image })
  Peers.dock(bike, then_dock_at)
}

test "a bike that failed and was updated by hand proves nothing, in that run or the next" {
  with_quick_city(() => {
    fleet = List.filled_by(12, at => "b{at + 1}")
    Peers.add_copied(fleet, "quay")
    for bike in fleet { Peers.plan_endings(bike, [:install_failed]) }
    write_campaign(fleet, rollout: limits(at_once: 20, halt_after: 3))
    worker = start_command(arguments)
    wait(5s)
    update_by_hand("b1", then_dock_at: "park")
    first = finish(worker)
    expect_exit(first, 1, "trial, 1 tried, 0 pending, 0 proven, 1 failed")

    write_campaign(fleet, rollout: limits(at_once: 20, halt_after: 3))
    second = run_command(arguments)
    expect second.exit_code == 1 and second.stdout == first.stdout and ordered() == ["b1"]
    expect failures_in(first) == [`quay: "b1" has failed`] and failures_in(second).is_empty()
  })
}

test "whenever the worker is killed after a trial's bike has failed, that bike proves nothing" {
  after = each(1500ms, 29s, 31s)
  ending = each<Ending>(:unchanged(:available), :updated(:workshop))
  with_quick_city(() => {
    Peers.add_copied(["b1", "b2"], "quay")
    Peers.plan_endings("b1", [ending])
    write_campaign(["b1", "b2"], rollout: limits(halt_after: 3))
    worker = start_command(arguments)
    wait(after)
    crash(worker)
    expect worker.stderr().contains(`quay: "b1" has failed`)

    update_by_hand("b1", then_dock_at: "park")
    expect_exit(run_command(arguments), 1, "trial, 1 tried, 0 pending, 0 proven, 1 failed")
  })
}

// Installations take 20 seconds, and b2's first few leave it as it was. This returns when b3 docks.
fn start_with_b2_failing(times: Int, has_rollout: Bool) -> HostProcess {
  Peers.set_install_time(20s)
  Peers.plan_endings("b2", List.filled(times, Ending.unchanged(:available)))
  rollout = if has_rollout { some(limits(halt_after: 2)) } else { none }
  write_campaign(three_bikes, 2m, rollout: rollout, install_seconds: 20)
  worker = start_command(arguments)
  wait(3s)
  Peers.add_copied(["b3"], "park")
  worker
}

const with_b2_failed = "rollout: open, 3 tried, 0 pending, 1 proven, 1 failed\n"

test "a bike that keeps coming out with its old software is ordered once, and holds up no other" {
  has_rollout = each(true, false)
  with_open_rollout(() => {
    run = finish(start_with_b2_failing(times: 9, has_rollout: has_rollout))
    expect ordered() == three_bikes and run.exit_code == 1
    expect failures_in(run) == [b2_has_failed]
    expect run.stdout
      == "updated (2)\n  b1\n  b3\npartial (1)\n  b2: all chunks, but not installed, last at quay\n"
        + "unseen (0)\nworkshop (0)\n"
        + if has_rollout { with_b2_failed } else { "" }
  })
}

test "a bike that came out with its old software is ordered again after a ride or a repair" {
  has_rollout = each(true, false)
  is_ridden = each(true, false)
  with_open_rollout(() => {
    worker = start_with_b2_failing(times: 1, has_rollout: has_rollout)
    wait(47s)
    expect ordered() == three_bikes
    if is_ridden {
      ride("b2", "park")
    } else {
      Peers.set_status("b2", :workshop)
      wait(5s)
      Peers.set_status("b2", :available)
    }

    run = finish(worker)
    expect ordered() == three_bikes + ["b2"] and run.exit_code == 0
    expect failures_in(run) == [b2_has_failed]
    expect run.stdout.ends_with(if has_rollout { with_b2_failed } else { "workshop (0)\n" })
  })
}

test "a restart gives a bike another installation, unless the new run sees it installing" {
  (stop_after, orders) = each((5s, 1), (25s, 2))
  with_open_rollout(() => {
    worker = start_with_b2_failing(times: 9, has_rollout: false)
    wait(stop_after)
    interrupt(worker, :term)

    _ = run_command(arguments)
    expect ordered().count(bike => bike == "b2") == orders
  })
}

// Goes through what the city has told of a bike, and checks that no order repeats an installation.
// Returns the station where it's had its turn, if that still holds.
fn check_turns(bike: Str) -> Text? {
  var ordered_at = Set<Text>(), had_turn_at: Text? = none
  for exchange in Peers.history {
    station = exchange.station
    if exchange.call is :order(id, status) and id == bike {
      expect had_turn_at != station
      ordered_at.add(station)
      if status == 200 { had_turn_at = station }
    } else if exchange.call is :listing(look) {
      status = look.readable.first_where(report => report.bike == bike)?.status
      has_left = if had_turn_at == station { not look.has(bike) } else { status is not none }
      if has_left or status == :workshop { had_turn_at = none }
      if status == :installing and ordered_at.has(station) { had_turn_at = station }
    }
  }

  had_turn_at
}

test "however a bike comes out, it has one installation for each visit or repair" (seed: u64) {
  set_time_limit(120s)
  with_quick_city(() => {
    var dice = random.new(seed)
    fleet = List.filled_by(8, at => "b{at}")
    Peers.set_install_time(1700ms)
    for at, bike in fleet {
      Peers.add_copied([bike], Stop.all[at % 2].id)
      if dice.below(3) == 0 { Peers.lose_confirmations(bike) }
      Peers.plan_endings(bike, List.filled_by(50, _ => {
        Ending.unchanged(if dice.below(4) == 0 { :workshop } else { :available })
      }))
    }

    write_campaign(fleet, 10m, install_seconds: 60)
    _worker = start_command(arguments)
    wait(500ms)
    for _ in 0..40 {
      bike = fleet[dice.below(fleet.size)]
      Peers.set_flaw(bike, if dice.below(5) == 0 { dice.choice(Flaw.all) } else { none })
      if Peers.bikes[bike].report.status is not :installing {
        if dice.below(2) == 0 {
          Peers.set_status(bike, [Status.available, :unavailable, :workshop][dice.below(4) % 3])
        } else {
          Peers.take_away(bike)
          if dice.below(3) > 0 { Peers.dock(bike, Stop.all[dice.below(2)].id) }
        }
      }

      wait(1s)
    }

    for bike in fleet { Peers.set_flaw(bike, none) }
    wait(40s)  // That's longer than any rest can have grown.
    for bike in fleet {
      had_turn_at = check_turns(bike)
      station = Peers.bikes[bike].station else continue
      if Peers.bikes[bike].report.status is :available { expect had_turn_at == station }
    }
  })
}

test "a failure is logged at the station that reports it, and only for a bike of the fleet" {
  (fleet, lines) = each<(List<Text>, List<Text>)>((["b2"], [`park: "b2" has failed`]), (["b3"], []))
  with_open_rollout(() => {
    Peers.plan_endings("b2", [:hangs])
    _ = finish(start_until_b3_docks(lost_after: none))
    Peers.take_away("b2")
    Peers.set_status("b2", :workshop)
    Peers.dock("b2", "park")
    write_campaign(fleet)
    expect failures_in(run_command(arguments)) == lines
  })
}

test "whatever is reported, the log names each bike that's counted as failed, once" (seed: u64) {
  set_time_limit(120s)
  with_quick_city(() => {
    var dice = random.new(seed), named = List<Text>()
    bikes = List.filled_by(12, at => "b{at}")
    for at, bike in bikes {
      Peers.add_copied([bike], Stop.all[at % 2].id)
      Peers.plan_endings(bike, [city.coming_out(dice.below(3) > 0, Status.all[dice.below(4)])])
    }

    for _ in 0..2 {
      write_campaign(
        bikes[2..],
        rollout: limits(trial: 10, at_once: 4, halt_after: 1 + dice.below(10)),
      )
      worker = start_command(arguments)
      for _ in 0..10 {
        wait(700ms)
        bike = bikes[dice.below(bikes.size)]
        if not Peers.rent(bike) { continue }
        Peers.set_report(Report { ..Peers.bikes[bike].report, install_failed: dice.below(2) == 0 })
        Peers.dock(bike, Stop.all[dice.below(2)].id)
      }

      run = finish(worker)
      named += failures_in(run).map(line => copy line.split('"').list()[1])
      expect run.stdout.ends_with(", {named.size} failed\n") and Set.of(named).size == named.size
    }
  })
}

// ## Starting

test "a bad input is refused" {
  with_city(() => {
    write_campaign(["a"], 1m)
    write_file("empty.bin", "")
    write_file("typo.json", `{"ends_at": "2027-03-01T10:00:00Z", "flete": [], "stations": []}`)
    expect_no_start("campaign.json empty.bin state", "is empty")
    expect_no_start("campaign.json missing.bin state", "no such file")
    expect_no_start("typo.json lock.bin state", "flete")
    expect_no_start("STATIONS_URL= {arguments}", "STATIONS_URL")
  })
}

test "a second worker is refused while the first is running" {
  with_city(() => {
    write_campaign(["a"], 1m)
    first = start_command(arguments)
    wait(1s)
    expect_no_start(arguments, "another worker is using")
    expect finish(first).exit_code == 1
  })
}

test "state that's damaged or is for other software is refused, and left alone" {
  with_city(() => {
    write_campaign(["a"], 1s)
    expect run_command(arguments).exit_code == 1
    write_file("other.bin", "v3")
    expect_no_start("campaign.json other.bin state", "belongs to a campaign for other software")

    write_file("state/bikes", "junk")
    expect_no_start(arguments, "is damaged")
    expect read_file("state/bikes") == "junk"
  })
}

test "state that can't be read is refused, and isn't taken for a fresh start" {
  with_city(() => {
    write_campaign(["a"], 1s)
    write_file("state/bikes/inside", "")
    expect_no_start(arguments, "state/bikes")
  })
}

test "state that was saved before sightings said whether a bike was available is still read" {
  saved = codec.from_hex(
    "823103bdba58403337363537356163303230626538346633383934623431353538663066"
      + "666230343961633764303131346261356138326339623937343664323161646134653462"
      + "4161837712b416c482c164cdc088ad07447061726b"
  )

  with_city(() => {
    write_campaign(["a"], 1s)
    write_file("state/bikes", saved else panic("that's hex"))
    expect run_command(arguments).stdout.ends_with("  a: held for repair, last at park\n")
  })
}

// ## Stopping

test "a signal stops the campaign with its list, and the next run carries on" {
  (signal, exit_code) = each<(unix.SignalKind, Int)>((:term, 143), (:int, 130), (:hup, 129))
  with_city(() => {
    Peers.add("a", "quay")
    write_campaign(["a"], 10m)
    worker = start_command(arguments)
    wait_for_deliveries(3)

    run = interrupt(worker, signal)
    expect run.exit_code == exit_code and run.stderr == ""
    expect run.stdout.contains("a: 2 of 5 chunks, last at quay")

    // The last run never heard that its third chunk arrived, but the lock says so.
    expect run_command(arguments).exit_code == 0
    expect deliveries() == "quay:a0 quay:a1 quay:a2 quay:a3 quay:a4"
  })
}

test "a bike that was only seen before a crash is still listed" {
  with_city(() => {
    Peers.add("a", "quay", running: Peers.image)
    write_campaign(["a", "b"], 2m)
    worker = start_command(arguments)
    wait(31s)
    expect crash(worker).exit_code == 137 and Peers.rent("a")

    list = CommandResult {
      exit_code: 1,
      stdout: "updated (1)\n  a\npartial (0)\nunseen (1)\n  b\nworkshop (0)\n",
    }

    expect run_command(arguments) == list

    // After the end, a run prints the list again without calling a station.
    since = checkpoint()
    expect run_command(arguments) == list and since.outgoing_calls("GET").is_empty()
  })
}

test "the state goes on being saved, even after a save has failed" {
  with_city(() => {
    write_campaign(["a", "b"], 2m)
    worker = start_command(arguments)
    wait(31s)
    set_disk_fault(:full)
    wait(30s)
    set_disk_fault(:ok)
    Peers.add("a", "quay", running: Peers.image)
    wait(30s)
    expect crash(worker).stderr.count("can't save the state") == 1 and Peers.rent("a")
    expect run_command(arguments).stdout.starts_with("updated (1)\n  a\n")
  })
}

test "a bike that's taken out of the campaign between runs is left alone" {
  chunks = each(2, 5)
  with_city(() => {
    Peers.add("a", "quay")
    Peers.set_chunks("a", chunks)
    Peers.make_deaf("a")
    write_campaign(["a", "b"], 1s)
    expect run_command(arguments).stdout.contains("partial (1)")

    since = checkpoint()
    write_campaign(["b"], 2m)
    expect run_command(arguments).stdout
      == "updated (0)\npartial (0)\nunseen (1)\n  b\nworkshop (0)\n"
    expect since.outgoing_calls("PUT").is_empty() and Peers.installations.is_empty()
  })
}

test "a full disk stops neither the updates nor the list" {
  with_city(() => {
    Peers.add("a", "quay")
    Peers.set_delay("quay", 2s)
    write_campaign(["a"], 10m)
    worker = start_command(arguments)
    wait(1s)
    set_disk_fault(:full)

    run = finish(worker)
    expect run.exit_code == 3 and run.stdout.starts_with("updated (1)")
    expect run.stderr.count("can't save the state") == 2
  })
}

test "a list that can't be printed is reported" {
  with_city(() => {
    write_campaign(["a"], 1s)
    worker = start_command(arguments)
    worker.close_output()
    expect finish(worker).exit_code == 3 and worker.stderr().contains("the list was lost")
  })
}

// ## Riders and faults
// In every test, the city itself fails if an installation breaks the minimum, is repeated or lacks
// a chunk, or if a lock stores a wrong byte.

table Rider | bike: Str {
  ann       | "a"
  bob       | "b"
  cam       | "c"
  dee       | "d"
}

type Seconds = Int where 0 <= it <= 9
type Event = rent(Rider) | dock(Rider, Stop) | lag(Stop, Seconds) | pass(Seconds) | restart
type Events = List<Event> where it.size <= 30

test "whatever riders do, the rules hold and every bike is updated" (events: Events) {
  set_time_limit(120s)
  with_city(() => {
    fleet = Rider.all.map(rider => copy rider.bike)
    for at, bike in fleet {
      Peers.add(bike, if at < 3 { "quay" } else { "park" })
    }

    write_campaign(fleet, 30m, two_stations(slots: 2, minimum: 1))
    var worker = start_command(arguments)
    for event in events {
      match event {
        :rent(rider) => { _ = Peers.rent(rider.bike) }
        :dock(rider, stop) => if Peers.bikes[rider.bike].station is none {
          Peers.dock(rider.bike, stop.id)
        }
        :lag(stop, seconds) => Peers.set_delay(stop.id, 1s * seconds)
        :pass(seconds) => wait(1s * seconds)
        :restart => {
          crash(worker)
          worker = start_command(arguments)
        }
      }

      wait(700ms)
    }

    // In the end all the bikes come to one station, which can then spare one.
    for stop in Stop.all { Peers.set_delay(stop.id, 0s) }
    for bike in fleet {
      if Peers.bikes[bike].station == "quay" { continue }
      wait_for(1m, () => Peers.bikes[bike].station is none or Peers.rent(bike))
      Peers.dock(bike, "quay")
    }

    expect finish(worker).exit_code == 0
    expect fleet.all(bike => Peers.bikes[bike].report.running == Peers.image)

    // A new run can't know of the chunks that the last one left under way.
    if not events.has(:restart) {
      expect Stop.all.all(stop => Peers.most_fed_at_once(stop.id) <= 2)
    }
  })
}

test "whatever fails, the rules hold and the next run finishes the campaign" {
  set_time_limit(120s)
  with_city(() => {
    Peers.add_copied(["a", "b"], "quay")
    Peers.add("c", "park")
    Peers.set_chunks("c", 3)
    write_campaign(["a", "b", "c"], 1h, two_stations(minimum: 1))

    _ = simulate(() => {
      worker = start_command(arguments)
      wait(500ms)
      ride("c", "quay")
      wait(8s)
      interrupt(worker, :term)
    })

    write_campaign(["a", "b", "c"], 1h, two_stations(minimum: 1))
    expect run_command(arguments).stdout.starts_with("updated (3)\n")
    expect Peers.installations.size == 3
  })
}
