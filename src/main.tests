// The helpers that are shared by the tests in scenes/, which has a file for each subject. Those run
// the real main against the fake city in city.tests, on a simulated network, disk and clock.
//
// In every scene, the city itself fails the test if an installation breaks the minimum, is repeated
// without need or lacks a chunk, or if a lock stores a wrong byte.
import json
import random
import unix
import server/scenarios {
  Behavior, CommandResult, HostProcess, Peers, peer_address, read_file, set_disk_fault, run_command,
  set_peer, set_peer_behavior, start_command, wait, wait_for, write_file,
}
import ./campaign { Rollout, Station }
import ./city { City, Ending, Flaw, Outage }
import ./reports { Report, Status }

with scenarios, Peers = City.new()

// ## Setting the scene

pub table Stop | id: Str {
  quay         | "quay"
  park         | "park"
}

pub const arguments = "campaign.json lock.bin state"

pub fn with_city(scene: fn()) {
  variables: [Str] = ["STATIONS_URL={peer_address("gateway")}", "STATIONS_TOKEN=test-token"]
  scenarios.run(
    main,
    autostart: false,
    settings: variables,
    files: [("lock.bin", Peers.software)],
    scene,
  )
}

pub fn with_quick_city(scene: fn()) {
  Peers.start_over(:quick)
  with_city(scene)
}

pub fn station_at(id: Str, slots: Int = 1, minimum: Int = 0) -> Station {
  Station { id, slots, minimum }
}

pub fn two_stations(slots: Int = 1, minimum: Int = 0) -> List<Station> {
  Stop.all.map(stop => station_at(stop.id, slots, minimum))
}

pub fn limits(
  trial: Int = 1,
  rides: Int = 1,
  at_once: Int = 1,
  halt_after: Int = 1,
  lost_after: campaign.QuietSeconds? = none,
) -> Rollout {
  Rollout { trial, rides, at_once, halt_after, lost_after }
}

// The times that are left out come from the city's pace.
pub fn write_campaign(
  fleet: [Text],
  lasting: Duration = 1m,
  stations: [Station] = two_stations(),
  rollout: Rollout? = none,
  poll_every: Duration? = none,
  install_seconds: Int? = none,
  time_zone: campaign.ZoneName = "UTC",
) {
  for station in stations { Peers.set_minimum(station.id, station.minimum) }
  plan = Campaign {
    ends_at: Clock.now() + lasting,
    time_zone,
    install_seconds: install_seconds else Peers.pace.install_seconds,
    poll_every: poll_every else Peers.pace.poll_every,
    fleet: fleet.map(bike => campaign.Id(bike)),
    stations: copy stations,
    rollout,
  }

  write_file("campaign.json", json.encode(plan))
}

// ## Playing it

pub fn ride(bike: Str, to: Str) {
  expect Peers.rent(bike)
  Peers.dock(bike, to)
}

pub fn finish(worker: HostProcess) -> CommandResult {
  exit_code = worker.wait_for_exit(1h) else panic("the campaign didn't end")
  CommandResult { exit_code, stdout: worker.stdout(), stderr: worker.stderr() }
}

pub fn interrupt(worker: HostProcess, signal: unix.SignalKind) -> ignorable CommandResult {
  worker.signal(signal)
  finish(worker)
}

pub fn crash(worker: HostProcess) -> ignorable CommandResult { interrupt(worker, :kill) }

// ## What the city was sent

// Returns the chunks that reached a docked bike, each as its station, its bike and its number.
pub fn deliveries() -> Text {
  Peers.deliveries.map(sent => "{sent.station}:{sent.bike}{sent.number}").join(" ")
}

pub fn wait_for_deliveries(count: Int) { wait_for(1m, () => Peers.deliveries.size >= count) }

// Returns the bike of each chunk that reached the city, whatever became of it.
pub fn fed() -> List<Text> {
  Peers.history.filter_map(exchange => {
    :chunk(bike, _) = exchange.call else return none
    copy bike
  })
}

// Returns the bike of each order that reached the city, whatever became of it.
pub fn ordered() -> List<Text> {
  Peers.history.filter_map(exchange => {
    :order(bike, _) = exchange.call else return none
    copy bike
  })
}

pub fn requests_for(bike: Str) -> Int { (fed() + ordered()).count(id => id == bike) }

// ## What the worker said

pub fn lines_with(log: Str, words: Str) -> List<Text> {
  log.lines().filter(line => line.contains(words)).map(line => copy line)
}

pub fn failures_in(run: CommandResult) -> List<Text> { lines_with(run.stderr, "has failed") }

pub fn expect_exit(run: CommandResult, exit_code: Int, standing: Str) {
  expect run.stdout.lines().last() == "rollout: {standing}"
  expect run.exit_code == exit_code
}

pub fn expect_no_start(command: Str, message: Str) {
  run = run_command(command)
  expect run.exit_code == 2 and run.stdout == ""
  expect run.stderr.contains(message)
}

// ## Lost bikes

const three_bikes: List<Text> = ["b1", "b2", "b3"]
const giving_up = `quay: giving up on "b2"`

// In an earlier run, b1 was updated at the quay and ridden to the park. Now b2 is ready at the
// quay.
fn with_open_rollout(scene: fn()) {
  with_quick_city(() => {
    Peers.add_copied(["b1"], "quay")
    write_campaign(three_bikes, rollout: limits())
    worker = start_command(arguments)
    wait(3s)
    ride("b1", "park")
    expect_exit(finish(worker), 1, "open, 1 tried, 0 pending, 1 proven, 0 failed")
    Peers.add_copied(["b2"], "quay")
    scene()
  })
}

// Starts a run that orders b2 at once, and returns when b3 docks at the park 3 seconds later.
fn start_until_b3_docks(lost_after: campaign.QuietSeconds?) -> HostProcess {
  write_campaign(three_bikes, rollout: limits(lost_after: lost_after))
  worker = start_command(arguments)
  wait(3s)
  Peers.add_copied(["b3"], "park")
  worker
}

fn expect_b2_lost_in_time(worker: HostProcess, quiet_since: Moment) {
  wait(quiet_since + 9999ms - Clock.now())
  expect not worker.stderr().contains("giving up") and ordered() == ["b1", "b2"]
  wait(2s)
  expect lines_with(worker.stderr(), "giving up") == [giving_up]
}

const list_with_b2_lost = """
  updated (2)
    b1
    b3
  partial (1)
    b2: installing, but not known to have finished, last at quay
  unseen (0)
  workshop (0)
  rollout: open, 3 tried, 0 pending, 1 proven, 0 failed

  """

test "the rollout goes on without a quiet bike, even if an old report of it keeps coming" {
  outage = each(Outage.all)
  has_old_report = each(false, true)
  with_open_rollout(() => {
    Peers.plan_outage("quay", "b2", outage)
    if has_old_report {
      Peers.list_also_at(Report { ..Peers.bikes["b2"].report, serial: 1 }, "park")
    }

    worker = start_until_b3_docks(lost_after: 10)
    expect_b2_lost_in_time(worker, Peers.installations[1].at)

    run = finish(worker)
    expect run.exit_code == 1 and run.stdout == list_with_b2_lost
    expect run.stderr.count("giving up") == 1
    expect run.stderr.lines().last() == `park: "b3" is installing`
  })
}

test "with no lost_after a quiet bike keeps its place, and a later run with one waits afresh" {
  with_open_rollout(() => {
    Peers.plan_outage("quay", "b2", :unavailable)
    first = finish(start_until_b3_docks(lost_after: none))
    expect_exit(first, 1, "open, 2 tried, 1 pending, 1 proven, 0 failed")
    expect not first.stderr.contains("giving up") and ordered() == ["b1", "b2"]

    write_campaign(three_bikes, rollout: limits(lost_after: 10))
    worker = start_command(arguments)
    expect_b2_lost_in_time(worker, Clock.now())
    second = finish(worker)
    expect second.stderr.starts_with("rollout: open, 2 tried, 1 pending, 1 proven, 0 failed\n")
    expect second.exit_code == 1 and second.stdout == list_with_b2_lost
  })
}

test "a lost_after that isn't a whole number from 1 to 86,400 is refused" {
  value = each("0", "-1", "86401", "1.5", "null", `"10"`)
  with_quick_city(() => {
    Peers.add_copied(["b1"], "quay")
    write_campaign(["b1"], rollout: limits(lost_after: 10))
    plan = read_file("campaign.json") else panic("it was just written")
    write_file("campaign.json", plan.replace(`"lost_after":10`, `"lost_after":` + value))
    expect_no_start(arguments, "lost_after")
    expect Peers.history.is_empty()
  })
}

test "a bike that's still listed isn't given up on, however long it takes to install" {
  with_open_rollout(() => {
    Peers.plan_endings("b2", [:hangs])
    run = finish(start_until_b3_docks(lost_after: 10))
    expect_exit(run, 1, "open, 2 tried, 1 pending, 1 proven, 0 failed")
    expect not run.stderr.contains("giving up") and ordered() == ["b1", "b2"]
  })
}

test "a lost bike that turns up is updated or has failed, as its report says" {
  (is_updated, exit_code, standing) = each(
    (true, 0, "open, 3 tried, 0 pending, 1 proven, 0 failed"),
    (false, 4, "halted, 3 tried, 0 pending, 1 proven, 1 failed"),
  )

  with_open_rollout(() => {
    Peers.plan_outage("quay", "b2", :unavailable)
    worker = start_until_b3_docks(lost_after: 10)
    wait(22s)
    if not is_updated {
      Peers.set_report(Report { ..Peers.bikes["b2"].report, running: "old" })
    }

    Peers.end_outage("quay")

    run = finish(worker)
    expect_exit(run, exit_code, standing)
    expect lines_with(run.stderr, "giving up") == [giving_up] and ordered() == three_bikes
  })
}

test "that a bike was given up on is kept by the last save, or by an earlier one before a crash" {
  is_killed = each(false, true)
  with_open_rollout(() => {
    Peers.plan_outage("quay", "b2", :unavailable)
    worker = start_until_b3_docks(lost_after: 10)
    wait(28s)
    if is_killed { crash(worker) } else { _ = finish(worker) }

    write_campaign(three_bikes, rollout: limits())
    run = run_command(arguments)
    expect run.stderr.starts_with("rollout: open, 3 tried, 0 pending, 1 proven, 0 failed\n")
    expect run.stdout == list_with_b2_lost and not run.stderr.contains("giving up")
  })
}

test "a bike is given up on in time even if no station answers" {
  with_open_rollout(() => {
    Peers.plan_outage("quay", "b2", :silent)
    worker = start_until_b3_docks(lost_after: 10)
    set_peer("gateway", :stall)
    expect_b2_lost_in_time(worker, Peers.installations[1].at)
    expect_exit(finish(worker), 1, "open, 2 tried, 0 pending, 1 proven, 0 failed")
  })
}

test "a lost bike keeps its place in the trial" {
  with_quick_city(() => {
    Peers.add_copied(["b2"], "quay")
    Peers.plan_outage("quay", "b2", :unavailable)
    run = finish(start_until_b3_docks(lost_after: 10))
    expect_exit(run, 1, "trial, 1 tried, 0 pending, 0 proven, 0 failed")
    expect lines_with(run.stderr, "giving up") == [giving_up] and ordered() == ["b2"]
  })
}

test "a bike that's ordered again can be lost again, and is logged at its last order's station" {
  with_open_rollout(() => {
    for stop in Stop.all {
      set_peer_behavior("gateway", Behavior {
        path: "/stations/{stop.id}/bikes",
        response: :status(504),
      })
    }

    write_campaign(three_bikes, rollout: limits(lost_after: 10))
    worker = start_command(arguments)
    wait(1s)
    expect Peers.rent("b2")
    wait(15s)
    Peers.dock("b2", "park")
    wait(1500ms)

    // Its last report comes from the quay, and doesn't end the park's order.
    ride("b2", "quay")
    Peers.set_status("b2", :installing)
    wait(2s)
    Peers.take_away("b2")

    run = finish(worker)
    expect_exit(run, 1, "open, 2 tried, 0 pending, 1 proven, 0 failed")
    expect lines_with(run.stderr, "giving up") == [giving_up, `park: giving up on "b2"`]
  })
}

test "an order that's written off during its save isn't sent, since its place may be taken" {
  with_quick_city(() => {
    write_campaign(["b1", "b2"], rollout: limits(trial: 2, lost_after: 2))
    for bike in ["b1", "b2"] { Peers.plan_endings(bike, [:hangs]) }
    worker = start_command(arguments)
    wait(500ms)
    set_disk_fault(:slow(4s))
    Peers.add_copied(["b2"], "quay")
    wait(3s)
    set_disk_fault(:ok)
    Peers.add_copied(["b1"], "park")

    run = finish(worker)
    expect lines_with(run.stderr, "giving up") == [giving_up] and ordered() == ["b1"]
    expect_exit(run, 1, "trial, 1 tried, 1 pending, 0 proven, 0 failed")
  })
}

// Returns the longest that the bike has gone without a readable report, since its first.
fn longest_silence(bike: Str) -> Duration {
  listings = Peers.history.filter(exchange => {
    exchange.call is :listing(look) and look.readable.any(report => report.bike == bike)
  })

  times = listings.map(exchange => exchange.at) + [Clock.now()]
  List.filled_by(listings.size, at => times[at + 1] - times[at]).max() else panic("it was listed")
}

test "whatever keeps a bike quiet, it's given up on once, and only after a long enough gap" (
  seed: u64,
) {
  set_time_limit(120s)
  with_quick_city(() => {
    var dice = random.new(seed)
    fleet: List<Text> = ["b1", "b2", "b3", "b4"]
    for at, bike in fleet {
      Peers.add_copied([bike], Stop.all[at % 2].id)
      Peers.plan_endings(bike, [:hangs])
    }

    seconds = 2 + dice.below(12)
    write_campaign(fleet, rollout: limits(trial: 4, at_once: 4, lost_after: seconds))
    worker = start_command(arguments)
    wait(500ms)
    for _ in 0..50 {
      is_troubled = dice.below(5) == 0
      if dice.below(3) == 0 {
        Peers.set_listable(Stop.all[dice.below(2)].id, not is_troubled)
      } else {
        Peers.set_flaw(fleet[dice.below(4)], if is_troubled { Flaw.charging } else { none })
      }

      wait(700ms)
      for bike in fleet {
        silence = longest_silence(bike)
        lines = worker.stderr().count("giving up on \"{bike}\"")
        if silence < 1s * seconds { expect lines == 0 }
        if silence >= 1s * seconds + 2s { expect lines == 1 }
      }
    }

    entries = List.filled_by(4, at => {
      "  {fleet[at]}: installing, but not known to have finished, last at {Stop.all[at % 2].id}"
    })

    expect lines_with(finish(worker).stdout, "  b") == entries
  })
}

// ## Bikes that fail

const four_bikes: List<Text> = ["b1", "b2", "b3", "b4"]
const b2_has_failed = `quay: "b2" has failed`

test "a bike that comes out held for repair has failed, though it's listed as updated" {
  with_open_rollout(() => {
    Peers.add_copied(["b3", "b4"], "quay")
    for bike in four_bikes[1..] { Peers.plan_endings(bike, [:updated(:workshop)]) }
    write_campaign(four_bikes, rollout: limits())

    run = run_command(arguments)
    expect_exit(run, 4, "halted, 2 tried, 0 pending, 1 proven, 1 failed")
    expect ordered() == ["b1", "b2"] and run.stdout.starts_with("updated (2)\n  b1\n  b2\n")
    expect failures_in(run) == [b2_has_failed]
  })
}

test "a halted run exits with 0 if its only bike came out updated, though held for repair" {
  with_quick_city(() => {
    Peers.add_copied(["b1"], "quay")
    Peers.plan_endings("b1", [:updated(:workshop)])
    write_campaign(["b1"], rollout: limits())

    run = run_command(arguments)
    expect_exit(run, 0, "halted, 1 tried, 0 pending, 0 proven, 1 failed")
    expect run.stdout.starts_with("updated (1)\n  b1\n")
  })
}

test "a bike that's never seen installing is ordered again after each rest, and hasn't failed" {
  with_quick_city(() => {
    Peers.set_install_time(300ms)
    Peers.add_copied(["b1"], "quay")
    Peers.lose_confirmations("b1")
    Peers.plan_endings("b1", List.filled(100, Ending.unchanged(:available)))
    write_campaign(["b1"], rollout: limits())

    run = run_command(arguments)
    expect_exit(run, 1, "trial, 1 tried, 0 pending, 0 proven, 0 failed")
    expect ordered().size == 5 and Peers.installations.size == 5 and failures_in(run).is_empty()
    expect run.stdout.lines().has("  b1: all chunks, but not installed, last at quay")
  })
}

test "a bike with an impossible chunk count is sent nothing, and hasn't failed" {
  with_quick_city(() => {
    Peers.add_copied(["b1", "b2"], "quay")
    Peers.set_chunks("b1", 5)
    write_campaign(["b1", "b2"], rollout: limits())

    run = run_command(arguments)
    expect_exit(run, 1, "trial, 1 tried, 0 pending, 0 proven, 0 failed")
    expect requests_for("b1") == 0
    expect run.stdout.starts_with(
      "updated (1)\n  b2\npartial (0)\nunseen (0)\n"
        + "workshop (1)\n  b1: its lock reports an impossible chunk count, last at quay\n"
    )
  })
}

test "a bike that's held for repair after it has come out hasn't failed" {
  with_open_rollout(() => {
    Peers.add_copied(["b3", "b4"], "quay")
    write_campaign(four_bikes, rollout: limits())
    Peers.set_listing_delay("quay", 500ms)  // This keeps the run going until it has seen a hold.
    worker = start_command(arguments)
    for at in 1..4 {
      wait_for(1m, () => Peers.installations.size > at)
      wait(Peers.installations[at].at + 4s - Clock.now())
      Peers.set_status(four_bikes[at], :workshop)
    }

    expect_exit(finish(worker), 0, "open, 4 tried, 0 pending, 1 proven, 0 failed")
    expect Peers.last_told["b2"] is :workshop
  })
}

data DrawnEnding { is_updated: Bool, status: Status }
type DrawnEndings = List<DrawnEnding> where it.size <= 8
type FewBikes = Int where 1 <= it <= 3

test "however bikes come out, a rollout goes on until halt_after are spoiled, and no further" (
  endings: DrawnEndings,
  halt_after: FewBikes,
) {
  set_time_limit(120s)
  with_quick_city(() => {
    fleet = List.filled_by(endings.size, at => "b{at}")
    Peers.add_copied(fleet, "quay")
    for at, ending in endings {
      Peers.plan_endings(fleet[at], [city.coming_out(ending.is_updated, ending.status)])
    }

    write_campaign(fleet, rollout: limits(trial: 8, halt_after: halt_after))
    run = run_command(arguments)

    var due = Set<Text>(), spoiled = 0
    for at, ending in endings {
      due.add(fleet[at])
      if ending.status is :installing { break }  // It keeps the only place.
      if ending.status is :workshop or not ending.is_updated { spoiled += 1 }
      if spoiled == halt_after { break }
    }

    expect Set.of(ordered()) == due and run.stdout.ends_with(", {spoiled} failed\n")
  })
}

fn update_by_hand(bike: Str, then_dock_at: Str) {
  Peers.take_away(bike)
  serial = Peers.bikes[bike].report.serial
  Peers.set_report(Report { bike, serial, status: :available, running: Peers.image })
  Peers.dock(bike, then_dock_at)
}

test "a bike that failed and was updated by hand proves nothing, in that run or the next" {
  with_quick_city(() => {
    fleet = List.filled_by(12, at => "b{at + 1}")
    Peers.add_copied(fleet, "quay")
    for bike in fleet { Peers.plan_endings(bike, [:install_failed]) }
    write_campaign(fleet, rollout: limits(at_once: 20, halt_after: 3))
    worker = start_command(arguments)
    wait(5s)
    update_by_hand("b1", then_dock_at: "park")
    first = finish(worker)
    expect_exit(first, 1, "trial, 1 tried, 0 pending, 0 proven, 1 failed")

    write_campaign(fleet, rollout: limits(at_once: 20, halt_after: 3))
    second = run_command(arguments)
    expect second.exit_code == 1 and second.stdout == first.stdout and ordered() == ["b1"]
    expect failures_in(first) == [`quay: "b1" has failed`] and failures_in(second).is_empty()
  })
}

test "whenever the worker is killed after a trial's bike has failed, that bike proves nothing" {
  after = each(1500ms, 29s, 31s)
  ending = each<Ending>(:unchanged(:available), :updated(:workshop))
  with_quick_city(() => {
    Peers.add_copied(["b1", "b2"], "quay")
    Peers.plan_endings("b1", [ending])
    write_campaign(["b1", "b2"], rollout: limits(halt_after: 3))
    worker = start_command(arguments)
    wait(after)
    crash(worker)
    expect worker.stderr().contains(`quay: "b1" has failed`)

    update_by_hand("b1", then_dock_at: "park")
    expect_exit(run_command(arguments), 1, "trial, 1 tried, 0 pending, 0 proven, 1 failed")
  })
}

// Installations take 20 seconds, and b2's first few leave it as it was. This returns when b3 docks.
fn start_with_b2_failing(times: Int, has_rollout: Bool) -> HostProcess {
  Peers.set_install_time(20s)
  Peers.plan_endings("b2", List.filled(times, Ending.unchanged(:available)))
  rollout = if has_rollout { some(limits(halt_after: 2)) } else { none }
  write_campaign(three_bikes, 2m, rollout: rollout, install_seconds: 20)
  worker = start_command(arguments)
  wait(3s)
  Peers.add_copied(["b3"], "park")
  worker
}

const with_b2_failed = "rollout: open, 3 tried, 0 pending, 1 proven, 1 failed\n"

test "a bike that keeps coming out with its old software is ordered once, and holds up no other" {
  has_rollout = each(true, false)
  with_open_rollout(() => {
    run = finish(start_with_b2_failing(times: 9, has_rollout: has_rollout))
    expect ordered() == three_bikes and run.exit_code == 1
    expect failures_in(run) == [b2_has_failed]
    expect run.stdout
      == "updated (2)\n  b1\n  b3\npartial (1)\n  b2: all chunks, but not installed, last at quay\n"
        + "unseen (0)\nworkshop (0)\n"
        + if has_rollout { with_b2_failed } else { "" }
  })
}

test "a bike that came out with its old software is ordered again after a ride or a repair" {
  has_rollout = each(true, false)
  is_ridden = each(true, false)
  with_open_rollout(() => {
    worker = start_with_b2_failing(times: 1, has_rollout: has_rollout)
    wait(47s)
    expect ordered() == three_bikes
    if is_ridden {
      ride("b2", "park")
    } else {
      Peers.set_status("b2", :workshop)
      wait(5s)
      Peers.set_status("b2", :available)
    }

    run = finish(worker)
    expect ordered() == three_bikes + ["b2"] and run.exit_code == 0
    expect failures_in(run) == [b2_has_failed]
    expect run.stdout.ends_with(if has_rollout { with_b2_failed } else { "workshop (0)\n" })
  })
}

test "a restart gives a bike another installation, unless the new run sees it installing" {
  (stop_after, orders) = each((5s, 1), (25s, 2))
  with_open_rollout(() => {
    worker = start_with_b2_failing(times: 9, has_rollout: false)
    wait(stop_after)
    interrupt(worker, :term)

    _ = run_command(arguments)
    expect ordered().count(bike => bike == "b2") == orders
  })
}

// Goes through what the city has told of a bike, and checks that no order repeats an installation.
// Returns the station where it's had its turn, if that still holds.
fn check_turns(bike: Str) -> Text? {
  var ordered_at = Set<Text>(), had_turn_at: Text? = none
  for exchange in Peers.history {
    station = exchange.station
    if exchange.call is :order(id, status) and id == bike {
      expect had_turn_at != station
      ordered_at.add(station)
      if status == 200 { had_turn_at = station }
    } else if exchange.call is :listing(look) {
      status = look.readable.first_where(report => report.bike == bike)?.status
      has_left = if had_turn_at == station { not look.has(bike) } else { status is not none }
      if has_left or status == :workshop { had_turn_at = none }
      if status == :installing and ordered_at.has(station) { had_turn_at = station }
    }
  }

  had_turn_at
}

test "however a bike comes out, it has one installation for each visit or repair" (seed: u64) {
  set_time_limit(120s)
  with_quick_city(() => {
    var dice = random.new(seed)
    fleet = List.filled_by(8, at => "b{at}")
    Peers.set_install_time(1700ms)
    for at, bike in fleet {
      Peers.add_copied([bike], Stop.all[at % 2].id)
      if dice.below(3) == 0 { Peers.lose_confirmations(bike) }
      Peers.plan_endings(bike, List.filled_by(50, _ => {
        Ending.unchanged(if dice.below(4) == 0 { :workshop } else { :available })
      }))
    }

    write_campaign(fleet, 10m, install_seconds: 60)
    _worker = start_command(arguments)
    wait(500ms)
    for _ in 0..40 {
      bike = fleet[dice.below(fleet.size)]
      Peers.set_flaw(bike, if dice.below(5) == 0 { dice.choice(Flaw.all) } else { none })
      if Peers.bikes[bike].report.status is not :installing {
        if dice.below(2) == 0 {
          Peers.set_status(bike, [Status.available, :unavailable, :workshop][dice.below(4) % 3])
        } else {
          Peers.take_away(bike)
          if dice.below(3) > 0 { Peers.dock(bike, Stop.all[dice.below(2)].id) }
        }
      }

      wait(1s)
    }

    for bike in fleet { Peers.set_flaw(bike, none) }
    wait(40s)  // That's longer than any rest can have grown.
    for bike in fleet {
      had_turn_at = check_turns(bike)
      station = Peers.bikes[bike].station else continue
      if Peers.bikes[bike].report.status is :available { expect had_turn_at == station }
    }
  })
}

test "a failure is logged at the station that reports it, and only for a bike of the fleet" {
  (fleet, lines) = each<(List<Text>, List<Text>)>((["b2"], [`park: "b2" has failed`]), (["b3"], []))
  with_open_rollout(() => {
    Peers.plan_endings("b2", [:hangs])
    _ = finish(start_until_b3_docks(lost_after: none))
    Peers.take_away("b2")
    Peers.set_status("b2", :workshop)
    Peers.dock("b2", "park")
    write_campaign(fleet)
    expect failures_in(run_command(arguments)) == lines
  })
}

test "whatever is reported, the log names each bike that's counted as failed, once" (seed: u64) {
  set_time_limit(120s)
  with_quick_city(() => {
    var dice = random.new(seed), named = List<Text>()
    bikes = List.filled_by(12, at => "b{at}")
    for at, bike in bikes {
      Peers.add_copied([bike], Stop.all[at % 2].id)
      Peers.plan_endings(bike, [city.coming_out(dice.below(3) > 0, Status.all[dice.below(4)])])
    }

    for _ in 0..2 {
      write_campaign(
        bikes[2..],
        rollout: limits(trial: 10, at_once: 4, halt_after: 1 + dice.below(10)),
      )
      worker = start_command(arguments)
      for _ in 0..10 {
        wait(700ms)
        bike = bikes[dice.below(bikes.size)]
        if not Peers.rent(bike) { continue }
        Peers.set_report(Report { ..Peers.bikes[bike].report, install_failed: dice.below(2) == 0 })
        Peers.dock(bike, Stop.all[dice.below(2)].id)
      }

      run = finish(worker)
      named += failures_in(run).map(line => copy line.split('"').list()[1])
      expect run.stdout.ends_with(", {named.size} failed\n") and Set.of(named).size == named.size
    }
  })
}
