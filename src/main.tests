// The helpers that are shared by the tests in scenes/, which has a file for each subject. Those run
// the real main against the fake city in city.tests, on a simulated network, disk and clock.
//
// In every scene, the city itself fails the test if an installation breaks the minimum, is repeated
// without need or lacks a chunk, or if a lock stores a wrong byte.
import json
import unix
import server/scenarios {
  CommandResult, HostProcess, Peers, peer_address, run_command, start_command, wait, wait_for,
  write_file,
}
import ./campaign { Rollout, Station }
import ./city { City }

with scenarios, Peers = City.new()

// ## Setting the scene

pub table Stop | id: Str {
  quay         | "quay"
  park         | "park"
}

pub const arguments = "campaign.json lock.bin state"

pub fn with_city(scene: fn()) {
  variables: [Str] = ["STATIONS_URL={peer_address("gateway")}", "STATIONS_TOKEN=test-token"]
  scenarios.run(
    main,
    autostart: false,
    settings: variables,
    files: [("lock.bin", Peers.software)],
    scene,
  )
}

pub fn with_quick_city(scene: fn()) {
  Peers.start_over(:quick)
  with_city(scene)
}

pub fn station_at(id: Str, slots: Int = 1, minimum: Int = 0) -> Station {
  Station { id, slots, minimum }
}

pub fn two_stations(slots: Int = 1, minimum: Int = 0) -> List<Station> {
  Stop.all.map(stop => station_at(stop.id, slots, minimum))
}

pub fn limits(
  trial: Int = 1,
  rides: Int = 1,
  at_once: Int = 1,
  halt_after: Int = 1,
  lost_after: campaign.QuietSeconds? = none,
) -> Rollout {
  Rollout { trial, rides, at_once, halt_after, lost_after }
}

// The times that are left out come from the city's pace.
pub fn write_campaign(
  fleet: [Text],
  lasting: Duration = 1m,
  stations: [Station] = two_stations(),
  rollout: Rollout? = none,
  poll_every: Duration? = none,
  install_seconds: Int? = none,
  time_zone: campaign.ZoneName = "UTC",
) {
  for station in stations { Peers.set_minimum(station.id, station.minimum) }
  plan = Campaign {
    ends_at: Clock.now() + lasting,
    time_zone,
    install_seconds: install_seconds else Peers.pace.install_seconds,
    poll_every: poll_every else Peers.pace.poll_every,
    fleet: fleet.map(bike => campaign.Id(bike)),
    stations: copy stations,
    rollout,
  }

  write_file("campaign.json", json.encode(plan))
}

// ## Playing it

pub fn ride(bike: Str, to: Str) {
  expect Peers.rent(bike)
  Peers.dock(bike, to)
}

pub fn finish(worker: HostProcess) -> CommandResult {
  exit_code = worker.wait_for_exit(1h) else panic("the campaign didn't end")
  CommandResult { exit_code, stdout: worker.stdout(), stderr: worker.stderr() }
}

pub fn interrupt(worker: HostProcess, signal: unix.SignalKind) -> ignorable CommandResult {
  worker.signal(signal)
  finish(worker)
}

pub fn crash(worker: HostProcess) -> ignorable CommandResult { interrupt(worker, :kill) }

// ## A rollout that's already open

pub const three_bikes: List<Text> = ["b1", "b2", "b3"]

// In an earlier run, b1 was updated at the quay and ridden to the park. Now b2 is ready at the
// quay.
pub fn with_open_rollout(scene: fn()) {
  with_quick_city(() => {
    Peers.add_copied(["b1"], "quay")
    write_campaign(three_bikes, rollout: limits())
    worker = start_command(arguments)
    wait(3s)
    ride("b1", "park")
    expect_exit(finish(worker), 1, "open, 1 tried, 0 pending, 1 proven, 0 failed")
    Peers.add_copied(["b2"], "quay")
    scene()
  })
}

// Starts a run that orders b2 at once, and returns when b3 docks at the park 3 seconds later.
pub fn start_until_b3_docks(lost_after: campaign.QuietSeconds?) -> HostProcess {
  write_campaign(three_bikes, rollout: limits(lost_after: lost_after))
  worker = start_command(arguments)
  wait(3s)
  Peers.add_copied(["b3"], "park")
  worker
}

// ## What the city was sent

// Returns the chunks that reached a docked bike, each as its station, its bike and its number.
pub fn deliveries() -> Text {
  Peers.deliveries.map(sent => "{sent.station}:{sent.bike}{sent.number}").join(" ")
}

pub fn wait_for_deliveries(count: Int) { wait_for(1m, () => Peers.deliveries.size >= count) }

// Returns the bike of each chunk that reached the city, whatever became of it.
pub fn fed() -> List<Text> {
  Peers.history.filter_map(exchange => {
    :chunk(bike, _) = exchange.call else return none
    copy bike
  })
}

// Returns the bike of each order that reached the city, whatever became of it.
pub fn ordered() -> List<Text> {
  Peers.history.filter_map(exchange => {
    :order(bike, _) = exchange.call else return none
    copy bike
  })
}

pub fn requests_for(bike: Str) -> Int { (fed() + ordered()).count(id => id == bike) }

// ## What the worker said

pub fn lines_with(log: Str, words: Str) -> List<Text> {
  log.lines().filter(line => line.contains(words)).map(line => copy line)
}

pub fn failures_in(run: CommandResult) -> List<Text> { lines_with(run.stderr, "has failed") }

pub fn expect_exit(run: CommandResult, exit_code: Int, standing: Str) {
  expect run.stdout.lines().last() == "rollout: {standing}"
  expect run.exit_code == exit_code
}

pub fn expect_no_start(command: Str, message: Str) {
  run = run_command(command)
  expect run.exit_code == 2 and run.stdout == ""
  expect run.stderr.contains(message)
}
