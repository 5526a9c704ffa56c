// These tests run the real main against a fake city, on a simulated network and clock.
import json
import server/scenarios {
  Behavior, CommandResult, HostProcess, Peers, peer_address, run_command, set_peer,
  set_peer_behavior, start_command, wait, write_file,
}
import ./campaign { Station }
import ./city { City }

with scenarios, Peers = City.new()

const arguments = "campaign.json lock.bin"

fn with_city(scene: fn()) {
  variables: [Str] = ["STATIONS_URL={peer_address("gateway")}", "STATIONS_TOKEN=test-token"]
  scenarios.run(
    main,
    autostart: false,
    settings: variables,
    files: [("lock.bin", city.software())],
    scene,
  )
}

// Writes a campaign for two stations, which are called quay and park.
fn write_campaign(fleet: [Text], lasting: Duration, slots: Int = 1, minimum: Int = 0) {
  stations = ["quay", "park"].map(id => Station { id, slots, minimum })
  plan = Campaign {
    ends_at: Clock.now() + lasting,
    fleet: fleet.map(bike => campaign.Id(bike)),
    stations,
  }

  write_file("campaign.json", json.encode(plan))
}

fn finish(worker: HostProcess) -> CommandResult {
  exit_code = worker.wait_for_exit(1h) else panic("the campaign didn't end")
  CommandResult { exit_code, stdout: worker.stdout(), stderr: worker.stderr() }
}

fn ride(bike: Str, to: Str) {
  expect Peers.rent(bike)
  Peers.dock(bike, to)
}

// ## Following the bikes

test "the campaign ends on time, and lists what it saw" {
  with_city(() => {
    Peers.add("a", "quay", running: city.software_id())
    Peers.add("b", "park", status: :workshop)
    Peers.add("visitor", "park")
    write_campaign(["a", "b", "c"], 1m)

    started = Clock.now()
    list = "updated (1)\n  a\npartial (0)\nunseen (1)\n  c\n"
      + "workshop (1)\n  b: held for repair, last at park\n"
    expect run_command(arguments) == CommandResult { exit_code: 1, stdout: list }
    expect 59s <= Clock.now() - started <= 62s
  })
}

test "the campaign ends early once every bike is updated" {
  with_city(() => {
    Peers.add("a", "quay", running: city.software_id())
    write_campaign(["a"], 24h)
    expect start_command(arguments).wait_for_exit(5s) == 0
  })
}

test "a late listing from the previous station doesn't move a bike back" {
  with_city(() => {
    Peers.add("a", "quay")
    Peers.set_delay("quay", 8s)
    write_campaign(["a"], 9s)

    // The park reports the bike after 5 s, and the quay's listing is the last to arrive.
    worker = start_command(arguments)
    wait(1s)
    ride("a", "park")
    expect finish(worker).stdout.contains("last at park")
  })
}

test "a silent station holds up no other" {
  with_city(() => {
    Peers.add("a", "quay", running: city.software_id())
    Peers.add("b", "park", running: city.software_id())
    set_peer_behavior("gateway", Behavior { path: "/stations/quay", response: :stall })
    write_campaign(["a", "b"], 5s)
    expect run_command(arguments).stdout.starts_with("updated (1)\n  b\n")
  })
}

test "an outage is logged once for each station, and the work goes on after it" {
  with_city(() => {
    Peers.add("a", "quay", status: :workshop)
    set_peer("gateway", each(:down, :status(500), :stall))
    write_campaign(["a"], 2m)
    worker = start_command(arguments)
    wait(1m)
    set_peer("gateway", :ok)

    run = finish(worker)
    expect run.stdout.contains("workshop (1)")
    expect run.stderr.count("can't list its bikes") == 2
      and run.stderr.count("answering again") == 2
  })
}

test "a listing that makes no sense is ignored" {
  bike = `{"bike": "a", "serial": 1, "status": "available", "running": "old"}`
  body: Text = each("<html>", "\{}", "\{\"revision\": \"1\", \"bikes\": [{bike}, {bike}]}")
  with_city(() => {
    set_peer_behavior("gateway", Behavior { body })
    write_campaign(["a"], 10s)
    run = run_command(arguments)
    expect run.stdout.contains("unseen (1)") and run.stderr.contains("can't list its bikes")
  })
}

// ## Starting

fn expect_refusal(command: Str, message: Str) {
  run = run_command(command)
  expect run.exit_code == 2 and run.stdout == ""
  expect run.stderr.contains(message)
}

test "a bad input is refused" {
  with_city(() => {
    write_campaign(["a"], 1m)
    write_file("empty.bin", "")
    write_file("typo.json", `{"ends_at": "2027-03-01T10:00:00Z", "flete": [], "stations": []}`)
    expect_refusal("campaign.json empty.bin", "is empty")
    expect_refusal("campaign.json missing.bin", "no such file")
    expect_refusal("typo.json lock.bin", "flete")
    expect_refusal("STATIONS_URL= {arguments}", "STATIONS_URL")
  })
}
