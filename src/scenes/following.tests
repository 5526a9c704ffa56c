// Following the bikes from station to station, through late listings and outages.
import server/scenarios {
  Behavior, CommandResult, Peers, checkpoint, run_command, set_peer, set_peer_behavior,
  start_command, wait,
}
import ../city { City }
import ../main { arguments, finish, interrupt, ride, station_at, with_city, write_campaign }

with scenarios, Peers = City.new()

test "the campaign ends on time, and lists what it saw" {
  with_city(() => {
    Peers.add("a", "quay", running: Peers.image)
    Peers.add("b", "park", status: :workshop)
    Peers.add("visitor", "park")
    write_campaign(["a", "b", "c"], 1m)

    started = Clock.now()
    list = "updated (1)\n  a\npartial (0)\nunseen (1)\n  c\n"
      + "workshop (1)\n  b: held for repair, last at park\n"
    expect run_command(arguments) == CommandResult { exit_code: 1, stdout: list }
    expect 59s <= Clock.now() - started <= 62s
  })
}

test "the campaign ends early once every bike is updated" {
  with_city(() => {
    Peers.add("a", "quay", running: Peers.image)
    write_campaign(["a"], 24h)
    expect start_command(arguments).wait_for_exit(5s) == 0
  })
}

test "a late listing from the previous station doesn't move a bike back" {
  with_city(() => {
    Peers.add("a", "quay")
    Peers.set_delay("quay", 8s)
    write_campaign(["a"], 9s)

    // The park reports the bike after 5 s, and the quay's listing is the last to arrive.
    worker = start_command(arguments)
    wait(1s)
    ride("a", "park")
    expect finish(worker).stdout.contains("last at park")
  })
}

test "a late listing doesn't move a bike back after a restart" {
  with_city(() => {
    Peers.add("a", "quay")
    Peers.stick_in_listing("a")
    ride("a", "park")
    write_campaign(["a"], 1m)
    worker = start_command(arguments)
    wait(31s)
    interrupt(worker, each(:term, :kill))

    // Now only the saved state says that the bike has been to the park.
    expect Peers.rent("a")
    expect run_command(arguments).stdout.contains("a: all chunks, but not installed, last at park")
  })
}

test "a silent station holds up no other" {
  with_city(() => {
    Peers.add("a", "quay", running: Peers.image)
    Peers.add("b", "park", running: Peers.image)
    set_peer_behavior("gateway", Behavior { path: "/stations/quay", response: :stall })
    write_campaign(["a", "b"], 5s)
    expect run_command(arguments).stdout.starts_with("updated (1)\n  b\n")
  })
}

test "an outage is logged once for each station, and the work goes on after it" {
  with_city(() => {
    Peers.add("a", "quay", status: :workshop)
    set_peer("gateway", each(:down, :status(500), :stall))
    write_campaign(["a"], 2m)
    worker = start_command(arguments)
    wait(1m)
    set_peer("gateway", :ok)

    run = finish(worker)
    expect run.stdout.contains("workshop (1)")
    expect run.stderr.count("can't list its bikes") == 2
      and run.stderr.count("answering again") == 2
    expect run.stderr.lines().has("quay: answering again")
  })
}

test "a station is looked at as often as the campaign says, even in an outage" {
  with_city(() => {
    Peers.set_listable("quay", each(true, false))
    write_campaign(["a"], 50s, [station_at("quay")], poll_every: 20s)
    since = checkpoint()
    _ = run_command(arguments)
    expect since.outgoing_calls("GET").size == 3
  })
}

test "a listing that makes no sense is ignored" {
  bike = `{"bike": "a", "serial": 1, "status": "available", "running": "old"}`
  body: Text = each("<html>", "\{}", "\{\"revision\": \"1\", \"bikes\": [{bike}, {bike}]}")
  with_city(() => {
    set_peer_behavior("gateway", Behavior { body })
    write_campaign(["a"], 10s)
    run = run_command(arguments)
    expect run.stdout.contains("unseen (1)") and run.stderr.contains("can't list its bikes")
  })
}
