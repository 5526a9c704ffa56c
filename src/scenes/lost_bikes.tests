// Giving up on pending bikes that have gone quiet.
import random
import server/scenarios {
  Behavior, HostProcess, Peers, read_file, set_disk_fault, run_command, set_peer, set_peer_behavior,
  start_command, wait, write_file,
}
import ../city { City, Flaw, Outage }
import ../main {
  Stop, arguments, crash, expect_exit, expect_no_start, finish, limits, lines_with, ordered, ride,
  start_until_b3_docks, three_bikes, with_open_rollout, with_quick_city, write_campaign,
}
import ../reports { Report }

with scenarios, Peers = City.new()

const giving_up = `quay: giving up on "b2"`

fn expect_b2_lost_in_time(worker: HostProcess, quiet_since: Moment) {
  wait(quiet_since + 9999ms - Clock.now())
  expect not worker.stderr().contains("giving up") and ordered() == ["b1", "b2"]
  wait(2s)
  expect lines_with(worker.stderr(), "giving up") == [giving_up]
}

const list_with_b2_lost = """
  updated (2)
    b1
    b3
  partial (1)
    b2: installing, but not known to have finished, last at quay
  unseen (0)
  workshop (0)
  rollout: open, 3 tried, 0 pending, 1 proven, 0 failed

  """

test "the rollout goes on without a quiet bike, even if an old report of it keeps coming" {
  outage = each(Outage.all)
  has_old_report = each(false, true)
  with_open_rollout(() => {
    Peers.plan_outage("quay", "b2", outage)
    if has_old_report {
      Peers.list_also_at(Report { ..Peers.bikes["b2"].report, serial: 1 }, "park")
    }

    worker = start_until_b3_docks(lost_after: 10)
    expect_b2_lost_in_time(worker, Peers.installations[1].at)

    run = finish(worker)
    expect run.exit_code == 1 and run.stdout == list_with_b2_lost
    expect run.stderr.count("giving up") == 1
    expect run.stderr.lines().last() == `park: "b3" is installing`
  })
}

test "with no lost_after a quiet bike keeps its place, and a later run with one waits afresh" {
  with_open_rollout(() => {
    Peers.plan_outage("quay", "b2", :unavailable)
    first = finish(start_until_b3_docks(lost_after: none))
    expect_exit(first, 1, "open, 2 tried, 1 pending, 1 proven, 0 failed")
    expect not first.stderr.contains("giving up") and ordered() == ["b1", "b2"]

    write_campaign(three_bikes, rollout: limits(lost_after: 10))
    worker = start_command(arguments)
    expect_b2_lost_in_time(worker, Clock.now())
    second = finish(worker)
    expect second.stderr.starts_with("rollout: open, 2 tried, 1 pending, 1 proven, 0 failed\n")
    expect second.exit_code == 1 and second.stdout == list_with_b2_lost
  })
}

test "a lost_after that isn't a whole number from 1 to 86,400 is refused" {
  value = each("0", "-1", "86401", "1.5", "null", `"10"`)
  with_quick_city(() => {
    Peers.add_copied(["b1"], "quay")
    write_campaign(["b1"], rollout: limits(lost_after: 10))
    plan = read_file("campaign.json") else panic("it was just written")
    write_file("campaign.json", plan.replace(`"lost_after":10`, `"lost_after":` + value))
    expect_no_start(arguments, "lost_after")
    expect Peers.history.is_empty()
  })
}

test "a bike that's still listed isn't given up on, however long it takes to install" {
  with_open_rollout(() => {
    Peers.plan_endings("b2", [:hangs])
    run = finish(start_until_b3_docks(lost_after: 10))
    expect_exit(run, 1, "open, 2 tried, 1 pending, 1 proven, 0 failed")
    expect not run.stderr.contains("giving up") and ordered() == ["b1", "b2"]
  })
}

test "a lost bike that turns up is updated or has failed, as its report says" {
  (is_updated, exit_code, standing) = each(
    (true, 0, "open, 3 tried, 0 pending, 1 proven, 0 failed"),
    (false, 4, "halted, 3 tried, 0 pending, 1 proven, 1 failed"),
  )

  with_open_rollout(() => {
    Peers.plan_outage("quay", "b2", :unavailable)
    worker = start_until_b3_docks(lost_after: 10)
    wait(22s)
    if not is_updated {
      Peers.set_report(Report { ..Peers.bikes["b2"].report, running: "old" })
    }

    Peers.end_outage("quay")

    run = finish(worker)
    expect_exit(run, exit_code, standing)
    expect lines_with(run.stderr, "giving up") == [giving_up] and ordered() == three_bikes
  })
}

test "that a bike was given up on is kept by the last save, or by an earlier one before a crash" {
  is_killed = each(false, true)
  with_open_rollout(() => {
    Peers.plan_outage("quay", "b2", :unavailable)
    worker = start_until_b3_docks(lost_after: 10)
    wait(28s)
    if is_killed { crash(worker) } else { _ = finish(worker) }

    write_campaign(three_bikes, rollout: limits())
    run = run_command(arguments)
    expect run.stderr.starts_with("rollout: open, 3 tried, 0 pending, 1 proven, 0 failed\n")
    expect run.stdout == list_with_b2_lost and not run.stderr.contains("giving up")
  })
}

test "a bike is given up on in time even if no station answers" {
  with_open_rollout(() => {
    Peers.plan_outage("quay", "b2", :silent)
    worker = start_until_b3_docks(lost_after: 10)
    set_peer("gateway", :stall)
    expect_b2_lost_in_time(worker, Peers.installations[1].at)
    expect_exit(finish(worker), 1, "open, 2 tried, 0 pending, 1 proven, 0 failed")
  })
}

test "a lost bike keeps its place in the trial" {
  with_quick_city(() => {
    Peers.add_copied(["b2"], "quay")
    Peers.plan_outage("quay", "b2", :unavailable)
    run = finish(start_until_b3_docks(lost_after: 10))
    expect_exit(run, 1, "trial, 1 tried, 0 pending, 0 proven, 0 failed")
    expect lines_with(run.stderr, "giving up") == [giving_up] and ordered() == ["b2"]
  })
}

test "a bike that's ordered again can be lost again, and is logged at its last order's station" {
  with_open_rollout(() => {
    for stop in Stop.all {
      set_peer_behavior("gateway", Behavior {
        path: "/stations/{stop.id}/bikes",
        response: :status(504),
      })
    }

    write_campaign(three_bikes, rollout: limits(lost_after: 10))
    worker = start_command(arguments)
    wait(1s)
    expect Peers.rent("b2")
    wait(15s)
    Peers.dock("b2", "park")
    wait(1500ms)

    // Its last report comes from the quay, and doesn't end the park's order.
    ride("b2", "quay")
    Peers.set_status("b2", :installing)
    wait(2s)
    Peers.take_away("b2")

    run = finish(worker)
    expect_exit(run, 1, "open, 2 tried, 0 pending, 1 proven, 0 failed")
    expect lines_with(run.stderr, "giving up") == [giving_up, `park: giving up on "b2"`]
  })
}

test "an order that's written off during its save isn't sent, since its place may be taken" {
  with_quick_city(() => {
    write_campaign(["b1", "b2"], rollout: limits(trial: 2, lost_after: 2))
    for bike in ["b1", "b2"] { Peers.plan_endings(bike, [:hangs]) }
    worker = start_command(arguments)
    wait(500ms)
    set_disk_fault(:slow(4s))
    Peers.add_copied(["b2"], "quay")
    wait(3s)
    set_disk_fault(:ok)
    Peers.add_copied(["b1"], "park")

    run = finish(worker)
    expect lines_with(run.stderr, "giving up") == [giving_up] and ordered() == ["b1"]
    expect_exit(run, 1, "trial, 1 tried, 1 pending, 0 proven, 0 failed")
  })
}

// Returns the longest that the bike has gone without a readable report, since its first.
fn longest_silence(bike: Str) -> Duration {
  listings = Peers.history.filter(exchange => {
    exchange.call is :listing(look) and look.readable.any(report => report.bike == bike)
  })

  times = listings.map(exchange => exchange.at) + [Clock.now()]
  List.filled_by(listings.size, at => times[at + 1] - times[at]).max() else panic("it was listed")
}

test "whatever keeps a bike quiet, it's given up on once, and only after a long enough gap" (
  seed: u64,
) {
  set_time_limit(120s)
  with_quick_city(() => {
    var dice = random.new(seed)
    fleet: List<Text> = ["b1", "b2", "b3", "b4"]
    for at, bike in fleet {
      Peers.add_copied([bike], Stop.all[at % 2].id)
      Peers.plan_endings(bike, [:hangs])
    }

    seconds = 2 + dice.below(12)
    write_campaign(fleet, rollout: limits(trial: 4, at_once: 4, lost_after: seconds))
    worker = start_command(arguments)
    wait(500ms)
    for _ in 0..50 {
      is_troubled = dice.below(5) == 0
      if dice.below(3) == 0 {
        Peers.set_listable(Stop.all[dice.below(2)].id, not is_troubled)
      } else {
        Peers.set_flaw(fleet[dice.below(4)], if is_troubled { Flaw.charging } else { none })
      }

      wait(700ms)
      for bike in fleet {
        silence = longest_silence(bike)
        lines = worker.stderr().count("giving up on \"{bike}\"")
        if silence < 1s * seconds { expect lines == 0 }
        if silence >= 1s * seconds + 2s { expect lines == 1 }
      }
    }

    entries = List.filled_by(4, at => {
      "  {fleet[at]}: installing, but not known to have finished, last at {Stop.all[at % 2].id}"
    })

    expect lines_with(finish(worker).stdout, "  b") == entries
  })
}
