// What a rollout saves, and how it fares with crashes and with slow or full disks.
import json
import random
import unix
import server/scenarios {
  Behavior, Checkpoint, Peers, checkpoint, move_clock, set_disk_fault, run_command, set_peer,
  set_peer_behavior, start_command, wait, wait_for,
}
import ../campaign { Rollout }
import ../city { City }
import ../main {
  Stop, arguments, crash, expect_exit, finish, interrupt, limits, ordered, ride, two_stations,
  with_quick_city, write_campaign,
}
import ../reports { Report }

with scenarios, Peers = City.new()

// A save syncs its file, and then its folder. A run syncs once as it starts, so that's slowed too.
fn make_saves_take(time_each: Duration) { set_disk_fault(:slow(time_each / 2)) }

test "a bike that was ordered just before a crash keeps its place in the trial" {
  with_quick_city(() => {
    Peers.add_copied(["b1", "b2"], "quay")
    Peers.set_delay("quay", 2s)  // The worker doesn't live to hear the answer.
    write_campaign(["b1", "b2"], rollout: limits(at_once: 2))
    worker = start_command(arguments)
    wait_for(1m, () => ordered() == ["b1"])
    crash(worker)
    expect not worker.stderr().contains("installing")
    wait(2s)
    Peers.take_away("b1")

    write_campaign(["b1", "b2"], rollout: limits(at_once: 2))
    expect_exit(run_command(arguments), 1, "trial, 1 tried, 1 pending, 0 proven, 0 failed")
    expect ordered() == ["b1"]
  })
}

test "a trial's order that can't be saved is dropped, and that's logged once until a save works" {
  with_quick_city(() => {
    write_campaign(["b1", "b2"], rollout: limits(trial: 2))
    worker = start_command(arguments)
    wait(500ms)
    set_disk_fault(:full)
    Peers.add_copied(["b1"], "quay")
    wait(10s)
    expect ordered().is_empty() and worker.stderr().count("can't save the state: ") == 1

    // The bike hasn't rested for it.
    set_disk_fault(:ok)
    wait(1s)
    expect ordered() == ["b1"]

    set_disk_fault(:full)
    Peers.add_copied(["b2"], "park")
    wait(10s)
    expect worker.stderr().count("can't save the state: ") == 2
    expect_exit(finish(worker), 3, "trial, 1 tried, 0 pending, 0 proven, 0 failed")
    expect ordered() == ["b1"]
  })
}

test "an open rollout needs no disk" {
  with_quick_city(() => {
    Peers.add_copied(["b1", "b2"], "quay")
    write_campaign(["b1", "b2"], rollout: limits())
    worker = start_command(arguments)
    wait(10s)
    set_disk_fault(:full)
    ride("b1", "park")
    expect_exit(finish(worker), 3, "open, 2 tried, 0 pending, 1 proven, 0 failed")
  })
}

test "an order is dropped if its save takes it too near the campaign's end" {
  with_quick_city(() => {
    write_campaign(["b1"], rollout: limits())
    worker = start_command(arguments)
    wait(45s)
    set_disk_fault(:slow(3s))
    Peers.add_copied(["b1"], "quay")
    expect_exit(finish(worker), 1, "trial, 0 tried, 0 pending, 0 proven, 0 failed")
    expect ordered().is_empty()
  })
}

test "an order is dropped if its save takes it into a busier hour" {
  rentals = each<campaign.Rate>(60, 0)
  with_quick_city(() => {
    Peers.add_copied(["b1"], "quay")
    var stations = two_stations()
    stations[0].rentals_per_hour[10] = rentals
    move_clock(1h - 13s - Duration.from_ms(Clock.now().ms() % 1h.ms()))  // It's now 09:59:47.
    write_campaign(["b1"], 1m, stations, rollout: limits())
    make_saves_take(3s)

    run = run_command(arguments)
    if rentals == 0 {
      expect run.exit_code == 0 and run.stdout.starts_with("updated (1)\n  b1\n")
    } else {
      standing = "trial, 0 tried, 0 pending, 0 proven, 0 failed"
      expect_exit(run, 1, standing)
      expect ordered().is_empty() and run.stderr == "rollout: {standing}\n"
    }
  })
}

test "an order that's waiting for its save is still sent after a halt" {
  with_quick_city(() => {
    Peers.add_copied(["b1"], "quay")
    write_campaign(["b1", "b2"], rollout: limits())
    make_saves_take(3s)
    worker = start_command(arguments)
    wait_for(2s, () => not Peers.history.is_empty())
    wait(500ms)
    Peers.add_copied(["b2"], "park")
    Peers.set_report(Report { ..Peers.bikes["b2"].report, install_failed: true })
    wait(2s)
    expect worker.stderr().lines().has(`park: "b2" has failed`) and ordered().is_empty()

    run = finish(worker)
    expect_exit(run, 4, "halted, 1 tried, 0 pending, 0 proven, 1 failed")
    expect ordered() == ["b1"] and run.stdout.starts_with("updated (1)\n  b1\n")
    expect 3s <= Peers.installations[0].at - Peers.history[0].at < 3100ms
  })
}

test "a slow save doesn't replace the later one for an order" {
  with_quick_city(() => {
    write_campaign(["b1", "b2"], rollout: limits(at_once: 2))
    worker = start_command(arguments)
    wait(29s)
    set_disk_fault(:slow(5s))
    wait(1500ms)
    set_disk_fault(:ok)
    Peers.add_copied(["b1", "b2"], "quay")
    wait(10s)
    crash(worker)

    write_campaign(["b1", "b2"], rollout: limits(at_once: 2))
    _ = run_command(arguments)
    expect ordered() == ["b1"]
  })
}

test "a halt is saved at once, whether a listing or an answer brings it" {
  chunks = each<Int?>(none, 0, 4)  // With all four, it's an order that gets the answer.
  with_quick_city(() => {
    Peers.add_copied(["b1"], "quay")
    Peers.plan_endings("b1", [:install_failed])
    if chunks is some(held) {
      body = json.encode(Report { ..Peers.bikes["b1"].report, serial: 9, install_failed: true })
      set_peer_behavior("gateway", Behavior { path: "/stations/quay/bikes", body })
      Peers.set_chunks("b1", held)
    }

    write_campaign(["b1", "b2"], rollout: limits(trial: 2, at_once: 2))
    worker = start_command(arguments)
    wait(500ms)
    for stop in Stop.all { Peers.set_listable(stop.id, chunks is none) }
    wait(1s)  // That's how long a chunk or an installation takes.
    crash(worker)
    expect worker.stderr().count("rollout: halted") == 1
    expect worker.stderr().count(`quay: "b1" has failed`) == 1

    Peers.take_away("b1")
    Peers.add_copied(["b2"], "park")
    expect run_command(arguments).exit_code == 4 and not ordered().has("b2")
  })
}

// This goes by what happened in the street, and not by what the worker counted.
test "whatever is ridden, late, lost or killed, a rollout keeps its limits" (seed: u64) {
  set_time_limit(120s)
  lost_after = each<campaign.QuietSeconds?>(none, 1)
  with_quick_city(() => {
    var dice = random.new(seed)
    fleet = List.filled_by(8, at => "b{at}")
    for at, bike in fleet {
      Peers.add_copied([bike], Stop.all[at % 2].id)
      if dice.below(5) == 0 { Peers.plan_endings(bike, [:install_failed]) }
    }

    trial = 1 + dice.below(4)
    rollout = Rollout {
      trial,
      rides: 1 + dice.below(trial),
      at_once: 1 + dice.below(3),
      halt_after: 1 + dice.below(3),
      lost_after,
    }

    stop_by: unix.SignalKind = if dice.below(2) == 0 { :kill } else { :term }
    set_peer("gateway", :flaky(10 * dice.below(4)))
    write_campaign(fleet + ["unseen"], rollout: rollout)

    var worker = start_command(arguments), ridden = Set<Text>(), halt: Checkpoint? = none
    for _ in 0..60 {
      wait(700ms)
      if ridden.size < rollout.rides { expect Peers.installations.size <= trial }
      if halt is none and worker.stderr().contains("rollout: halted") {
        wait(100ms)  // An order that was chosen just before the halt is still sent.
        halt = checkpoint()
      }

      bike = fleet[dice.below(fleet.size)]
      stop = Stop.all[dice.below(2)]
      Peers.set_delay(stop.id, 1s * dice.below(3))
      if dice.below(2) == 0 and Peers.rent(bike) {
        Peers.dock(bike, stop.id)
        if Peers.bikes[bike].report.running == Peers.image { ridden.add(bike) }
      }

      if dice.below(8) == 0 {
        interrupt(worker, stop_by)
        worker = start_command(arguments)
      }
    }

    if halt is some(since) { expect since.outgoing_calls("POST").is_empty() }

    // A crash can lose the orders of an open rollout, and a lost bike may still be installing.
    if lost_after is none and (stop_by is :term or ridden.size < rollout.rides) {
      begun = Peers.installations.map(order => order.at)
      expect begun.all(at => begun.count(other => other <= at < other + 1s) <= rollout.at_once)
    }
  })
}

test "whatever fails, a trial installs no more bikes than it may, and the next run fills it" {
  set_time_limit(120s)
  with_quick_city(() => {
    fleet: List<Text> = ["b1", "b2", "b3", "b4"]
    Peers.add_copied(fleet[..2], "quay")
    Peers.add_copied(fleet[2..], "park")
    write_campaign(fleet, rollout: limits(trial: 2, at_once: 2))
    _ = simulate(() => {
      worker = start_command(arguments)
      wait(2500ms)
      crash(worker)
    })

    write_campaign(fleet, rollout: limits(trial: 2, at_once: 2))
    expect_exit(run_command(arguments), 1, "trial, 2 tried, 0 pending, 0 proven, 0 failed")
    expect Peers.installations.size == 2
  })
}
