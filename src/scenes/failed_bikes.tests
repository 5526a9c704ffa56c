// Which bikes count as failed, and when a bike gets another installation.
import random
import server/scenarios { HostProcess, Peers, run_command, start_command, wait, wait_for }
import ../city { City, Ending, Flaw }
import ../main {
  Stop, arguments, crash, expect_exit, failures_in, finish, interrupt, limits, ordered,
  requests_for, ride, start_until_b3_docks, three_bikes, with_open_rollout, with_quick_city,
  write_campaign,
}
import ../reports { Report, Status }

with scenarios, Peers = City.new()

const four_bikes: List<Text> = ["b1", "b2", "b3", "b4"]
const b2_has_failed = `quay: "b2" has failed`

test "a bike that comes out held for repair has failed, though it's listed as updated" {
  with_open_rollout(() => {
    Peers.add_copied(["b3", "b4"], "quay")
    for bike in four_bikes[1..] { Peers.plan_endings(bike, [:updated(:workshop)]) }
    write_campaign(four_bikes, rollout: limits())

    run = run_command(arguments)
    expect_exit(run, 4, "halted, 2 tried, 0 pending, 1 proven, 1 failed")
    expect ordered() == ["b1", "b2"] and run.stdout.starts_with("updated (2)\n  b1\n  b2\n")
    expect failures_in(run) == [b2_has_failed]
  })
}

test "a halted run exits with 0 if its only bike came out updated, though held for repair" {
  with_quick_city(() => {
    Peers.add_copied(["b1"], "quay")
    Peers.plan_endings("b1", [:updated(:workshop)])
    write_campaign(["b1"], rollout: limits())

    run = run_command(arguments)
    expect_exit(run, 0, "halted, 1 tried, 0 pending, 0 proven, 1 failed")
    expect run.stdout.starts_with("updated (1)\n  b1\n")
  })
}

test "a bike that's never seen installing is ordered again after each rest, and hasn't failed" {
  with_quick_city(() => {
    Peers.set_install_time(300ms)
    Peers.add_copied(["b1"], "quay")
    Peers.lose_confirmations("b1")
    Peers.plan_endings("b1", List.filled(100, Ending.unchanged(:available)))
    write_campaign(["b1"], rollout: limits())

    run = run_command(arguments)
    expect_exit(run, 1, "trial, 1 tried, 0 pending, 0 proven, 0 failed")
    expect ordered().size == 5 and Peers.installations.size == 5 and failures_in(run).is_empty()
    expect run.stdout.lines().has("  b1: all chunks, but not installed, last at quay")
  })
}

test "a bike with an impossible chunk count is sent nothing, and hasn't failed" {
  with_quick_city(() => {
    Peers.add_copied(["b1", "b2"], "quay")
    Peers.set_chunks("b1", 5)
    write_campaign(["b1", "b2"], rollout: limits())

    run = run_command(arguments)
    expect_exit(run, 1, "trial, 1 tried, 0 pending, 0 proven, 0 failed")
    expect requests_for("b1") == 0
    expect run.stdout.starts_with(
      "updated (1)\n  b2\npartial (0)\nunseen (0)\n"
        + "workshop (1)\n  b1: its lock reports an impossible chunk count, last at quay\n"
    )
  })
}

test "a bike that's held for repair after it has come out hasn't failed" {
  with_open_rollout(() => {
    Peers.add_copied(["b3", "b4"], "quay")
    write_campaign(four_bikes, rollout: limits())
    Peers.set_listing_delay("quay", 500ms)  // This keeps the run going until it has seen a hold.
    worker = start_command(arguments)
    for at in 1..4 {
      wait_for(1m, () => Peers.installations.size > at)
      wait(Peers.installations[at].at + 4s - Clock.now())
      Peers.set_status(four_bikes[at], :workshop)
    }

    expect_exit(finish(worker), 0, "open, 4 tried, 0 pending, 1 proven, 0 failed")
    expect Peers.last_told["b2"] is :workshop
  })
}

data DrawnEnding { is_updated: Bool, status: Status }
type DrawnEndings = List<DrawnEnding> where it.size <= 8
type FewBikes = Int where 1 <= it <= 3

test "however bikes come out, a rollout goes on until halt_after are spoiled, and no further" (
  endings: DrawnEndings,
  halt_after: FewBikes,
) {
  set_time_limit(120s)
  with_quick_city(() => {
    fleet = List.filled_by(endings.size, at => "b{at}")
    Peers.add_copied(fleet, "quay")
    for at, ending in endings {
      Peers.plan_endings(fleet[at], [city.coming_out(ending.is_updated, ending.status)])
    }

    write_campaign(fleet, rollout: limits(trial: 8, halt_after: halt_after))
    run = run_command(arguments)

    var due = Set<Text>(), spoiled = 0
    for at, ending in endings {
      due.add(fleet[at])
      if ending.status is :installing { break }  // It keeps the only place.
      if ending.status is :workshop or not ending.is_updated { spoiled += 1 }
      if spoiled == halt_after { break }
    }

    expect Set.of(ordered()) == due and run.stdout.ends_with(", {spoiled} failed\n")
  })
}

fn update_by_hand(bike: Str, then_dock_at: Str) {
  Peers.take_away(bike)
  serial = Peers.bikes[bike].report.serial
  Peers.set_report(Report { bike, serial, status: :available, running: Peers.image })
  Peers.dock(bike, then_dock_at)
}

test "a bike that failed and was updated by hand proves nothing, in that run or the next" {
  with_quick_city(() => {
    fleet = List.filled_by(12, at => "b{at + 1}")
    Peers.add_copied(fleet, "quay")
    for bike in fleet { Peers.plan_endings(bike, [:install_failed]) }
    write_campaign(fleet, rollout: limits(at_once: 20, halt_after: 3))
    worker = start_command(arguments)
    wait(5s)
    update_by_hand("b1", then_dock_at: "park")
    first = finish(worker)
    expect_exit(first, 1, "trial, 1 tried, 0 pending, 0 proven, 1 failed")

    write_campaign(fleet, rollout: limits(at_once: 20, halt_after: 3))
    second = run_command(arguments)
    expect second.exit_code == 1 and second.stdout == first.stdout and ordered() == ["b1"]
    expect failures_in(first) == [`quay: "b1" has failed`] and failures_in(second).is_empty()
  })
}

test "whenever the worker is killed after a trial's bike has failed, that bike proves nothing" {
  after = each(1500ms, 29s, 31s)
  ending = each<Ending>(:unchanged(:available), :updated(:workshop))
  with_quick_city(() => {
    Peers.add_copied(["b1", "b2"], "quay")
    Peers.plan_endings("b1", [ending])
    write_campaign(["b1", "b2"], rollout: limits(halt_after: 3))
    worker = start_command(arguments)
    wait(after)
    crash(worker)
    expect worker.stderr().contains(`quay: "b1" has failed`)

    update_by_hand("b1", then_dock_at: "park")
    expect_exit(run_command(arguments), 1, "trial, 1 tried, 0 pending, 0 proven, 1 failed")
  })
}

// Installations take 20 seconds, and b2's first few leave it as it was. This returns when b3 docks.
fn start_with_b2_failing(times: Int, has_rollout: Bool) -> HostProcess {
  Peers.set_install_time(20s)
  Peers.plan_endings("b2", List.filled(times, Ending.unchanged(:available)))
  rollout = if has_rollout { some(limits(halt_after: 2)) } else { none }
  write_campaign(three_bikes, 2m, rollout: rollout, install_seconds: 20)
  worker = start_command(arguments)
  wait(3s)
  Peers.add_copied(["b3"], "park")
  worker
}

const with_b2_failed = "rollout: open, 3 tried, 0 pending, 1 proven, 1 failed\n"

test "a bike that keeps coming out with its old software is ordered once, and holds up no other" {
  has_rollout = each(true, false)
  with_open_rollout(() => {
    run = finish(start_with_b2_failing(times: 9, has_rollout: has_rollout))
    expect ordered() == three_bikes and run.exit_code == 1
    expect failures_in(run) == [b2_has_failed]
    expect run.stdout
      == "updated (2)\n  b1\n  b3\npartial (1)\n  b2: all chunks, but not installed, last at quay\n"
        + "unseen (0)\nworkshop (0)\n"
        + if has_rollout { with_b2_failed } else { "" }
  })
}

test "a bike that came out with its old software is ordered again after a ride or a repair" {
  has_rollout = each(true, false)
  is_ridden = each(true, false)
  with_open_rollout(() => {
    worker = start_with_b2_failing(times: 1, has_rollout: has_rollout)
    wait(47s)
    expect ordered() == three_bikes
    if is_ridden {
      ride("b2", "park")
    } else {
      Peers.set_status("b2", :workshop)
      wait(5s)
      Peers.set_status("b2", :available)
    }

    run = finish(worker)
    expect ordered() == three_bikes + ["b2"] and run.exit_code == 0
    expect failures_in(run) == [b2_has_failed]
    expect run.stdout.ends_with(if has_rollout { with_b2_failed } else { "workshop (0)\n" })
  })
}

test "a restart gives a bike another installation, unless the new run sees it installing" {
  (stop_after, orders) = each((5s, 1), (25s, 2))
  with_open_rollout(() => {
    worker = start_with_b2_failing(times: 9, has_rollout: false)
    wait(stop_after)
    interrupt(worker, :term)

    _ = run_command(arguments)
    expect ordered().count(bike => bike == "b2") == orders
  })
}

// Goes through what the city has told of a bike, and checks that no order repeats an installation.
// Returns the station where it's still barred, if any.
fn check_bars(bike: Str) -> Text? {
  var ordered_at = Set<Text>(), barred_at: Text? = none
  for exchange in Peers.history {
    station = exchange.station
    if exchange.call is :order(id, status) and id == bike {
      expect barred_at != station
      ordered_at.add(station)
      if status == 200 { barred_at = station }
    } else if exchange.call is :listing(look) {
      status = look.readable.first_where(report => report.bike == bike)?.status
      has_left = if barred_at == station { not look.has(bike) } else { status is not none }
      if has_left or status == :workshop { barred_at = none }
      if status == :installing and ordered_at.has(station) { barred_at = station }
    }
  }

  barred_at
}

test "however a bike comes out, it has one installation for each visit or repair" (seed: u64) {
  set_time_limit(120s)
  with_quick_city(() => {
    var dice = random.new(seed)
    fleet = List.filled_by(8, at => "b{at}")
    Peers.set_install_time(1700ms)
    for at, bike in fleet {
      Peers.add_copied([bike], Stop.all[at % 2].id)
      if dice.below(3) == 0 { Peers.lose_confirmations(bike) }
      Peers.plan_endings(bike, List.filled_by(50, _ => {
        Ending.unchanged(if dice.below(4) == 0 { :workshop } else { :available })
      }))
    }

    write_campaign(fleet, 10m, install_seconds: 60)
    _worker = start_command(arguments)
    wait(500ms)
    for _ in 0..40 {
      bike = fleet[dice.below(fleet.size)]
      Peers.set_flaw(bike, if dice.below(5) == 0 { dice.choice(Flaw.all) } else { none })
      if Peers.bikes[bike].report.status is not :installing {
        if dice.below(2) == 0 {
          Peers.set_status(bike, [Status.available, :unavailable, :workshop][dice.below(4) % 3])
        } else {
          Peers.take_away(bike)
          if dice.below(3) > 0 { Peers.dock(bike, Stop.all[dice.below(2)].id) }
        }
      }

      wait(1s)
    }

    for bike in fleet { Peers.set_flaw(bike, none) }
    wait(40s)  // That's longer than any rest can have grown.
    for bike in fleet {
      barred_at = check_bars(bike)
      station = Peers.bikes[bike].station else continue
      if Peers.bikes[bike].report.status is :available { expect barred_at == station }
    }
  })
}

test "a failure is logged at the station that reports it, and only for a bike of the fleet" {
  (fleet, lines) = each<(List<Text>, List<Text>)>((["b2"], [`park: "b2" has failed`]), (["b3"], []))
  with_open_rollout(() => {
    Peers.plan_endings("b2", [:hangs])
    _ = finish(start_until_b3_docks(lost_after: none))
    Peers.take_away("b2")
    Peers.set_status("b2", :workshop)
    Peers.dock("b2", "park")
    write_campaign(fleet)
    expect failures_in(run_command(arguments)) == lines
  })
}

test "whatever is reported, the log names each bike that's counted as failed, once" (seed: u64) {
  set_time_limit(120s)
  with_quick_city(() => {
    var dice = random.new(seed), named = List<Text>()
    bikes = List.filled_by(12, at => "b{at}")
    for at, bike in bikes {
      Peers.add_copied([bike], Stop.all[at % 2].id)
      Peers.plan_endings(bike, [city.coming_out(dice.below(3) > 0, Status.all[dice.below(4)])])
    }

    for _ in 0..2 {
      write_campaign(
        bikes[2..],
        rollout: limits(trial: 10, at_once: 4, halt_after: 1 + dice.below(10)),
      )
      worker = start_command(arguments)
      for _ in 0..10 {
        wait(700ms)
        bike = bikes[dice.below(bikes.size)]
        if not Peers.rent(bike) { continue }
        Peers.set_report(Report { ..Peers.bikes[bike].report, install_failed: dice.below(2) == 0 })
        Peers.dock(bike, Stop.all[dice.below(2)].id)
      }

      run = finish(worker)
      named += failures_in(run).map(line => copy line.split('"').list()[1])
      expect run.stdout.ends_with(", {named.size} failed\n") and Set.of(named).size == named.size
    }
  })
}
