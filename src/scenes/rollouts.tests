// A rollout's phases, counts and limits.
import server/scenarios {
  Behavior, Peers, checkpoint, read_file, run_command, set_peer_behavior, start_command, wait,
  wait_for, write_file,
}
import ../city { City }
import ../main {
  arguments, expect_exit, expect_no_start, failures_in, finish, limits, ordered, ride,
  with_quick_city, write_campaign,
}
import ../reports { Report }

with scenarios, Peers = City.new()

test "a run with no rollout says nothing of one, but what it counted is there for the next" {
  (halt_after, exit_code, phase) = each((1, 4, "halted"), (2, 1, "open"))
  with_quick_city(() => {
    Peers.add_copied(["b1", "b2"], "quay")
    Peers.plan_endings("b2", [:install_failed])
    write_campaign(["b1", "b2"])
    worker = start_command(arguments)
    wait(10s)
    ride("b1", "park")
    first = finish(worker)
    expect first.exit_code == 1 and not "{first.stdout}{first.stderr}".contains("rollout")

    for bike in ["b1", "b2"] { Peers.take_away(bike) }
    write_campaign(["b1", "b2"], rollout: limits(halt_after: halt_after))
    second = run_command(arguments)
    standing = "{phase}, 2 tried, 0 pending, 1 proven, 1 failed"
    expect_exit(second, exit_code, standing)
    expect second.stderr == "rollout: {standing}\n"
  })
}

test "each change of phase is logged once" {
  with_quick_city(() => {
    Peers.add_copied(["b1"], "quay")
    Peers.plan_endings("b2", [:install_failed])
    write_campaign(["b1", "b2"], rollout: limits())
    worker = start_command(arguments)
    wait(10s)
    ride("b1", "park")
    wait(10s)
    Peers.add_copied(["b2"], "quay")

    expect finish(worker).stderr.lines() == [
      "rollout: trial, 0 tried, 0 pending, 0 proven, 0 failed",
      `quay: "b1" is installing`,
      "rollout: open, 1 tried, 0 pending, 1 proven, 0 failed",
      `quay: "b2" is installing`,
      `quay: "b2" has failed`,
      "rollout: halted, 2 tried, 0 pending, 1 proven, 1 failed",
    ]
  })
}

test "a rollout that asks for more rides than its trial has bikes is refused" {
  with_quick_city(() => {
    Peers.add_copied(["b1"], "quay")
    write_campaign(["b1"], rollout: limits(trial: 2))
    plan = read_file("campaign.json") else panic("it was just written")
    write_file("campaign.json", plan.replace(`"rides":1`, `"rides":3`))
    expect_no_start(arguments, "rides must be at most trial")
    expect Peers.history.is_empty()
  })
}

fn add_four_at_quay() -> List<Text> {
  Peers.add_copied(["b1", "b2", "b3"], "quay")
  Peers.add("b4", "quay")
  ["b1", "b2", "b3", "b4"]
}

test "until a bike is ridden, only the trial's bikes are installed, and copying goes on" {
  with_quick_city(() => {
    write_campaign(add_four_at_quay(), rollout: limits(trial: 2, at_once: 2))
    run = run_command(arguments)
    expect run.exit_code == 1
    expect run.stdout == """
      updated (2)
        b1
        b2
      partial (2)
        b3: all chunks, but not installed, last at quay
        b4: all chunks, but not installed, last at quay
      unseen (0)
      workshop (0)
      rollout: trial, 2 tried, 0 pending, 0 proven, 0 failed

      """
  })
}

test "a ride opens the rollout, and the bikes that were held back are ordered at once" {
  with_quick_city(() => {
    write_campaign(add_four_at_quay(), rollout: limits(trial: 2, at_once: 2))
    worker = start_command(arguments)
    wait(10s)
    expect ordered() == ["b1", "b2"]
    ride("b1", "park")
    wait(2500ms)
    expect ordered() == ["b1", "b2", "b3", "b4"]

    run = finish(worker)
    expect_exit(run, 0, "open, 4 tried, 0 pending, 1 proven, 0 failed")
    expect run.stderr.lines()[3..] == [
      "rollout: open, 2 tried, 0 pending, 1 proven, 0 failed",
      `quay: "b3" is installing`,
      `quay: "b4" is installing`,
    ]
  })
}

test "nothing is proved by an untried bike, one in the workshop or a report that isn't believed" {
  with_quick_city(() => {
    Peers.add("b5", "park", running: Peers.image)
    write_campaign(add_four_at_quay() + ["b5"], rollout: limits(trial: 2, at_once: 2))
    worker = start_command(arguments)
    wait(10s)
    ride("b5", "quay")
    ride("b1", "park")
    Peers.set_status("b1", :workshop)
    Peers.list_also_at(Peers.bikes["b2"].report, "park")

    expect_exit(finish(worker), 1, "trial, 2 tried, 0 pending, 0 proven, 0 failed")
    expect ordered() == ["b1", "b2"]
  })
}

test "failures halt the rollout, in later runs too, until its limit is raised" {
  with_quick_city(() => {
    fleet: List<Text> = ["b1", "b2", "b3", "b4"]
    Peers.add_copied(fleet, "quay")
    for bike in fleet { Peers.plan_endings(bike, [:install_failed]) }
    for _ in 0..2 {
      write_campaign(fleet, rollout: limits(trial: 5, halt_after: 2))
      expect_exit(run_command(arguments), 4, "halted, 2 tried, 0 pending, 0 proven, 2 failed")
      expect ordered() == ["b1", "b2"]
      Peers.set_status("b1", :workshop)
    }

    write_campaign(fleet, rollout: limits(trial: 5, halt_after: 3))
    expect_exit(run_command(arguments), 4, "halted, 3 tried, 0 pending, 0 proven, 3 failed")
    expect ordered() == ["b1", "b2", "b3"]
  })
}

test "a failed bike stops counting while it's out of the fleet, and counts again when it's back" {
  with_quick_city(() => {
    Peers.add_copied(["b1", "b2"], "quay")
    Peers.plan_endings("b1", [:install_failed])
    write_campaign(["b1", "b2"], rollout: limits())
    expect_exit(run_command(arguments), 4, "halted, 1 tried, 0 pending, 0 proven, 1 failed")
    expect ordered() == ["b1"]

    write_campaign(["b2"], rollout: limits())
    second = run_command(arguments)
    expect_exit(second, 0, "trial, 1 tried, 0 pending, 0 proven, 0 failed")
    expect second.stdout.starts_with("updated (1)\n  b2\n")

    write_campaign(["b1", "b2"], rollout: limits())
    third = run_command(arguments)
    expect_exit(third, 4, "halted, 2 tried, 0 pending, 0 proven, 1 failed")
    expect ordered() == ["b1", "b2"] and failures_in(third).is_empty()
  })
}

test "a run ends once its last bike reports the new software, even if it's still installing" {
  with_quick_city(() => {
    Peers.add_copied(["b1"], "quay")
    Peers.plan_endings("b1", [:hangs])
    write_campaign(["b1"], rollout: limits())
    started = Clock.now()
    worker = start_command(arguments)
    wait_for(1s, () => ordered() == ["b1"])
    wait(1s)
    report = Peers.bikes["b1"].report
    Peers.set_report(Report { ..report, serial: report.serial + 1, running: Peers.image })

    expect_exit(finish(worker), 0, "trial, 1 tried, 1 pending, 0 proven, 0 failed")
    expect Clock.now() - started <= 5s
  })
}

test "an installation that never ends keeps its place, and fails if its bike is held for repair" {
  (is_held, exit_code, standing) = each(
    (false, 1, "open, 3 tried, 2 pending, 1 proven, 0 failed"),
    (true, 4, "halted, 3 tried, 1 pending, 1 proven, 1 failed"),
  )

  with_quick_city(() => {
    fleet: List<Text> = ["b1", "b2", "b3", "b4", "b5"]
    Peers.add_copied(fleet, "quay")
    for bike in fleet[1..] { Peers.plan_endings(bike, [:hangs]) }
    write_campaign(fleet, rollout: limits(at_once: 2))
    worker = start_command(arguments)
    wait(10s)
    ride("b1", "park")
    wait(10s)
    if is_held { Peers.set_status("b2", :workshop) }

    expect_exit(finish(worker), exit_code, standing)
    expect ordered() == ["b1", "b2", "b3"]
  })
}

test "an unanswered order keeps its place until a listing shows that it can't begin" {
  with_quick_city(() => {
    Peers.add_copied(["b1"], "quay")
    set_peer_behavior("gateway", Behavior { path: "/stations/quay/bikes", response: :status(504) })
    write_campaign(["b1", "b2"], rollout: limits())
    since = checkpoint()
    worker = start_command(arguments)
    wait(3s)
    Peers.add_copied(["b2"], "park")
    wait(9s)
    expect since.outgoing_calls("POST /stations/quay/bikes/b1").size == 3 and ordered().is_empty()
    Peers.set_status("b1", :unavailable)

    run = finish(worker)
    expect_exit(run, 1, "trial, 1 tried, 0 pending, 0 proven, 0 failed")
    expect run.stdout.starts_with("updated (1)\n  b2\n")
  })
}

test "a refused order frees its place, even if its bike is heard of elsewhere before the 409" {
  with_quick_city(() => {
    Peers.add_copied(["b1", "b2"], "quay")
    Peers.set_delay("quay", 4s)
    write_campaign(["b1", "b2"], rollout: limits())
    worker = start_command(arguments)
    wait(1s)
    expect Peers.rent("b1")
    wait(4s)
    Peers.dock("b1", "park")
    Peers.set_status("b1", :unavailable)

    expect_exit(finish(worker), 1, "trial, 1 tried, 0 pending, 0 proven, 0 failed")
    expect ordered() == ["b1", "b2"]
  })
}

test "two stations that choose at the same moment don't both take the last place" {
  (trial, at_once) = each((1, 2), (2, 1))
  with_quick_city(() => {
    Peers.add_copied(["b1"], "quay")
    Peers.add_copied(["b2"], "park")
    for bike in ["b1", "b2"] { Peers.plan_endings(bike, [:hangs]) }
    write_campaign(["b1", "b2"], rollout: limits(trial, at_once: at_once))
    expect_exit(run_command(arguments), 1, "trial, 1 tried, 1 pending, 0 proven, 0 failed")
    expect ordered().size == 1
  })
}
