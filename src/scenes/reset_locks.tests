// Locks that are reset, so that their serials go down.
import random
import server/scenarios { Peers, checkpoint, run_command, start_command, wait }
import ../city { City, Flaw }
import ../main { Stop, arguments, finish, lines_with, with_city, with_quick_city, write_campaign }
import ../reports { Report }

with scenarios, Peers = City.new()

test "a reset lock is ignored, and that's logged once it has been listed three times" {
  (stays, log) = each((true, "park: ignoring \"b1\", whose serial 1 is below 50\n"), (false, ""))
  with_quick_city(() => {
    Peers.add("b1", "quay")
    Peers.set_chunks("b1", 4)
    Peers.set_report(Report { ..Peers.bikes["b1"].report, serial: 50, install_failed: true })
    write_campaign(["b1"])
    since = checkpoint()
    worker = start_command(arguments)
    wait(3500ms)
    Peers.take_away("b1")
    Peers.reset_lock("b1")
    Peers.dock("b1", "park")
    wait(2s)  // The park lists it twice.
    if not stays { Peers.take_away("b1") }

    run = finish(worker)
    expect run.stdout.ends_with("workshop (1)\n  b1: the installation failed, last at quay\n")
    expect since.outgoing_calls("PUT").is_empty() and since.outgoing_calls("POST").is_empty()
    expect run.stderr == "quay: \"b1\" has failed\n{log}"
  })
}

test "a lock that restarts with the new software needs a new state folder, which forgets the rest" {
  with_city(() => {
    Peers.add_copied(["a"], "quay")
    Peers.add("b", "park", status: :workshop)
    Peers.plan_endings("a", [:serial_restarted])
    write_campaign(["a", "b"], 2m)
    first = run_command(arguments)
    expect first.stdout.contains("a: installing, but not known to have finished")
    expect lines_with(first.stderr, "ignoring") == [`quay: ignoring "a", whose serial 1 is below 3`]

    Peers.take_away("b")
    write_campaign(["a", "b"], 10s)
    expect run_command("campaign.json lock.bin fresh").stdout
      == "updated (1)\n  a\npartial (0)\nunseen (1)\n  b\nworkshop (0)\n"
  })
}

test "whatever the serials, a lower one changes nothing, and each run of three is logged" (
  seed: u64,
) {
  set_time_limit(120s)
  with_quick_city(() => {
    var dice = random.new(seed)

    // These are sent nothing, so only the listings tell of them.
    bikes: List<Text> = ["b1", "b2", "v1"]
    for bike in bikes { Peers.add(bike, "quay", status: :workshop) }
    write_campaign(["b1", "b2"])
    worker = start_command(arguments)
    wait(500ms)
    for _ in 0..50 {
      bike = bikes[dice.below(3)]
      stop = Stop.all[dice.below(2)]
      if dice.below(4) == 0 {
        Peers.take_away(bike)
        Peers.dock(bike, stop.id)
      }

      Peers.set_report(Report { ..Peers.bikes[bike].report, serial: dice.below(4) })
      Peers.set_flaw(bike, if dice.below(6) == 0 { dice.choice(Flaw.all) } else { none })
      Peers.set_listable(stop.id, dice.below(4) > 0)
      wait(1s)
    }

    run = finish(worker)
    var lines = List<Text>()
    for bike in ["b1", "b2"] {
      var highest = 1, last_at = "quay", runs = Map<Text, Int>()
      for exchange in Peers.history {
        :listing(look) = exchange.call else panic("a held bike was sent something")
        station = exchange.station
        serial = look.readable.first_where(report => report.bike == bike)?.serial else highest
        if serial < highest { runs.increment(station) } else { runs[station] = 0 }
        if serial > highest {
          highest = serial
          last_at = station
        }

        if runs[station] == 3 {
          lines.push("{station}: ignoring \"{bike}\", whose serial {serial} is below {highest}")
        }
      }

      expect run.stdout.contains("{bike}: held for repair, last at {last_at}")
    }

    expect lines_with(run.stderr, "ignoring").sorted() == lines.sorted()
  })
}
