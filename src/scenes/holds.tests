// Bikes that are held for repair, and the late reports that mustn't release them.
import random
import server/scenarios { Peers, checkpoint, start_command, wait, wait_for }
import ../city { City }
import ../main {
  arguments, fed, finish, interrupt, requests_for, station_at, wait_for_deliveries, with_city,
  with_quick_city, write_campaign,
}

with scenarios, Peers = City.new()

test "a late answer to a chunk doesn't take a bike off the workshop list" {
  with_city(() => {
    Peers.add("a", "quay")
    Peers.set_delay("quay", 7s)
    write_campaign(["a"], 1m)
    worker = start_command(arguments)
    wait_for_deliveries(1)

    // The next listing overtakes the answer, and a mechanic fetches the bike before the one after.
    Peers.set_delay("quay", 0s)
    Peers.set_status("a", :workshop)
    wait(6s)
    Peers.take_away("a")
    expect finish(worker).stdout.ends_with("workshop (1)\n  a: held for repair, last at quay\n")
  })
}

test "a late listing doesn't take a bike off the workshop list, or get it another chunk" {
  with_city(() => {
    for bike in ["a", "b"] { Peers.add(bike, "quay") }
    Peers.make_deaf("b")
    write_campaign(["a", "b"], 1m, [station_at("quay")], poll_every: 3s)
    worker = start_command(arguments)
    wait(1s)

    // The second listing is made after 3 s and arrives after 9 s. In between, b is held for repair,
    // and the answer to its first chunk says so.
    Peers.set_listing_delay("quay", 6s)
    wait(3s)
    Peers.set_status("b", :workshop)
    wait(3s)
    Peers.take_away("b")

    since = checkpoint()
    expect finish(worker).stdout.ends_with("workshop (1)\n  b: held for repair, last at quay\n")
    expect since.outgoing_calls("PUT").is_empty()
  })
}

test "a listing that's behind doesn't end a hold, and a fresh one does" {
  is_released = each(false, true)
  with_quick_city(() => {
    Peers.add("b1", "quay")
    Peers.repeat_listings("quay", 8s)
    Peers.hold_at_next_request("b1")
    write_campaign(["b1"], poll_every: 5s)
    started = Clock.now()
    worker = start_command(arguments)
    wait(4s)
    if is_released {
      Peers.set_status("b1", :available)
      expect finish(worker).exit_code == 0
      expect 10s <= Peers.deliveries[1].at - started < 10500ms
    } else {
      Peers.take_away("b1")
      expect finish(worker).stdout.ends_with("workshop (1)\n  b1: held for repair, last at quay\n")
      expect fed() == ["b1"]
    }
  })
}

test "a release that's listed before the answer with the hold arrives still ends it" {
  with_city(() => {
    Peers.add("a", "quay")
    Peers.hold_at_next_request("a")
    Peers.make_slow("quay", 7s)
    write_campaign(["a"], 5m)
    worker = start_command(arguments)
    wait(1s)
    Peers.set_status("a", :available)
    expect finish(worker).exit_code == 0
  })
}

// Takes a bike a random step through a repair: it's held, and then released or fetched.
fn maybe_repair(bike: Str, edit dice: random.Rng) {
  roll = dice.below(6)
  if Peers.bikes[bike].station is none {
    if roll == 0 and dice.below(3) == 0 { Peers.dock(bike, "quay") }
  } else if Peers.bikes[bike].report.status is :available {
    if roll < 2 { Peers.set_status(bike, :workshop) }
  } else if roll == 0 {
    Peers.set_status(bike, :available)
  } else if roll < 4 {
    Peers.take_away(bike)
  }
}

test "however messages cross, a held bike is on the workshop list until it's released" (seed: u64) {
  set_time_limit(120s)
  with_city(() => {
    var dice = random.new(seed)
    fleet = List.filled_by(20, at => "b{at}")
    for bike in fleet {
      Peers.add(bike, "quay")
      if dice.below(2) == 0 { Peers.make_deaf(bike) }
    }

    write_campaign(fleet, 20s, [station_at("quay", slots: 20)], poll_every: 1s)
    worker = start_command(arguments)
    for _ in 0..8 {
      // Together these are shorter than the worker's timeout, so every report reaches it.
      Peers.set_delay("quay", 2s * dice.below(3))
      Peers.set_listing_delay("quay", 2s * dice.below(3))
      wait(900ms)
      for bike in fleet { maybe_repair(bike, edit dice) }
    }

    Peers.set_delay("quay", 0s)
    Peers.set_listing_delay("quay", 0s)
    list = finish(worker).stdout
    for bike in fleet {
      is_listed = list.contains("  {bike}: held for repair")
      if Peers.last_told.get(bike) == :workshop {
        expect is_listed
      } else if Peers.bikes[bike].station is not none {
        expect not is_listed
      }
    }
  })
}

test "however long listings are repeated, a hold that an answer brings lasts until its release" (
  seed: u64,
) {
  set_time_limit(120s)
  with_quick_city(() => {
    var dice = random.new(seed), requests_when_held = Map<Text, Int>()
    fleet = List.filled_by(6, at => "b{at}")
    for bike in fleet {
      Peers.add(bike, "quay")
      Peers.set_chunks(bike, 2 * dice.below(3))
      Peers.hold_at_next_request(bike)
    }

    Peers.repeat_listings("quay", 1s * (12 - dice.below(12)))
    quay = station_at("quay", slots: 1 + dice.below(3))

    // At this pace, no listing is on its way when a chunk is sent. README.md gives that limit.
    write_campaign(fleet, 1h, [quay], poll_every: 2370ms)
    worker = start_command(arguments)
    for step in 0..60 {
      wait(900ms)
      for bike in fleet {
        if Peers.bikes[bike].report.status is not :workshop { continue }
        expect requests_when_held.get_or_insert(bike, requests_for(bike)) == requests_for(bike)
        if Peers.bikes[bike].station is none or dice.below(4) > 0 { continue }
        if dice.below(2) == 0 {
          Peers.take_away(bike)
        } else {
          Peers.set_status(bike, :available)
          requests_when_held.swap_remove(bike)
          if step % 2 == 0 { Peers.hold_at_next_request(bike) }
        }
      }
    }

    // An order from a repeated listing is refused, so each bike can cost the others a long rest.
    wait_for(6m * fleet.size, () => Peers.bikes.all((_, bike) => {
      bike.report.status is :workshop or bike.report.running == Peers.image
    }))

    wait(15s)  // By now there's been a fresh listing.
    entries = interrupt(worker, :term).stdout.lines()
    for bike in fleet {
      is_held = Peers.bikes[bike].report.status is :workshop
      expect entries.has("  {bike}" + if is_held { ": held for repair, last at quay" } else { "" })
    }
  })
}
