// Whole campaigns, with generated rides and faults.
import server/scenarios { Peers, run_command, start_command, wait, wait_for }
import ../city { City }
import ../main {
  Stop, arguments, crash, finish, interrupt, ride, two_stations, with_city, write_campaign,
}

with scenarios, Peers = City.new()

table Rider | bike: Str {
  ann       | "a"
  bob       | "b"
  cam       | "c"
  dee       | "d"
}

type Seconds = Int where 0 <= it <= 9
type Event = rent(Rider) | dock(Rider, Stop) | lag(Stop, Seconds) | pass(Seconds) | restart
type Events = List<Event> where it.size <= 30

test "whatever riders do, the rules hold and every bike is updated" (events: Events) {
  set_time_limit(120s)
  with_city(() => {
    fleet = Rider.all.map(rider => copy rider.bike)
    for at, bike in fleet {
      Peers.add(bike, if at < 3 { "quay" } else { "park" })
    }

    write_campaign(fleet, 30m, two_stations(slots: 2, minimum: 1))
    var worker = start_command(arguments)
    for event in events {
      match event {
        :rent(rider) => { _ = Peers.rent(rider.bike) }
        :dock(rider, stop) => if Peers.bikes[rider.bike].station is none {
          Peers.dock(rider.bike, stop.id)
        }
        :lag(stop, seconds) => Peers.set_delay(stop.id, 1s * seconds)
        :pass(seconds) => wait(1s * seconds)
        :restart => {
          crash(worker)
          worker = start_command(arguments)
        }
      }

      wait(700ms)
    }

    // In the end all the bikes come to one station, which can then spare one.
    for stop in Stop.all { Peers.set_delay(stop.id, 0s) }
    for bike in fleet {
      if Peers.bikes[bike].station == "quay" { continue }
      wait_for(1m, () => Peers.bikes[bike].station is none or Peers.rent(bike))
      Peers.dock(bike, "quay")
    }

    expect finish(worker).exit_code == 0
    expect fleet.all(bike => Peers.bikes[bike].report.running == Peers.image)

    // A new run can't know of the chunks that the last one left under way.
    if not events.has(:restart) {
      expect Stop.all.all(stop => Peers.most_fed_at_once(stop.id) <= 2)
    }
  })
}

test "whatever fails, the rules hold and the next run finishes the campaign" {
  set_time_limit(120s)
  with_city(() => {
    Peers.add_copied(["a", "b"], "quay")
    Peers.add("c", "park")
    Peers.set_chunks("c", 3)
    write_campaign(["a", "b", "c"], 1h, two_stations(minimum: 1))

    _ = simulate(() => {
      worker = start_command(arguments)
      wait(500ms)
      ride("c", "quay")
      wait(8s)
      interrupt(worker, :term)
    })

    write_campaign(["a", "b", "c"], 1h, two_stations(minimum: 1))
    expect run_command(arguments).stdout.starts_with("updated (3)\n")
    expect Peers.installations.size == 3
  })
}
