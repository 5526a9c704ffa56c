// Runs the campaign. Each station has its own tasks, so a slow or silent one holds up no other.
import tasks
import ./campaign { Campaign, Station }
import ./fleet { Fleet }
import ./gateway { Gateway }
import ./reports { Listing }

// What the tasks share. No other task runs during one of these methods.
type Progress { bikes: Fleet }

shared port Shared = Progress { hear_listing, is_all_updated, snapshot }

fn Progress.hear_listing(edit self, station: Str, listing: Listing) {
  for report in listing.bikes { @bikes.hear(station, report) }
}

fn Progress.is_all_updated(self) -> Bool { @bikes.is_all_updated() }
fn Progress.snapshot(self) -> Fleet { @bikes }

pub data Worker { plan: Campaign, stations: Gateway }

// Works until the campaign ends or every bike is updated, and returns what's known of the bikes.
pub fn Worker.run(self, take bikes: Fleet) -> Fleet {
  with Shared = Progress { bikes } {
    if not @is_over() {
      tasks.cancel_when(
        () => @wait_for_end(),
        () => tasks.each_index(@plan.stations.size, at => @watch(@plan.stations[at])),
      )
    }

    Shared.snapshot()
  }
}

fn Worker.is_over(self) -> Bool { Clock.now() >= @plan.ends_at or Shared.is_all_updated() }

fn Worker.wait_for_end(self) {
  while not @is_over() {
    if tasks.sleep(1s) is not :woke { return }
  }
}

// Asks the station which bikes it has, again and again. An outage is logged once.
fn Worker.watch(self, station: Station) {
  var is_down = false
  loop {
    listing = @stations.list_bikes(station.id) catch e {
      if tasks.is_canceled() { return }
      if not is_down { Log.line("{station.id}: can't list its bikes: {e}") }
      is_down = true
      if tasks.sleep(@plan.poll_every) is :woke { continue }
      return
    }

    if is_down { Log.line("{station.id}: answering again") }
    is_down = false
    Shared.hear_listing(station.id, listing)
    if tasks.sleep(@plan.poll_every) is not :woke { return }
  }
}
