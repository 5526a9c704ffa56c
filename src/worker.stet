// Runs the campaign. Each station has its own tasks, so a slow or silent one holds up no other.
import tasks
import ./campaign { Campaign, Station }
import ./feeding { Chunk }
import ./firmware { Firmware }
import ./fleet { Fleet }
import ./gateway { Gateway }
import ./progress { Progress, Shared }

pub data Worker { plan: Campaign, software: Firmware, stations: Gateway }

// Works until the campaign ends or every bike is updated, and returns what's known of the bikes.
pub fn Worker.run(self, take bikes: Fleet) -> Fleet {
  with Shared = Progress.new(bikes, @plan.stations) {
    if not @is_over() {
      tasks.cancel_when(
        () => @wait_for_end(),
        () => tasks.each_index(@plan.stations.size, at => @serve(@plan.stations[at])),
      )
    }

    Shared.snapshot()
  }
}

fn Worker.is_over(self) -> Bool { Clock.now() >= @plan.ends_at or Shared.is_all_updated() }

fn Worker.wait_for_end(self) {
  while not @is_over() {
    if tasks.sleep(1s) is not :woke { return }
  }
}

// One task watches the station, and one for each slot sends chunks.
fn Worker.serve(self, station: Station) {
  listed = tasks.Notify.new()
  _ = tasks.all(
    () => @watch(station, listed),
    () => tasks.each_index(min(station.slots, @plan.fleet.size), _ => {
      while listed.wait_for_item(() => Shared.start_chunk(station.id, Clock.monotonic()))
          is :ok(chunk) {
        @send(chunk)
      }
    }),
  )
}

fn Worker.send(self, chunk: Chunk) {
  reply = @stations.send_chunk(chunk, @software) catch e {
    if not tasks.is_canceled() {
      Log.line("{chunk.station}: can't send chunk {chunk.number} to {chunk.bike}: {e}")
    }

    none
  }

  Shared.finish_chunk(chunk, reply, Clock.monotonic())
}

// Asks the station which bikes it has, again and again. An outage is logged once.
fn Worker.watch(self, station: Station, listed: tasks.Notify) {
  var is_down = false
  loop {
    listing = @stations.list_bikes(station.id) catch e {
      if tasks.is_canceled() { return }
      if not is_down { Log.line("{station.id}: can't list its bikes: {e}") }
      is_down = true
      Shared.pause(station.id)
      if tasks.sleep(@plan.poll_every) is :woke { continue }
      return
    }

    if is_down { Log.line("{station.id}: answering again") }
    is_down = false
    Shared.hear_listing(station.id, listing)
    listed.wake_all()
    if tasks.sleep(@plan.poll_every) is not :woke { return }
  }
}
