// Runs the campaign. Each station has its own tasks, so a slow or silent one holds up no other.
import system
import tasks
import zone
import ./campaign { Campaign, Station }
import ./demand
import ./feeding { Chunk }
import ./firmware { Firmware }
import ./fleet { Fleet }
import ./gateway { Gateway }
import ./installs { Order }
import ./progress { Progress, Shared }
import ./reports { Listing }
import ./rests { Rests }
import ./state { StateFolder }

const save_every = 30s

pub data Worker {
  plan: Campaign,
  local: zone.Zone,
  software: Firmware,
  stations: Gateway,
  folder: StateFolder,
}

// Works until the campaign ends, every bike is updated or the task is canceled. Returns what's
// known of the bikes.
pub fn Worker.run(self, take bikes: Fleet) -> Fleet {
  with Shared = Progress.new(bikes, @plan.stations) {
    if not @is_over() {
      tasks.cancel_when(
        () => @wait_for_end(),
        () => {
          _ = tasks.all(
            () => @keep_saving(),
            () => tasks.each_index(@plan.stations.size, at => @serve(@plan.stations[at])),
          )
        },
      )
    }

    Shared.snapshot()
  }
}

fn Worker.is_over(self) -> Bool { Clock.now() >= @plan.ends_at or Shared.is_all_updated() }

fn Worker.wait_for_end(self) {
  while not @is_over() {
    if tasks.sleep(1s) is not :woke { return }
  }
}

// The bikes can be updated without a disk, so a save that fails doesn't stop the work.
fn Worker.keep_saving(self) {
  while tasks.sleep(save_every) is :woke {
    @folder.save(Shared.snapshot()) catch e {
      if not tasks.is_canceled() { Log.line("can't save the state: {e}") }
    }
  }
}

// One task watches the station, and one for each slot sends chunks.
fn Worker.serve(self, station: Station) {
  listed = tasks.Notify.new()
  _ = tasks.all(
    () => @watch(station, listed),
    () => tasks.each_index(min(station.slots, @plan.fleet.size), _ => {
      while listed.wait_for_item(() => Shared.start_chunk(station.id, Clock.monotonic()))
          is :ok(chunk) {
        @send(chunk, listed)
      }
    }),
  )
}

fn Worker.send(self, chunk: Chunk, listed: tasks.Notify) {
  reply = @stations.send_chunk(chunk, @software) catch e {
    if not tasks.is_canceled() {
      log(chunk.station, "can't send chunk {chunk.number} to {chunk.bike}: {e}")
    }

    // Giving up on the request doesn't stop the station, so the chunk keeps its slot for a while.
    _ = listed.wait_until(gateway.feeding_time_after(e), () => Shared.is_settled(chunk))
    none
  }

  Shared.finish_chunk(chunk, reply, Clock.monotonic())
}

// Asks the station which bikes it has, again and again. An outage is logged once.
fn Worker.watch(self, station: Station, listed: tasks.Notify) {
  var is_down = false, resting = Rests.new()
  loop {
    listing = @stations.list_bikes(station.id) catch e {
      if tasks.is_canceled() { return }
      if not is_down { log(station.id, "can't list its bikes: {e}") }
      is_down = true
      Shared.pause(station.id)
      if tasks.sleep(@plan.poll_every) is :woke { continue }
      return
    }

    if is_down { log(station.id, "answering again") }
    is_down = false
    Shared.hear_listing(station.id, listing)
    listed.wake_all()

    // The station may be able to spare another bike, but only a new listing can show that.
    if @try_install(station, listing, edit resting) { continue }
    if tasks.sleep(@plan.poll_every) is not :woke { return }
  }
}

// Returns true if an installation began.
fn Worker.try_install(self, station: Station, listing: Listing, edit resting: Rests) -> Bool {
  resting.forget_departed(listing)
  for_riders = demand.bikes_for_riders(@plan, @local, station, Clock.now()) else return false
  order = Shared.choose_install(station, listing, for_riders, resting, Clock.monotonic())
    else return false
  reply = @stations.install(order, @software) catch e {
    if not tasks.is_canceled() { log_unconfirmed(order, "{e}") }
    none
  }

  // A bike is only chosen again if this came to nothing, and then the others go first.
  resting.note_setback(order.bike, Clock.monotonic())
  report = reply else return false
  Shared.hear(station.id, report)
  if report.status is not :installing {
    log_unconfirmed(order, "it's reported as {report.status.name}")
    return false
  }

  log(station.id, "{order.bike} is installing")
  true
}

fn log_unconfirmed(order: Order, reason: LogLine) {
  log(order.station, "no confirmation that {order.bike} is installing: {reason}")
}

fn log(station: Str, event: LogLine) { Log.line("{system.unquoted_line(station)}: {event}") }
