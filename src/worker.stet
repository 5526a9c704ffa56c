// Runs the campaign. Each station has its own tasks, so a slow or silent one holds up no other.
import semaphore
import system
import tasks
import zone
import ./attempts { Attempts }
import ./campaign { Campaign, Station }
import ./demand
import ./feeding { Chunk }
import ./firmware { Firmware }
import ./fleet { Fleet }
import ./gateway { Gateway }
import ./installs { Order }
import ./progress { Progress, Shared }
import ./reports { Listing, Timing }
import ./saving
import ./state { StateFolder }
import ./streaks { Streaks }

pub data Worker {
  plan: Campaign,
  local: zone.Zone,
  software: Firmware,
  stations: Gateway,
  folder: StateFolder,
}

// Works until the campaign ends, every bike is updated or the task is canceled. Returns what's
// known of the bikes.
pub fn Worker.run(self, take bikes: Fleet) -> Fleet {
  // It starts from what was known before, and each station is served as the campaign describes it.
  claim before Progress.new(known, stations, limits) {
    identical(known, old bikes) and stations == @plan.stations and limits == @plan.rollout
  }

  claim before Worker.watch(worker, station, _) {
    identical(worker, self) and @plan.stations.has(station)
  }

  with Shared = Progress.new(bikes, @plan.stations, @plan.rollout),
      saving.Permit = semaphore.Semaphore.new(1),
      saving.Trouble = saving.DiskTrouble.new() {
    if Shared.standing() is some(standing) { Log.line("{standing}") }
    if not @is_over() {
      tasks.cancel_when(
        () => @wait_for_end(),
        () => {
          _ = tasks.all(
            () => saving.keep_saving(@folder),
            () => @watch_for_lost(),
            () => tasks.each_index(@plan.stations.size, at => @serve(@plan.stations[at])),
          )
        },
      )
    }

    Shared.snapshot()
  }
}

fn Worker.is_over(self) -> Bool { Clock.now() >= @plan.ends_at or Shared.is_all_updated() }

fn Worker.wait_for_end(self) {
  while not @is_over() {
    if tasks.sleep(1s) is not :woke { return }
  }
}

// This has a task of its own, so that neither a silent station nor a slow disk can hold it up.
fn Worker.watch_for_lost(self) {
  if @plan.rollout?.lost_after is none { return }
  started_at = Clock.monotonic()
  while tasks.sleep(1s) is :woke {
    for bike, station in Shared.give_up_on_lost(started_at, Clock.monotonic()) {
      log(station, "giving up on {quoted_line(bike)}")
    }
  }
}

// Call this after hearing any report.
fn Worker.log_and_save_changes(self) {
  failures = Shared.take_failures()
  for bike, station in failures { log(station, "{quoted_line(bike)} has failed") }
  saving.save_if_failed_in_trial(@folder, failures.size)

  standing = Shared.take_phase_change() else return
  saving.save_if_halted(@folder, standing.phase)
  Log.line("{standing}")
}

// One task watches the station, and one for each slot sends chunks.
fn Worker.serve(self, station: Station) {
  listed = tasks.Notify.new()
  _ = tasks.all(
    () => @watch(station, listed),
    () => tasks.each_index(min(station.slots, @plan.fleet.size), _ => {
      while listed.wait_for_item(() => Shared.start_chunk(station.id, Clock.monotonic()))
          is :ok(chunk) {
        @send(chunk, listed)
      }
    }),
  )
}

fn Worker.send(self, chunk: Chunk, listed: tasks.Notify) {
  // It sends this chunk of the campaign's software once, and always gives its slot back.
  claim before Gateway.send_chunk(_, sent, software) { sent == chunk and software == @software }
  claim Gateway.send_chunk.calls.size <= 1
  claim before Shared.finish_chunk(finished, _, _) {
    finished == chunk and Gateway.send_chunk called
  }

  claim Shared.finish_chunk called

  // What's passed on as the bike's report is the answer, and nothing else.
  claim before Shared.finish_chunk(_, heard, _) {
    (heard is none and Gateway.send_chunk failed _)
      or (last Gateway.send_chunk returned answer and answer == heard)
  }

  asked_at = Clock.monotonic()
  var has_failed = false
  reply = @stations.send_chunk(chunk, @software) catch e {
    has_failed = true
    if not tasks.is_canceled() {
      log(chunk.station, "can't send chunk {chunk.number} to {chunk.bike}: {e}")
    }

    // Giving up on the request doesn't stop the station, so the chunk keeps its slot for a while.
    _ = listed.wait_until(gateway.feeding_time_after(e), () => Shared.is_settled(chunk))
    none
  }

  Shared.finish_chunk(chunk, reply, since(asked_at, chunk.revision))
  if Shared.count_refusals(chunk, is_refused: reply is none and not has_failed) {
    log(chunk.station, "keeps refusing chunks for {quoted_line(chunk.bike)}")
  }

  @log_and_save_changes()
}

// Asks the station which bikes it has, again and again. An outage is logged once.
fn Worker.watch(self, station: Station, listed: tasks.Notify) {
  // A listing is taken as this station's, and is heard before an order is chosen from it.
  claim before Gateway.list_bikes(_, id) { id == station.id }
  claim before Shared.hear_listing(id, heard, _) {
    id == station.id and last Gateway.list_bikes returned listing and listing == heard
  }

  claim before Worker.try_install(worker, chosen_at, chosen_from, _) {
    identical(worker, self)
      and chosen_at == station
      and last Shared.hear_listing(_, heard, _) returned _
      and heard == chosen_from
  }

  // Whenever a listing fails, the station is paused before the next look.
  claim before Gateway.list_bikes(_, _) {
    after Gateway.list_bikes(_, _) failed _ { Shared.pause(station.id) called }
  }

  var is_down = false, earlier = Attempts.new(), unreadable = Set<Text?>(), ignored = Streaks.new()
  loop {
    asked_at = Clock.monotonic()
    listing = @stations.list_bikes(station.id) catch e {
      if tasks.is_canceled() { return }
      if not is_down { log(station.id, "can't list its bikes: {e}") }
      is_down = true
      Shared.pause(station.id)
      if tasks.sleep(@plan.poll_every) is :woke { continue }
      return
    }

    if is_down { log(station.id, "answering again") }
    is_down = false
    Shared.hear_listing(station.id, listing, since(asked_at))
    listed.wake_all()
    log_unreadable(station.id, listing, edit unreadable)
    log_ignored(station.id, listing, edit ignored)
    @log_and_save_changes()

    // The station may be able to spare another bike, but only a new listing can show that.
    if @try_install(station, listing, edit earlier) { continue }
    if tasks.sleep(@plan.poll_every) is not :woke { return }
  }
}

// Returns true if an installation began.
fn Worker.try_install(self, station: Station, listing: Listing, edit earlier: Attempts) -> Bool {
  // An order is chosen from this listing, by this station's own minimum and its own riders' demand.
  claim before Shared.choose_install(chosen_at, chosen_from, for_riders, _, _) {
    chosen_at == station
      and chosen_from == listing
      and any Clock.now() returned now {
        demand.bikes_for_riders(@plan, @local, station, now) == for_riders
      }
  }

  // Only that order is sent, and it counts as begun only if the answer says so.
  claim before Gateway.install(_, order, _) {
    last Shared.choose_install returned some(chosen) and chosen == order
  }

  claim Gateway.install.calls.size <= 1
  claim if result {
    any Gateway.install(_, _, _) returned reply { reply?.status == :installing }
  }

  // An order that was sent is taken back only if it was refused.
  claim before Shared.note_refusal(refused) {
    last Gateway.install(_, sent, _) returned none and sent == refused
  }

  claim before Shared.drop_order(dropped) {
    Gateway.install never called
      and last Shared.choose_install returned some(chosen)
      and chosen == dropped
  }

  // A trial's order is sent only after a save that began once it was chosen, and that worked.
  claim before Gateway.install(_, order, _) {
    Shared.drop_order never called
      and (not order.is_for_trial
        or after Shared.choose_install returned _ { saving.save returned true })
  }

  // The answer is taken as coming from this station.
  claim before Shared.hear(id, heard, _) {
    id == station.id and last Gateway.install returned answer and answer == heard
  }

  earlier.hear_listing(listing)
  for_riders = demand.bikes_for_riders(@plan, @local, station, Clock.now()) else return false
  order = Shared.choose_install(station, listing, for_riders, earlier, Clock.monotonic())
    else return false
  if order.is_for_trial
      and not (saving.save_for_trial_order(@folder)
        and @is_still_timely(order, station, for_riders)) {
    Shared.drop_order(order)
    return false
  }

  asked_at = Clock.monotonic()
  reply = @stations.install(order, @software) catch e {
    if not tasks.is_canceled() { log_unconfirmed(order, "{e}") }
    earlier.note_other_result(order, Clock.monotonic())
    return false
  }

  report = reply else {
    Shared.note_refusal(order)
    if earlier.note_refusal(order, Clock.monotonic()) {
      log(station.id, "keeps refusing orders for {quoted_line(order.bike)}")
    }

    return false
  }

  earlier.note_other_result(order, Clock.monotonic())
  Shared.hear(station.id, report, since(asked_at, order.revision))
  @log_and_save_changes()
  if report.status is not :installing {
    log_unconfirmed(order, "it's reported as {report.status.name}")
    return false
  }

  log(station.id, "{order.bike} is installing")
  true
}

// A slow save can take an order into a busier hour, or too near the campaign's end. It can also
// outlast `lost_after`, and then another bike may have the order's place.
fn Worker.is_still_timely(self, order: Order, station: Station, for_riders: Size) -> Bool {
  demand.bikes_for_riders(@plan, @local, station, Clock.now()) is some(needed)
    and needed <= for_riders
    and not Shared.is_written_off(order)
}

fn since(asked_at: MonotonicTime, after_revision: Str? = none) -> Timing {
  Timing { asked_at, heard_at: Clock.monotonic(), after_revision }
}

// Logs the reports that can't be read, except for those that the last listing already had.
fn log_unreadable(station: Str, listing: Listing, edit logged: Set<Text?>) {
  for id, reason in listing.unreadable {
    if logged.has(id) { continue }
    subject: LogLine = if id is some(bike) {
      "the report of {quoted_line(bike)}"
    } else {
      "a report"
    }

    log(station, "can't read {subject}: {system.unquoted_line(reason)}")
  }

  logged = Set.of(listing.unreadable.keys())
}

// A lock that was reset looks like a late message, so all that can be done is to tell the operator.
fn log_ignored(station: Str, listing: Listing, edit ignored: Streaks) {
  low = Shared.low_serials(listing)
  ignored.end_unless(bike => low.has(bike))
  for bike, serial in low {
    if not ignored.extend(bike) { continue }
    log(
      station,
      "ignoring {quoted_line(bike)}, whose serial {serial.listed} is below {serial.known}",
    )
  }
}

fn log_unconfirmed(order: Order, reason: LogLine) {
  log(order.station, "no confirmation that {order.bike} is installing: {reason}")
}

fn log(station: Str, event: LogLine) { Log.line("{system.unquoted_line(station)}: {event}") }
