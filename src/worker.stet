// Runs the campaign. Each station has its own tasks, so a slow or silent one holds up no other.
part ordering

import semaphore
import system
import tasks
import zone
import ./attempts { Attempts }
import ./campaign { Campaign, Station }
import ./demand
import ./feeding { Chunk }
import ./firmware { Firmware }
import ./fleet { Fleet }
import ./gateway { Gateway }
import ./installs { Order }
import ./progress { Progress, Shared }
import ./reports { Listing, Report, Timing }
import ./saving
import ./state { StateFolder }
import ./streaks { Streaks }

pub data Worker {
  plan: Campaign,
  local: zone.Zone,
  software: Firmware,
  stations: Gateway,
  folder: StateFolder,
}

// How a chunk or an order ended. After an error, the station may or may not have carried it out.
type Reply = answer(Report) | refusal | error

// Works until the campaign ends, every bike is updated or the task is canceled. Returns what's
// known of the bikes.
pub fn Worker.run(self, take bikes: Fleet) -> Fleet {
  // It starts from what was known before, and each station is served as the campaign describes it.
  claim before Progress.new(known, stations, limits) {
    identical(known, old bikes) and stations == @plan.stations and limits == @plan.rollout
  }

  claim before Worker.watch(worker, station, _) {
    identical(worker, self) and @plan.stations.has(station)
  }

  with Shared = Progress.new(bikes, @plan.stations, @plan.rollout),
      saving.Permit = semaphore.Semaphore.new(1),
      saving.Trouble = saving.DiskTrouble.new() {
    if Shared.standing() is some(standing) { Log.line("{standing}") }
    if not @is_over() {
      tasks.cancel_when(
        () => @wait_for_end(),
        () => {
          _ = tasks.all(
            () => saving.keep_saving(@folder),
            () => @watch_for_lost(),
            () => tasks.each_index(@plan.stations.size, at => @serve(@plan.stations[at])),
          )
        },
      )
    }

    Shared.snapshot()
  }
}

fn Worker.is_over(self) -> Bool { Clock.now() >= @plan.ends_at or Shared.is_all_updated() }

fn Worker.wait_for_end(self) {
  while not @is_over() {
    if tasks.sleep(1s) is not :woke { return }
  }
}

// This has a task of its own, so that neither a silent station nor a slow disk can hold it up.
fn Worker.watch_for_lost(self) {
  if @plan.rollout?.lost_after is none { return }
  started_at = Clock.monotonic()
  while tasks.sleep(1s) is :woke {
    for bike, station in Shared.give_up_on_lost(started_at, Clock.monotonic()) {
      log(station, "giving up on {quoted_line(bike)}")
    }
  }
}

// Call this after hearing any report.
fn Worker.log_and_save_changes(self) {
  failures = Shared.take_failures()
  for bike, station in failures { log(station, "{quoted_line(bike)} has failed") }
  saving.save_if_failed_in_trial(@folder, failures.size)

  standing = Shared.take_phase_change() else return
  saving.save_if_halted(@folder, standing.phase)
  Log.line("{standing}")
}

// One task watches the station, and one for each slot sends chunks.
fn Worker.serve(self, station: Station) {
  listed = tasks.Notify.new()
  _ = tasks.all(
    () => @watch(station, listed),
    () => tasks.each_index(min(station.slots, @plan.fleet.size), _ => {
      while listed.wait_for_item(() => Shared.start_chunk(station.id, Clock.monotonic()))
          is :ok(chunk) {
        @send(chunk, listed)
      }
    }),
  )
}

fn Worker.send(self, chunk: Chunk, listed: tasks.Notify) {
  // It sends this chunk of the campaign's software once, and always gives its slot back.
  claim before Gateway.send_chunk(_, sent, software) { sent == chunk and software == @software }
  claim Gateway.send_chunk.calls.size <= 1
  claim before Shared.finish_chunk(finished, _, _) {
    finished == chunk and Gateway.send_chunk called
  }

  claim Shared.finish_chunk called

  // What's passed on as the bike's report is the answer, and nothing else.
  claim before Shared.finish_chunk(_, heard, _) {
    (heard is none and Gateway.send_chunk failed _)
      or (last Gateway.send_chunk returned answer and answer == heard)
  }

  asked_at = Clock.monotonic()
  reply = @request_chunk(chunk, listed)
  report = if reply is :answer(given) { some(given) } else { none }
  Shared.finish_chunk(chunk, report, since(asked_at))
  if Shared.count_refusals(chunk, is_refused: reply is :refusal) {
    log(chunk.station, "keeps refusing chunks for {quoted_line(chunk.bike)}")
  }

  @log_and_save_changes()
}

// Returns once the chunk's slot can be given back.
fn Worker.request_chunk(self, chunk: Chunk, listed: tasks.Notify) -> Reply {
  report = @stations.send_chunk(chunk, @software) catch e {
    if not tasks.is_canceled() {
      log(chunk.station, "can't send chunk {chunk.number} to {chunk.bike}: {e}")
    }

    // Giving up on the request doesn't stop the station, so the chunk keeps its slot for a while.
    _ = listed.wait_until(gateway.feeding_time_after(e), () => Shared.is_settled(chunk))
    return :error
  }

  :answer(report else return :refusal)
}

// Asks the station which bikes it has, again and again. An outage is logged once.
fn Worker.watch(self, station: Station, listed: tasks.Notify) {
  // A listing is taken as this station's, and is heard before an order is chosen from it.
  claim before Gateway.list_bikes(_, id) { id == station.id }
  claim before Shared.hear_listing(id, heard, _) {
    id == station.id and last Gateway.list_bikes returned listing and listing == heard
  }

  claim before Worker.try_install(worker, chosen_at, chosen_from, _) {
    identical(worker, self)
      and chosen_at == station
      and last Shared.hear_listing(_, heard, _) returned _
      and heard == chosen_from
  }

  // Whenever a listing fails, the station is paused before the next look.
  claim before Gateway.list_bikes(_, _) {
    after Gateway.list_bikes(_, _) failed _ { Shared.pause(station.id) called }
  }

  var is_down = false, earlier = Attempts.new(), unreadable = Set<Text?>(), ignored = Streaks.new()
  loop {
    asked_at = Clock.monotonic()
    listing = @stations.list_bikes(station.id) catch e {
      if tasks.is_canceled() { return }
      if not is_down { log(station.id, "can't list its bikes: {e}") }
      is_down = true
      Shared.pause(station.id)
      if tasks.sleep(@plan.poll_every) is :woke { continue }
      return
    }

    if is_down { log(station.id, "answering again") }
    is_down = false
    Shared.hear_listing(station.id, listing, since(asked_at))
    listed.wake_all()
    log_unreadable(station.id, listing, edit unreadable)
    log_ignored(station.id, listing, edit ignored)
    @log_and_save_changes()

    // The station may be able to spare another bike, but only a new listing can show that.
    if @try_install(station, listing, edit earlier) { continue }
    if tasks.sleep(@plan.poll_every) is not :woke { return }
  }
}

fn since(asked_at: MonotonicTime) -> Timing { Timing { asked_at, heard_at: Clock.monotonic() } }

// Logs the reports that can't be read, except for those that the last listing already had.
fn log_unreadable(station: Str, listing: Listing, edit logged: Set<Text?>) {
  for id, reason in listing.unreadable {
    if logged.has(id) { continue }
    subject: LogLine = if id is some(bike) {
      "the report of {quoted_line(bike)}"
    } else {
      "a report"
    }

    log(station, "can't read {subject}: {system.unquoted_line(reason)}")
  }

  logged = Set.of(listing.unreadable.keys())
}

// A lock that was reset looks like a late message, so all that can be done is to tell the operator.
fn log_ignored(station: Str, listing: Listing, edit ignored: Streaks) {
  low = Shared.low_serials(listing)
  ignored.end_unless(bike => low.has(bike))
  for bike, serial in low {
    if not ignored.extend(bike) { continue }
    log(
      station,
      "ignoring {quoted_line(bike)}, whose serial {serial.listed} is below {serial.known}",
    )
  }
}

fn log(station: Str, event: LogLine) { Log.line("{system.unquoted_line(station)}: {event}") }
