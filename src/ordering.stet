// Takes an order to install from its choice to its answer.
part of worker

// Returns true if an installation began.
fn Worker.try_install(self, station: Station, listing: Listing, edit earlier: Attempts) -> Bool {
  // An order is chosen from this listing, by this station's own minimum and its own riders' demand.
  claim before Shared.choose_install(chosen_at, chosen_from, for_riders, _, _) {
    chosen_at == station
      and chosen_from == listing
      and any Clock.now() returned now {
        demand.bikes_for_riders(@plan, @local, station, now) == for_riders
      }
  }

  // Only that order is sent, and it counts as begun only if the answer says so.
  claim before Gateway.install(_, order, _) {
    last Shared.choose_install returned some(chosen) and chosen == order
  }

  claim Gateway.install.calls.size <= 1
  claim if result {
    any Gateway.install(_, _, _) returned reply { reply?.status == :installing }
  }

  // An order that was sent is taken back only if it was refused.
  claim before Shared.note_refusal(refused) {
    last Gateway.install(_, sent, _) returned none and sent == refused
  }

  claim before Shared.drop_order(dropped) {
    Gateway.install never called
      and last Shared.choose_install returned some(chosen)
      and chosen == dropped
  }

  // A trial's order is sent only after a save that began once it was chosen, and that worked.
  claim before Gateway.install(_, order, _) {
    Shared.drop_order never called
      and (not order.is_for_trial
        or after Shared.choose_install returned _ { saving.save returned true })
  }

  // The answer is taken as coming from this station.
  claim before Shared.hear_answer(id, _, heard, _) {
    id == station.id and last Gateway.install returned answer and answer == heard
  }

  earlier.hear_listing(listing)
  for_riders = @bikes_for_riders(station) else return false
  order = Shared.choose_install(station, listing, for_riders, earlier, Clock.monotonic())
    else return false
  if order.is_for_trial and not @save_and_check_again(order, station, for_riders) {
    Shared.drop_order(order)
    return false
  }

  @place_order(station, order, edit earlier)
}

// Returns none if it's too near the campaign's end for an order.
fn Worker.bikes_for_riders(self, station: Station) -> Size? {
  demand.bikes_for_riders(@plan, @local, station, Clock.now())
}

// Returns true if a trial's order has been saved, and may still be sent.
fn Worker.save_and_check_again(self, order: Order, station: Station, for_riders: Size) -> Bool {
  if not saving.save_for_trial_order(@folder) { return false }
  if not @is_still_timely(station, for_riders) { return false }

  // If the save outlasted `lost_after`, another bike may have the order's place.
  not Shared.is_written_off(order)
}

// A slow save can take an order into a busier hour, or too near the campaign's end.
fn Worker.is_still_timely(self, station: Station, for_riders: Size) -> Bool {
  @bikes_for_riders(station) is some(needed) and needed <= for_riders
}

// Sends the order, and notes how it ended. Returns true if its installation began.
fn Worker.place_order(self, station: Station, order: Order, edit earlier: Attempts) -> Bool {
  asked_at = Clock.monotonic()
  match @request_install(order) {
    :answer(report) => {
      earlier.note_other_result(order, Clock.monotonic())
      Shared.hear_answer(station.id, order.revision, report, since(asked_at))
      @log_and_save_changes()
      log_answer(order, report)
      report.status is :installing
    }
    :refusal => {
      Shared.note_refusal(order)
      if earlier.note_refusal(order, Clock.monotonic()) {
        log(order.station, "keeps refusing orders for {quoted_line(order.bike)}")
      }

      false
    }
    :error => {
      earlier.note_other_result(order, Clock.monotonic())
      false
    }
  }
}

fn Worker.request_install(self, order: Order) -> Reply {
  report = @stations.install(order, @software) catch e {
    if not tasks.is_canceled() { log_unconfirmed(order, "{e}") }
    return :error
  }

  :answer(report else return :refusal)
}

fn log_answer(order: Order, report: Report) {
  if report.status is :installing {
    log(order.station, "{order.bike} is installing")
  } else {
    log_unconfirmed(order, "it's reported as {report.status.name}")
  }
}

fn log_unconfirmed(order: Order, reason: LogLine) {
  log(order.station, "no confirmation that {order.bike} is installing: {reason}")
}
