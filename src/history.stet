// Follows one bike's orders to install, and what the new software has done for it.
import ./firmware { Image }
import ./reports { Report, Source }

pub type Fate =
  | outstanding  // It may be under way, or may yet begin.
  | over         // It can do nothing more, but it may have been carried out.
  | void         // It never began, and never will.
  | written_off  // It's like an outstanding one, but the rollout no longer waits for it.

fn Fate.is_unknown(self) -> Bool { self is :outstanding | :written_off }

// The serial is the bike's when the order was chosen.
pub data PastOrder { station: Text, revision: Text, serial: Int, fate: Fate }

fn PastOrder.fate_after(self, station: Str, source: Source, report: Report) -> Fate {
  has_new_revision = source is :listing(revision) and revision != @revision
  can_still_begin = station == @station and not has_new_revision
  if not @fate.is_unknown() or can_still_begin or report.status is :installing { return @fate }
  if report.serial == @serial { :void } else { :over }
}

pub data History {
  // These are oldest first. One that's over is kept, since its 409 may still be on the way.
  orders: List<PastOrder> = [],

  // It was seen installing while it was pending or lost, and hasn't been seen to come out.
  is_installing: Bool = false,
  is_proven: Bool = false,
  has_failed: Bool = false,
}

pub fn History.is_tried(self) -> Bool { @orders.any(order => order.fate is not :void) }
pub fn History.is_pending(self) -> Bool { @orders.any(order => order.fate is :outstanding) }

// The bike is pending, or would be if it hadn't been given up on.
fn History.is_in_doubt(self) -> Bool { @orders.any(order => order.fate.is_unknown()) }

pub fn History.note_order(edit self, station: Str, revision: Str, serial: Int) {
  claim @is_tried() and @is_pending()

  @orders.push(PastOrder { station, revision, serial, fate: :outstanding })
}

pub fn History.note_refusal(edit self, station: Str) {
  // An order to any other station still counts.
  claim every order in old @orders {
    if order.station != station and order.fate is not :void { @orders.has(order) }
  }

  @orders[@latest_at(station)].fate = :void
  @forget_void_orders()
}

// Forgets an order that was chosen, but won't be sent.
pub fn History.drop_order(edit self, station: Str) {
  claim every order in old @orders { order.station == station or @orders.has(order) }

  _ = @orders.remove(@latest_at(station))
}

pub fn History.write_off(edit self) {
  claim not @is_pending()

  // It may have begun installing, so it keeps its place in a trial. Being lost isn't a failure.
  claim @is_tried() == (old self).is_tried()
  claim self == History { ..old self, orders: @orders }

  for edit order in @orders {
    if order.fate is :outstanding { order.fate = :written_off }
  }
}

// Returns true if the order that's on its way to this station has been written off.
pub fn History.is_written_off_at(self, station: Str) -> Bool {
  @orders[@latest_at(station)].fate is :written_off
}

// A station has one order on its way at a time, and that's its latest.
fn History.latest_at(self, station: Str) -> Int {
  @orders.find_last_where(order => order.station == station)
    else panic("an order is kept for as long as it's on its way")
}

// The latest of them stays, since it may be the bike's last order.
fn History.forget_void_orders(edit self) {
  claim every order in old @orders { order.fate is :void or @orders.has(order) }
  claim every order in @orders { (old @orders).has(order) }
  claim @orders.last() == (old @orders).last()

  latest = @orders.find_last_where(order => order.fate is :void) else return
  @orders = @orders[..latest].filter(order => order.fate is not :void) + @orders[latest..]
}

spec fn ends(order: PastOrder, station: Str, source: Source, report: Report) -> Bool {
  report.status is not :installing
    and (station != order.station or (source is :listing(listed) and listed != order.revision))
}

// Takes in a report that's believed.
pub fn History.hear(edit self, station: Str, source: Source, report: Report, image: Image) {
  // An order is outstanding until its bike is shown not to be installing, at another station or in
  // a listing with another revision.
  claim @is_pending() == any order in old @orders {
    order.fate is :outstanding and not ends(order, station, source, report)
  }

  // Even then its bike stays tried, unless its serial shows that nothing began.
  claim @is_tried() == any order in old @orders {
    order.fate is :over
      or (order.fate is :outstanding | :written_off
        and not (ends(order, station, source, report) and report.serial == order.serial))
  }

  // Only a tried bike that hasn't failed is proven, once it can be rented at another station.
  claim @is_proven
    == (old @is_proven
      or (@is_tried()
        and not @has_failed
        and report.status is :available
        and report.running == image.id
        and (old @orders).last()?.station != station))

  // It fails if it's listed so, or comes out of an installation and isn't sound.
  spec is_sound = report.running == image.id and report.status is :available | :unavailable
  claim @is_installing
    == (report.status is :installing
      and (old @is_installing
        or any order in old @orders { order.fate is :outstanding | :written_off }))
  claim @has_failed
    == (old @has_failed
      or report.stage(image) is :workshop(:install_failed)
      or (old @is_installing and report.status is not :installing and not is_sound))

  is_updated = report.running == image.id
  if report.stage(image) == :workshop(:install_failed) { @has_failed = true }
  if report.status is :installing {
    if @is_in_doubt() { @is_installing = true }
  } else {
    if @is_installing and (not is_updated or report.status is :workshop) { @has_failed = true }
    @is_installing = false
  }

  if @is_in_doubt() {
    for edit order in @orders { order.fate = order.fate_after(station, source, report) }
    @forget_void_orders()
  }

  if is_updated
      and report.status is :available
      and @is_tried()
      and not @has_failed
      and @orders.last()?.station != station {
    @is_proven = true
  }
}
