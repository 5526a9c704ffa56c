// Decides which chunk a station sends next. A slot is given out for one chunk at a time, so a bike
// that arrives nearly done doesn't wait for a whole transfer.
import ./fleet { Fleet }
import ./giving_way
import ./reports { Listing }
import ./rests { Rests }
import ./streaks { Streaks }

// Only `Feed.start_next` makes one, so every chunk that's sent has passed its claims.
pub type Chunk {
  pub readonly station: Text,
  pub readonly bike: Text,
  pub readonly number: Size,
  pub readonly revision: Text,  // The last that the station gave before the chunk was chosen.
}

pub type Feed {
  pub readonly station: Text,
  pub readonly slots: Int,
  revision: Text = "",             // That of the station's latest listing.
  docked: List<Text>,              // The bikes with a readable report in it.
  unreadable: Set<Text?> = Set(),  // The other bikes that it named. They're sent nothing.
  busy: Set<Text>,                 // The bikes that a chunk is on its way to.
  rests: Rests,
  refusals: Streaks,
  pub readonly is_paused: Bool = false,
}
  claim @busy.size <= @slots

pub fn Feed.new(station: Str, slots: Int) -> Feed {
  require slots >= 0

  Feed { station, slots, docked: [], busy: Set(), rests: Rests.new(), refusals: Streaks.new() }
}

pub fn Feed.hear_listing(edit self, listing: Listing) {
  // Every listed bike can compete for a slot, and a listing frees none.
  claim not @is_paused and every report in listing.bikes { @docked.has(report.bike) }
  claim @busy == old @busy and @revision == listing.revision

  // A bike whose report can't be read can't compete, but isn't taken to have left.
  claim every bike in @docked { listing.bikes.any(report => report.bike == bike) }
  claim every bike: Text? { @unreadable.has(bike) == listing.unreadable.has(bike) }

  @revision = listing.revision
  @docked = listing.bikes.map(report => report.bike)
  @unreadable = Set.of(listing.unreadable.keys())
  @rests.forget_departed(listing)
  @refusals.end_unless(bike => listing.names(bike))
  @is_paused = false
}

// Stops sending until the next listing.
pub fn Feed.pause(edit self) {
  claim @is_paused and @busy == old @busy

  @is_paused = true
}

// Returns the chunk count of a docked bike, if it could be sent a chunk now.
fn Feed.waiting_count(self, bikes: Fleet, bike: Str, now: MonotonicTime) -> Size? {
  if @busy.has(bike) or @rests.is_resting(bike, now) { return none }
  :copying(count) = try bikes.stage_at(@station, bike) else return none
  count
}

// The bike with the lowest rank goes first. Setbacks decide, and then who has the most chunks.
fn Feed.rank(self, bike: Str, count: Size) -> (Int, Int) {
  (giving_way.for_setbacks(@rests, bike), -count)
}

spec fn gives_way(earlier: Rests, bike: Str, to: Str) -> Bool {
  earlier.setbacks(bike) >= 3 and earlier.setbacks(to) < earlier.setbacks(bike)
}

// Takes a slot for the next chunk of the bike that's closest to done, unless it has to give way.
pub fn Feed.start_next(edit self, bikes: Fleet, now: MonotonicTime) -> Chunk? {
  // The chunk goes where the bike last docked, and is the one after those that it reported.
  claim if result is some(chunk) {
    chunk.station == @station
      and chunk.revision == @revision
      and not @is_paused
      and @docked.has(chunk.bike)
      and bikes.ledger.members.has(chunk.bike)
      and bikes.sightings.get(chunk.bike) is some(seen)
      and seen.station == chunk.station
      and seen.stage == :copying(chunk.number)
  }

  // It takes a slot that was free, and the other transfers keep theirs.
  claim @slots == old @slots
  claim if result is some(chunk) { @busy.has(chunk.bike) and not (old @busy).has(chunk.bike) }
  claim every bike: Text {
    if (old @busy).has(bike) { @busy.has(bike) }
  }

  // No slot is left idle while a bike waits, or goes to one that keeps failing more than it does.
  // No waiting bike is closer to done, unless it has to give way for its own setbacks.
  claim every bike in @docked {
    if (old @busy).size < @slots
        and not @is_paused
        and bikes.ledger.members.has(bike)
        and not (old @busy).has(bike)
        and not @rests.is_resting(bike, now)
        and bikes.sightings.get(bike) is some(seen)
        and seen.station == @station
        and seen.stage is :copying(count) {
      result is some(chunk)
        and not gives_way(@rests, chunk.bike, to: bike)
        and (chunk.number >= count or gives_way(@rests, bike, to: chunk.bike))
    }
  }

  if @is_paused or @busy.size >= @slots { return none }
  var best: Chunk? = none
  for bike in @docked {
    number = @waiting_count(bikes, bike, now) else continue
    if best is some(leader) and @rank(leader.bike, leader.number) <= @rank(bike, number) {
      continue
    }

    best = Chunk { station: @station, bike, number, revision: @revision }
  }

  next = try best
  @busy.add(next.bike)
  next
}

// Returns true if what's been reported shows that a chunk is no longer being fed, because its bike
// has left or has got past it.
pub fn Feed.is_settled(self, chunk: Chunk, bikes: Fleet) -> Bool {
  if not @docked.has(chunk.bike) and not @unreadable.has(chunk.bike) { return true }
  stage = bikes.stage_at(@station, chunk.bike) else return true
  match stage {
    :copying(count) => count > chunk.number
    :copied | :installing | :updated => true
    :workshop(_) => false
  }
}

// Frees the chunk's slot. Only a report from the bike shows that it arrived, so whatever the
// station answered, a bike whose count hasn't gone up has had a setback.
pub fn Feed.finish(edit self, chunk: Chunk, bikes: Fleet, now: MonotonicTime) {
  claim every bike: Text {
    @busy.has(bike) == (bike != chunk.bike and (old @busy).has(bike))
  }

  @busy.swap_remove(chunk.bike)
  if bikes.stage_at(@station, chunk.bike) is some(:copying(count)) and count <= chunk.number {
    @rests.note_setback(chunk.bike, now)
  } else {
    @rests.note_success(chunk.bike)
  }
}

// Returns true if it's time to log that the station keeps refusing this bike.
pub fn Feed.count_refusals(edit self, chunk: Chunk, is_refused: Bool) -> Bool {
  if is_refused { return @refusals.extend(chunk.bike) }
  @refusals.end(chunk.bike)
  false
}
