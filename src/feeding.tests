import ./reports { Report }
import ./samples { an_answer, holding, new_image, no_delay }

fn quay_with(slots: Int, docked: [Report]) -> (Feed, Fleet) {
  var feed = Feed.new("quay", slots), bikes = Fleet.new(new_image, ["a", "b", "c", "d"])
  for report in docked { bikes.hear("quay", an_answer, report, no_delay()) }
  feed.hear_listing(Listing { revision: "1", bikes: copy docked })
  (feed, bikes)
}

fn chunk_for(bike: Str, number: Size, revision: Str = "1") -> Chunk {
  Chunk { station: "quay", bike, number, revision }
}

test "the slots go to the bikes that are closest to done, and the first listed wins a tie" {
  now = Clock.monotonic()
  var (feed, bikes) =
    quay_with(2, [holding("a", 1), holding("b", 4), holding("c", 8), holding("d", 4)])
  expect feed.start_next(bikes, now) == chunk_for("c", 8)
  expect feed.start_next(bikes, now) == chunk_for("b", 4)
  expect feed.start_next(bikes, now) is none

  bikes.hear("quay", an_answer, holding("c", 10, serial: 2), no_delay())
  feed.finish(chunk_for("c", 8), bikes, now)
  expect feed.start_next(bikes, now) == chunk_for("d", 4)
}

test "nothing is sent to a bike that's done, in repair, a visitor or known to have moved on" {
  docked = [holding("a", 10), holding("b", 1, status: :workshop), holding("c", 1), holding("x", 1)]
  var (feed, bikes) = quay_with(4, docked)
  bikes.hear("park", an_answer, holding("c", 1, serial: 2), no_delay())
  expect feed.start_next(bikes, Clock.monotonic()) is none
}

test "nothing is sent once a bike has left, or the station is paused" {
  var (feed, bikes) = quay_with(1, [holding("a", 1)])
  if each(true, false) {
    feed.pause()
  } else {
    feed.hear_listing(Listing { revision: "2", bikes: [] })
  }

  expect feed.start_next(bikes, Clock.monotonic()) is none
}

test "a chunk is settled only once its bike has got past it or has left" {
  (station, report, is_settled) = each(
    ("quay", holding("a", 4, serial: 2), false),
    ("quay", holding("a", 3, serial: 2), false),
    ("quay", holding("a", 4, status: :workshop), false),
    ("quay", holding("a", 5, serial: 2), true),
    ("quay", holding("a", 10, serial: 2), true),
    ("park", holding("a", 4, serial: 2), true),
  )

  var (feed, bikes) = quay_with(1, [holding("a", 4)])
  bikes.hear(station, an_answer, report, no_delay())
  feed.pause()
  expect feed.is_settled(chunk_for("a", 4), bikes) == is_settled
}

test "a bike that doesn't advance gives up its slot for a while, and resumes from its own count" {
  now = Clock.monotonic()
  count = each(8, 5)
  var (feed, bikes) = quay_with(2, [holding("a", 8), holding("b", 0)])
  expect feed.start_next(bikes, now) == chunk_for("a", 8)
  bikes.hear("quay", an_answer, holding("a", count, serial: 2), no_delay())
  feed.finish(chunk_for("a", 8), bikes, now)
  expect feed.start_next(bikes, now) == chunk_for("b", 0)
  expect feed.start_next(bikes, now + 1s) is none
  expect feed.start_next(bikes, now + 2s) == chunk_for("a", count)
}

test "a chunk that arrives, or a ride, makes a bike's next rest a first one again" {
  now = Clock.monotonic()
  var (feed, bikes) = quay_with(1, [holding("a", 1)])
  for _ in 0..5 { feed.finish(chunk_for("a", 1), bikes, now) }
  expect feed.start_next(bikes, now + 2s) is none

  bikes.hear("quay", an_answer, holding("a", 2, serial: 2), no_delay())
  arrives = each(true, false)
  if arrives {
    feed.finish(chunk_for("a", 1), bikes, now)
  } else {
    feed.hear_listing(Listing { revision: "2", bikes: [] })
    feed.hear_listing(Listing { revision: "3", bikes: [holding("a", 2, serial: 2)] })
  }

  feed.finish(chunk_for("a", 2), bikes, now)
  expect feed.start_next(bikes, now + 2s) == chunk_for("a", 2, if arrives { "1" } else { "3" })
}

test "a bike keeps its place until its third setback, and then goes behind those with fewer" {
  (of_a, of_b, first) = each((0, 2, "b"), (2, 3, "a"), (3, 3, "b"), (8, 9, "a"), (9, 8, "b"))
  now = Clock.monotonic()
  var (feed, bikes) = quay_with(1, [holding("a", 0), holding("b", 9)])
  for _ in 0..of_a { feed.finish(chunk_for("a", 0), bikes, now) }
  for _ in 0..of_b { feed.finish(chunk_for("b", 9), bikes, now) }
  expect feed.start_next(bikes, now + 5m)?.bike == first
}

type Held = Int where 0 <= it <= 9
type FaultyBikes = List<Held> where it.size <= 20
type FewSlots = Int where 1 <= it <= 3
type WaitSeconds = Int where 0 <= it <= 400

test "however many bikes' chunks come to nothing, a sound one waits for at most three of each" (
  faulty: FaultyBikes,
  slots: FewSlots,
  each_takes: WaitSeconds,
) {
  docked = List.filled_by(faulty.size, at => holding("b{at}", faulty[at])) + [holding("sound", 0)]
  var feed = Feed.new("quay", slots)
  var bikes = Fleet.new(new_image, docked.map(report => report.bike))
  for report in docked { bikes.hear("quay", an_answer, report, no_delay()) }
  feed.hear_listing(Listing { revision: "1", bikes: docked })

  var now = Clock.monotonic(), under_way = List<Chunk>(), passed_by = Map<Text, Int>()
  while bikes.stage_at("quay", "sound") != :copied {
    while feed.start_next(bikes, now) is some(next) {
      under_way.push(next)
      if under_way.any(chunk => chunk.bike == "sound") { continue }
      passed_by.increment(next.bike)
      expect passed_by[next.bike] <= 3
    }

    now += 1s * each_takes
    done = under_way.remove(0)
    if done.bike == "sound" {
      bikes.hear(
        "quay",
        an_answer,
        holding("sound", done.number + 1, serial: done.number + 2),
        no_delay(),
      )
    }

    feed.finish(done, bikes, now)
  }
}
