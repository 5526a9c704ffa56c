import ./reports { Status }
import ./samples { an_answer, holding, new_image, no_delay }

fn order_for(bike: Str) -> Order { Order { station: "quay", bike, revision: "6" } }

// Returns the bike that's chosen at a station whose minimum is 2.
fn chosen(docked: [Report], for_riders: Size = 0, resting: [Str] = [], moved: [Str] = []) -> Text? {
  now = Clock.monotonic()
  var bikes = Fleet.new(new_image, ["a", "b", "c", "d"]), earlier = Attempts.new()
  for report in docked { bikes.hear("quay", an_answer, report, no_delay()) }
  for bike in moved {
    bikes.hear("park", an_answer, holding(bike, 10, serial: 2), no_delay())
  }

  for bike in resting { earlier.note_other_result(order_for(bike), now) }

  station = Station { id: "quay", slots: 1, minimum: 2 }
  listing = Listing { revision: "7", bikes: copy docked }
  choose(station, listing, for_riders, bikes, none, earlier, now)?.bike
}

test "an installation may leave exactly the minimum, and no fewer" {
  expect chosen([holding("a", 0), holding("b", 10), holding("c", 10)]) == "b"
  expect chosen([holding("b", 10), holding("c", 10)]) is none
  expect chosen([]) is none
}

test "only bikes that can be rented count toward the minimum, and a visitor is one" {
  status = each<Status>(:unavailable, :installing, :workshop)
  expect chosen([holding("a", 10), holding("b", 0), holding("c", 0, status: status)]) is none
  expect chosen([holding("visitor", 10), holding("a", 10), holding("b", 0)]) == "a"
}

test "a bike that's known to have moved on doesn't count toward the minimum" {
  bike: Str = each("b", "visitor")
  docked = [holding("a", 10), holding(bike, 0), holding("c", 0)]
  expect chosen(docked) == "a" and chosen(docked, moved: [bike]) is none
}

test "bikes are kept for the riders who are expected" {
  docked = [holding("a", 10), holding("b", 0), holding("c", 0), holding("d", 0)]
  expect chosen(docked, for_riders: 1) == "a"
  expect chosen(docked, for_riders: 2) is none
}

test "a bike that's reserved, lacks a chunk or has failed isn't chosen" {
  first = each(holding("a", 10, status: :unavailable), holding("a", 9), Report {
    ..holding("a", 10),
    install_failed: true,
  })

  expect chosen([first, holding("b", 0), holding("c", 0), holding("d", 10)]) == "d"
}

test "a bike that's resting or known to have moved on is passed over" {
  docked = [holding("a", 10), holding("b", 10), holding("c", 10), holding("d", 0)]
  expect chosen(docked, resting: ["a"], moved: ["b"]) == "c"
}

test "a bike keeps its place until its third setback, and then goes behind those with fewer" {
  (of_a, of_b, first) = each((2, 0, "a"), (3, 2, "b"), (3, 3, "a"), (9, 8, "b"))
  now = Clock.monotonic()
  listing = Listing { revision: "7", bikes: [holding("a", 10), holding("b", 10)] }
  var bikes = Fleet.new(new_image, ["a", "b"]), earlier = Attempts.new()
  for report in listing.bikes { bikes.hear("quay", an_answer, report, no_delay()) }
  for _ in 0..of_a { earlier.note_other_result(order_for("a"), now) }
  for _ in 0..of_b { earlier.note_other_result(order_for("b"), now) }

  station = Station { id: "quay", slots: 1, minimum: 0 }
  expect choose(station, listing, 0, bikes, none, earlier, now + 5m)?.bike == first
}

test "after three refusals in a row, a bike goes behind those that have had fewer orders" {
  // An x is an order that a rider overtook, and a dash is one that came to nothing in another way.
  (of_a, of_b, first) = each(
    ("xx", "", "a"),
    ("xxx", "", "b"),
    ("xx-xx", "", "a"),
    ("xxx", "x-", "b"),
    ("xxx", "x-x", "a"),
    ("-xxx", "xxx", "b"),
    ("xxxx", "---", "b"),
    ("---", "xxx", "b"),
  )

  now = Clock.monotonic()
  listing = Listing { revision: "7", bikes: [holding("a", 10), holding("b", 10)] }
  var bikes = Fleet.new(new_image, ["a", "b"]), earlier = Attempts.new()
  for report in listing.bikes { bikes.hear("quay", an_answer, report, no_delay()) }
  for (bike, results) in [("a", of_a), ("b", of_b)] {
    for mark in results.chars {
      if mark == 'x' {
        _ = earlier.note_refusal(order_for(bike), now)
      } else {
        earlier.note_other_result(order_for(bike), now)
      }

      earlier.hear_listing(listing)
    }
  }

  station = Station { id: "quay", slots: 1, minimum: 0 }
  expect choose(station, listing, 0, bikes, none, earlier, now + 5m)?.bike == first
}
