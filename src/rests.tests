import ./samples { holding }

test "each rest is twice as long as the last, up to five minutes" {
  now = Clock.monotonic()
  var rests = Rests.new()
  for seconds in [2, 4, 8, 16, 32, 64, 128, 256, 300, 300] {
    rests.note_setback("a", now)
    expect rests.is_resting("a", now + 1s * seconds - 1ms)
    expect not rests.is_resting("a", now + 1s * seconds)
  }
}

test "a success or a ride ends a bike's rest, and no other's" {
  now = Clock.monotonic()
  var rests = Rests.new()
  for bike in ["a", "b", "c"] { rests.note_setback(bike, now) }
  rests.note_success("a")
  rests.forget_departed(Listing { revision: "1", bikes: [holding("a", 0), holding("c", 0)] })
  expect ["a", "b", "c"].map(bike => rests.is_resting(bike, now)) == [false, false, true]
}

test "a bike whose report can't be read keeps its rest" {
  now = Clock.monotonic()
  var rests = Rests.new(), listing = Listing { revision: "1", bikes: [] }
  rests.note_setback("a", now)
  listing.unreadable["a"] = "it's garbled"
  rests.forget_departed(listing)
  expect rests.is_resting("a", now)
}
