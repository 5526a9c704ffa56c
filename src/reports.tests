import ./samples { holding, new_image }

test "the stage follows the lock's own count" {
  expect holding("b", 0).stage(new_image) == :copying(0)
  expect holding("b", 9).stage(new_image) == :copying(9)
  expect holding("b", 10).stage(new_image) == :copied
  expect holding("b", 10, status: :installing).stage(new_image) == :installing
  expect Report { ..holding("b", 0), running: "new" }.stage(new_image) == :updated
}

test "what became of other software doesn't count" {
  other = Report { ..holding("b", 10), image: "other", install_failed: true }
  expect other.stage(new_image) == :copying(0)
  expect Report { ..other, image: none }.stage(new_image) == :copying(0)
}

test "a faulty bike is one for the workshop" {
  expect holding("b", 3, status: :workshop).stage(new_image) == :workshop(:in_repair)
  expect holding("b", each(-1, 11)).stage(new_image) == :workshop(:bad_count)
  expect Report { ..holding("b", 10), install_failed: true }.stage(new_image)
    == :workshop(:install_failed)
}

test "a bike in repair that has the new software is updated" {
  expect Report { ..holding("b", 0, status: :workshop), running: "new" }.stage(new_image)
    == :updated
}

test "a null means the same as leaving the field out, in any report" {
  start: Text = `{"bike": "a", "serial": 1, "status": "available", "running": "old"`
  field = each("image", "chunks", "install_failed")
  expect json.decode<Report>("{start}, \"{field}\": null}")
    == Report { bike: "a", serial: 1, status: :available, running: "old" }
}

fn listing_of(bikes: Str) -> Listing {
  json.decode<SentListing>("\{\"revision\": \"1\", \"bikes\": {bikes}}").decode()
}

test "reports with no readable id are left out, and aren't taken for the same bike" {
  bad = each("null", "7", `"a"`, `["a"]`, `{}`, `{"bike": 7}`, `{"bike": "a", "bike": "b"}`)
  listing = listing_of("[{bad}, {json.encode(holding("a", 3))}, {bad}]")
  expect listing.bikes == [holding("a", 3)] and listing.unreadable.keys() == [none]
}

test "a listing is refused if its revision or its list can't be read, or it repeats a bike" {
  body = each(
    `{"bikes": []}`,
    `{"revision": 1, "bikes": []}`,
    `{"revision": "1"}`,
    `{"revision": "1", "bikes": null}`,
    `{"revision": "1", "bikes": {}}`,
    `{"revision": "1", "bikes": [{"bike": "a"}, {"bike": "\u0061"}]}`,
  )

  expect json.decode<SentListing>(body) fails json.Error { .. }
}
