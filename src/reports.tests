import ./samples { holding, new_image }

test "the stage follows the lock's own count" {
  expect holding("b", 0).stage(new_image) == :copying(0)
  expect holding("b", 9).stage(new_image) == :copying(9)
  expect holding("b", 10).stage(new_image) == :copied
  expect holding("b", 10, status: :installing).stage(new_image) == :installing
  expect Report { ..holding("b", 0), running: "new" }.stage(new_image) == :updated
}

test "what became of other software doesn't count" {
  other = Report { ..holding("b", 10), image: "other", install_failed: true }
  expect other.stage(new_image) == :copying(0)
  expect Report { ..other, image: none }.stage(new_image) == :copying(0)
}

test "a faulty bike is one for the workshop" {
  expect holding("b", 3, status: :workshop).stage(new_image) == :workshop(:in_repair)
  expect holding("b", each(-1, 11)).stage(new_image) == :workshop(:bad_count)
  expect Report { ..holding("b", 10), install_failed: true }.stage(new_image)
    == :workshop(:install_failed)
}

test "a bike in repair that has the new software is updated" {
  expect Report { ..holding("b", 0, status: :workshop), running: "new" }.stage(new_image)
    == :updated
}
