import ./reports { Report }
import ./samples { an_answer, holding, new_image, no_delay }

test "each bike is listed under its outcome, in the fleet's order" {
  var bikes = Fleet.new(new_image, ["h", "g", "f", "e", "d", "c", "b", "a"])
  bikes.hear("quay", an_answer, Report { ..holding("a", 0), running: "new" }, no_delay())
  bikes.hear("quay", an_answer, holding("b", 0), no_delay())
  bikes.hear("park", an_answer, holding("c", 4), no_delay())
  bikes.hear("park", an_answer, holding("d", 10), no_delay())
  bikes.hear("park", an_answer, holding("e", 10, status: :installing), no_delay())
  bikes.hear("depot", an_answer, holding("f", 2, status: :workshop), no_delay())
  bikes.hear("mill", an_answer, Report { ..holding("g", 10), install_failed: true }, no_delay())
  expect final_list(bikes) == """
    updated (1)
      a
    partial (4)
      e: installing, but not known to have finished, last at park
      d: all chunks, but not installed, last at park
      c: 4 of 10 chunks, last at park
      b: 0 of 10 chunks, last at quay
    unseen (1)
      h
    workshop (2)
      g: the installation failed, last at mill
      f: held for repair, last at depot

    """
}

test "an empty fleet still has the four headings" {
  expect final_list(Fleet.new(new_image, []))
    == "updated (0)\npartial (0)\nunseen (0)\nworkshop (0)\n"
}

test "a large fleet is listed in full" {
  members = List.filled_by(3000, at => "b{at}")
  expect final_list(Fleet.new(new_image, members))
    == "updated (0)\npartial (0)\nunseen (3000)\n{members.map(bike => "  {bike}\n").join("")}"
      + "workshop (0)\n"
}
