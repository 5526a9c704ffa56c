import ./reports { Status }
import ./samples { an_answer, holding, new_image }

fn ordered() -> History {
  var history = History {}
  history.note_order("quay", "r1", serial: 5)
  history
}

fn with_old(serial: Int, status: Status = :available) -> Report { holding("b", 10, serial, status) }

fn with_new(serial: Int, status: Status = :available) -> Report {
  Report { ..with_old(serial, status), running: "new" }
}

fn History.words(self) -> Text {
  marks = [
    ("tried", @is_tried()),
    ("pending", @is_pending()),
    ("proven", @is_proven),
    ("failed", @has_failed),
  ]

  marks.filter(mark => mark.1).map(mark => mark.0).join(" ")
}

test "what one report shows of an order that had no answer" {
  (station, source, report, words) = each<(Str, Source, Report, Str)>(
    ("quay", :listing("r1"), with_old(5), "tried pending"),
    ("quay", an_answer, with_new(7), "tried pending"),
    ("quay", :listing("r2"), with_old(6, :installing), "tried pending"),
    ("park", :listing("r2"), with_new(7, :installing), "tried pending"),
    ("quay", :listing("r2"), with_old(5, :unavailable), ""),
    ("quay", :listing("r2"), with_new(7), "tried"),
    ("park", :listing("r1"), with_old(6), "tried"),
    ("park", :listing("r1"), with_old(6, :workshop), "tried"),
    ("park", :listing("r1"), with_new(8, :workshop), "tried"),
    ("park", :listing("r1"), with_new(8, :unavailable), "tried"),
    ("park", an_answer, with_new(8), "tried proven"),
    ("quay", :listing("r2"), Report { ..with_old(7), install_failed: true }, "tried failed"),
  )

  var history = ordered()
  history.hear(station, source, report, new_image)
  expect history.words() == words
}

test "a 409 undoes its own order, and no other" {
  var history = ordered()
  history.note_refusal("quay")
  expect history.words() == ""

  for _ in 0..2 { history.note_order("quay", "r1", serial: 5) }
  history.note_refusal("quay")
  expect history.words() == "tried pending"
}

test "a 409 counts even if the bike was reported and ordered elsewhere first" {
  var history = ordered()
  history.hear("park", :listing("r1"), with_old(6), new_image)
  history.note_order("park", "r1", serial: 6)
  history.note_refusal("quay")
  expect history.words() == "tried pending"

  history.note_refusal("park")
  expect history.words() == ""
}

test "a bike stays tried, and endless refusals take no more room" {
  var history = ordered()
  history.hear("park", :listing("r1"), with_old(6), new_image)
  for _ in 0..100 {
    history.note_order("park", "r1", serial: 6)
    history.note_refusal("park")
  }

  // Its last order was at the park, so this shows no ride.
  history.hear("park", :listing("r2"), with_new(8), new_image)
  expect history.words() == "tried" and history.orders.size == 2
}

test "a bike that comes out of its installation without the software has failed for good" {
  var history = ordered()
  history.hear("quay", an_answer, with_old(6, :installing), new_image)
  history.hear("quay", :listing("r3"), each(with_old(6, :workshop), with_old(7)), new_image)
  expect history.words() == "tried failed"

  history.hear("quay", :listing("r4"), with_new(9), new_image)
  expect history.words() == "tried failed"
}

test "a proven bike stays so, and hasn't failed if it later runs other software" {
  var history = ordered()
  history.hear("quay", an_answer, with_old(6, :installing), new_image)
  history.hear("park", :listing("r1"), with_new(8), new_image)
  history.hear("quay", :listing("r9"), with_old(9, :workshop), new_image)
  expect history.words() == "tried proven"
}

test "a proven bike that then fails is both" {
  var history = ordered()
  history.hear("park", :listing("r1"), with_new(8), new_image)
  history.hear("park", :listing("r2"), Report { ..with_old(9), install_failed: true }, new_image)
  expect history.words() == "tried proven failed"
}

test "an installation that wasn't ordered counts only if its lock says that it failed" {
  var history = History {}
  history.hear("quay", :listing("r1"), with_old(6, :installing), new_image)
  history.hear("park", :listing("r1"), each(with_old(8), with_new(8)), new_image)
  expect history.words() == ""

  history.hear("park", :listing("r2"), Report { ..with_old(9), install_failed: true }, new_image)
  expect history.words() == "failed"
}

test "a bike that's written off stays tried, and only a new order makes it pending" {
  var history = ordered()
  history.note_order("quay", "r1", serial: 5)
  history.write_off()
  expect history.words() == "tried"

  history.hear("quay", :listing("r1"), with_old(5), new_image)
  expect history.words() == "tried"

  history.note_order("quay", "r1", serial: 5)
  expect history.words() == "tried pending"

  history.note_refusal("quay")
  expect history.words() == "tried"
}

test "a 409 undoes an order that was written off on its way" {
  var history = ordered()
  history.write_off()
  history.note_refusal("quay")
  expect history.words() == ""
}

type Serial = Int where 5 <= it <= 7
type Route = answer | same_listing | later_listing | elsewhere
data News { route: Route, serial: Serial, status: Status, is_updated: Bool }

fn History.hear_news(edit self, news: News) {
  News { route, serial, status, is_updated } = news
  report = if is_updated { with_new(serial, status) } else { with_old(serial, status) }
  match route {
    :answer => @hear("quay", an_answer, report, new_image)
    :same_listing => @hear("quay", :listing("r1"), report, new_image)
    :later_listing => @hear("quay", :listing("r2"), report, new_image)
    :elsewhere => @hear("park", :listing("r1"), report, new_image)
  }
}

test "writing a bike off changes nothing that its reports show" (first: News?, later: List<News>) {
  var kept = ordered()
  if first is some(news) { kept.hear_news(news) }
  var lost = copy kept
  lost.write_off()
  for news in later {
    kept.hear_news(news)
    lost.hear_news(news)
    expect lost.words() == kept.words().replace(" pending", "")
  }
}
