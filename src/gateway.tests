import ./feeding { Feed }
import ./fleet { Fleet }
import ./reports { Report }
import ./samples { an_answer, no_delay }

// Returns the chunk that the quay would send to a bike that has this many.
fn chunk_after(chunks: Int, software: Firmware) -> Chunk {
  image = software.image
  report = Report { bike: "a", serial: 1, status: :available, running: "", image: image.id, chunks }
  var feed = Feed.new("quay", 1), bikes = Fleet.new(image, ["a"])
  bikes.hear("quay", an_answer, report, no_delay())
  feed.hear_listing(Listing { revision: "1", bikes: [report] })
  feed.start_next(bikes, Clock.monotonic()) else panic("the bike is waiting")
}

test "a chunk of large software is sent with its own number and bytes" {
  (number, size) = each((0, 4096), (255, 4096), (256, 4096), (1000, 7))
  bytes = List.filled_by(1000 * 4096 + 7, at => u8(at % 251))
  software = Firmware.of(bytes) else panic("it isn't empty")
  stations = Gateway { api: web.Client { site: web.site("https://stations.example") } }
  var http = web.FakeHttp { replies: [web.reply(404)] }
  with Http = edit http {
    expect stations.send_chunk(chunk_after(number, software), software) is none
  }

  expect http.sent[0].url
    == "https://stations.example/stations/quay/bikes/a/images/{software.image.id}/chunks/{number}"
  expect http.sent[0].body == bytes[number * 4096..][..size]
}

test "a chunk keeps its slot if its answer can't be read, but not if it's unsent or misanswered" {
  about_b = `{"bike": "b", "serial": 1, "status": "available", "running": "old"}`
  (reply, kept_for) = each<(web.SendResult, Duration)>(
    (:not_sent(:timed_out), 0s),
    (web.reply(200, about_b), 0s),
    (web.reply(200, "<html>"), 10s),
  )

  software = Firmware.of("v2".bytes) else panic("it isn't empty")
  stations = Gateway { api: web.Client { site: web.site("https://stations.example") } }
  var kept: Duration? = none
  with Http = web.FakeHttp { replies: [reply] } {
    _ = stations.send_chunk(chunk_after(0, software), software) catch e {
      kept = feeding_time_after(e)
      none
    }
  }

  expect kept == kept_for
}
