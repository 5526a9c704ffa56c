fn parse(fleet: Str, stations: Str, time_zone: Str = "UTC") -> Campaign {
  json.decode_strict<Campaign>("""
    \{"ends_at": "2027-03-01T10:00:00Z", "time_zone": "{time_zone}", "install_seconds": 90,
      "fleet": [{fleet}], "stations": [{stations}]}
    """)
}

fn refusal(fleet: Str, stations: Str, time_zone: Str = "UTC") -> Text {
  _ = parse(fleet, stations, time_zone) catch e { return "{e}" }
  "it was accepted"
}

const quay = `{"id": "quay", "slots": 2, "minimum": 1}`

test "a campaign is read" {
  campaign = parse(`"b1", "vélo-2"`, quay)
  expect campaign.fleet == ["b1", "vélo-2"]
  expect campaign.stations == [Station { id: "quay", slots: 2, minimum: 1 }]
}

test "no bike or station is listed twice" {
  expect refusal(`"b1", "b2", "b1"`, quay).contains("has the same bike twice")
  expect refusal(`"b1"`, "{quay}, {quay}").contains("has the same station twice")
}

test "an id can't change a URL or a line of the list" {
  id = each(`""`, `"."`, `".."`, `"a/b"`, `"a b"`, `"a\nb"`, `"a\u001b"`)
  expect refusal(id, quay).contains("must be one word")
}

test "a station needs a slot, and its minimum isn't negative" {
  expect refusal("", `{"id": "quay", "slots": 0, "minimum": 1}`).contains("stations[0].slots")
  expect refusal("", `{"id": "quay", "slots": 1, "minimum": -1}`).contains("stations[0].minimum")
}

test "demand needs a real time zone, and a number for each hour" {
  expect refusal("", quay, time_zone: "Paris").contains("must be a time zone")
  expect refusal("", `{"id": "quay", "slots": 1, "minimum": 1, "rentals_per_hour": [1, 2]}`)
    .contains("stations[0].rentals_per_hour")
}

test "an installation takes from a second to an hour, and a station isn't polled without a pause" {
  (install_seconds, poll_seconds, is_accepted) =
    each((1, 1, true), (3600, 1, true), (0, 1, false), (3601, 1, false), (1, 0, false))
  text = """
    \{"ends_at": "2027-03-01T10:00:00Z", "time_zone": "UTC", "fleet": [], "stations": [],
      "install_seconds": {install_seconds}, "poll_seconds": {poll_seconds}}
    """
  expect (json.try_decode<Campaign>(text) is not none) == is_accepted
}

test "a rollout has four whole numbers of at least 1, and no more rides than bikes in its trial" {
  sound = `{"trial": 10, "rides": 5, "at_once": 20, "halt_after": 3}`
  (part, replacement, is_accepted) = each<(Str, Str, Bool)>(
    ("5", "10", true),
    ("20", "1", true),
    ("5", "11", false),
    ("5", "0", false),
    ("20", "0", false),
    ("3", "-1", false),
    ("3", "2.5", false),
    ("3", `"3"`, false),
    ("3", "null", false),
    ("3", `3, "pause": 1`, false),
    (`"trial": 10, `, "", false),
    (`"rides": 5, `, "", false),
    (`"at_once": 20, `, "", false),
    (`, "halt_after": 3`, "", false),
    (sound, "null", false),
    (sound, "[10, 5, 20, 3]", false),
  )

  text = """
    \{"ends_at": "2027-03-01T10:00:00Z", "time_zone": "UTC", "fleet": [], "stations": [],
      "install_seconds": 1, "rollout": {sound.replace(part, replacement)}}
    """
  if is_accepted {
    expect json.decode_strict<Campaign>(text).rollout?.halt_after == 3
  } else {
    expect json.decode_strict<Campaign>(text) fails json.Error { .. }
  }
}

test "a bike can be lost after as little as a second, or as much as a day" {
  seconds = each(1, 86_400)
  text = """
    \{"trial": 1, "rides": 1, "at_once": 1, "halt_after": 1, "lost_after": {seconds}}
    """
  expect json.decode_strict<Rollout>(text).lost_after == seconds
}
