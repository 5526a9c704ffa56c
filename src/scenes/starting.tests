// Starting a run, with inputs and saved states that may be bad.
import codec
import server/scenarios { Peers, read_file, run_command, start_command, wait, write_file }
import ../city { City }
import ../main { arguments, expect_no_start, finish, with_city, write_campaign }

with scenarios, Peers = City.new()

test "a bad input is refused" {
  with_city(() => {
    write_campaign(["a"], 1m)
    write_file("empty.bin", "")
    write_file("typo.json", `{"ends_at": "2027-03-01T10:00:00Z", "flete": [], "stations": []}`)
    expect_no_start("campaign.json empty.bin state", "is empty")
    expect_no_start("campaign.json missing.bin state", "no such file")
    expect_no_start("typo.json lock.bin state", "flete")
    expect_no_start("STATIONS_URL= {arguments}", "STATIONS_URL")
  })
}

test "a second worker is refused while the first is running" {
  with_city(() => {
    write_campaign(["a"], 1m)
    first = start_command(arguments)
    wait(1s)
    expect_no_start(arguments, "another worker is using")
    expect finish(first).exit_code == 1
  })
}

test "state that's damaged or is for other software is refused, and left alone" {
  with_city(() => {
    write_campaign(["a"], 1s)
    expect run_command(arguments).exit_code == 1
    write_file("other.bin", "v3")
    expect_no_start("campaign.json other.bin state", "belongs to a campaign for other software")

    write_file("state/bikes", "junk")
    expect_no_start(arguments, "is damaged")
    expect read_file("state/bikes") == "junk"
  })
}

test "state that can't be read is refused, and isn't taken for a fresh start" {
  with_city(() => {
    write_campaign(["a"], 1s)
    write_file("state/bikes/inside", "")
    expect_no_start(arguments, "state/bikes")
  })
}

test "state that was saved before sightings said whether a bike was available is still read" {
  saved = codec.from_hex(
    "823103bdba58403337363537356163303230626538346633383934623431353538663066"
      + "666230343961633764303131346261356138326339623937343664323161646134653462"
      + "4161837712b416c482c164cdc088ad07447061726b"
  )

  with_city(() => {
    write_campaign(["a"], 1s)
    write_file("state/bikes", saved else panic("that's hex"))
    expect run_command(arguments).stdout.ends_with("  a: held for repair, last at park\n")
  })
}
