// These tests run the real main on a simulated machine.
import server/scenarios { CommandResult, run_command, write_file }

with scenarios

fn with_files(scene: fn()) {
  plan = `{"ends_at": "2027-03-01T10:00:00Z", "fleet": ["b1", "b2"], "stations": []}`
  scenarios.run(main, autostart: false, files: [("campaign.json", plan), ("lock.bin", "v2")], scene)
}

test "with no stations, every bike is unseen" {
  with_files(() => {
    expect run_command("campaign.json lock.bin") == CommandResult {
      stdout: "updated (0)\npartial (0)\nunseen (2)\n  b1\n  b2\nworkshop (0)\n",
    }
  })
}

fn expect_refusal(arguments: Str, message: Str) {
  run = run_command(arguments)
  expect run.exit_code == 2 and run.stdout == ""
  expect run.stderr.contains(message)
}

test "a bad input is refused" {
  with_files(() => {
    write_file("empty.bin", "")
    write_file("typo.json", `{"ends_at": "2027-03-01T10:00:00Z", "flete": [], "stations": []}`)
    expect_refusal("campaign.json empty.bin", "is empty")
    expect_refusal("campaign.json missing.bin", "no such file")
    expect_refusal("typo.json lock.bin", "flete")
  })
}
