// Stopping a run, and what the next one knows.
import unix
import server/scenarios {
  CommandResult, Peers, checkpoint, set_disk_fault, run_command, start_command, wait,
}
import ../city { City }
import ../main {
  arguments, crash, deliveries, finish, interrupt, wait_for_deliveries, with_city, write_campaign,
}

with scenarios, Peers = City.new()

test "a signal stops the campaign with its list, and the next run carries on" {
  (signal, exit_code) = each<(unix.SignalKind, Int)>((:term, 143), (:int, 130), (:hup, 129))
  with_city(() => {
    Peers.add("a", "quay")
    write_campaign(["a"], 10m)
    worker = start_command(arguments)
    wait_for_deliveries(3)

    run = interrupt(worker, signal)
    expect run.exit_code == exit_code and run.stderr == ""
    expect run.stdout.contains("a: 2 of 5 chunks, last at quay")

    // The last run never heard that its third chunk arrived, but the lock says so.
    expect run_command(arguments).exit_code == 0
    expect deliveries() == "quay:a0 quay:a1 quay:a2 quay:a3 quay:a4"
  })
}

test "a bike that was only seen before a crash is still listed" {
  with_city(() => {
    Peers.add("a", "quay", running: Peers.image)
    write_campaign(["a", "b"], 2m)
    worker = start_command(arguments)
    wait(31s)
    expect crash(worker).exit_code == 137 and Peers.rent("a")

    list = CommandResult {
      exit_code: 1,
      stdout: "updated (1)\n  a\npartial (0)\nunseen (1)\n  b\nworkshop (0)\n",
    }

    expect run_command(arguments) == list

    // After the end, a run prints the list again without calling a station.
    since = checkpoint()
    expect run_command(arguments) == list and since.outgoing_calls("GET").is_empty()
  })
}

test "the state goes on being saved, even after a save has failed" {
  with_city(() => {
    write_campaign(["a", "b"], 2m)
    worker = start_command(arguments)
    wait(31s)
    set_disk_fault(:full)
    wait(30s)
    set_disk_fault(:ok)
    Peers.add("a", "quay", running: Peers.image)
    wait(30s)
    expect crash(worker).stderr.count("can't save the state") == 1 and Peers.rent("a")
    expect run_command(arguments).stdout.starts_with("updated (1)\n  a\n")
  })
}

test "a bike that's taken out of the campaign between runs is left alone" {
  chunks = each(2, 5)
  with_city(() => {
    Peers.add("a", "quay")
    Peers.set_chunks("a", chunks)
    Peers.make_deaf("a")
    write_campaign(["a", "b"], 1s)
    expect run_command(arguments).stdout.contains("partial (1)")

    since = checkpoint()
    write_campaign(["b"], 2m)
    expect run_command(arguments).stdout
      == "updated (0)\npartial (0)\nunseen (1)\n  b\nworkshop (0)\n"
    expect since.outgoing_calls("PUT").is_empty() and Peers.installations.is_empty()
  })
}

test "a full disk stops neither the updates nor the list" {
  with_city(() => {
    Peers.add("a", "quay")
    Peers.set_delay("quay", 2s)
    write_campaign(["a"], 10m)
    worker = start_command(arguments)
    wait(1s)
    set_disk_fault(:full)

    run = finish(worker)
    expect run.exit_code == 3 and run.stdout.starts_with("updated (1)")
    expect run.stderr.count("can't save the state") == 2
  })
}

test "a list that can't be printed is reported" {
  with_city(() => {
    write_campaign(["a"], 1s)
    worker = start_command(arguments)
    worker.close_output()
    expect finish(worker).exit_code == 3 and worker.stderr().contains("the list was lost")
  })
}
