// lock-update CAMPAIGN FIRMWARE STATE
//
// STATIONS_URL says where the stations' gateway is, and STATIONS_TOKEN is its token.
import cli
import client
import error
import io
import settings
import sockets
import tzdata
import ./campaign { Campaign, Rollout }
import ./firmware { Firmware }
import ./fleet { Fleet }
import ./gateway { Gateway }
import ./rollout
import ./state { StateFolder }
import ./summary
import ./worker { Worker }

// Every chunk and every order that's sent is one that the proved rules made.
claim never uses network except [Gateway.list_bikes, Gateway.send_chunk, Gateway.install]
claim never uses Gateway.install except [Worker.try_install]
claim never uses Gateway.send_chunk except [Worker.send]

// Updates the locks of a fleet of shared bikes, while riders keep using them.
data Options {
  campaign: cli.File,  // the fleet, the stations and the campaign's end, as JSON
  firmware: cli.File,  // the new lock software
  state: cli.File,     // a folder for what's known of the bikes, kept between runs
}

Options is cli.Cli {
  campaign as "CAMPAIGN", firmware as "FIRMWARE", state as "STATE"
}

// Fails only before the campaign has started.
fn run(options: Options) -> u8 {
  // The worker goes by the campaign's own clock, and has its whole fleet and its software.
  claim before Worker.run(worker, known) {
    tzdata.load(worker.plan.time_zone) == worker.local
      and (every bike: Text {
        known.ledger.members.has(bike) == worker.plan.fleet.any(id => id == bike)
      })
      and known.image == worker.software.image
  }

  // It starts from the state that was saved.
  claim before Worker.run(_, known) {
    last StateFolder.load returned loaded and identical(loaded, known)
  }

  plan = settings.json_file<Campaign>(options.campaign.path())
  local = tzdata.load(plan.time_zone) else panic("a ZoneName is one that loads")
  software = Firmware.of(io.read(options.firmware.path()))
    else fail error.other("{options.firmware} is empty")
  stations = Gateway.from_env()

  folder = StateFolder.create(options.state.path())
  _lock = folder.lock()
  before = folder.load(software.image, plan.fleet)
  worker = Worker { plan, local, software, stations, folder }

  (bikes, received) = sockets.until_signal([:int, :term, :hup], 10s, () => {
    // The worker logs a station's outage once, where the pool would log every call that failed.
    with Http = client.new_pool(quiet: true) { worker.run(before) }
  })

  exit_code = wrap_up(folder, bikes, plan.rollout)
  if received is some(signal) { Signals.exit_with_signal(signal) }
  exit_code
}

// Saves the state and prints the list, and tries each even if the other fails.
fn wrap_up(folder: StateFolder, bikes: Fleet, limits: Rollout?) -> u8 {
  // The list and the saved state are of these bikes, and success means that every one is updated.
  claim before StateFolder.save(_, saved) { identical(saved, bikes) }
  claim before summary.final_list(listed, _) { identical(listed, bikes) }
  claim if result == 0 { bikes.is_all_updated() and StateFolder.save returned _ }

  // A halted rollout gets 4 in place of 1.
  claim if result is 1 | 4 {
    (result == 4) == (limits is some(given) and bikes.ledger.tally.failed >= given.halt_after)
  }

  standing = rollout.standing(limits, bikes.ledger.tally)
  is_halted = standing?.phase == :halted
  var exit_code: u8 = if bikes.is_all_updated() { 0 } else if is_halted { 4 } else { 1 }
  folder.save(bikes) catch e {
    exit_code = io.report(3, "lock-update: can't save the state: {e}")
  }

  io.write_stdout(summary.final_list(bikes, standing)) catch e {
    exit_code = io.report(3, "lock-update: the list was lost: {e}")
  }

  exit_code
}

fn main() -> u8 {
  options = cli.read<Options>("lock-update") catch e { return cli.report(e) }
  run(options) catch e { io.report(2, "lock-update: {e}") }
}
