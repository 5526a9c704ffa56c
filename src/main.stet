// lock-update CAMPAIGN FIRMWARE
//
// STATIONS_URL says where the stations' gateway is, and STATIONS_TOKEN is its token.
import cli
import client
import error
import io
import settings
import tzdata
import ./campaign { Campaign }
import ./firmware { Firmware }
import ./fleet { Fleet }
import ./gateway { Gateway }
import ./summary
import ./worker { Worker }

// Updates the locks of a fleet of shared bikes, while riders keep using them.
data Options {
  campaign: cli.File,  // the fleet, the stations and the campaign's end, as JSON
  firmware: cli.File,  // the new lock software
}

Options is cli.Cli { campaign as "CAMPAIGN", firmware as "FIRMWARE" }

fn run(options: Options) -> u8 {
  plan = settings.json_file<Campaign>(options.campaign.path())
  software = Firmware.of(io.read(options.firmware.path()))
    else fail error.other("{options.firmware} is empty")

  before = Fleet.new(software.image, plan.fleet)
  local = tzdata.load(plan.time_zone) else panic("a ZoneName is one that loads")
  worker = Worker { plan, local, software, stations: Gateway.from_env() }

  // The worker logs a station's outage once, where the pool would log every call that failed.
  bikes = with Http = client.new_pool(quiet: true) { worker.run(before) }
  io.write_stdout(summary.final_list(bikes))
  if bikes.is_all_updated() { 0 } else { 1 }
}

fn main() -> u8 {
  options = cli.read<Options>("lock-update") catch e { return cli.report(e) }
  run(options) catch e { io.report(2, "lock-update: {e}") }
}
