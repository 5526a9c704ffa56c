// lock-update CAMPAIGN FIRMWARE
import cli
import error
import io
import settings
import ./campaign { Campaign }
import ./firmware { Firmware }
import ./fleet { Fleet }
import ./summary

// Updates the locks of a fleet of shared bikes, while riders keep using them.
data Options {
  campaign: cli.File,  // the fleet, the stations and the campaign's end, as JSON
  firmware: cli.File,  // the new lock software
}

Options is cli.Cli { campaign as "CAMPAIGN", firmware as "FIRMWARE" }

fn run(options: Options) -> u8 {
  plan = settings.json_file<Campaign>(options.campaign.path())
  software = Firmware.of(io.read(options.firmware.path()))
    else fail error.other("{options.firmware} is empty")

  io.write_stdout(summary.final_list(Fleet.new(software.image, plan.fleet)))
  0
}

fn main() -> u8 {
  options = cli.read<Options>("lock-update") catch e { return cli.report(e) }
  run(options) catch e { io.report(2, "lock-update: {e}") }
}
