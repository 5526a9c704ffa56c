// Tries the software on a few bikes first, and halts if it fails.
import ./campaign { Rollout }
import ./ledger { Tally }

pub type Phase = trial | open | halted

pub fn phase(limits: Rollout, tally: Tally) -> Phase {
  if tally.failed >= limits.halt_after { return :halted }
  if tally.proven >= limits.rides { :open } else { :trial }
}

// How a rollout stands, as it's logged and listed.
pub data Standing { phase: Phase, tally: Tally }

pub fn standing(limits: Rollout?, tally: Tally) -> Standing? {
  Standing { phase: phase(try limits, tally), tally }
}

pub Standing is Shown {
  fn text(self) -> LogLine {
    Tally { tried, pending, proven, failed } = @tally
    "rollout: {@phase.name}, {tried} tried, {pending} pending, {proven} proven, {failed} failed"
  }
}
