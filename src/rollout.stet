// Tries the software on a few bikes first, and halts if it fails.
import ./campaign { Rollout }
import ./ledger { Ledger, Tally }

pub type Phase = trial | open | halted

pub fn phase(limits: Rollout, tally: Tally) -> Phase {
  if tally.failed >= limits.halt_after { return :halted }
  if tally.proven >= limits.rides { :open } else { :trial }
}

// Returns true if this bike may be ordered. One that's already counted needs no second place.
pub fn allows(limits: Rollout?, counted: Ledger, bike: Str) -> Bool {
  claim result
    == (limits is not some(given)
      or (counted.tally.failed < given.halt_after
        and (counted.is_pending(bike) or counted.tally.pending + 1 <= given.at_once)
        and (counted.tally.proven >= given.rides
          or counted.is_tried(bike)
          or counted.tally.tried + 1 <= given.trial)))

  given = limits else return true
  if counted.tally.pending >= given.at_once and not counted.is_pending(bike) { return false }
  match phase(given, counted.tally) {
    :trial => counted.tally.tried < given.trial or counted.is_tried(bike)
    :open => true
    :halted => false
  }
}

// How a rollout stands, as it's logged and listed.
pub data Standing { phase: Phase, tally: Tally }

pub fn standing(limits: Rollout?, tally: Tally) -> Standing? {
  Standing { phase: phase(try limits, tally), tally }
}

pub Standing is Shown {
  fn text(self) -> LogLine {
    Tally { tried, pending, proven, failed } = @tally
    "rollout: {@phase.name}, {tried} tried, {pending} pending, {proven} proven, {failed} failed"
  }
}
