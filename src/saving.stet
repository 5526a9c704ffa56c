// Decides when the state is saved during a run, and when a failed save is logged. main saves it
// once more at the end. Only a trial's orders need the disk, so the rest of the work goes on
// without it.
import semaphore
import tasks
import ./progress { Shared }
import ./rollout { Phase }
import ./state { StateFolder }

const save_every = 30s

pub fn keep_saving(folder: StateFolder) {
  while tasks.sleep(save_every) is :woke { _ = save(folder) }
}

// Returns true if the state was saved, so that no crash can give the order's place to another bike.
pub fn save_for_trial_order(folder: StateFolder) -> Bool { save(folder, is_for_order: true) }

// If a crash lost a trial's failure, its bike could be repaired and then open the rollout.
pub fn save_if_failed_in_trial(folder: StateFolder, new_failures: Size) {
  if new_failures > 0 and Shared.standing()?.phase == :trial { _ = save(folder) }
}

pub fn save_if_halted(folder: StateFolder, new_phase: Phase) {
  if new_phase is :halted { _ = save(folder) }
}

// One save runs at a time, or a slow one could replace a later one's state with its own.
pub shared port Permit = semaphore.Semaphore

// Returns true if it worked.
pub fn save(folder: StateFolder, is_for_order: Bool = false) -> Bool {
  claim before StateFolder.save(_, saved) {
    last Shared.snapshot returned known and identical(known, saved)
  }

  claim if result { StateFolder.save returned _ }

  semaphore.with_permit(Permit, () => folder.save(Shared.snapshot())) catch e {
    if not tasks.is_canceled() and Trouble.note_failure(is_for_order) {
      Log.line("can't save the state: {e}")
    }

    return false
  }

  Trouble.note_success()
  true
}

// An order that can't be saved is chosen again from each listing. So the saves for orders share one
// line in the log, until any save works.
pub type DiskTrouble { is_logged_for_orders: Bool }

pub shared port Trouble = DiskTrouble { note_failure, note_success }

pub fn DiskTrouble.new() -> DiskTrouble { DiskTrouble { is_logged_for_orders: false } }

// Returns true if this failure is to be logged.
fn DiskTrouble.note_failure(edit self, is_for_order: Bool) -> Bool {
  if not is_for_order { return true }
  not replace(edit @is_logged_for_orders, true)
}

fn DiskTrouble.note_success(edit self) { @is_logged_for_orders = false }
