// The commits that a crash could go back to: the latest, and until that has finished, the one
// before it.

import ./tree { Idle }

// How far the total of accepted bytes can go on a commit, with the later writes only in a journal.
pub data Allowance { due: Int, limit: Int }

// A recovery has to fit the journal's writes into the room that the commit had. They may take three
// quarters of it, which leaves the writes after a crash some time to pay the debt that comes back.
pub fn Allowance.new(accepted_bytes: Int, room: Int) -> Allowance {
  Allowance { due: accepted_bytes + room / 2, limit: accepted_bytes + room - room / 4 }
}

pub data Checkpoint {
  idle: Idle,                    // how far the steps had got
  allowance: Allowance? = none,  // none if no more frames can follow it
}

fn Checkpoint.allows(self, accepted_bytes: Int) -> Bool {
  @allowance is some(given) and accepted_bytes <= given.limit
}

pub data Checkpoints { latest: Checkpoint, earlier: Checkpoint }

// For a store that has just been opened.
pub fn Checkpoints.new(idle: Idle) -> Checkpoints {
  Checkpoints { latest: Checkpoint { idle }, earlier: Checkpoint { idle } }
}

// Call this as a commit begins. Unless the last one's journal has every write so far, it has a gap,
// and no frame can follow that.
pub fn Checkpoints.add(edit self, begun: Checkpoint, is_journal_whole: Bool) {
  @earlier = replace(edit @latest, begun)
  if not is_journal_whole { @earlier.allowance = none }
}

// Allows no more frames until the next commit has finished.
pub fn Checkpoints.forbid_frames(edit self) { @latest.allowance = none }

// Whether a recovery would have room for the writes so far, whichever commit it went back to.
pub fn Checkpoints.allow_frame(self, accepted_bytes: Int, is_committing: Bool) -> Bool {
  @latest.allows(accepted_bytes) and (not is_committing or @earlier.allows(accepted_bytes))
}

// What a crash now would leave of the steps.
pub fn Checkpoints.sealed_idle(self, is_committing: Bool) -> Idle {
  if is_committing { @earlier.idle } else { @latest.idle }
}

pub fn Checkpoints.latest_has_steps(self) -> Bool { @latest.idle != @earlier.idle }
