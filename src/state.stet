// All that a commit saves in the manifest.

import bytes { Bytes }
import ./charge { Charge }
import ./checkpoints { Allowance, Checkpoint }
import ./config { Cap }
import ./file_id { FileId }
import ./files { Files }
import ./history { History }
import ./journal { Journal }
import ./tree { CapChange, Tree }

pub data State is Bytes {
  tree: Tree,
  history: History,
  // If there are any, the first is being filled, and the second is ready to follow it.
  journals: List<Journal> = [],
  first_limit: Size? = none,  // saved once the cap has been set, since that no longer tells it
}

// The limit on a write's size that the store was created with. A charge with an unstated limit
// (legacy.stet) went by this one.
pub fn State.limit_at_creation(self) -> Size { @first_limit else @tree.config.max_write_size() }

// A log or a history with nothing in it isn't live, though its name will be used. That's safe
// because only a commit writes those, and it begins once the last has finished its removals.
pub fn State.files(self) -> Set<FileId> {
  Set.of(@tree.files() + @history.files() + @journals.map(kept => kept.file()))
}

pub inline fn State.record(edit self, edit disk: Files, charge: Charge) {
  @history.record(edit disk, charge, @tree.config.history)
}

pub inline fn State.set_cap(edit self, edit disk: Files, cap: Cap) -> CapChange {
  first_limit = @limit_at_creation()
  change = @tree.set_cap(edit disk, cap)
  if change is :set(_) { @first_limit = first_limit }
  change
}

// Hands the disk what's only in memory, and names the journals that are to follow the commit.
pub fn State.prepare_commit(edit self, edit disk: Files, keeps_journal: Bool) -> Checkpoint {
  proved require @tree.is_sound()
  claim if succeeds { @tree.is_sound() }
  claim if succeeds and result.allowance is some(given) {
    @tree.has_room_for(given.limit - @history.totals.accepted_bytes)
  }

  if keeps_journal { @turn_to_next_journal(edit disk) } else { @journals.clear() }
  @tree.flush(edit disk)
  @history.flush(edit disk, @tree.config.history)
  if not keeps_journal { return Checkpoint { idle: @tree.idle } }
  Checkpoint {
    idle: @tree.idle,
    allowance: Allowance(@history.totals.accepted_bytes, @tree.room()),
  }
}

fn State.turn_to_next_journal(edit self, edit disk: Files) {
  if not @journals.is_empty() { @journals.remove(0) }
  while @journals.size < 2 {
    size = @tree.config.journal_size()
    added = Journal { number: disk.new_number(), size, has_charges: true }
    disk.create_blank(added.file(), size)
    @journals.push(added)
  }
}
