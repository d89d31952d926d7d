// A store that any earlier build wrote, or left killed, still opens and gives the same answers.
// These are the old formats, each with the code that's there for it and the fixtures that have it.
// A fixture is a real store, in a folder of src/, and legacy.tests opens each of them. Never change
// one. saved/ records the saved types, so `stet check` notices a change that couldn't read them.
//
// Chargeless journal. It has the writes alone, so a recovery makes them again, with their merging.
//   Code: `redo` below, `Tree.redo`, `Payer.redone_write` and `Journal.has_charges`. They go by
//   pacing.stet and `Tree.pay`, so a change to those has to leave a redone write's charge as it is.
//   Fixtures: killed_batch, and killed_behind, whose writes would now work ahead.
//
// Unstated limit. The charge of a write that was too large doesn't give the limit, since the cap
// couldn't change. It was the limit that the store was created with.
//   Code: `State.first_limit`, which is passed down to `Charge.unpack`.
//   Fixture: fixed_cap.
//
// Unpacked charges. The history's batches are saved as records, under an empty key.
//   Code: `read_unpacked_charges` below.
//   Fixture: first_release.
//
// Unnumbered batch. A batch of charges doesn't say how many came before, so their order isn't
// checked.
//   Code: `history.read_batch`.
//   Fixture: second_release.
//
// Single history. Every charge is in the file `history`, however large, and no length was chosen.
//   Code: the defaults of `History`'s fields and of `Config.history`, and `FileId.file_name`.
//   Fixtures: first_release, second_release and killed_batch. history.tests tests its removal.
//
// Unchecked log. The manifest has no checksum for a log, so the order of its writes isn't checked.
//   Code: `Buffer.checksum`, which is none.
//   Fixtures: first_release and second_release.
//
// Unbounded entries. The manifest has no bound on their sizes, so a lower cap has to read them.
//   Code: the default of `Tree.entry_bound`, which `Tree.restore` lowers to the size limit.
//   Fixtures: all of them.
//
// Unindexed table. It has no saved index, and the manifest has no seed for hashing keys.
//   Code: `SavedIndex.never_saved`, and `Manifest.seed`, which is none.
//   Fixture: first_release.
//
// Saved indexes of any age depend on `keys.hash` too, so that can't change. killed_batch has one.

import bytes { Bytes }
import ./charge { Charge, Portion }
import ./files { Files }
import ./journal { Record }
import ./state { State }

// Recovers a write from a chargeless journal. Returns whether it ended as it did the first time.
pub inline fn redo(edit state: State, edit disk: Files, record: Record) -> Bool {
  charge = state.tree.redo(edit disk, record)
  state.record(edit disk, charge)
  (charge.refusal is none) == (record is :accepted(_))
}

// Returns how many charges there are, and the charges packed as they would be now.
pub fn read_unpacked_charges(saved: [u8], first_limit: Size) -> (Int, List<u8>)? {
  batch = try bytes.try_decode<Batch>(saved)
  var packed = List<u8>()
  for charged in batch.charges { charged.to_charge(first_limit).pack(edit packed) }
  (batch.charges.size, packed)
}

data Batch is Bytes { charges: List<FirstCharge> = [] }

data FirstCharge {
  size: Size,
  quota: Size = 0,
  portions: List<Portion> = [],
  refusal: FirstRefusal? = none,
}

type FirstRefusal = too_large | full(level: Size)

fn FirstCharge.to_charge(self, first_limit: Size) -> Charge {
  Charge {
    size: @size,
    quota: @quota,
    portions: @portions,
    refusal: match @refusal {
      none => none
      some(:too_large) => some(:too_large(first_limit))
      some(:full(level)) => some(:full(level))
    },
  }
}
