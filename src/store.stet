// The storage engine. Keys and values are any bytes. A write can be read at once, and is durable
// after the next `commit`, or once the next frame is in the journal.
//
// A commit seals the merges' outputs and saves their boundaries. A frame only has the writes and
// their charges. After a crash, `open` adds those to the last commit, and merges nothing.

import bytes
import io { Folder }
import ./charge { Charge }
import ./checkpoints { Checkpoints }
import ./config { Cap, Config }
import ./entry { View }
import ./file_id
import ./files { Files }
import ./history { Bookmark, Charges, History, Totals }
import ./interruptible { Interruptible }
import ./journal { Draft, Frame, Record }
import ./legacy
import ./lookup { Place }
import ./outbox { Progress }
import ./pacing { Gauge }
import ./saver { Job }
import ./scan { Scan }
import ./state { State }
import ./tree { CapChange, Idle, Step, Tree }
import ./turns { Turn }

// A crash may lose this much of the steps' work, plus one step. A commit is due well before, so
// that it can finish while the steps go on, and has little to sync.
const max_unsealed_work = 64_000_000
const usual_unsealed_work = 16_000_000

pub type Store {
  disk: Files,
  state: Interruptible<State>,
  checkpoints: Checkpoints,
  draft: Draft,                 // the writes that no frame or commit has yet
  journaled_bytes: Size = 0,    // where their frame goes in the journal
  framed_writes: Int,           // how many writes came before them
  has_leftovers: Bool = false,  // files that a crash left, which the next commit will remove
}
  // A store that's only for lookups holds all of the journals' writes in its buffer.
  claim @state.is_interrupted or @disk.turn.access is :looking_up or @state.value.tree.is_sound()

pub fn create(take folder: Folder, config: Config) {
  var disk = files.create(folder)
  state = State { tree: Tree(edit disk, config), history: History() }
  var store = Store(disk, state)
  store.commit()
}

pub fn open(take turn: Turn) -> Store {
  // It only merges for a chargeless journal (legacy.stet), and never for a get or a scan.
  claim before Tree.redo(_, _, _) { turn.access is not :looking_up }
  claim before Tree.redo(_, _, _) {
    any bytes.try_decode<State>(_) returned some(saved) {
      saved.journals.any(left => not left.has_charges)
    }
  }

  var (disk, saved) = files.open(turn)
  var state = bytes.try_decode<State>(saved) else fail file_id.damaged_manifest()
  state.tree.restore(edit disk)
  var store = Store(disk, state)
  if not store.state.value.journals.is_empty() {
    store.recover()
  } else if store.disk.turn.access is :writing {
    store.has_leftovers = store.disk.inventory.found_files_besides(store.state.value.files())
  }

  store
}

fn Store.new(take disk: Files, take state: State) -> Store {
  proved require state.tree.is_sound()

  Store {
    disk,
    draft: Draft(state.tree.config.journal_size()),
    framed_writes: state.history.totals.writes,
    checkpoints: Checkpoints(state.tree.idle),
    state: Interruptible(state),
  }
}

// Catches up with the journals. Only a writer changes the files. It never adds to an old journal,
// whose end may be torn.
fn Store.recover(edit self) {
  journals = journal.open_all(@state.value.journals, @disk.turn.folder)
  journal.replay(journals, @totals().writes, @first_limit(), (record, charge) => {
    if not @catch_up(record, charge) { fail journals[0].journal.file().damaged() }
  })

  if @disk.turn.access is :writing { @commit() }
}

// Returns false if the write can't have followed the ones before it.
fn Store.catch_up(edit self, record: Record, charge: read Charge?) -> Bool {
  if @disk.turn.access is :looking_up {
    if record is :accepted(written) {
      @state.change((edit state) => state.tree.overlay(@disk, written))
    }

    return true
  }

  @state.change((edit state) => {
    charged = charge else return legacy.redo(edit state, edit @disk, record)
    if record is :accepted(written) and not state.tree.log_unpaid(edit @disk, written) {
      return false
    }

    state.record(edit @disk, charged)
    true
  })
}

pub fn Store.turn(self) -> read Turn { @disk.turn }

// Drops whatever hasn't been committed.
pub fn Store.into_turn(take self) -> Turn { (take @disk).into_turn() }

inline fn Store.tree(self) -> read Tree { @state.value.tree }

inline fn Store.history(self) -> read History { @state.value.history }

pub fn Store.config(self) -> Config { @tree().config }

fn Store.first_limit(self) -> Size { @state.value.limit_at_creation() }

pub fn Store.unsynced_bytes(self) -> Size { @draft.frame_size() }

// These let the caller do the disk's work on other threads, as `Outbox` explains.

pub fn Store.queue_jobs(edit self) { @disk.outbox.queue_jobs() }

pub fn Store.queued_jobs(self) -> Size { @disk.outbox.jobs.size }

pub fn Store.take_jobs(edit self) -> List<Job> { @disk.outbox.take_jobs() }

pub fn Store.take_retired_files(edit self) -> List<io.File> { @disk.take_retired_files() }

pub fn Store.note_progress(edit self, progress: Progress) { @disk.outbox.note_progress(progress) }

pub fn Store.is_committing(self) -> Bool { @disk.outbox.is_committing() }

pub fn Store.gauges(self) -> List<Gauge> { @tree().gauges }

pub fn Store.debt(self) -> Int { @tree().total_debt() }

pub fn Store.idle_work(self) -> Int { @tree().idle.work }

pub fn Store.boundary(self, level: Int) -> List<u8>? { @tree().boundary(level) }

pub fn Store.totals(self) -> Totals { @history().totals }

// A place in the charges, from which those of the writes after the first `skipped` can be read, if
// the store remembers them.
pub fn Store.bookmark(self, skipped: Int) -> Bookmark { @history().bookmark(skipped) }

// Returns the charges that follow `bookmark`, a batch at a time, and then none.
pub fn Store.next_charges(edit self, edit bookmark: Bookmark) -> Charges? {
  @state.value.history.next_charges(edit @disk, edit bookmark, @first_limit())
}

pub fn Store.get(edit self, key: [u8]) -> List<u8>? {
  var places = List<Place>()
  otherwise = @search(key, edit places)
  lookup.finish(@disk.turn.folder, key, places, otherwise, value => value?.list())
}

// The first half of a get, whose result and new `places` are for `lookup.finish`.
pub fn Store.search(edit self, key: [u8], edit places: List<Place>) -> List<u8>? {
  @state.consult((edit state) => state.tree.search(edit @disk, key, edit places))
}

// A scan from `from` until just before `before`. It has to end before the next write.
pub fn Store.begin_scan(edit self, from: [u8], take before: List<u8>?) -> Scan {
  inputs = @state.change((edit state) => state.tree.inputs_from(edit @disk, from))
  Scan(inputs, copy from, before)
}

// Call this before each of the scan's steps.
pub fn Store.load_scan(edit self, edit scan: Scan) { scan.load(edit @disk) }

pub fn Store.write(edit self, written: View) -> Charge {
  claim Tree.write.calls.size <= 1

  var charge = Charge { size: 0 }
  @write_into(written, edit charge)
  charge
}

// Like `write`, but it reuses the memory of an earlier charge.
pub fn Store.write_into(edit self, written: View, edit charge: Charge) {
  require @disk.turn.access is not :looking_up
  claim Tree.write.calls.size <= 1
  claim if succeeds {
    any Tree.write(_, _, _, charged) returned _ { charged == charge }
  }

  // Accepted or refused, it's counted once.
  claim if succeeds {
    History.record(_, _, charge) returned _ and @totals().writes == old @totals().writes + 1
  }

  // The journal gets the write's charge, with an accepted write whole, and only the size of a
  // refused one.
  claim if succeeds { Draft.add.calls.size == 1 and @unsynced_bytes() > 0 }
  claim before Draft.add(_, record, journaled) {
    any Tree.write(_, _, _, charged) returned _ {
      journaled == charged and match record {
        :accepted(added) => charged.refusal is none and added == written
        :refused(size) => charged.refusal is not none and size == written.size()
      }
    }
  }

  @state.change((edit state) => {
    state.tree.write(edit @disk, written, edit charge)
    state.record(edit @disk, charge)
  })

  @draft.add(
    if charge.refusal is none { :accepted(written) } else { :refused(charge.size) },
    charge,
  )
}

// Merges without writing. No frame has a step, so only a commit makes it durable.
pub fn Store.step(edit self, starts_sweep: Bool = false) -> Step {
  require @disk.turn.access is :writing and @may_step()

  @state.change((edit state) => state.tree.step(edit @disk, starts_sweep))
}

// No frame has a change of cap, so only a commit makes it durable.
pub fn Store.set_cap(edit self, cap: Cap) -> CapChange {
  require @disk.turn.access is :writing

  // No frame can follow it until that commit has finished. Otherwise a crash could bring back the
  // old cap, along with an entry that's above it.
  claim if succeeds and result is :set(_) { @checkpoints.latest.allowance is none }

  // It isn't a write.
  claim identical(@history(), (old self).history())
  claim if succeeds { @first_limit() == old @first_limit() }

  change = @state.change((edit state) => state.set_cap(edit @disk, cap))
  if change is :set(_) { @checkpoints.forbid_frames() }
  change
}

fn Store.sealed_idle(self) -> Idle { @checkpoints.sealed_idle(@is_committing()) }

pub fn Store.unsealed_work(self) -> Int { @idle_work() - @sealed_idle().work }

// If not, a commit has to finish first.
pub fn Store.may_step(self) -> Bool { @unsealed_work() <= max_unsealed_work }

// Whether a crash would keep all that the steps have done, and the files that they made needless
// are gone. A crash may have come between the two.
pub fn Store.are_steps_sealed(self) -> Bool {
  @sealed_idle() == @tree().idle and not @has_leftovers
}

// Returns the latest writes, for a `journal.Writer` to make durable. If the journal has no room for
// them, or a recovery would have none, they stay unsynced until a commit.
pub fn Store.take_frame(edit self) -> Frame? {
  // The writes are within the allowance of each commit that a crash could go back to.
  claim if succeeds and result is not none {
    @checkpoints.latest.allowance is some(latest) and @totals().accepted_bytes <= latest.limit
  }

  claim if succeeds and result is not none and @disk.outbox.is_committing() {
    @checkpoints.earlier.allowance is some(earlier) and @totals().accepted_bytes <= earlier.limit
  }

  @state.check()
  current = try @state.value.journals.first()
  if @draft.is_empty() or @draft.frame_size() > current.size - @journaled_bytes { return none }
  if not @checkpoints.allow_frame(@totals().accepted_bytes, @is_committing()) { return none }

  frame = @draft.take_frame(current.file(), @journaled_bytes, @framed_writes)
  @journaled_bytes += frame.bytes.size
  @framed_writes = @totals().writes
  frame
}

// Whether the journal or its allowance will soon be used up, or the steps have done enough to seal.
pub fn Store.is_commit_due(self) -> Bool {
  if @idle_work() - @checkpoints.latest.idle.work >= usual_unsealed_work { return true }
  current = @state.value.journals.first() else return false
  @journaled_bytes > current.size - current.size / 16
    or (@checkpoints.latest.allowance is some(latest) and @totals().accepted_bytes > latest.due)
}

// Whether the record of charges could outgrow its space, if more writes came before a commit.
pub fn Store.is_commit_overdue(self) -> Bool { @history().is_removal_overdue(@config().history) }

// Keeping a journal lets `take_frame` work. End without one, or the next `open` has to search it.
pub fn Store.commit(edit self, keeps_journal: Bool = false) {
  require @disk.turn.access is :writing
  claim before bytes.encode<State>(saved) { saved.tree.is_sound() }
  claim if succeeds { Files.commit returned _ }

  // What's saved has room for all that its journal will be allowed.
  claim if succeeds and @checkpoints.latest.allowance is some(given) {
    @tree().has_room_for(given.limit - @totals().accepted_bytes)
  }

  claim if succeeds {
    @checkpoints.earlier.allowance
      == if keeps_journal and (old @draft).is_empty() {
        old @checkpoints.latest.allowance
      } else {
        none
      }
  }

  is_beside_journal = keeps_journal and @draft.is_empty()
  @state.change((edit state) => {
    @checkpoints.add(state.prepare_commit(edit @disk, keeps_journal), is_beside_journal)

    // The space that steps have given back has to stay free, since no write may ever come to do it.
    syncs_removals = replace(edit @has_leftovers, false) or @checkpoints.latest_has_steps()
    @disk.commit(bytes.encode(state), state.files(), is_beside_journal, syncs_removals)
  })

  // The commit has every write so far, so the next frame starts its journal.
  @draft = Draft(@config().journal_size())
  (@journaled_bytes, @framed_writes) = (0, @totals().writes)
}
