// Serves requests from standard input, with one line of output for each. The requests that arrive
// together share a sync, and none of them is answered before it.
//
// A group that the journal can't take has to wait for a commit. The batch goes on serving
// meanwhile, so the faster that requests come, the more of them share each commit.
//
// Steps and changes of cap aren't in the journal, so a group also waits for a commit if it starts a
// sweep, says that the steps are done, or sets the cap.

import io { Folder }
import streams
import system
import tasks
import ./answers { Answers }
import ./background { Group, Queues, Shared }
import ./charge { Charge }
import ./config { Cap }
import ./entry
import ./folders
import ./journal { Frame }
import ./report
import ./request { Request }
import ./store { Store }
import ./turns { Turn }

// A group is ended early at these, which bounds its memory.
const max_group_bytes = 1 << 23
const max_group_jobs = 32

// A group that needs a commit grows until the input pauses for this long, or until it's this old.
// The age is reached by degrees, so that a batch's first answers come at once.
const input_pause = 1ms
const max_group_age = 100ms

// One chunk of input can ask for seconds of steps, so a group of this age doesn't wait for the
// rest.
const max_stepping_age = 10ms

// A group that's this small is probably all that the sender has for now. It's answered from this
// thread, since waking another would take about as long as the sync.
const small_group_bytes = 4096

pub type Flaw = not_a_request | no_newline | cap_out_of_range | cap_below_entry(largest: Size)

pub fn Flaw.message(self) -> LogLine {
  match self {
    :not_a_request => "expected put KEY VALUE, delete KEY, get KEY, merge, merge all or cap N"
    :no_newline => "it has no newline, so it may have been cut off"
    :cap_out_of_range => "the cap has to be an integer from {config.min_cap} to {entry.max_size}"
    :cap_below_entry(largest) => report.cap_refusal(largest)
  }
}

pub data BadLine { number: Size, flaw: Flaw }

pub data Outcome { has_full: Bool = false, has_too_large: Bool = false, bad_line: BadLine? = none }

// Carries the store's turn into the thread that serves the requests, and the outcome out of it.
type Handover { turn: Turn?, outcome: Outcome = Outcome {} }

locked port Handed = Handover { take_turn, set_outcome, get_outcome }

fn Handover.take_turn(edit self) -> Turn { @turn.take() else panic("it's only taken once") }

fn Handover.set_outcome(edit self, outcome: Outcome) { @outcome = outcome }

fn Handover.get_outcome(self) -> Outcome { @outcome }

type Session {
  opened: Store,
  journal_writer: journal.Writer,
  answers: Answers,  // of the group that's growing
  began: MonotonicTime,
  group_began: MonotonicTime,
  held: Group? = none,  // the group before, while its writes are being committed
  charge: Charge = Charge { size: 0 },
  commits: Int = 0,
  outcome: Outcome = Outcome {},
}

// Carries on after a refusal, and stops at a line that isn't a whole request, or whose cap isn't
// accepted.
pub fn run(path: Path) -> Outcome {
  // An answer has no way out but through `Session.end_group` or `Session.finish_commit`.
  claim never uses Stdout except [background.answer]
  claim never uses background.answer except [Session.deliver, background.answer_groups]
  claim never uses background.send_group except [Session.deliver]
  claim never uses Session.deliver except [Session.end_group, Session.finish_commit]
  claim never uses Answers.take except [Session.end_group, Session.begin_commit]
  claim never uses Store.step except [Session.serve]
  claim never uses Store.set_cap except [Session.set_cap]
  claim never uses Answers.add_cap except [Session.set_cap]

  // The threads share one handle, and the store has its own.
  folder = folders.open(path, :writing)
  for_store = folders.open_again(path, folder)

  // The lock has to outlast every thread that writes to the folder.
  turn = Turn(folder, :writing)
  with Shared = Queues(), Handed = Handover { turn: Turn.nested(for_store, :writing) } {
    background.run(turn.folder, () => Handed.set_outcome(serve_all(turn.folder)))
    Handed.get_outcome()
  }
}

fn serve_all(folder: Folder) -> Outcome {
  opened = store.open(Handed.take_turn())
  began = Clock.monotonic()
  var session = Session {
    answers: Answers(),
    began,
    group_began: began,
    opened,
    journal_writer: journal.Writer(folder),
  }

  session.opened.queue_jobs()
  session.serve_lines() catch e {
    // The groups that ended before the failure still get their answers.
    if session.held is not none { session.finish_commit() }
    background.wait_for_answers()
    fail e
  }

  session.finish_commit()
  session.end_group()
  if session.commits > 0 or session.has_unsaved_changes() {
    session.begin_commit(keeps_journal: false)
  }

  session.finish_commit()
  background.wait_for_answers()
  session.outcome
}

fn Session.has_unsaved_changes(self) -> Bool {
  @opened.unsynced_bytes() > 0
    or @opened.unsealed_work() > 0
    or @answers.tells_of_sealed_steps
    or @answers.tells_of_new_cap
}

// Without `inline`, a write's calls go just deep enough that the runtime has to grow the task's
// frames for every slice, which costs a load about 3% more instructions.
inline fn Session.serve_lines(edit self) {
  var lines = streams.LineReader.new(system.no_limit)
  while lines.next(() => @next_input()) {
    if not lines.line_with_ending().ends_with("\n") {
      @outcome.bad_line = BadLine { number: lines.number, flaw: :no_newline }
      break
    }

    if lines.line().is_empty() { continue }
    asked = request.parse(lines.line()) else {
      @outcome.bad_line = BadLine { number: lines.number, flaw: :not_a_request }
      break
    }

    if @serve(asked) is some(flaw) {
      @outcome.bad_line = BadLine { number: lines.number, flaw }
      break
    }
  }
}

// The sender may be waiting for its answers before it sends more.
fn Session.next_input(edit self) -> List<u8>? {
  var has_paused = false
  loop {
    is_small = @opened.unsynced_bytes() + @answers.size() < small_group_bytes
    @move_on(is_urgent: has_paused or is_small)
    if @answers.size() == 0 and @held is none { return io.read_stdin_chunk() }

    is_committing = @opened.is_committing()
    return read_briefly(if is_committing { @commits } else { none }) catch e {
      if tasks.is_canceled() or e.reason is not :busy | :canceled { fail e }
      has_paused = not is_committing
      continue
    }
  }
}

// Fails if no input comes before so many commits have finished, or else within `input_pause`.
fn read_briefly(commits: Int?) -> List<u8>? {
  count = commits else return tasks.limit_waits(input_pause, () => io.read_stdin_chunk())
  tasks.cancel_when(
    () => io.read_stdin_chunk(),
    () => {
      background.wait_for_commits(count) catch _ {}
    },
  )
}

// A request that turns out to have a flaw changes nothing, and gets no answer.
fn Session.serve(edit self, asked: Request) -> Flaw? {
  claim Store.write_into.calls.size <= Int(asked is :write(_))
  claim Store.step.calls.size <= Int(asked is :merge(_))
  claim Store.set_cap.calls.size <= Int(asked is :cap(some(_)))

  if @answers.size() == 0 { @group_began = Clock.monotonic() }
  match asked {
    :get(key) => @answers.add_get(edit @opened, key)
    :write(written) => {
      @opened.write_into(written, edit @charge)
      if @charge.refusal is some(:full(_)) { @outcome.has_full = true }
      if @charge.refusal is some(:too_large(_)) { @outcome.has_too_large = true }
      @answers.add_write(@charge)
      if @opened.queued_jobs() >= max_group_jobs { @send_jobs() }
    }
    :merge(starts_sweep) => @step(starts_sweep)
    :cap(none) => return :cap_out_of_range
    :cap(some(cap)) => if @set_cap(cap) is some(flaw) { return flaw }
  }

  if @answers.size() >= max_group_bytes {
    @finish_commit()
    @move_on(is_urgent: true)
  }

  none
}

fn Session.set_cap(edit self, cap: Cap) -> Flaw? {
  claim before Answers.add_cap(_, answered, was) { Store.set_cap(_, answered) returned :set(was) }
  claim if succeeds and Store.set_cap returned :set(_) {
    result is none and @answers.tells_of_new_cap
  }

  match @opened.set_cap(cap) {
    :set(was) => @answers.add_cap(cap, was)
    :below_entry(largest) => return :cap_below_entry(largest)
  }

  none
}

fn Session.step(edit self, starts_sweep: Bool) {
  claim before Answers.add_step(_, step, has_started) { Store.step(_, has_started) returned step }

  if not @opened.may_step() {
    @begin_commit(keeps_journal: true)
    @finish_commit()
  }

  @answers.add_step(@opened.step(starts_sweep), starts_sweep)
  if @opened.queued_jobs() >= max_group_jobs { @send_jobs() }
  if @opened.is_commit_due() or Clock.monotonic() - @group_began >= max_stepping_age {
    @move_on(is_urgent: false)
  }
}

// Hands on the answers that can be made safe, and begins a commit if it's time for one. It only
// waits for a commit if the next is overdue.
fn Session.move_on(edit self, is_urgent: Bool) {
  if @opened.is_commit_overdue() { return @begin_commit(keeps_journal: true) }

  @send_jobs()
  is_committing = @opened.is_committing()
  if not is_committing { @finish_commit() }
  @end_group()
  if is_committing { return }

  is_due = if @answers.size() == 0 {
    @opened.is_commit_due()
  } else {
    is_urgent or Clock.monotonic() - @group_began >= min((@group_began - @began) / 4, max_group_age)
  }

  if is_due { @begin_commit(keeps_journal: true) }
}

// The group carries on if it needs a commit, as a batch's first writes do, or if one is held.
fn Session.end_group(edit self) {
  // A group's writes go with it in a frame, and it never overtakes one that's held.
  claim before Session.deliver(_, group) {
    (old @held) is none
      and ((old @opened).unsynced_bytes() == 0
        or (group.frame is not none and Store.take_frame returned group.frame))
  }

  // If it tells that the steps are sealed, they are.
  claim before Session.deliver(_, _) {
    not (old @answers).tells_of_sealed_steps or (old @opened).are_steps_sealed()
  }

  // If it tells of a change of cap, it has to wait for a new commit.
  claim before Session.deliver(_, _) { not (old @answers).tells_of_new_cap }

  if @answers.size() == 0 or @held is not none or @answers.tells_of_new_cap { return }
  if @answers.tells_of_sealed_steps and not @opened.are_steps_sealed() { return }
  frame = @opened.take_frame()
  if @opened.unsynced_bytes() == 0 { @deliver(@take_group(frame)) }
}

fn Session.take_group(edit self, take frame: Frame?) -> Group {
  Group { frame, answers: @answers.take(), retired_files: @opened.take_retired_files() }
}

fn Session.deliver(edit self, take group: Group) {
  // A group never overtakes one that's still queued.
  claim before background.answer(_, _) { Shared.is_answered returned true }

  if group.size() < small_group_bytes and background.is_all_answered() {
    background.answer(edit @journal_writer, [take group])
  } else {
    background.send_group(group)
  }
}

// Ends the group too, and holds it until the commit has finished.
fn Session.begin_commit(edit self, keeps_journal: Bool) {
  // The next journal can only be used once the last commit has named it.
  claim before Store.commit(_, _) { background.wait_for_commits(old @commits) returned _ }
  claim if succeeds { Store.commit returned _ and @commits == old @commits + 1 }
  claim before Answers.take(_) { Store.commit returned _ }

  @finish_commit()
  @opened.commit(keeps_journal)
  @commits += 1
  if @answers.tells_of_sealed_steps { @close_retired_files() }
  if @answers.size() > 0 { @held = @take_group(none) }
  @send_jobs()
}

// A file that's removed while it's open gives its space back a little later, which may be after
// `done`. So these are closed first, unless one of the group's gets may have to read them.
fn Session.close_retired_files(edit self) {
  if @answers.reads_disk() { return }
  background.wait_for_answers()
  _ = @opened.take_retired_files()
}

fn Session.finish_commit(edit self) {
  // A group that's held is only handed on once every commit has finished.
  claim before Session.deliver(_, group) {
    background.wait_for_commits(old @commits) returned _ and identical(some(group), old @held)
  }

  claim if succeeds { @held is none }

  background.wait_for_commits(@commits)
  @opened.note_progress(background.progress())
  if @held.take() is some(group) { @deliver(group) }
}

fn Session.send_jobs(edit self) {
  if @opened.queued_jobs() > 0 { background.send_jobs(@opened.take_jobs()) }
  @opened.note_progress(background.progress())
}
