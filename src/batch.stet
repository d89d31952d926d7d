// Serves requests from standard input, with one line of output for each. The requests that arrive
// together share a sync, and none of them is answered before it.

import io
import streams
import system
import ./answers { Answers }
import ./background { Group, Queues, Shared }
import ./charge { Charge }
import ./files
import ./journal
import ./request { Request }
import ./store { Store }

// A group is ended early at these, which bounds its memory.
const max_group_bytes = 1 << 20
const max_group_jobs = 32

// A group that's this small is probably all that the sender has for now. It's answered from this
// thread, since waking another would take about as long as the sync.
const small_group_bytes = 4096

pub table Flaw  | message: LogLine {
  not_a_request | "expected put KEY VALUE, delete KEY or get KEY"
  no_newline    | "it has no newline, so it may have been cut off"
}

pub data BadLine { number: Size, flaw: Flaw }

pub data Outcome { has_full: Bool = false, has_too_large: Bool = false, bad_line: BadLine? = none }

// Carries the outcome out of the thread that serves the requests.
type Ending { outcome: Outcome = Outcome {} }

locked port Ended = Ending { set, get }

fn Ending.set(edit self, outcome: Outcome) { @outcome = outcome }

fn Ending.get(self) -> Outcome { @outcome }

type Session {
  opened: Store,
  journal_writer: journal.Writer,
  answers: Answers,
  charge: Charge = Charge { size: 0 },
  commits: Int = 0,
  outcome: Outcome = Outcome {},
}

// Carries on after a refusal, and stops at a line that isn't a whole request.
pub fn run(folder: Path) -> Outcome {
  // An answer has no way out but through `Session.end_group` and then `background.answer`.
  claim never uses Stdout except [background.answer]
  claim never uses background.answer except [Session.end_group, background.answer_groups]
  claim never uses background.send_group except [Session.end_group]

  // The lock has to outlast every thread that writes to the folder.
  _lock = files.lock(folder, :writing)
  with Shared = Queues(), Ended = Ending {} {
    background.run(folder, () => Ended.set(serve_all(folder)))
    Ended.get()
  }
}

fn serve_all(folder: Path) -> Outcome {
  opened = store.open(folder, :writing, is_locked: true)
  var session = Session {
    answers: Answers(opened.config()),
    opened,
    journal_writer: journal.Writer(folder),
  }

  session.opened.queue_jobs()
  session.serve_lines() catch e {
    background.wait_for_answers()  // The groups that came before the failure still get theirs.
    fail e
  }

  if session.commits > 0 { session.begin_commit(keeps_journal: false) }
  background.wait_for_answers()
  _ = session.opened.take_retired_files()
  background.wait_for_commits(session.commits)
  session.outcome
}

fn Session.serve_lines(edit self) {
  var lines = streams.LineReader.new(system.no_limit)
  while lines.next(() => @next_input()) {
    if not lines.line_with_ending().ends_with("\n") {
      @outcome.bad_line = BadLine { number: lines.number, flaw: :no_newline }
      break
    }

    if lines.line().is_empty() { continue }
    asked = request.parse(lines.line()) else {
      @outcome.bad_line = BadLine { number: lines.number, flaw: :not_a_request }
      break
    }

    @serve(asked)
  }

  @end_group()
}

// The sender may be waiting for its answers before it sends more.
fn Session.next_input(edit self) -> List<u8>? {
  @end_group()
  io.read_stdin_chunk()
}

fn Session.serve(edit self, asked: Request) {
  claim Store.write_into.calls.size <= Int(asked is :write(_))

  match asked {
    :get(key) => @answers.add_get(edit @opened, key)
    :write(written) => {
      @opened.write_into(written, edit @charge)
      if @charge.refusal is some(:full(_)) { @outcome.has_full = true }
      if @charge.refusal is some(:too_large) { @outcome.has_too_large = true }
      @answers.add_write(@charge)
      if @opened.queued_jobs() >= max_group_jobs { @send_jobs() }
    }
  }

  if @opened.unsynced_bytes() + @answers.size() >= max_group_bytes { @end_group() }
}

fn Session.end_group(edit self) {
  // A group's writes either go with it in a frame, or are in a commit that has finished.
  claim before Session.deliver(_, group, _) {
    (old @opened).unsynced_bytes() == 0
      or (group.frame is not none and Store.take_frame returned group.frame)
      or (Session.begin_commit returned _
        and after Session.begin_commit(begun, _) returned _ {
          background.wait_for_commits(begun.commits) returned _
        })
  }

  if @answers.size() == 0 { return }
  size = @opened.unsynced_bytes() + @answers.size()

  // Writes that the journal has no room for, as a batch's first don't, wait for a whole commit.
  frame = @opened.take_frame()
  if @opened.unsynced_bytes() > 0 {
    @begin_commit(keeps_journal: true)
    background.wait_for_commits(@commits)
  }

  group = Group { frame, answers: @answers.take(), retired_files: @opened.take_retired_files() }
  @deliver(group, size)
  if @opened.is_commit_due() { @begin_commit(keeps_journal: true) } else { @send_jobs() }
}

fn Session.deliver(edit self, take group: Group, size: Int) {
  // A group never overtakes one that's still queued.
  claim before background.answer(_, _) { Shared.is_answered returned true }

  if size < small_group_bytes and group.retired_files.is_empty() and background.is_all_answered() {
    background.answer(edit @journal_writer, [take group])
  } else {
    background.send_group(group)
  }
}

fn Session.begin_commit(edit self, keeps_journal: Bool) {
  // The next journal can only be used once the last commit has named it.
  claim before Store.commit(_, _) { background.wait_for_commits(old @commits) returned _ }
  claim if succeeds { Store.commit returned _ and @commits == old @commits + 1 }

  background.wait_for_commits(@commits)
  @opened.note_progress(background.progress())
  @opened.commit(keeps_journal)
  @commits += 1
  @send_jobs()
}

fn Session.send_jobs(edit self) {
  if @opened.queued_jobs() > 0 { background.send_jobs(@opened.take_jobs()) }
  @opened.note_progress(background.progress())
}
