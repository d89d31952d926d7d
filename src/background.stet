// Three threads that keep the disk's delays away from a batch's requests. One writes tables, one
// syncs the journal and then reads and prints the answers, and one finishes commits. None of them
// merges.

import cores
import io { Folder }
import system
import tasks
import ./answers { Answers }
import ./journal { Frame }
import ./outbox { Progress }
import ./saver { Job, PendingCommit, Saver }

// The batch waits if more than this is queued, which bounds its memory.
const max_queued_jobs = 128
const max_queued_bytes = 1 << 22

// What an open file counts for, so that the same limit bounds those.
const retired_file_bytes = 1 << 15

const has_jobs = tasks.Notify.new()
const has_groups = tasks.Notify.new()
const has_commit = tasks.Notify.new()
const has_progressed = tasks.Notify.new()

// Answers, which can't be printed until the frame, and every one before it, is durable. These or
// earlier answers may still have to read the retired files.
pub data Group { frame: Frame?, answers: Answers, retired_files: List<io.File> }

pub fn Group.size(self) -> Int {
  @answers.size() + (@frame?.bytes.size else 0) + retired_file_bytes * @retired_files.size
}

// Another thread has failed, and it's that failure that will be reported.
pub data Stopped {}

pub type Queues {
  jobs: Deque<Job> = Deque(),
  groups: List<Group> = [],
  queued_bytes: Int = 0,
  groups_added: Int = 0,
  groups_answered: Int = 0,
  pending: PendingCommit? = none,
  // A commit removes a journal, so it has to wait for the groups that may be going into that.
  groups_before_commit: Int = 0,
  progress: Progress = Progress {},
  is_closed: Bool = false,
}
  claim every method except [end_job] { @groups_before_commit == old @groups_before_commit }
  claim every method except [add_group] { @groups_added == old @groups_added }
  claim every method except [end_groups] { @groups_answered == old @groups_answered }
  claim every method except [end_commit] { @progress.commits == old @progress.commits }

pub locked port Shared = Queues {
  add_jobs,
  next_job,
  end_job,
  add_group,
  next_groups,
  end_groups,
  next_commit,
  end_commit,
  close,
  has_room_for_jobs,
  has_room_for_group,
  is_answered,
  latest_progress,
}

pub fn Queues.new() -> Queues { Queues {} }

fn Queues.add_jobs(edit self, take jobs: List<Job>) {
  for job in take jobs { @jobs.push_back(job) }
}

// Each of the `next` methods returns none if there's nothing yet, and `:done` if there never will
// be.
fn Queues.next_job(edit self) -> tasks.Next<Job>? {
  if @jobs.pop_front() is some(job) { :ok(job) } else if @is_closed { :done } else { none }
}

fn Queues.end_job(edit self, take pending: PendingCommit?) {
  claim if pending is not none {
    @pending is not none and @groups_before_commit == @groups_added
  }

  @progress.jobs += 1
  if pending is none { return }
  if @pending is not none { panic("a commit only begins once the last has finished") }
  (@pending, @groups_before_commit) = (pending, @groups_added)
}

fn Queues.add_group(edit self, take group: Group) {
  claim @groups_added == old @groups_added + 1

  @queued_bytes += group.size()
  @groups_added += 1
  @groups.push(group)
}

fn Queues.next_groups(edit self) -> tasks.Next<List<Group>>? {
  if not @groups.is_empty() { :ok(@groups.take()) } else if @is_closed { :done } else { none }
}

// Returns whether a commit is waiting.
fn Queues.end_groups(edit self, count: Int, bytes: Int) -> Bool {
  claim @groups_answered == old @groups_answered + count

  @groups_answered += count
  @queued_bytes -= bytes
  @pending is not none
}

fn Queues.next_commit(edit self) -> tasks.Next<PendingCommit>? {
  // A commit goes ahead just when all the groups that were sent before it have been answered.
  claim (result is some(:ok(_)))
    == ((old @pending) is not none and @groups_answered >= @groups_before_commit)

  if @groups_answered >= @groups_before_commit and @pending.take() is some(pending) {
    return :ok(pending)
  }

  if @is_closed { :done } else { none }
}

fn Queues.end_commit(edit self) {
  claim @progress.commits == old @progress.commits + 1

  @progress.commits += 1
}

fn Queues.close(edit self) { @is_closed = true }

fn Queues.has_room_for_jobs(self) -> Bool { @jobs.size < max_queued_jobs }

fn Queues.has_room_for_group(self) -> Bool { @queued_bytes < max_queued_bytes }

fn Queues.is_answered(self) -> Bool { @groups_answered == @groups_added }

fn Queues.latest_progress(self) -> Progress { @progress }

// Runs `body` beside the threads. It has to wait for its jobs and its groups before it returns. The
// first failure stops them all, and they have all ended by the time that this does.
pub inline fn run<E: Copy>(folder: Folder, body: concurrent fn() fails E) {
  cores.each(4, role => match role {
    0 => {
      body()
      Shared.close()
      for waiting in [has_jobs, has_groups, has_commit] { waiting.wake_all() }
    }
    1 => run_jobs(folder)
    2 => answer_groups(folder)
    else => finish_commits(folder)
  })
}

fn run_jobs(folder: Folder) {
  var saver = Saver()
  while has_jobs.wait_for_item(() => Shared.next_job()) is :ok(:ok(job)) {
    pending = saver.run(folder, job)
    is_commit = pending is not none
    Shared.end_job(pending)
    if is_commit { has_commit.wake_all() }
    has_progressed.wake_all()
  }
}

fn answer_groups(folder: Folder) {
  claim before Shared.end_groups(count, _) {
    last answer(_, answered) returned _ and answered.size == count
  }

  var writer = journal.Writer(folder)
  while has_groups.wait_for_item(() => Shared.next_groups()) is :ok(:ok(groups)) {
    answer(edit writer, groups)
    if Shared.end_groups(groups.size, groups.sum(group => group.size())) { has_commit.wake_all() }
    has_progressed.wake_all()
  }
}

// The groups share one sync.
pub fn answer(edit writer: journal.Writer, groups: [Group]) {
  // Nothing is printed until every frame has been written, and then synced.
  claim before io.write_stdout(_) {
    every group in groups {
      if group.frame is some(frame) { journal.Writer.write(_, frame) returned _ }
    }
  }

  claim before io.write_stdout(_) {
    after journal.Writer.write(_, _) returned _ { system.OpenFile.sync returned _ }
  }

  for group in groups {
    invariant not (journal.Writer.write called and writer.is_synced())

    if group.frame is some(frame) { writer.write(frame) }
  }

  writer.sync()
  for group in groups { group.answers.print(writer.folder) }
}

fn finish_commits(folder: Folder) {
  claim before Shared.end_commit() {
    PendingCommit.finish never failed
      and Shared.end_commit.calls.size < PendingCommit.finish.calls.size
  }

  while has_commit.wait_for_item(() => Shared.next_commit()) is :ok(:ok(pending)) {
    pending.finish(folder)
    Shared.end_commit()
    has_progressed.wake_all()
  }
}

fn wait_until(test: nonblocking fn() -> Bool) {
  if not has_progressed.wait_until(test: test) { fail Stopped {} }
}

pub fn send_jobs(take jobs: List<Job>) {
  wait_until(() => Shared.has_room_for_jobs())
  Shared.add_jobs(jobs)
  has_jobs.wake_all()
}

pub fn send_group(take group: Group) {
  wait_until(() => Shared.has_room_for_group())
  Shared.add_group(group)
  has_groups.wake_all()
}

pub fn progress() -> Progress { Shared.latest_progress() }

pub fn is_all_answered() -> Bool {
  claim Shared.is_answered returned result

  Shared.is_answered()
}

pub fn wait_for_answers() { wait_until(() => Shared.is_answered()) }

pub fn wait_for_commits(count: Int) {
  claim if succeeds {
    any Shared.latest_progress() returned seen { seen.commits >= count }
  }

  wait_until(() => Shared.latest_progress().commits >= count)
}
