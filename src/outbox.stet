// What's on its way to the disk: the appends that are still in memory, and the jobs for a `Saver`.
// Each job is run as it's ordered, unless the caller has asked to run them itself.

import io { Folder }
import ./cursor { Chunk }
import ./file_id { FileId }
import ./reader { Span }
import ./saver { Job, Saver }

// Whole entries that have been appended to a file at offset `at`, and are still in memory.
pub data Piece { at: Size, records: Chunk }

// The first so many of a file's pieces have been given to jobs, and stay until those are done.
data Tail { pieces: Deque<Piece> = Deque(), ordered: Size = 0 }

// How many of the jobs from `take_jobs` have been run, and how many of their commits are finished.
pub data Progress { jobs: Int = 0, commits: Int = 0 }

pub type Outbox {
  tails: Map<FileId, Tail> = Map(),
  pub readonly unindexed: List<Span> = [],  // tables whose indexes are asked for, and not yet saved
  pub readonly uncommitted_bytes: Size = 0,
  saver: Saver?,  // none if the jobs are queued for the caller to run
  pub readonly jobs: List<Job> = [],
  // for each job that isn't done, the file that it appends to
  unfinished: Deque<FileId?> = Deque(),
  done: Progress = Progress {},
  commits: Int = 0,
}

pub fn Outbox.new() -> Outbox { Outbox { saver: Saver() } }

// The piece waits in memory until `write_tail`.
pub fn Outbox.append(edit self, id: FileId, take piece: Piece) {
  edit tail = @tails.get_or_insert(id, Tail {})
  if tail.pieces.last() is some(last) and piece.at != last.at + last.records.size {
    panic("an append has to be at the end of its file")
  }

  @uncommitted_bytes += piece.records.size
  tail.pieces.push_back(piece)
}

pub fn Outbox.add_unindexed(edit self, table: Span) { @unindexed.push(table) }

pub fn Outbox.files_with_tails(self) -> List<FileId> { @tails.keys() }

pub fn Outbox.drop_tail(edit self, id: FileId) { _ = @tails.swap_remove(id) }

pub fn Outbox.keep_tails_of(edit self, live: Set<FileId>) { @tails.retain((id, _) => live.has(id)) }

// The piece that has the byte at offset `at`, if that's still in memory.
pub fn Outbox.piece_at(self, id: FileId, at: Size) -> read Piece? {
  tail = (try @tails.get(id)).pieces
  var low = 0, high = tail.size
  while low < high {
    middle = low + (high - low) / 2
    if tail[middle].at <= at { low = middle + 1 } else { high = middle }
  }

  tail.get(low - 1)
}

// How much of a file's first `end` bytes can be read from the disk.
pub fn Outbox.saved_end(self, id: FileId, end: Size) -> Size {
  if @tails.get(id) is some(tail) and tail.pieces.first() is some(piece) {
    min(piece.at, end)
  } else {
    end
  }
}

// Orders a job for each of the file's pieces that has none yet.
pub fn Outbox.write_tail(edit self, folder: Folder, id: FileId) {
  while edit @tails.get(id) is some(tail) and tail.pieces.get(tail.ordered) is some(piece) {
    job: Job = :append(id, piece.at, piece.records)
    tail.ordered += 1
    @order(folder, job)
  }
}

pub fn Outbox.order(edit self, folder: Folder, take job: Job) {
  if job is :commit(_) { (@commits, @uncommitted_bytes) = (@commits + 1, 0) }
  @unfinished.push_back(if job is :append(id, _, _) { id } else { none })
  edit saver = @saver else return @jobs.push(job)
  if saver.run(folder, job) is some(pending) { pending.finish(folder) }
  @note_progress(Progress { jobs: @done.jobs + 1, commits: @commits })
}

// From now on, nothing is written until the caller takes the jobs and runs them, in order.
pub fn Outbox.queue_jobs(edit self) {
  if @uncommitted_bytes > 0 { panic("jobs can only be queued from a commit on") }
  (@saver, @done, @commits) = (none, Progress {}, 0)
}

pub fn Outbox.is_queueing(self) -> Bool { @saver is none }

pub fn Outbox.take_jobs(edit self) -> List<Job> { @jobs.take() }

// Whether a crash could still go back to the commit before the latest.
pub fn Outbox.is_committing(self) -> Bool { @done.commits < @commits }

// Lets go of what's now in the files.
pub fn Outbox.note_progress(edit self, progress: Progress) {
  for _ in @done.jobs..progress.jobs {
    appended = @unfinished.pop_front() else panic("only a job that was taken can be done")
    id = appended else continue
    edit tail = @tails.get(id) else continue
    tail.pieces.pop_front()
    tail.ordered -= 1
    if tail.pieces.is_empty() { _ = @tails.swap_remove(id) }
  }

  if @done.commits < progress.commits and progress.commits == @commits { @unindexed.clear() }
  @done = progress
}
