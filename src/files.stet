// The store's folder. Its tables and logs are only ever appended to, and a manifest says which of
// them, and how much of each, belong to the store. `commit` makes the appends durable and then
// replaces the manifest. So a crash leaves the store at a commit, and a bad checksum is always
// damage, never a torn write.

import crc
import io { Folder }
import system
import ./cursor { Chunk, Cursor }
import ./file_id { FileId }
import ./index { Index, Sieve }
import ./inventory { Inventory }
import ./keys
import ./lookup { Found, Place }
import ./manifest { Manifest }
import ./problem { Problem }
import ./reader { Bounds }
import ./saver { Commit, Job, Saver }
import ./stored
import ./turns { Turn }

const max_open_files = 128

// A part of a file that holds whole entries.
pub data Span { file: FileId, from: Size, to: Size, bounds: Bounds }

// Whole entries that have been appended to a file at offset `at`, and are still in memory.
data Piece { at: Size, records: Chunk }

// The first so many of a file's pieces have been given to jobs, and stay until those are done.
data Tail { pieces: Deque<Piece> = Deque(), ordered: Size = 0 }

// A chunk that this run has written. If it reads back with the same checksum, its entries needn't
// be checked one by one, which is several times slower.
data Written { at: Size, end: Size, checksum: u32 }

// How many of the jobs from `take_jobs` have been run, and how many of their commits are finished.
pub data Progress { jobs: Int = 0, commits: Int = 0 }

pub type Files {
  pub readonly turn: Turn,
  pub readonly seed: u64,
  pub readonly inventory: Inventory,
  tails: Map<FileId, Tail> = Map(),
  written: Map<FileId, List<Written>> = Map(),
  open_files: Map<FileId, io.File> = Map(),
  retired_files: List<io.File> = [],
  unindexed: List<Span> = [],
  saver: Saver?,  // none if the jobs are queued for the caller to run
  pub readonly jobs: List<Job> = [],
  // for each job that isn't done, the file that it appends to
  unfinished: Deque<FileId?> = Deque(),
  done: Progress = Progress {},
  commits: Int = 0,
  pub readonly uncommitted_bytes: Size = 0,
}

fn new_seed() -> u64 { Random.bytes(8).load_le64(0) }

// Starts a store, which exists from its first commit. The folder has to be empty, since a commit
// removes files by their names. Hidden files are let off, as a crash can leave one.
pub fn create(take folder: Folder) -> Files {
  turn = Turn(folder, :writing)
  if turn.folder.list_names().any(name => not name.starts_with(".")) { fail Problem.not_empty }
  Files { turn, seed: new_seed(), inventory: Inventory.empty(), saver: Saver() }
}

// Also returns the state that was last committed.
pub fn open(take turn: Turn) -> (Files, List<u8>) {
  Manifest { next_number, state, seed } = manifest.read(turn.folder)
  inventory = Inventory.read(turn.folder, next_number)
  (Files { turn, seed: seed else new_seed(), inventory, saver: Saver() }, state)
}

pub fn Files.into_turn(take self) -> Turn { take @turn }

pub inline fn Files.hash(self, key: [u8]) -> u32 { keys.hash(@seed, key) }

pub fn Files.new_number(edit self) -> Size { @inventory.new_number() }

// Adds whole entries to a file whose size is `at`. If they're held, they wait in memory for a
// commit.
pub fn Files.append(edit self, id: FileId, at: Size, take records: List<u8>, is_held: Bool = true) {
  edit tail = @tails.get_or_insert(id, Tail {})
  if tail.pieces.last() is some(last) and at != last.at + last.records.size {
    panic("an append has to be at the end of its file")
  }

  @uncommitted_bytes += records.size
  chunk = Frozen.of(records)
  tail.pieces.push_back(Piece { at, records: chunk })
  if is_held or @turn.access is not :writing { return }

  if id is :table(_) {
    checksum = chunk_checksum(chunk.value)
    @written.get_or_insert(id, []).push(Written { at, end: at + chunk.size, checksum })
  }

  @write_tail(id)
}

fn Files.write_tail(edit self, id: FileId) {
  @inventory.add(id)
  while edit @tails.get(id) is some(tail) and tail.pieces.get(tail.ordered) is some(piece) {
    job: Job = :append(id, piece.at, piece.records)
    tail.ordered += 1
    @order(job)
  }
}

fn Files.order(edit self, take job: Job) {
  @unfinished.push_back(if job is :append(id, _, _) { id } else { none })
  edit saver = @saver else return @jobs.push(job)
  if saver.run(@turn.folder, job) is some(sealing) { sealing.finish(@turn.folder) }
  @note_progress(Progress { jobs: @done.jobs + 1, commits: @commits })
}

// From now on, nothing is written until the caller takes the jobs and runs them, in order.
pub fn Files.queue_jobs(edit self) {
  if @uncommitted_bytes > 0 { panic("jobs can only be queued from a commit on") }
  (@saver, @done, @commits) = (none, Progress {}, 0)
}

pub fn Files.take_jobs(edit self) -> List<Job> { @jobs.take() }

// Whether a crash could still go back to the commit before the latest.
pub fn Files.is_committing(self) -> Bool { @done.commits < @commits }

// Lets go of what's now in the files.
pub fn Files.note_progress(edit self, progress: Progress) {
  for _ in @done.jobs..progress.jobs {
    appended = @unfinished.pop_front() else panic("only a job that was taken can be done")
    id = appended else continue
    edit tail = @tails.get(id) else continue
    tail.pieces.pop_front()
    tail.ordered -= 1
    if tail.pieces.is_empty() { _ = @tails.swap_remove(id) }
  }

  if @done.commits < progress.commits and progress.commits == @commits { @unindexed.clear() }
  @done = progress
}

// Starts a file of zeros, which can be written to once a commit has named it.
pub fn Files.create_blank(edit self, id: FileId, size: Size) {
  @inventory.add(id)
  @order(:create_blank(id, size))
}

// Has the next commit add an index to a finished table.
pub fn Files.save_index(edit self, table: Span) { @unindexed.push(table) }

// Returns none if the index has been asked for, but hasn't been written yet.
pub fn Files.read_index(edit self, id: FileId, at: Size, last_key: [u8]) -> Index? {
  if @unindexed.any(table => table.file == id) { return none }
  seed = @seed
  @with_file(id, file => index.read(file, id, at, last_key, seed))
}

// Forgets a table that has been merged away. If a manifest names it, it stays until the next
// commit.
pub fn Files.discard_table(edit self, number: Size) {
  id: FileId = :table(number)
  _ = @tails.swap_remove(id)
  _ = @written.swap_remove(id)
  @retire(id)
  if @turn.access is :writing and @inventory.drop_if_uncommitted(number) { @order(:discard(id)) }
}

// Returns the first entries of `from..end`, whether or not they've been committed.
pub fn Files.read_entries(edit self, id: FileId, from: Size, end: Size, bounds: Bounds) -> Cursor {
  require from < end

  if @piece_at(id, from) is some(piece) {
    return Cursor(piece.records, from - piece.at, min(piece.records.size, end - piece.at))
  }

  if @read_written(id, from, end) is some(records) { return Cursor.over(records) }
  saved_end = @saved_end(id, end)
  saved = if saved_end < end { Bounds { after: bounds.after } } else { bounds }
  @with_file(id, file => reader.read_entries(file, id, from, saved_end, saved))
}

// Calls `visit` with each chunk of entries in `from..end`, and its offset.
pub fn Files.each_chunk<E>(
  edit self,
  id: FileId,
  from: Size,
  end: Size,
  bounds: Bounds,
  visit: fn([u8], Size) fails E,
) {
  var at = from
  while at < end {
    entries = @read_entries(id, at, end, bounds)
    visit(entries.rest(), at)
    at += entries.rest().size
  }
}

// If the entry at `at` is in memory, returns it if it's the key's. Otherwise it lists its place.
pub fn Files.try_entry(
  edit self,
  id: FileId,
  at: Size,
  end: Size,
  key: [u8],
  sieve: Sieve,
  edit places: List<Place>,
) -> Found? {
  if @piece_at(id, at) is some(piece) {
    return Found.if_match(stored.view_at(piece.records.value, at - piece.at), key)
  }

  saved_end = @saved_end(id, end)
  if @kept_open(id) is some(file) {
    places.push(Place { file, id, at, end: saved_end, sieve })
    return none
  }

  record = reader.read_first(@turn.folder.open(id.file_name()), id, at, saved_end, guess: 0)
  if lookup.is_for(key, record, id, sieve) { Found.of(stored.view_at(record, 0)) } else { none }
}

// How much of a file's first `end` bytes can be read from the disk.
fn Files.saved_end(self, id: FileId, end: Size) -> Size {
  if @tails.get(id) is some(tail) and tail.pieces.first() is some(piece) {
    min(piece.at, end)
  } else {
    end
  }
}

// This mustn't be the CRC-32C that the entries hold, or damage to one entry could be cancelled out
// by damage to the next one's checksum.
fn chunk_checksum(records: [u8]) -> u32 { crc.crc32(0, records) }

fn Files.read_written(edit self, id: FileId, from: Size, end: Size) -> List<u8>? {
  chunks = try @written.get(id)
  chunk = copy try chunks.get(chunks.partition_point(earlier => earlier.at < from))
  if chunk.at != from or chunk.end > end { return none }
  records = try @with_file(id, file => file.read_exact(from, chunk.end - from))
  if chunk_checksum(records) == chunk.checksum { records } else { none }
}

fn Files.piece_at(self, id: FileId, at: Size) -> read Piece? {
  tail = (try @tails.get(id)).pieces
  var low = 0, high = tail.size
  while low < high {
    middle = low + (high - low) / 2
    if tail[middle].at <= at { low = middle + 1 } else { high = middle }
  }

  tail.get(low - 1)
}

// Returns none if too many other files are open.
inline fn Files.kept_open(edit self, id: FileId) -> system.FileId? {
  if @open_files.get(id) is some(file) { return file.handle.id() }
  if @open_files.size + @retired_files.size >= max_open_files { return none }
  @open_files[id] = @turn.folder.open(id.file_name())
  @open_files.get(id)?.handle.id()
}

fn Files.with_file<R: Owned, E>(
  edit self,
  id: FileId,
  read: fn(io.File) -> R fails E | io.Error,
) -> R {
  _ = @kept_open(id)
  if @open_files.get(id) is some(file) {
    read(file)
  } else {
    read(@turn.folder.open(id.file_name()))
  }
}

// A caller that runs the jobs may also have places left to read, so it chooses when a file closes.
fn Files.retire(edit self, id: FileId) {
  if @open_files.swap_remove(id) is some(file) and @saver is none { @retired_files.push(file) }
}

// These have to stay open until every place that has been listed so far has been read.
pub fn Files.take_retired_files(edit self) -> List<io.File> { @retired_files.take() }

// Saves `state` along with the appends to the `live` files, and removes all the other files.
pub fn Files.commit(
  edit self,
  take state: List<u8>,
  live: Set<FileId>,
  is_beside_journal: Bool = false,
  syncs_removals: Bool = false,
) {
  if @turn.access is not :writing { panic("a store that's open for reading can't be changed") }
  if @is_committing() { panic("a commit can only begin once the last has finished") }

  @tails.retain((id, _) => live.has(id))
  for id in @open_files.keys() {
    if not live.has(id) { @retire(id) }
  }

  for id in @tails.keys() { @write_tail(id) }

  dead = @inventory.commit(live)
  @uncommitted_bytes = 0
  unindexed = @unindexed.filter(table => live.has(table.file))
  @commits += 1
  @order(:commit(Commit {
    manifest: Manifest { next_number: @inventory.next_number, state, seed: @seed }.encode(),
    dead,
    unindexed,
    seed: @seed,
    is_beside_journal,
    syncs_removals,
  }))
}
