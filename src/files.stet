// How the engine reads and writes the store's files. Tables and logs are only ever appended to, and
// a manifest says which of them, and how much of each, belong to the store. `commit` makes the
// appends durable and then replaces the manifest. So a crash leaves the store at a commit, and a
// bad checksum is always damage, never a torn write.

import crc
import io { Folder }
import ./cursor { Cursor }
import ./file_id { FileId }
import ./index { Index, Sieve }
import ./inventory { Inventory }
import ./keys
import ./lookup { Found, Place }
import ./manifest { Manifest }
import ./open_files { OpenFiles }
import ./outbox { Outbox, Piece }
import ./problem { Problem }
import ./reader { Bounds, Span }
import ./saver { Commit }
import ./stored
import ./turns { Turn }

// A chunk that this run has written. If it reads back with the same checksum, its entries needn't
// be checked one by one, which is several times slower.
data Written { at: Size, end: Size, checksum: u32 }

pub type Files {
  pub readonly turn: Turn,
  pub readonly seed: u64,
  pub readonly inventory: Inventory,
  pub outbox: Outbox = Outbox(),
  open_files: OpenFiles = OpenFiles(),
  written: Map<FileId, List<Written>> = Map(),
}

fn new_seed() -> u64 { Random.bytes(8).load_le64(0) }

// Starts a store, which exists from its first commit. The folder has to be empty, since a commit
// removes files by their names. Hidden files are let off, as a crash can leave one.
pub fn create(take folder: Folder) -> Files {
  turn = Turn(folder, :writing)
  if turn.folder.list_names().any(name => not name.starts_with(".")) { fail Problem.not_empty }
  Files { turn, seed: new_seed(), inventory: Inventory.empty() }
}

// Also returns the state that was last committed.
pub fn open(take turn: Turn) -> (Files, List<u8>) {
  Manifest { next_number, state, seed } = manifest.read(turn.folder)
  inventory = Inventory.read(turn.folder, next_number)
  (Files { turn, seed: seed else new_seed(), inventory }, state)
}

pub fn Files.into_turn(take self) -> Turn { take @turn }

pub inline fn Files.hash(self, key: [u8]) -> u32 { keys.hash(@seed, key) }

pub fn Files.new_number(edit self) -> Size { @inventory.new_number() }

// Adds whole entries to a file whose size is `at`. If they're held, they wait in memory for a
// commit.
pub fn Files.append(edit self, id: FileId, at: Size, take records: List<u8>, is_held: Bool = true) {
  chunk = Frozen.of(records)
  @outbox.append(id, Piece { at, records: chunk })
  if is_held or @turn.access is not :writing { return }

  if id is :table(_) {
    checksum = chunk_checksum(chunk.value)
    @written.get_or_insert(id, []).push(Written { at, end: at + chunk.size, checksum })
  }

  @write_tail(id)
}

fn Files.write_tail(edit self, id: FileId) {
  @inventory.add(id)
  @outbox.write_tail(@turn.folder, id)
}

// Starts a file of zeros, which can be written to once a commit has named it.
pub fn Files.create_blank(edit self, id: FileId, size: Size) {
  @inventory.add(id)
  @outbox.order(@turn.folder, :create_blank(id, size))
}

// Has the next commit add an index to a finished table.
pub fn Files.save_index(edit self, table: Span) { @outbox.add_unindexed(table) }

// Returns none if the index has been asked for, but hasn't been written yet.
pub fn Files.read_index(edit self, id: FileId, at: Size, last_key: [u8]) -> Index? {
  if @outbox.unindexed.any(table => table.file == id) { return none }
  seed = @seed
  @with_file(id, file => index.read(file, id, at, last_key, seed))
}

// Forgets a table that has been merged away. If a manifest names it, it stays until the next
// commit.
pub fn Files.discard_table(edit self, number: Size) {
  id: FileId = :table(number)
  @outbox.drop_tail(id)
  _ = @written.swap_remove(id)
  @retire(id)
  if @turn.access is :writing and @inventory.drop_if_uncommitted(number) {
    @outbox.order(@turn.folder, :discard(id))
  }
}

// Returns the first entries of `from..end`, whether or not they've been committed.
pub fn Files.read_entries(edit self, id: FileId, from: Size, end: Size, bounds: Bounds) -> Cursor {
  require from < end

  if @outbox.piece_at(id, from) is some(piece) {
    return Cursor(piece.records, from - piece.at, min(piece.records.size, end - piece.at))
  }

  if @read_written(id, from, end) is some(records) { return Cursor.over(records) }
  saved_end = @outbox.saved_end(id, end)
  saved = if saved_end < end { Bounds { after: bounds.after } } else { bounds }
  @with_file(id, file => reader.read_entries(file, id, from, saved_end, saved))
}

// Calls `visit` with each chunk of entries in `from..end`, and its offset.
pub fn Files.each_chunk<E>(
  edit self,
  id: FileId,
  from: Size,
  end: Size,
  bounds: Bounds,
  visit: fn([u8], Size) fails E,
) {
  var at = from
  while at < end {
    entries = @read_entries(id, at, end, bounds)
    visit(entries.rest(), at)
    at += entries.rest().size
  }
}

// If the entry at `at` is in memory, returns it if it's the key's. Otherwise it lists its place.
pub fn Files.try_entry(
  edit self,
  id: FileId,
  at: Size,
  end: Size,
  key: [u8],
  sieve: Sieve,
  edit places: List<Place>,
) -> Found? {
  if @outbox.piece_at(id, at) is some(piece) {
    return Found.if_match(stored.view_at(piece.records.value, at - piece.at), key)
  }

  saved_end = @outbox.saved_end(id, end)
  if @open_files.keep(@turn.folder, id) is some(file) {
    places.push(Place { file, id, at, end: saved_end, sieve })
    return none
  }

  record = reader.read_first(@turn.folder.open(id.file_name()), id, at, saved_end, guess: 0)
  if lookup.is_for(key, record, id, sieve) { Found.of(stored.view_at(record, 0)) } else { none }
}

// This mustn't be the CRC-32C that the entries hold, or damage to one entry could be cancelled out
// by damage to the next one's checksum.
fn chunk_checksum(records: [u8]) -> u32 { crc.crc32(0, records) }

fn Files.read_written(edit self, id: FileId, from: Size, end: Size) -> List<u8>? {
  chunks = try @written.get(id)
  chunk = copy try chunks.get(chunks.partition_point(earlier => earlier.at < from))
  if chunk.at != from or chunk.end > end { return none }
  records = try @with_file(id, file => file.read_exact(from, chunk.end - from))
  if chunk_checksum(records) == chunk.checksum { records } else { none }
}

fn Files.with_file<R: Owned, E>(
  edit self,
  id: FileId,
  read: fn(io.File) -> R fails E | io.Error,
) -> R {
  @open_files.with_file(@turn.folder, id, read)
}

// A caller that runs the jobs may also have places left to read, so it chooses when a file closes.
fn Files.retire(edit self, id: FileId) {
  if @outbox.is_queueing() { @open_files.retire(id) } else { @open_files.close(id) }
}

// These have to stay open until every place that has been listed so far has been read.
pub fn Files.take_retired_files(edit self) -> List<io.File> { @open_files.take_retired() }

// Saves `state` along with the appends to the `live` files, and removes all the other files.
pub fn Files.commit(
  edit self,
  take state: List<u8>,
  live: Set<FileId>,
  is_beside_journal: Bool = false,
  syncs_removals: Bool = false,
) {
  if @turn.access is not :writing { panic("a store that's open for reading can't be changed") }
  if @outbox.is_committing() { panic("a commit can only begin once the last has finished") }

  @outbox.keep_tails_of(live)
  for id in @open_files.ids() {
    if not live.has(id) { @retire(id) }
  }

  for id in @outbox.files_with_tails() { @write_tail(id) }

  commit = Commit {
    manifest: Manifest { next_number: @inventory.next_number, state, seed: @seed }.encode(),
    dead: @inventory.commit(live),
    unindexed: @outbox.unindexed.filter(table => live.has(table.file)),
    seed: @seed,
    is_beside_journal,
    syncs_removals,
  }

  @outbox.order(@turn.folder, :commit(commit))
}
