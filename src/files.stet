// The store's folder. Its files are only ever appended to, and a manifest says which of them, and
// how much of each, belong to the store. Appends wait in memory until `commit`, which makes them
// durable and then replaces the manifest. So a crash leaves the store at a commit, and a bad
// checksum is always damage, never a torn write.

import bytes { Bytes }
import crc
import io
import ./keys

const manifest_name = "manifest"
const lock_wait = 10s

pub type FileId = log(Size) | table(Size) | history
pub type Access = reading | writing

pub type Problem = no_store | not_empty | in_use | damaged(file: Text)

pub Problem is Shown {
  fn text(self) -> LogLine {
    match self {
      :no_store => "there's no store in that folder"
      :not_empty => "the folder isn't empty"
      :in_use => "the store is in use by another command"
      :damaged(file) => "the store is damaged: {file} isn't as it was saved"
    }
  }
}

pub fn FileId.file_name(self) -> Text {
  match self {
    :log(number) => "{number}.log"
    :table(number) => "{number}.table"
    :history => "history"
  }
}

fn numbered_file(name: Str) -> FileId? {
  (digits, _) = name.cut('.')
  number = try Size.of(try digits.parse_digits(10))
  candidates: List<FileId> = [:log(number), :table(number)]
  copy try candidates.first_where(id => id.file_name() == name)
}

data Manifest is Bytes { next_number: Size, state: List<u8> }

// What has been appended to a file since the last commit, and the offset where it goes.
data Tail { at: Size, added: List<u8> }

pub type Files {
  folder: Path,
  _lock: io.Lock,
  pub readonly access: Access,
  next_number: Size = 1,
  seed: u64,
  on_disk: Set<FileId> = Set(),
  tails: Map<FileId, Tail> = Map(),
  pub readonly uncommitted_bytes: Size = 0,
}

fn new_seed() -> u64 { Random.bytes(8).load_le64(0) }

fn lock(folder: Path, access: Access) -> io.Lock {
  io.lock("{folder}/", wait: lock_wait, shared: access is :reading) catch e {
    if e.reason is :missing { fail Problem.no_store }
    if e.reason is :busy { fail Problem.in_use }
    fail e
  }
}

// Starts a store, which exists from its first commit. The folder has to be empty, since a commit
// removes files by their names. Hidden files are let off, as a crash can leave one.
pub fn create(folder: Path) -> Files {
  io.make_folders(folder)
  held = lock(folder, :writing)
  if io.list_names(folder).any(name => not name.starts_with(".")) { fail Problem.not_empty }
  Files { folder, _lock: held, access: :writing, seed: new_seed() }
}

// Also returns the state that was last committed.
pub fn open(folder: Path, access: Access) -> (Files, List<u8>) {
  held = lock(folder, access)
  record = io.read("{folder}/{manifest_name}") catch io.Error { reason: :missing, .. } {
    fail Problem.no_store
  }

  Manifest { next_number, state } = decode_manifest(record) else fail damaged_manifest()
  on_disk = Set.of(io.list_names(folder).filter_map(name => numbered_file(name)))
  (Files { folder, _lock: held, access, next_number, seed: new_seed(), on_disk }, state)
}

fn Manifest.encode(self) -> List<u8> {
  body = bytes.encode(self)
  concat([crc.crc32c(0, body).le_bytes(), body])
}

fn decode_manifest(record: [u8]) -> Manifest? {
  checksum = try record.le32(0)
  body = try record.slice(4, record.size)
  if checksum != crc.crc32c(0, body) { return none }
  bytes.try_decode<Manifest>(body)
}

pub fn damaged_manifest() -> Problem { :damaged(manifest_name) }

fn Files.path(self, id: FileId) -> Path { "{@folder}/{id.file_name()}" }

pub inline fn Files.hash(self, key: [u8]) -> u32 { keys.hash(@seed, key) }

// Returns a number that no file of this store has had.
pub fn Files.new_number(edit self) -> Size {
  @next_number += 1
  @next_number - 1
}

// `at` is the file's size as the caller knows it. Whatever a crash left past that is dropped.
pub fn Files.append(edit self, id: FileId, at: Size, record: [u8]) {
  edit tail = @tails.get_or_insert(id, Tail { at, added: [] })
  if at != tail.at + tail.added.size { panic("an append has to be at the end of its file") }
  tail.added.extend(record)
  @uncommitted_bytes += record.size
}

// Returns the bytes in `from..to`, whether or not they've been committed.
pub fn Files.read(self, id: FileId, from: Size, to: Size) -> List<u8> {
  require from <= to

  tail = @tails.get(id) else return @read_saved(id, from, to)
  if to <= tail.at { return @read_saved(id, from, to) }

  added = tail.added.slice(max(from - tail.at, 0), to - tail.at)
    else panic("a read has to be within what was appended")
  if from >= tail.at { return copy added }
  @read_saved(id, from, tail.at) + added
}

fn Files.read_saved(self, id: FileId, from: Size, to: Size) -> List<u8> {
  io.open(@path(id)).read_exact(from, to - from) else fail Problem.damaged(id.file_name())
}

// Saves `state` along with the appends to the `live` files, and removes all the other files.
pub fn Files.commit(edit self, take state: List<u8>, live: Set<FileId>) {
  // No file is removed while the manifest on disk may still name it.
  tested claim before io.remove(_, _) { io.save returned _ }

  if @access is :reading { panic("a store that's open for reading can't be changed") }

  var has_new_files = false
  for id, tail in @tails {
    if not live.has(id) { continue }
    save_tail(@path(id), tail)
    if tail.at == 0 { has_new_files = true }
  }

  if has_new_files { io.sync(@folder) }

  io.save("{@folder}/{manifest_name}", Manifest { next_number: @next_number, state }.encode())
  @tails.clear()
  @uncommitted_bytes = 0

  // If a crash brings one of these back, a later commit removes it again.
  for id in @on_disk.difference(live) { io.remove(@path(id), durable: false) }
  @on_disk = live
}

fn save_tail(path: Path, tail: Tail) {
  file = io.open_to_write(path, create: tail.at == 0, durable: false)
  if file.size() != tail.at { file.resize(tail.at) }
  file.write_at(tail.at, tail.added)
  file.sync()
}
