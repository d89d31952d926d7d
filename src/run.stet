// A run is a sequence of entries with distinct keys in ascending order, split over table files. A
// merge takes entries from the front of its inputs, and adds them to the back of its output.

import bytes { Bytes }
import ./chains { Chains }
import ./entry { Entry }
import ./files { FileId, Files }
import ./index { Index }
import ./reader { Reader }

const long_key_size = 256

// The entries before `start` have been merged away, though they're still in the file.
type Table {
  number: Size,
  start: Size,
  end: Size,
  last_key: List<u8>,
  // Entries are listed in `recent` while the table can grow, and are then packed into `index`.
  recent: Chains = Chains(),
  indexed_to: Size = 0,
  index: Index? = none,
}

pub Table is Bytes {
  skip recent
  skip indexed_to
  skip index
}

pub type Run { tables: Deque<Table> = Deque(), pub readonly size: Size = 0, front: Front? = none }

pub Run is Bytes { skip front }

// The run's first entry, and a reader of the entries that follow it in its table.
data Front { first: Entry, rest: Reader }

pub fn Run.new() -> Run {
  tested claim result.size == 0

  Run {}
}

pub fn Run.files(self) -> List<FileId> { @tables.map(table => table.file()) }

pub fn Run.push(edit self, edit disk: Files, take added: Entry, table_size: Int) {
  require added.size() <= entry.max_size
  tested claim @size == old @size + (old added).size()

  if @tables.last() is some(last) and added.key <= last.last_key {
    panic("a run's keys have to ascend")
  }

  if not (@tables.last() is some(last) and last.has_room(table_size)) {
    @tables.push_back(Table { number: disk.new_number(), start: 0, end: 0, last_key: [] })
  }

  edit table = @tables.last() else panic("there's a table with room")
  disk.append(table.file(), table.end, added.encode())
  table.end += added.size()
  @size += added.size()
  table.last_key = added.key
  @front = none
}

// All of `later`'s keys have to come after this run's.
pub fn Run.append(edit self, take later: Run) {
  tested claim @size == old @size + (old later).size

  @size += later.size
  for table in take later.tables.into_list() { @tables.push_back(table) }
}

// Reads the first entry, if it isn't in memory yet. Call this before `first` or `pop_first`.
pub fn Run.load_first(edit self, disk: Files) {
  tested claim @size == old @size

  if @front is not none { return }
  table = @tables.first() else return
  var rest = Reader(table.file(), table.start, table.end)
  first = rest.next(disk) else panic("a table is dropped when its last entry is")
  @front = Front { first, rest }
}

pub fn Run.first(self) -> read Entry? {
  if @tables.is_empty() { return none }
  front = @front else panic("the first entry hasn't been loaded")
  front.first
}

// Loads the next entry too.
pub fn Run.pop_first(edit self, disk: Files) -> Entry {
  tested claim if succeeds { @size == old @size - result.size() }
  tested claim if succeeds { (old self).first() == result }

  Front { first, rest: reader } = @front.take() else panic("the first entry hasn't been loaded")
  var rest = reader
  edit table = @tables.first() else panic("the first entry is in a table")
  table.start = rest.at
  @size -= first.size()
  if rest.next(disk) is some(next) {
    @front = Front { first: next, rest }
  } else {
    @tables.pop_front()
    @load_first(disk)
  }

  first
}

// `may_grow` says whether the run may be pushed to again.
pub fn Run.get(edit self, disk: Files, key: [u8], hash: u32, may_grow: Bool = false) -> Entry? {
  tested claim @size == old @size

  position = @table_for(key)
  is_finished = not may_grow or position + 1 < @tables.size
  edit table = try @tables.get(position)
  if table.index is none { table.extend_index(disk, is_finished) }
  table.get(disk, key, hash)
}

// The entries from `key` on, for a scan to consume. It shares this run's files.
pub fn Run.starting_at(self, disk: Files, key: [u8]) -> Run {
  var rest = Run()
  for position in @table_for(key)..@tables.size {
    Table { number, start, end, last_key, .. } = @tables[position]
    rest.tables.push_back(Table { number, start, end, last_key })
    rest.size += end - start
  }

  rest.load_first(disk)
  while rest.first() is some(first) and first.key[..] < key { _ = rest.pop_first(disk) }
  rest
}

// The position of the first table that has `key` or a later one.
fn Run.table_for(self, key: [u8]) -> Int {
  var low = 0, high = @tables.size
  while low < high {
    middle = low + (high - low) / 2
    if @tables[middle].last_key[..] < key { low = middle + 1 } else { high = middle }
  }

  low
}

fn Table.file(self) -> FileId { :table(@number) }

// Every commit saves each table's last key. So a table that ends in a long key goes on until that
// key is a small part of it, or commits would take time in proportion to the data.
fn Table.has_room(self, table_size: Int) -> Bool {
  @end < table_size or (@last_key.size > long_key_size and @end / 256 < @last_key.size)
}

fn Table.get(self, disk: Files, key: [u8], hash: u32) -> Entry? {
  var found: Entry? = none
  if @index is some(packed) {
    _ = packed.find(hash, at => @read_match(disk, at, key, edit found))
  } else {
    _ = @recent.find(hash, at => @read_match(disk, at, key, edit found))
  }

  found
}

fn Table.read_match(self, disk: Files, at: Size, key: [u8], edit found: Entry?) -> Bool {
  if at < @start { return false }
  var reader = Reader(@file(), at, @end, read_ahead: 256)
  candidate = reader.next(disk) else panic("an index only has the offsets of entries")
  if candidate.key != key { return false }
  found = candidate
  true
}

fn Table.extend_index(edit self, disk: Files, is_finished: Bool) {
  var unindexed = Reader(@file(), max(@indexed_to, @start), @end)
  loop {
    at = unindexed.at
    found = unindexed.next(disk) else break
    @recent.add(disk.hash(found.key), at)
    @indexed_to = unindexed.at
  }

  if is_finished and @end <= index.max_table_size {
    @index = Index.of(replace(edit @recent, Chains()).links)
  }
}
