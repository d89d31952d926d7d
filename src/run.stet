// A run is a sequence of entries with distinct keys in ascending order, split over table files. A
// merge takes entries from the front of its inputs, and adds them to the back of its output.

import bytes { Bytes }
import ./chains { Chains }
import ./config { Layout }
import ./cursor { Cursor }
import ./entry { View }
import ./files { FileId, Files, Span }
import ./index { Index }
import ./scan { Input }

const long_key_size = 256
const min_indexed_size = 1024

// A get reads this much at first, and reads again if its entry turns out to be larger.
const usual_entry_size = 256

// A table's index is saved after its entries, by the first commit that finds it finished. The first
// release's tables have none, and nor do small ones, so a get has to read those through.
type SavedIndex = never_saved | wanted | saved

// The entries before `start` have been merged away, though they're still in the file.
type Table {
  number: Size,
  start: Size,
  end: Size,
  last_key: List<u8>,
  saved_index: SavedIndex = :never_saved,
  // Entries are listed in `recent` while the table can grow, and are then packed into `index`.
  recent: Chains = Chains(),
  indexed_to: Size = 0,
  index: Index? = none,
}

pub Table is Bytes {
  skip recent
  skip indexed_to
  skip index
}

pub type Run { tables: Deque<Table> = Deque(), pub readonly size: Size = 0 }

pub Run is Bytes

// What a get found. A deletion has no value.
pub data Found { value: List<u8>? }

pub fn Found.of(stored: View) -> Found {
  Found { value: if stored.value is some(value) { copy value } else { none } }
}

pub fn Run.new() -> Run {
  tested claim result.size == 0

  Run {}
}

pub fn Run.files(self) -> List<FileId> { @tables.map(table => table.file()) }

// Adds a chunk of entries, whose keys ascend to `last_key`.
pub fn Run.push(
  edit self,
  edit disk: Files,
  take records: List<u8>,
  take last_key: List<u8>,
  layout: Layout,
  is_indexed: Bool,
) {
  tested claim if succeeds { @size == old @size + (old records).size }

  if @reaches(entry.key_at(records, 0)) { panic("a run's keys have to ascend") }
  if not (@tables.last() is some(last) and last.has_room(layout.table_size)) {
    if edit @tables.last() is some(full) { full.pack_index() }
    number = disk.new_number()
    @tables.push_back(Table { number, start: 0, end: 0, last_key: [], saved_index: :wanted })
  }

  edit table = @tables.last() else panic("there's a table with room")
  at = table.end
  if is_indexed and table.indexed_to == at {
    table.recent.add_entries(disk.seed, records, at)
    table.indexed_to += records.size
  }

  table.end += records.size
  table.last_key = last_key
  @size += records.size
  disk.append(table.file(), at, records, layout.is_held)
}

// Whether the run has `key` or a later one.
pub fn Run.reaches(self, key: [u8]) -> Bool {
  @tables.last() is some(last) and key <= last.last_key[..]
}

// All of `later`'s keys have to come after this run's.
pub fn Run.append(edit self, take later: Run) {
  tested claim @size == old @size + (old later).size

  @size += later.size
  for table in take later.tables.into_list() { @tables.push_back(table) }
}

// Some entries from the front, all of one table.
pub fn Run.first_entries(self, edit disk: Files) -> Cursor {
  table = @tables.first() else return Cursor.empty()
  disk.read_entries(table.file(), table.start, table.end)
}

// Drops some of the entries that `first_entries` gave.
pub fn Run.drop_first(edit self, edit disk: Files, bytes: Size) {
  tested claim if succeeds { @size == old @size - bytes }

  if bytes == 0 { return }
  edit table = @tables.first() else panic("the entries are in a table")
  table.start += bytes
  @size -= bytes
  if table.start < table.end { return }
  disk.discard_table(table.number)
  @tables.pop_front()
}

// `may_grow` says whether the run may be pushed to again.
pub fn Run.get(
  edit self,
  edit disk: Files,
  key: [u8],
  hash: u32,
  may_grow: Bool = false,
) -> Found? {
  tested claim @size == old @size

  position = @table_for(key)
  is_finished = not may_grow or position + 1 < @tables.size
  edit table = try @tables.get(position)
  if table.index is none and table.saved_index is :saved and table.indexed_to < table.end {
    table.index = disk.read_index(table.file(), table.end)
    if table.index is not none { table.recent = Chains() }
  }

  if table.index is none {
    table.extend_index(edit disk)
    if is_finished { table.pack_index() }
  }

  table.get(edit disk, key, hash)
}

// Has the next commit save the indexes of the finished tables.
pub fn Run.save_indexes(edit self, edit disk: Files, may_grow: Bool = false) {
  for position in 0..@tables.size - Int(may_grow) {
    edit table = @tables[position]
    if table.saved_index is not :wanted { continue }
    if min_indexed_size <= table.end - table.start and table.end <= index.max_table_size {
      disk.save_index(Span { file: table.file(), from: table.start, to: table.end })
      table.saved_index = :saved
    }
  }
}

// The tables that may have `key` or a later one, for a scan to read.
pub fn Run.input_from(self, key: [u8]) -> Input {
  var spans = Deque<Span>()
  for position in @table_for(key)..@tables.size {
    table = @tables[position]
    spans.push_back(Span { file: table.file(), from: table.start, to: table.end })
  }

  Input { front: Cursor.empty(), spans }
}

// The position of the first table that has `key` or a later one.
fn Run.table_for(self, key: [u8]) -> Int {
  var low = 0, high = @tables.size
  while low < high {
    middle = low + (high - low) / 2
    if @tables[middle].last_key[..] < key { low = middle + 1 } else { high = middle }
  }

  low
}

fn Table.file(self) -> FileId { :table(@number) }

// Every commit saves each table's last key. So a table that ends in a long key goes on until that
// key is a small part of it, or commits would take time in proportion to the data.
fn Table.has_room(self, table_size: Int) -> Bool {
  @end < table_size or (@last_key.size > long_key_size and @end / 256 < @last_key.size)
}

fn Table.get(self, edit disk: Files, key: [u8], hash: u32) -> Found? {
  var found: Found? = none
  if @index is some(packed) {
    _ = packed.find(hash, at => @read_match(edit disk, at, key, edit found))
  } else {
    _ = @recent.find(hash, at => @read_match(edit disk, at, key, edit found))
  }

  found
}

fn Table.read_match(self, edit disk: Files, at: Size, key: [u8], edit found: Found?) -> Bool {
  if at < @start { return false }
  found = disk.with_entry(@file(), at, @end, usual_entry_size, stored => {
    if stored.key == key { some(Found.of(stored)) } else { none }
  })

  found is not none
}

inline fn Table.extend_index(edit self, edit disk: Files) {
  if @indexed_to == @end { return }
  seed = disk.seed
  disk.each_chunk(@file(), max(@indexed_to, @start), @end, (records, at) => {
    @recent.add_entries(seed, records, at)
    @indexed_to = at + records.size
  })
}

// Call this once the table can't grow. It does nothing if the table isn't all indexed.
fn Table.pack_index(edit self) {
  if @index is none and @indexed_to == @end and @end <= index.max_table_size {
    @index = Index.of(replace(edit @recent, Chains()).links)
  }
}
