// A run is a sequence of entries with distinct keys in ascending order, split over table files. A
// merge takes entries from the front of its inputs, and adds them to the back of its output.

import bytes { Bytes }
import ./chains { Chains }
import ./config { Layout }
import ./cursor { Cursor }
import ./file_id { FileId }
import ./files { Files }
import ./index { Index, Sieve }
import ./keys { Prefix }
import ./lookup { Found, Place, Probe }
import ./reader { Bounds, Span }
import ./scan { Input }
import ./stored

const long_key_size = 256
const min_indexed_size = 1024

// A table's index is saved after its entries, by the first commit that finds it finished. A small
// table has none, and nor does an unindexed one (legacy.stet), so a get has to read those through.
type SavedIndex = never_saved | wanted | saved

// The entries before `start` have been merged away, though they're still in the file.
type Table {
  number: Size,
  start: Size,
  end: Size,
  last_key: List<u8>,
  last_prefix: Prefix = keys.lowest,
  saved_index: SavedIndex = :never_saved,
  // Entries are listed in `recent` while the table can grow, and are then packed into `index`.
  recent: Chains = Chains(),
  indexed_to: Size = 0,
  index: Index? = none,
}

pub Table is Bytes {
  skip last_prefix
  skip recent
  skip indexed_to
  skip index
}

pub type Run {
  tables: Deque<Table> = Deque(),
  pub readonly size: Size = 0,
  aimed: Size = 0,  // a guess at the table of the next search
}

pub Run is Bytes { skip aimed }

pub fn Run.new() -> Run {
  claim result.size == 0

  Run {}
}

// Rebuilds what's only held in memory, after the run has been decoded.
pub fn Run.restore(edit self) {
  for position in 0..@tables.size {
    @tables[position].last_prefix = keys.prefix_of(@tables[position].last_key)
  }
}

pub fn Run.files(self) -> List<FileId> { @tables.map(table => table.file()) }

// Adds a chunk of entries, whose keys ascend to `last_key`.
pub fn Run.push(
  edit self,
  edit disk: Files,
  take records: List<u8>,
  take last_key: List<u8>,
  layout: Layout,
  is_indexed: Bool,
) {
  claim if succeeds { @size == old @size + (old records).size }

  if @reaches(stored.key_at(records, 0), stored.head_at(records, 0).prefix) {
    panic("a run's keys have to ascend")
  }

  if not (@tables.last() is some(last) and last.has_room(layout.table_size)) {
    if edit @tables.last() is some(full) { full.pack_index() }
    number = disk.new_number()
    @tables.push_back(Table { number, start: 0, end: 0, last_key: [], saved_index: :wanted })
  }

  edit table = @tables.last() else panic("there's a table with room")
  at = table.end
  if is_indexed and table.indexed_to == at {
    if at == 0 {
      table.recent.reserve(entries_to_expect(records, layout.table_size))
    }

    table.recent.add_entries(disk.seed, records, at)
    table.indexed_to += records.size
  }

  table.end += records.size
  (table.last_prefix, table.last_key) = (keys.prefix_of(last_key), last_key)
  @size += records.size
  disk.append(table.file(), at, records, layout.is_held)
}

// A generous guess at how many entries a table will have, if it starts with these.
fn entries_to_expect(records: [u8], table_size: Size) -> Size {
  var count = 0
  stored.each_offset(records, _ => count += 1)
  count * (table_size + table_size / 8).ceil_div(records.size)
}

// Whether the run has `key` or a later one.
pub inline fn Run.reaches(self, key: [u8], prefix: Prefix) -> Bool {
  @tables.last() is some(last) and not last.ends_before(key, prefix)
}

// All of `later`'s keys have to come after this run's.
pub fn Run.append(edit self, take later: Run) {
  claim @size == old @size + (old later).size

  @size += later.size
  for table in take later.tables.into_list() { @tables.push_back(table) }
}

// Some entries from the front, all of one table. Their keys have to come after `after`.
pub fn Run.first_entries(self, edit disk: Files, after: [u8]? = none) -> Cursor {
  table = @tables.first() else return Cursor.empty()
  span = table.span(after)
  disk.read_entries(span.file, span.from, span.to, span.bounds)
}

// Drops some of the entries that `first_entries` gave.
pub fn Run.drop_first(edit self, edit disk: Files, bytes: Size) {
  claim if succeeds { @size == old @size - bytes }

  if bytes == 0 { return }
  edit table = @tables.first() else panic("the entries are in a table")
  table.start += bytes
  @size -= bytes
  if table.start < table.end { return }
  disk.discard_table(table.number)
  @tables.pop_front()
}

// Finds the key's table, and starts to load the part of its index that a search will need first.
pub inline fn Run.aim(edit self, probe: Probe) {
  @aimed = @table_for(probe.key, probe.prefix)
  table = @tables.get(@aimed) else return
  if table.index is some(packed) {
    packed.prefetch_start(probe.hash)
  } else {
    table.recent.prefetch(probe.hash)
  }
}

// Starts to load the part that it will need next.
pub inline fn Run.prefetch_bucket(self, probe: Probe) {
  table = @tables.get(@aimed) else return
  if table.index is some(packed) {
    packed.prefetch_bucket(probe.hash)
  } else {
    table.recent.prefetch_link(probe.hash)
  }
}

// Returns the key's entry if it's in memory, and lists the places on disk where it may be.
// `may_grow` says whether the run may be pushed to again.
pub simd fn Run.search(
  edit self,
  edit disk: Files,
  probe: Probe,
  edit places: List<Place>,
  may_grow: Bool = false,
) -> Found? {
  claim @size == old @size

  is_aimed = @tables.get(@aimed) is some(guess)
    and not guess.ends_before(probe.key, probe.prefix)
    and @tables[max(@aimed - 1, 0)].ends_before(probe.key, probe.prefix) == (@aimed > 0)
  position = if is_aimed { @aimed } else { @table_for(probe.key, probe.prefix) }
  is_finished = not may_grow or position + 1 < @tables.size
  edit table = try @tables.get(position)
  if table.index is none { table.update_index(edit disk, is_finished) }

  var found: Found? = none
  if table.index is some(packed) {
    _ = packed.find(
      probe.hash,
      at => table.try_entry(edit disk, at, probe.key, edit places, edit found),
    )
  } else {
    _ = table.recent.find(
      probe.hash,
      at => table.try_entry(edit disk, at, probe.key, edit places, edit found),
    )
  }

  found
}

// Has the next commit save the indexes of the finished tables.
pub fn Run.save_indexes(edit self, edit disk: Files, may_grow: Bool = false) {
  for position in 0..@tables.size - Int(may_grow) {
    edit table = @tables[position]
    if table.saved_index is not :wanted { continue }
    if min_indexed_size <= table.end - table.start and table.end <= index.max_table_size {
      disk.save_index(table.span())
      table.saved_index = :saved
    }
  }
}

// The tables that may have `key` or a later one, for a scan to read. The run's keys have to come
// after `after`.
pub fn Run.input_from(self, key: [u8], after: [u8]? = none) -> Input {
  var spans = Deque<Span>()
  for position in @table_for(key, keys.prefix_of(key))..@tables.size {
    table = @tables[position]
    passed = if position == 0 { after } else { some(@tables[position - 1].last_key[..]) }
    spans.push_back(table.span(passed))
  }

  Input { front: Cursor.empty(), spans }
}

// The position of the first table that has `key` or a later one.
inline fn Run.table_for(self, key: [u8], prefix: Prefix) -> Size {
  var low: Size = 0, count = @tables.size
  while count > 0 {
    half = count / 2
    low += (count - half) * Int(@tables[low + half].ends_before(key, prefix))
    count = half
  }

  low
}

inline fn Table.ends_before(self, key: [u8], prefix: Prefix) -> Bool {
  if @last_prefix.equals(prefix) { @last_key[..] < key } else { @last_prefix.is_before(prefix) }
}

fn Table.file(self) -> FileId { :table(@number) }

fn Table.span(self, after: [u8]? = none) -> Span {
  bounds = Bounds { after: after?.list(), last: @last_key }
  Span { file: @file(), from: @start, to: @end, bounds }
}

// Every commit saves each table's last key. So a table that ends in a long key goes on until that
// key is a small part of it, or commits would take time in proportion to the data.
fn Table.has_room(self, table_size: Int) -> Bool {
  @end < table_size or (@last_key.size > long_key_size and @end / 256 < @last_key.size)
}

// Returns whether the entry is known to be the key's.
fn Table.try_entry(
  self,
  edit disk: Files,
  at: Size,
  key: [u8],
  edit places: List<Place>,
  edit found: Found?,
) -> Bool {
  if at < @start { return false }
  sieve = @index?.sieve(disk.seed) else Sieve { seed: disk.seed }
  found = disk.try_entry(@file(), at, @end, key, sieve, edit places)
  found is not none
}

fn Table.update_index(edit self, edit disk: Files, is_finished: Bool) {
  if @indexed_to < @end and @saved_index is :saved {
    @index = disk.read_index(@file(), @end, @last_key)
    if @index is not none {
      @recent = Chains()
      return
    }
  }

  (seed, bounds) = (disk.seed, Bounds { last: @last_key })
  disk.each_chunk(@file(), max(@indexed_to, @start), @end, bounds, (records, at) => {
    @recent.add_entries(seed, records, at)
    @indexed_to = at + records.size
  })

  if is_finished { @pack_index() }
}

// Call this once the table can't grow. It does nothing if the table isn't all indexed.
fn Table.pack_index(edit self) {
  if @index is none and @indexed_to == @end and @end <= index.max_table_size {
    @index = Index.of(replace(edit @recent, Chains()).links)
  }
}
