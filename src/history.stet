// The record of what every write was charged. It has no keys or values. Each entry of its file
// holds a batch of charges, and its key is how many, and then how many came before them.

import bytes { Bytes }
import ./charge { Charge }
import ./cursor { Cursor }
import ./entry { View }
import ./files { FileId, Files, Problem }
import ./reader { unbounded }

const batch_bytes = 16_000

pub const file: FileId = :history

// `writes` includes the refused ones, and `accepted_bytes` doesn't.
pub data Totals {
  writes: Int = 0,
  refusals: Int = 0,
  accepted_bytes: Int = 0,
  work: Int = 0,
  most_work: Int = 0,
}

// The first release saved these, under an empty key.
data Batch is Bytes { charges: List<Charge> = [] }

pub type History {
  pub readonly totals: Totals = Totals {},
  file_size: Size = 0,
  batch: List<u8> = [],  // packed charges that aren't in the file yet
  batch_count: u32 = 0,
}

// `flush` has to come before it's saved.
pub History is Bytes {
  skip batch
  skip batch_count
}

pub fn History.new() -> History { History {} }

pub fn History.record(edit self, edit disk: Files, charged: Charge) {
  @totals.writes += 1
  if charged.refusal is none {
    @totals.accepted_bytes += charged.size
  } else {
    @totals.refusals += 1
  }

  work = charged.work()
  @totals.work += work
  @totals.most_work = max(@totals.most_work, work)

  charged.pack(edit @batch)
  @batch_count += 1
  if @batch.size >= batch_bytes { @flush(edit disk) }
}

pub fn History.flush(edit self, edit disk: Files) {
  if @batch.is_empty() { return }

  var record = List<u8>()
  count = replace(edit @batch_count, 0)
  key = concat([count.le_bytes(), u64(@totals.writes - Int(count)).le_bytes()])
  View { key, value: @batch[..] }.encode_to(edit record)
  at = replace(edit @file_size, @file_size + record.size)
  disk.append(file, at, record, is_held: false)
  @batch.clear()
}

// How far a reader has got.
pub type Bookmark { at: Size = 0, loaded: Cursor = Cursor.empty(), writes: Int = 0 }

pub fn Bookmark.new() -> Bookmark { Bookmark {} }

// The charges of some writes, which come after `earlier` others.
pub type Charges { pub readonly earlier: Int, pub readonly count: Int, packed: List<u8> }

pub fn History.next_charges(self, edit disk: Files, edit bookmark: Bookmark) -> Charges? {
  if bookmark.loaded.is_empty() and bookmark.at < @file_size {
    bookmark.loaded = disk.read_entries(file, bookmark.at, @file_size, unbounded)
    bookmark.at += bookmark.loaded.rest().size
  }

  var charges = Charges { earlier: bookmark.writes, count: 0, packed: [] }
  if bookmark.loaded.is_empty() {
    if bookmark.writes >= @totals.writes { return none }
    (charges.count, charges.packed) = (@totals.writes - bookmark.writes, @batch)
  } else {
    (charges.count, charges.packed) =
      read_batch(bookmark.loaded.view(), bookmark.writes) else fail damaged()
    bookmark.loaded.advance()
  }

  bookmark.writes += charges.count
  charges
}

// Returns the number of charges, and the charges packed.
fn read_batch(stored: View, earlier: Int) -> (Int, List<u8>)? {
  value = try stored.value

  // Earlier releases didn't say how many came before.
  if stored.key.le64(4) is some(stated) and stated != u64(earlier) { return none }
  if stored.key.le32(0) is some(count) { return (Int(count), copy value) }

  batch = try bytes.try_decode<Batch>(value)
  var packed = List<u8>()
  for charged in batch.charges { charged.pack(edit packed) }
  (batch.charges.size, packed)
}

// Calls `visit` with each write's number, counting from 1, and its charge.
pub inline fn Charges.each(self, visit: fn(Int, Charge)) {
  var charged = Charge { size: 0 }, at: Size = 0
  for number in @earlier + 1..=@earlier + @count {
    at = charged.unpack(@packed, at) else fail damaged()
    visit(number, charged)
  }
}

fn damaged() -> Problem { :damaged(file.file_name()) }
