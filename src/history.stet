// The totals of every write, and the record of what the latest were charged. It has no keys or
// values. Each entry of its files holds a batch of charges, and its key is how many, and then how
// many came before them. Nothing is ever rewritten: old charges go a whole file at a time.
//
// The `length` that these functions take is how many of the latest writes have to be remembered.

import bytes { Bytes }
import ./charge { Charge }
import ./cursor { Cursor }
import ./entry { View }
import ./file_id { FileId }
import ./files { Files }
import ./legacy
import ./reader { unbounded }

const batch_bytes = 16_000

// A file is full once it has this many bytes, and an eighth of the writes to be remembered.
const min_file_bytes = 1 << 17

// A record this small has room for a second copy of itself within its spare megabyte.
const small_record_bytes = 1 << 19

// `writes` includes the refused ones, and `accepted_bytes` doesn't.
pub data Totals {
  writes: Int = 0,
  refusals: Int = 0,
  accepted_bytes: Int = 0,
  work: Int = 0,
  most_work: Int = 0,
}

// A file of charges, of which the last is for write number `end`.
data Segment { number: Size, size: Size, end: Int }

fn Segment.file(self) -> FileId { :history(@number) }

pub type History {
  pub readonly totals: Totals = Totals {},
  forgotten: Int = 0,        // the writes that come before the first file's
  full: List<Segment> = [],  // oldest first
  file_number: Size = 0,     // of the file that's being filled
  file_size: Size = 0,
  batch: List<u8> = [],  // packed charges that aren't in the file yet
  batch_count: u32 = 0,
}
  claim every method except [record] { @totals == old @totals }

// `flush` has to come before it's saved.
pub History is Bytes {
  skip batch
  skip batch_count
}

pub fn History.new() -> History { History {} }

pub fn History.record(edit self, edit disk: Files, charged: Charge, length: Size) {
  claim @totals.writes == old @totals.writes + 1
  claim @totals.refusals == old @totals.refusals + Int(charged.refusal is not none)
  claim @totals.accepted_bytes
    == old @totals.accepted_bytes + if charged.refusal is none { charged.size } else { 0 }
  claim @totals.work == old @totals.work + charged.work()
  claim @totals.most_work == max(old @totals.most_work, charged.work())

  @totals.writes += 1
  if charged.refusal is none {
    @totals.accepted_bytes += charged.size
  } else {
    @totals.refusals += 1
  }

  work = charged.work()
  @totals.work += work
  @totals.most_work = max(@totals.most_work, work)

  charged.pack(edit @batch)
  @batch_count += 1
  if @batch.size >= batch_bytes { @append_batch(edit disk, length) }
}

// The charges wait in memory for a commit, which is also what removes the files that they replace.
fn History.append_batch(edit self, edit disk: Files, length: Size) {
  latest = @latest()
  if latest.size >= min_file_bytes and latest.end - @writes_before(@full.size) >= length / 8 {
    @full.push(latest)
    (@file_number, @file_size) = (disk.new_number(), 0)
  }

  var record = List<u8>()
  key = concat([replace(edit @batch_count, 0).le_bytes(), u64(latest.end).le_bytes()])
  View { key, value: @batch[..] }.encode_to(edit record)
  at = replace(edit @file_size, @file_size + record.size)
  disk.append(:history(@file_number), at, record)
  @batch.clear()
}

// Hands the disk what's only in memory, and forgets the files that are no longer needed.
pub fn History.flush(edit self, edit disk: Files, length: Size) {
  claim @forgotten == old @forgotten or @forgotten <= @totals.writes - length

  if not @batch.is_empty() { @append_batch(edit disk, length) }
  expired = @files_up_to(@totals.writes - length)
  @forgotten = @writes_before(expired)
  @full.remove_range(0, expired)
}

// A commit saves the new charges before it removes the old, so the folder has both for a moment.
// This says when one has to begin, for that to stay within twice `length` charges and a megabyte.
pub fn History.is_removal_overdue(self, length: Size) -> Bool {
  expired = @files_up_to(@totals.writes - length)
  @writes_before(expired) - @forgotten > length / 2
    and @full[expired..].sum(segment => Int(segment.size)) + @file_size > small_record_bytes
}

pub fn History.files(self) -> List<FileId> {
  (@full + [@latest()]).filter(segment => segment.size > 0).map(segment => segment.file())
}

fn History.latest(self) -> Segment {
  Segment { number: @file_number, size: @file_size, end: @totals.writes - Int(@batch_count) }
}

// How many of the full files have nothing after write `number`.
fn History.files_up_to(self, number: Int) -> Size {
  @full.find_where(segment => segment.end > number) else @full.size
}

fn History.writes_before(self, position: Size) -> Int {
  if position == 0 { @forgotten } else { @full[position - 1].end }
}

// How far a reader has got. `position` is that of its file.
pub type Bookmark { position: Size, at: Size = 0, loaded: Cursor = Cursor.empty(), writes: Int }

// The start of the first file that may have a write after the first `skipped`.
pub fn History.bookmark(self, skipped: Int) -> Bookmark {
  position = @files_up_to(skipped)
  Bookmark { position, writes: @writes_before(position) }
}

// The charges of some writes, which come after `earlier` others.
pub type Charges {
  pub readonly earlier: Int,
  pub readonly count: Int,
  packed: List<u8>,
  file: FileId,
  first_limit: Size,
}

// `first_limit` is for `Charge.unpack`.
pub fn History.next_charges(
  self,
  edit disk: Files,
  edit bookmark: Bookmark,
  first_limit: Size,
) -> Charges? {
  if bookmark.loaded.is_empty() and @full.get(bookmark.position)?.size == bookmark.at {
    (bookmark.position, bookmark.at) = (bookmark.position + 1, 0)
  }

  segment = if bookmark.position < @full.size { @full[bookmark.position] } else { @latest() }
  file = segment.file()
  if bookmark.loaded.is_empty() and bookmark.at < segment.size {
    bookmark.loaded = disk.read_entries(file, bookmark.at, segment.size, unbounded)
    bookmark.at += bookmark.loaded.rest().size
  }

  var charges = Charges { earlier: bookmark.writes, count: 0, packed: [], file, first_limit }
  if bookmark.loaded.is_empty() {
    if bookmark.writes >= @totals.writes { return none }
    (charges.count, charges.packed) = (@totals.writes - bookmark.writes, @batch)
  } else {
    (charges.count, charges.packed) =
      read_batch(bookmark.loaded.view(), bookmark.writes, first_limit) else fail file.damaged()
    bookmark.loaded.advance()
  }

  bookmark.writes += charges.count
  charges
}

// Returns the number of charges, and the charges packed.
fn read_batch(stored: View, earlier: Int, first_limit: Size) -> (Int, List<u8>)? {
  value = try stored.value
  count = stored.key.le32(0) else return legacy.read_unpacked_charges(value, first_limit)

  // An unnumbered batch (legacy.stet) doesn't say how many came before.
  if stored.key.le64(4) is some(stated) and stated != u64(earlier) { return none }
  (Int(count), copy value)
}

// Calls `visit` with each write's number, counting from 1, and its charge.
pub inline fn Charges.each(self, visit: fn(Int, Charge)) {
  var charged = Charge { size: 0 }, at: Size = 0
  for number in @earlier + 1..=@earlier + @count {
    at = charged.unpack(@packed, at, @first_limit) else fail @file.damaged()
    visit(number, charged)
  }
}
