// Reads entries from a file, and checks them.

import io
import ./cursor { Cursor }
import ./entry
import ./file_id { FileId }
import ./problem { Problem }
import ./stored

pub const read_ahead_bytes = 1 << 16

// What the manifest says of a part of a table: a key that comes before it, and its own last key.
pub data Bounds { after: List<u8>? = none, last: List<u8>? = none }

// A part of a file that holds whole entries.
pub data Span { file: FileId, from: Size, to: Size, bounds: Bounds }

// For a log or the history, whose keys are in no order.
pub const unbounded = Bounds {}

// Returns at least one entry from `from..end`, and as many more as are in its first `read_ahead`
// bytes. A bad checksum is only reported in the first, so that it doesn't stop a read that ends
// before it. A table's keys also have to ascend, within the bounds.
pub fn read_entries(
  file: io.File,
  id: FileId,
  from: Size,
  end: Size,
  bounds: Bounds,
  read_ahead: Size = read_ahead_bytes,
) -> Cursor {
  records = read_first(file, id, from, end, read_ahead)
  var last_at: Size = 0, last = stored.head_at(records, 0)
  while stored.is_intact_at(records, last_at + last.size) {
    next_at = last_at + last.size
    next = stored.head_at(records, next_at)
    if id is :table(_) and not last.prefix.is_before(next.prefix) {
      if stored.key_at(records, last_at) >= stored.key_at(records, next_at) { fail id.damaged() }
    }

    (last_at, last) = (next_at, next)
  }

  checked = last_at + last.size
  last_key = stored.key_at(records, last_at)
  if not bounds.allow(stored.key_at(records, 0), last_key, is_at_end: from + checked == end) {
    fail id.damaged()
  }

  if id is :table(_) and is_misplaced(file, id, from + checked, end, last_key) { fail id.damaged() }
  Cursor(Frozen.of(records), 0, checked)
}

fn Bounds.allow(self, first_key: [u8], last_key: [u8], is_at_end: Bool) -> Bool {
  if @after is some(key) and first_key <= key[..] { return false }
  last = @last else return true
  if is_at_end { last_key == last[..] } else { last_key < last[..] }
}

// Whether there's an intact entry at `at` whose key isn't after `previous`. An entry that comes too
// early only shows by the next one, so a chunk's last is compared with that before it's used.
fn is_misplaced(file: io.File, id: FileId, at: Size, end: Size, previous: [u8]) -> Bool {
  if end - at < entry.header_size { return false }
  needed = min(entry.header_size + previous.size + 1, end - at)
  start = file.read_exact(at, needed) else return false
  if previous < start[entry.header_size..].first_items(start.load_le32(4)) { return false }
  _ = read_first(file, id, at, end, needed) catch Problem(_) { return false }
  true
}

// Returns bytes that begin with the entry at `from`. It takes one read if that's within `guess`.
pub fn read_first(file: io.File, id: FileId, from: Size, end: Size, guess: Size) -> List<u8> {
  read_first_by(id, from, end, guess, size => file.read_exact(from, size))
}

// `read` returns so many bytes from `from` on, or none if the file ends first.
pub inline fn read_first_by(
  id: FileId,
  from: Size,
  end: Size,
  guess: Size,
  read: fn(Size) -> List<u8>? fails io.Error,
) -> List<u8> {
  if end - from < entry.header_size { fail id.damaged() }
  var records = read(min(max(guess, entry.header_size), end - from)) else fail id.damaged()

  size = stored.size_at(records, 0)
  if size > end - from { fail id.damaged() }
  if size > records.size { records = read(size) else fail id.damaged() }
  if not stored.is_intact_at(records, 0) { fail id.damaged() }
  records
}
