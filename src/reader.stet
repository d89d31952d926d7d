// Reads entries from a file, and checks them.

import io
import ./cursor { Cursor }
import ./entry
import ./files { FileId, Problem }
import ./stored

pub const read_ahead_bytes = 1 << 16

// Returns at least one entry from `from..end`, and as many more as are in its first `read_ahead`
// bytes. Damage is only reported in the first, so that it doesn't stop a read that ends before it.
pub fn read_entries(file: io.File, id: FileId, from: Size, end: Size) -> Cursor {
  records = read_first(file, id, from, end, read_ahead_bytes)
  var checked = stored.size_at(records, 0)
  while stored.is_intact_at(records, checked) { checked += stored.size_at(records, checked) }
  Cursor(Frozen.of(records), 0, checked)
}

// Returns bytes that begin with the entry at `from`. It takes one read if that's within `guess`.
pub fn read_first(file: io.File, id: FileId, from: Size, end: Size, guess: Size) -> List<u8> {
  read_first_by(id, from, end, guess, size => file.read_exact(from, size))
}

// `read` returns so many bytes from `from` on, or none if the file ends first.
pub inline fn read_first_by(
  id: FileId,
  from: Size,
  end: Size,
  guess: Size,
  read: fn(Size) -> List<u8>? fails io.Error,
) -> List<u8> {
  if end - from < entry.header_size { fail damaged(id) }
  var records = read(min(max(guess, entry.header_size), end - from)) else fail damaged(id)

  size = stored.size_at(records, 0)
  if size > end - from { fail damaged(id) }
  if size > records.size { records = read(size) else fail damaged(id) }
  if not stored.is_intact_at(records, 0) { fail damaged(id) }
  records
}

fn damaged(id: FileId) -> Problem { :damaged(id.file_name()) }
