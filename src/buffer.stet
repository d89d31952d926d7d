// The newest writes: a log on disk, and the same entries sorted in memory.

import bytes { Bytes }
import sorted { SortedMap }
import ./entry { Entry }
import ./files { FileId, Files }
import ./reader { Reader }

pub type Buffer {
  log_number: Size,
  pub readonly logged_bytes: Size = 0,
  pub readonly size: Size = 0,  // leaves out entries that were overwritten or merged away
  entries: SortedMap<List<u8>, Entry> = SortedMap(),
} where size <= logged_bytes

// `restore` rebuilds the rest from the log.
pub Buffer is Bytes {
  skip size
  skip entries
}

pub fn Buffer.new(edit disk: Files) -> Buffer { Buffer { log_number: disk.new_number() } }

pub fn Buffer.file(self) -> FileId { :log(@log_number) }

pub fn Buffer.log(edit self, edit disk: Files, take written: Entry) {
  require written.size() <= entry.max_size
  tested claim @logged_bytes == old @logged_bytes + (old written).size()

  disk.append(@file(), @logged_bytes, written.encode())
  @logged_bytes += written.size()
  @remember(written)
}

fn Buffer.remember(edit self, take written: Entry) {
  @size += written.size()
  key = copy written.key
  if @entries.put(key, written) is some(replaced) { @size -= replaced.size() }
}

// Reads the log back, leaving out the keys that have been merged, up to and including `boundary`.
pub fn Buffer.restore(edit self, disk: Files, boundary: List<u8>? = none) {
  var log = Reader(@file(), 0, @logged_bytes)
  while log.next(disk) is some(written) {
    if boundary is some(merged) and written.key <= merged { continue }
    @remember(written)
  }
}

pub fn Buffer.get(self, key: [u8]) -> Entry? { copy try @entries.get(copy key) }

pub fn Buffer.first(self) -> read Entry? {
  first = try @entries.first()
  first.value
}

pub fn Buffer.pop_first(edit self) -> Entry {
  tested claim @size == old @size - result.size()
  tested claim (old self).first() == result

  popped = @entries.pop_first() else panic("the buffer is empty")
  @size -= popped.value.size()
  popped.value
}

// A copy of the entries from `key` on, for a scan to consume.
pub fn Buffer.starting_at(self, key: List<u8>) -> Buffer {
  var rest = Buffer { log_number: @log_number, logged_bytes: @logged_bytes }
  for kept in @entries.iter().at_least(key) { rest.remember(kept.value) }
  rest
}
