// An entry is one write, and is the unit that logs and tables are made of. It's stored as a
// header of three little-endian 32-bit numbers, followed by the key and the value:
//
//     checksum of the rest | size of the key | size of the value plus 1, or 0 for a deletion

import crc
import ./keys { Prefix }

pub const header_size = 12
pub const max_size = 1 << 30

const prefetch_distance = 384
const block_size = 192

// An entry with no value is a deletion, which hides the key's older entries.
pub data Entry { key: List<u8>, value: List<u8>? }

// The bytes that the entry takes in a file. Capacity, debt and work are all counted in these.
pub fn Entry.size(self) -> Int {
  claim result >= header_size

  header_size + @key.size + if @value is some(value) { value.size } else { 0 }
}

// An entry that borrows its bytes, from a request or from a stored record.
pub data View { key: [u8], value: [u8]? }

pub fn Entry.view(self) -> View {
  View { key: @key, value: if @value is some(value) { value[..] } else { none } }
}

pub fn View.to_entry(self) -> Entry {
  Entry { key: copy @key, value: if @value is some(value) { copy value } else { none } }
}

pub inline fn View.size(self) -> Int {
  claim result >= header_size

  header_size + @key.size + if @value is some(value) { value.size } else { 0 }
}

pub fn View.encode_to(self, edit out: List<u8>) {
  require @size() <= max_size

  at = out.size
  prefetch_after(out, at)
  out.put_le32(0)
  out.put_le32(u32(@key.size))
  out.put_le32(if @value is some(value) { u32(value.size + 1) } else { 0 })
  out.extend(@key)
  if @value is some(value) { out.extend(value) }
  out.store_le32(at, crc.crc32c(0, out[at + 4..]))
}

pub fn Entry.encode(self) -> List<u8> {
  require @size() <= max_size

  var record = List<u8>()
  record.reserve(@size())
  @view().encode_to(edit record)
  record
}

// These read the record at `at`, which has to be known to be whole.

pub inline fn size_at(records: [u8], at: Size) -> Size {
  header_size + Int(records.load_le32(at + 4)) + max(Int(records.load_le32(at + 8)) - 1, 0)
}

pub inline fn key_at(records: [u8], at: Size) -> [u8] {
  records[at + header_size..at + header_size + Int(records.load_le32(at + 4))]
}

pub inline fn record_at(records: [u8], at: Size) -> [u8] { records[at..at + size_at(records, at)] }

pub inline fn is_deletion_at(records: [u8], at: Size) -> Bool { records.load_le32(at + 8) == 0 }

pub inline fn view_at(records: [u8], at: Size) -> View {
  key = key_at(records, at)
  if is_deletion_at(records, at) { return View { key, value: none } }
  View { key, value: records[at + header_size + key.size..at + size_at(records, at)] }
}

// What it takes to order an entry, and to get past it.
pub data Head { size: Size, prefix: Prefix }

// At the end of the records, the size is 0 and the prefix sorts last.
pub inline fn head_at(records: [u8], at: Size) -> Head {
  if at + header_size + 16 <= records.size {
    start = records[at..at + header_size + 16]
    prefix = keys.prefix_in(start[header_size..], start.load_le32(4))
    return Head { size: size_at(start, 0), prefix }
  }

  if at >= records.size { return Head { size: 0, prefix: keys.highest } }
  Head { size: size_at(records, at), prefix: keys.prefix_of(key_at(records, at)) }
}

// A write comes back to each stream of entries too seldom for the processor to see the pattern.
pub inline fn prefetch_after(records: [u8], at: Size) {
  for line in 0..3 { records.prefetch(at + prefetch_distance + 64 * line) }
}

// Most entries are copied as a block, which needs no branch on their size.
pub inline fn copy_record(records: [u8], at: Size, size: Size, edit out: List<u8>) {
  prefetch_after(out, out.size)
  if size <= block_size and at + block_size <= records.size {
    end = out.size + size
    out.extend(records[at..][..block_size])
    out.truncate(end)
  } else {
    out.extend(records[at..at + size])
  }
}

pub inline fn each_offset<E>(records: [u8], visit: fn(Size) fails E) {
  var at: Size = 0
  while at < records.size {
    visit(at)
    at += size_at(records, at)
  }
}

// Whether a whole, undamaged entry starts at `at`.
pub inline fn is_intact_at(records: [u8], at: Size) -> Bool {
  claim if result { at + size_at(records, at) <= records.size }

  if at > records.size - header_size or size_at(records, at) > records.size - at { return false }
  records.load_le32(at) == crc.crc32c(0, records[at + 4..at + size_at(records, at)])
}
