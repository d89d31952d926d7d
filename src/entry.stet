// An entry is one write, and is the unit that logs and tables are made of. It's stored as a
// header of three little-endian 32-bit numbers, followed by the key and the value:
//
//     checksum of the rest | size of the key | size of the value plus 1, or 0 for a deletion
must only panic explicitly

import crc
import ./format_specs { first_key, first_size, first_value }

pub const header_size = 12
pub const max_size = 1 << 30

const prefetch_distance = 384

// An entry, which borrows its bytes from a request or from a stored record. One with no value is a
// deletion, which hides the key's older entries.
pub data View { key: [u8], value: [u8]? }

// The bytes that the entry takes in a file. Capacity, debt and work are all counted in these.
pub inline fn View.size(self) -> Int {
  claim result >= header_size

  header_size + @key.size + if @value is some(value) { value.size } else { 0 }
}

pub fn View.encode_to(self, edit out: List<u8>) {
  require @size() <= max_size
  claim out.size == old out.size + @size() and out[..old out.size] == old out
  claim first_size(out[old out.size..]) == @size()
  claim first_key(out[old out.size..]) == @key and first_value(out[old out.size..]) == @value

  at = out.size
  prefetch_after(out, at)
  out.put_le32(0)
  out.put_le32(u32(@key.size))
  out.put_le32(if @value is some(value) { u32(value.size + 1) } else { 0 })
  out.extend(@key)
  if @value is some(value) { out.extend(value) }
  out.store_le32(at, crc.crc32c(0, out[at + 4..]))
}

// A write comes back to each stream of entries too seldom for the processor to see the pattern.
pub inline fn prefetch_after(records: [u8], at: Size) {
  for line in 0..3 { records.prefetch(at + prefetch_distance + 64 * line) }
}
