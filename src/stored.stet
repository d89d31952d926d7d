// Reads stored entries where they lie. The one at `at` has to be known to be whole, except by
// `is_intact_at`, which is how that's known.

import crc
import ./entry { View, header_size, prefetch_after }
import ./format_specs { first_key, first_size, first_value }
import ./keys { Prefix }

const block_size = 192

pub inline fn size_at(records: [u8], at: Size) -> Size {
  claim result == first_size(records[at..])

  header_size + Int(records.load_le32(at + 4)) + max(Int(records.load_le32(at + 8)) - 1, 0)
}

pub inline fn key_at(records: [u8], at: Size) -> [u8] {
  claim result == first_key(records[at..])

  records[at + header_size..at + header_size + Int(records.load_le32(at + 4))]
}

pub inline fn record_at(records: [u8], at: Size) -> [u8] { records[at..at + size_at(records, at)] }

pub inline fn is_deletion_at(records: [u8], at: Size) -> Bool { records.load_le32(at + 8) == 0 }

pub inline fn view_at(records: [u8], at: Size) -> View {
  claim result.key == first_key(records[at..]) and result.value == first_value(records[at..])
  claim result.size() == first_size(records[at..])

  key = key_at(records, at)
  if is_deletion_at(records, at) { return View { key, value: none } }
  View { key, value: records[at + header_size + key.size..at + size_at(records, at)] }
}

// What it takes to order an entry, and to get past it.
pub data Head { size: Size, prefix: Prefix }

// At the end of the records, the size is 0 and the prefix sorts last.
pub inline fn head_at(records: [u8], at: Size) -> Head {
  claim if at < records.size {
    result.size == first_size(records[at..]) and result.prefix.is_of(first_key(records[at..]))
  } else {
    result.size == 0 and result.prefix == keys.highest
  }

  if at + header_size + 16 <= records.size {
    start = records[at..at + header_size + 16]
    prefix = keys.prefix_in(start[header_size..], start.load_le32(4))
    return Head { size: size_at(start, 0), prefix }
  }

  if at >= records.size { return Head { size: 0, prefix: keys.highest } }
  Head { size: size_at(records, at), prefix: keys.prefix_of(key_at(records, at)) }
}

// Most entries are copied as a block, which needs no branch on their size.
pub inline fn copy_record(records: [u8], at: Size, size: Size, edit out: List<u8>) {
  claim out == old out + records[at..at + size]

  prefetch_after(out, out.size)
  if size <= block_size and at + block_size <= records.size {
    end = out.size + size
    out.extend(records[at..][..block_size])
    out.truncate(end)
  } else {
    out.extend(records[at..at + size])
  }
}

pub inline fn each_offset<E>(records: [u8], visit: fn(Size) fails E) {
  var at: Size = 0
  while at < records.size {
    visit(at)
    at += size_at(records, at)
  }
}

// Whether a whole, undamaged entry starts at `at`.
pub inline fn is_intact_at(records: [u8], at: Size) -> Bool {
  claim if result { at + size_at(records, at) <= records.size }

  if at > records.size - header_size or size_at(records, at) > records.size - at { return false }
  records.load_le32(at) == crc.crc32c(0, records[at + 4..at + size_at(records, at)])
}
