// What stored bytes mean, for claims to use. This follows the layout in entry.stet, and shares no
// code with what reads or writes it.

pub spec data Decoded { key: List<u8>, value: List<u8>? }

spec fn number_at(bytes: [u8], at: Int) -> Int {
  if 0 <= at <= bytes.size - 4 { bytes.load_le32(at) } else { 0 }
}

// These are about the first entry in the bytes.

pub spec fn first_size(bytes: [u8]) -> Int {
  claim result >= 12

  12 + number_at(bytes, 4) + max(number_at(bytes, 8) - 1, 0)
}

pub spec fn first_key(bytes: [u8]) -> [u8] {
  bytes[min(12, bytes.size)..min(12 + number_at(bytes, 4), bytes.size)]
}

pub spec fn first_value(bytes: [u8]) -> [u8]? {
  if number_at(bytes, 8) == 0 { return none }
  bytes[min(12 + number_at(bytes, 4), bytes.size)..min(first_size(bytes), bytes.size)]
}

pub spec fn first_entry(bytes: [u8]) -> Decoded {
  Decoded { key: first_key(bytes), value: first_value(bytes) }
}

pub spec fn entries(bytes: [u8]) -> [Decoded] {
  if first_size(bytes) > bytes.size { return [] }
  [first_entry(bytes)] + entries(bytes[first_size(bytes)..])
}

// Whether the bytes end where an entry does.
pub spec fn is_whole(bytes: [u8]) -> Bool {
  if first_size(bytes) > bytes.size {
    bytes.size == 0
  } else {
    is_whole(bytes[first_size(bytes)..])
  }
}

pub proof fn first_ignores_the_rest(bytes: [u8], end: Int) {
  require first_size(bytes) <= end <= bytes.size
    or (0 <= end <= bytes.size and first_size(bytes[..end]) <= end)
  claim first_size(bytes[..end]) == first_size(bytes)
  claim first_key(bytes[..end]) == first_key(bytes)
  claim first_value(bytes[..end]) == first_value(bytes)
}

// Copying the first entry of `from` to the end of `to` adds just that entry.
pub proof fn first_moves_whole(from: [u8], to: [u8]) {
  require first_size(from) <= from.size

  spec joined = to + from[..first_size(from)]
  claim first_key(joined[to.size..]) == first_key(from)
  claim if is_whole(to) {
    is_whole(joined) and entries(joined) == entries(to) + [first_entry(from)]
  }

  if is_whole(to) { entries_join(to, from[..first_size(from)]) }
}

proof fn entries_join(first: [u8], second: [u8]) {
  require is_whole(first)
  claim entries(first + second) == entries(first) + entries(second)
  claim is_whole(first + second) == is_whole(second)

  if first.size > 0 {
    first_ignores_the_rest(first + second, first.size)
    entries_join(first[first_size(first)..], second)
  }
}
