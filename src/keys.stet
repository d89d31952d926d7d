// Quick ways to order keys and to hash them.

// A key's first 16 bytes, padded with zeros. Keys with different prefixes are in the order of their
// prefixes, so most comparisons never look at the keys themselves.
pub data Prefix { high: u64, low: u64 }

pub const lowest = Prefix { high: 0, low: 0 }
pub const highest = Prefix { high: ~u64(0), low: ~u64(0) }

spec fn byte_at(key: [u8], at: Int) -> Int {
  if 0 <= at < key.size { key[at] } else { 0 }
}

spec fn word_of(key: [u8], at: Int) -> Int {
  0x100_0000_0000_0000 * byte_at(key, at)
    + 0x1_0000_0000_0000 * byte_at(key, at + 1)
    + 0x100_0000_0000 * byte_at(key, at + 2)
    + 0x1_0000_0000 * byte_at(key, at + 3)
    + 0x100_0000 * byte_at(key, at + 4)
    + 0x1_0000 * byte_at(key, at + 5)
    + 0x100 * byte_at(key, at + 6)
    + byte_at(key, at + 7)
}

pub spec fn Prefix.is_of(self, key: [u8]) -> Bool {
  opaque
  @high == word_of(key, 0) and @low == word_of(key, 8)
}

pub proof fn prefixes_sort_as_keys(first: Prefix, a: [u8], second: Prefix, b: [u8]) {
  require first.is_of(a), second.is_of(b)
  claim if first.is_before(second) { a < b }
  claim if second.is_before(first) { b < a }
}

pub inline fn prefix_of(key: [u8]) -> Prefix {
  claim result.is_of(key)

  if key.size >= 16 {
    return Prefix { high: key.load_be64(0), low: key.load_be64(8) }
  }

  Prefix { high: word_at(key, 0), low: word_at(key, 8) }
}

const masks: List<Prefix> = List.filled_by(17, size => prefix_of(List.filled(size, u8(0xff))))

// The prefix of a key that starts `bytes`. This is quicker, but reads past a short key's end.
pub inline fn prefix_in(bytes: [u8], key_size: Size) -> Prefix {
  require bytes.size >= 16
  claim result.is_of(bytes[..min(key_size, 16)])

  mask = masks[min(key_size, 16)]
  Prefix { high: bytes.load_be64(0) & mask.high, low: bytes.load_be64(8) & mask.low }
}

// The eight bytes from `at` on, padded with zeros, as a number that sorts as they do.
pub inline fn word_at(key: [u8], at: Size) -> u64 {
  claim result == word_of(key, at)

  if at + 8 <= key.size { return key.load_be64(at) }
  if at >= key.size { return 0 }
  key[at..].load_le64_padded().swap_bytes()
}

pub inline fn Prefix.is_before(self, other: Prefix) -> Bool {
  (@high < other.high) | ((@high == other.high) & (@low < other.low))
}

pub inline fn Prefix.equals(self, other: Prefix) -> Bool {
  ((@high ^ other.high) | (@low ^ other.low)) == 0
}

// Each store has a secret seed, so that nobody can choose keys that collide. Saved indexes hold
// these hashes, so the function can't change.
pub inline fn hash(seed: u64, key: [u8]) -> u32 {
  var state = seed ^ 0x9e37_79b9_7f4a_7c15, at: Size = 0
  while at + 16 < key.size {
    state = mix(key.load_le64(at) ^ seed, key.load_le64(at + 8) ^ state)
    at += 16
  }

  last = prefix_of(key[at..])
  state = mix(last.high ^ seed, last.low ^ state)
  u32(mix(state ^ u64(key.size), 0xbf58_476d_1ce4_e5b9) >> 32)
}

inline fn mix(a: u64, b: u64) -> u64 { (a *% b) ^ a.mul_high(b) }
