// A finished table's hash index, in about 4.5 bytes for each entry. It's kept in memory just as
// it's saved, as little-endian 32-bit numbers:
//
//     bits in an offset | number of buckets | where each bucket starts, and the last ends | items
//
// An item has an entry's offset in its low bits, and as much of the key's hash as fits above them.

import io
import ./chains { Link }
import ./entry { View }
import ./file_id { FileId }
import ./keys
import ./reader { Span }
import ./stored

const items_per_bucket = 8
const starts_at = 8

// This many items are compared at once, so as many blanks follow the last.
const lanes = 16

// The offsets have to fit in an item.
pub const max_table_size = 1 << 31

type OffsetBits = Int where 0 <= it < 32

pub type Index { packed: List<u8>, offset_bits: OffsetBits, buckets: u32, items_at: Size }

fn Index.new(take packed: List<u8>) -> Index {
  (offset_bits, buckets) = (packed.load_le32(0), packed.load_le32(4))
  Index { packed, offset_bits, buckets, items_at: starts_at + 4 * (Int(buckets) + 1) }
}

inline fn bucket_of(hash: u32, buckets: u32) -> Size { Size((u64(hash) * u64(buckets)) >> 32) }

// How finely an index tells keys apart. The defaults go by the whole hash, as `Chains` does.
pub data Sieve { seed: u64, offset_bits: OffsetBits = 0, buckets: u32 = 1 }

// Whether a search for one of these keys is offered the other's entry too.
pub fn Sieve.confuses(self, key: [u8], other: [u8]) -> Bool {
  (hash, other_hash) = (keys.hash(@seed, key), keys.hash(@seed, other))
  bucket_of(hash, @buckets) == bucket_of(other_hash, @buckets)
    and hash <<% @offset_bits == other_hash <<% @offset_bits
}

pub inline fn Index.sieve(self, seed: u64) -> Sieve {
  Sieve { seed, offset_bits: @offset_bits, buckets: @buckets }
}

// The links have to be in the order of their offsets.
pub fn Index.of(links: [Link]) -> Index {
  offset_bits = u32(links.last()?.at else 0).bit_width()
  buckets = u32(links.size / items_per_bucket + 1)

  // Each bucket is filled from its end, which leaves its start here.
  var starts = List.filled(Int(buckets) + 1, u32(0)), total: u32 = 0
  for link in links { starts[bucket_of(link.hash, buckets)] += 1 }
  for edit start in starts {
    total += start
    start = total
  }

  items_at = starts_at + 4 * starts.size
  var packed = List.filled(items_at + 4 * (links.size + lanes), u8(0))
  for link in links {
    edit start = starts[bucket_of(link.hash, buckets)]
    start -= 1
    packed.store_le32(items_at + 4 * Int(start), (link.hash <<% offset_bits) | u32(link.at))
  }

  packed.store_le32(0, u32(offset_bits))
  packed.store_le32(4, buckets)
  for bucket, start in starts { packed.store_le32(starts_at + 4 * bucket, start) }
  Index(packed)
}

// Indexes a finished table, and adds the index to its file as one more entry.
pub fn save(file: io.File, table: Span, seed: u64) {
  var links = List<Link>(), at = table.from
  while at < table.to {
    entries = reader.read_entries(file, table.file, at, table.to, table.bounds)
    records = entries.rest()
    stored.each_offset(records, offset => {
      links.push(Link(keys.hash(seed, stored.key_at(records, offset)), at + offset))
    })

    at += records.size
  }

  var record = List<u8>()
  View { key: [], value: Index.of(links).packed[..] }.encode_to(edit record)
  file.write_at(table.to, record)
}

// Reads the index that `save` added at offset `at`, after the entry for `last_key`. Another table's
// index would have a good checksum too, and would say that this one's keys are missing.
pub fn read(file: io.File, id: FileId, at: Size, last_key: [u8], seed: u64) -> Index {
  end = max(file.size(), at)
  var packed = reader.read_first(file, id, at, end, guess: end - at)
  if not stored.key_at(packed, 0).is_empty() { fail id.damaged() }
  packed.truncate(stored.size_at(packed, 0))
  packed.remove_range(0, entry.header_size)
  saved = Index(packed)

  is_its_own = saved.find(keys.hash(seed, last_key), from => {
    record = reader.read_first(file, id, from, at, guess: 0)
    stored.key_at(record, 0) == last_key and from + stored.size_at(record, 0) == at
  })

  if not is_its_own { fail id.damaged() }
  saved
}

inline fn Index.start_at(self, hash: u32) -> Size { starts_at + 4 * bucket_of(hash, @buckets) }

pub inline fn Index.prefetch_start(self, hash: u32) { @packed.prefetch(@start_at(hash)) }

pub inline fn Index.prefetch_bucket(self, hash: u32) {
  at = @items_at + 4 * Int(@packed.load_le32(@start_at(hash)))
  for line in 0..2 { @packed.prefetch(at + (4 * lanes - 1) * line) }
}

// Offers `is_match` the offset of each entry that may have this hash, until it accepts one.
pub inline fn Index.find<E>(self, hash: u32, is_match: fn(Size) -> Bool fails E) -> Bool {
  var first = Int(@packed.load_le32(@start_at(hash)))
  end = Int(@packed.load_le32(@start_at(hash) + 4))
  tag = hash <<% @offset_bits
  while first < end {
    items = @packed[@items_at + 4 * first..][..4 * lanes]
    var matches: u32 = 0
    for lane in 0..lanes {
      matches |= if (items.load_le32(4 * lane) ^ tag) >> @offset_bits == 0 {
        u32(1) << lane
      } else {
        0
      }
    }

    matches &= (u32(1) << min(end - first, lanes)) - 1
    while matches != 0 {
      if is_match(items.load_le32(4 * matches.trailing_zeros()) ^ tag) { return true }
      matches &= matches - 1
    }

    first += lanes
  }

  false
}
