import random
import ./entry { Entry }

pub fn put(key: Str, value: Str) -> Entry { Entry { key: copy key.bytes, value: copy value.bytes } }

pub fn deletion(key: Str) -> Entry { Entry { key: copy key.bytes, value: none } }

// A write to one of `key_count` keys, of 15 to 32 bytes. One in five is a deletion.
pub fn random_write(edit rng: random.Rng, key_count: Int) -> Entry {
  key = rng.below(key_count).zero_pad(3)
  if rng.below(5) == 0 { return deletion(key) }
  Entry { key: copy key.bytes, value: List.filled(rng.below(18), u8(rng.below(256))) }
}
