import random
import ./helpers { varied_key }

test "prefixes never disagree with the order of their keys" (seed: u16) {
  var rng = random.new(seed)
  for _ in 0..50 {
    (a, b) = (varied_key(edit rng), varied_key(edit rng))
    if prefix_of(a).is_before(prefix_of(b)) { expect a < b }
    expect prefix_in(a + List.filled(16, u8(7)), a.size) == prefix_of(a)
    if a < b {
      expect prefix_of(a).is_before(prefix_of(b)) or prefix_of(a) == prefix_of(b)
    }
  }
}

test "similar keys are spread evenly, by both ends of their hashes" {
  width = each(4, 16, 40)
  hashes = List.filled_by(2000, n => hash(0x1234_5678_9abc_def1, n.zero_pad(width)))
  expect Set.of(hashes).size == 2000
  for part in 0..16 {
    expect 80 < hashes.count(hashed => Int(hashed >> 28) == part) < 170
    expect 80 < hashes.count(hashed => Int(hashed & 15) == part) < 170
  }
}
