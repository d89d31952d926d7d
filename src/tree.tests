import random
import system { FakeDisk }
import ./helpers { deletion, put }

with Fs, Disk, FileInfo, FileControl = FakeDisk.new()

// A write to one of `key_count` keys, of 15 to 32 bytes. One in five is a deletion.
fn random_write(edit rng: random.Rng, key_count: Int) -> Entry {
  key = rng.below(key_count).zero_pad(3)
  if rng.below(5) == 0 { return deletion(key) }
  Entry { key: copy key.bytes, value: List.filled(rng.below(18), u8(rng.below(256))) }
}

test "reads match a plain map after every write" (seed: u16) {
  var rng = random.new(seed), disk = files.create("db"), model = Map<List<u8>, List<u8>?>()
  config = Config { cap: [32, 64, 4096][rng.below(3)], buffer: 128, growth: 2 + rng.below(3) }
  var tree = Tree(edit disk, config)
  for _ in 0..150 {
    written = random_write(edit rng, 30)
    if tree.write(edit disk, written).refusal is none { model[written.key] = written.value }
    for key, value in model { expect tree.get(disk, key) == value }
  }

  expect tree.get(disk, "never written") is none
}

test "a write that's too large to merge is refused, and does no work" {
  var disk = files.create("db")
  var tree = Tree(edit disk, each(Config { cap: 20 }, Config { buffer: 80 }))
  expect tree.write(edit disk, put("k", "12345678")) == Charge { size: 21, refusal: :too_large }
  expect disk.uncommitted_bytes == 0
  expect tree.write(edit disk, put("k", "1234567")) == Charge { size: 20 }
}
