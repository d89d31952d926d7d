import random
import system { FakeDisk }
import ./helpers { Entry, db, deletion, put, take_all, varied_write }

with Fs, Disk, FileInfo, FileControl = FakeDisk.new()

fn sample(edit disk: Files) -> Buffer {
  var buffer = Buffer(edit disk)
  for written in [put("c", "old"), put("a", "1"), deletion("b"), put("c", "3")] {
    buffer.log(written.view(), disk.hash(written.key))
  }

  buffer.flush(edit disk)
  buffer
}

fn drain(take buffer: Buffer) -> List<Entry> {
  var entries = List<Entry>()
  buffer.finish_sorting()
  loop {
    var gathered = buffer.next_entries()
    if gathered.is_empty() { break }
    entries.append(take_all(edit gathered))
    buffer.drop_first(gathered.take_passed())
  }

  expect buffer.size == 0
  entries
}

test "the latest write of each key is kept, in order" {
  var disk = files.create(db())
  buffer = sample(edit disk)
  expect buffer.logged_bytes == 57 and buffer.size == 41
  expect buffer.get("c", disk.hash("c")) == put("c", "3").view()
  expect buffer.get("d", disk.hash("d")) is none
  expect drain(buffer) == [put("a", "1"), deletion("b"), put("c", "3")]
}

test "a buffer is restored from its log, without the keys that were merged" {
  var disk = files.create(db())
  saved = bytes.encode(sample(edit disk))
  var whole = bytes.try_decode<Buffer>(saved) else panic("it was just encoded")
  var rest = copy whole
  whole.restore(edit disk)
  rest.restore(edit disk, boundary: copy "b".bytes)
  expect drain(whole) == [put("a", "1"), deletion("b"), put("c", "3")]
  expect drain(rest) == [put("c", "3")]
}

fn expect_sorts(writes: [Entry]) {
  var disk = files.create(db())
  var buffer = Buffer(edit disk)
  for written in writes { buffer.log(written.view(), disk.hash(written.key)) }
  latest = Map.of(writes, written => (copy written.key, copy written)).values()
  expect drain(buffer) == latest.sorted_by(written => written.key[..])
}

test "keys that only differ late, or by their zeros, are sorted" (seed: u16, count: u8) {
  var rng = random.new(seed)
  expect_sorts(List.filled_by(count, _ => varied_write(edit rng)))
}

test "a buffer of several blocks is drained in order" {
  expect_sorts(List.filled_by(20_000, n => put("key{n * 7919 % 17_000}", "{n}")))
}
