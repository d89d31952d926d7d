import system { FakeDisk }
import ./helpers { deletion, put }

with Fs, Disk, FileInfo, FileControl = FakeDisk.new()

fn sample(edit disk: Files) -> Buffer {
  var buffer = Buffer(edit disk)
  for written in [put("c", "old"), put("a", "1"), deletion("b"), put("c", "3")] {
    buffer.log(edit disk, written)
  }

  buffer
}

fn drain(take buffer: Buffer) -> List<Entry> {
  var entries = List<Entry>()
  while buffer.first() is not none { entries.push(buffer.pop_first()) }
  expect buffer.size == 0
  entries
}

test "the latest write of each key is kept, in order" {
  var disk = files.create("db")
  buffer = sample(edit disk)
  expect buffer.logged_bytes == 57 and buffer.size == 41
  expect buffer.get("c") == put("c", "3") and buffer.get("d") is none
  expect drain(buffer) == [put("a", "1"), deletion("b"), put("c", "3")]
}

test "a buffer is restored from its log, without the keys that were merged" {
  var disk = files.create("db")
  saved = bytes.encode(sample(edit disk))
  var whole = bytes.try_decode<Buffer>(saved) else panic("it was just encoded")
  var rest = copy whole
  whole.restore(disk)
  rest.restore(disk, boundary: copy "b".bytes)
  expect drain(whole) == [put("a", "1"), deletion("b"), put("c", "3")]
  expect drain(rest) == [put("c", "3")]
}
