import system { FakeDisk }
import ./helpers { Entry, put, take_all }

with Fs, Disk, FileInfo, FileControl = FakeDisk.new()

fn read_all(
  contents: [u8],
  id: FileId = :log(1),
  bounds: Bounds = Bounds {},
  read_ahead: Size = read_ahead_bytes,
) -> List<Entry> {
  io.save("./{id.file_name()}", contents)
  var entries = List<Entry>(), at: Size = 0
  while at < contents.size {
    var found =
      read_entries(io.open("./{id.file_name()}"), id, at, contents.size, bounds, read_ahead)
    entries.append(take_all(edit found))
    at += found.take_passed()
  }

  entries
}

test "entries are read back, whether smaller or larger than the read-ahead" (sizes: List<u16>) {
  entries = sizes.map(size => Entry { key: [1], value: List.filled(2 * Int(size), u8(7)) })
  expect read_all(entries.flat_map(written => written.encode())) == entries
}

test "a file that ends inside an entry is damaged" {
  record = Entry { key: [1], value: some([2, 3]) }.encode()
  expect read_all(record[..each(1..record.size)]) fails Problem.damaged("1.log")
}

test "damage is reported when its entry is reached, and not before" {
  var records = put("a", "1").encode() + put("b", "2").encode()
  records[20] ^= 1
  expect read_all(records) fails Problem.damaged("1.log")
  var found = read_entries(io.open("1.log"), :log(1), 0, records.size, unbounded)
  expect take_all(edit found) == [put("a", "1")]
}

test "a table's keys have to ascend, within a chunk and from one chunk to the next" {
  (stem, read_ahead) = ("k".repeat(each(0, 20)), each(1, 30, 70, 1000))
  var records = ["", "a", "aa", "b"].map(ending => put(stem + ending, "v").encode())
  expect read_all(records.flatten(), :table(1), Bounds {}, read_ahead).size == 4

  earlier = each(0..3)
  later = each(earlier + 1..4)
  if each(false, true) { records.swap(earlier, later) } else { records[later] = records[earlier] }
  expect read_all(records.flatten(), :table(1), Bounds {}, read_ahead) fails Problem.damaged(
    "1.table"
  )
}

test "a table's keys have to be within its bounds" {
  records = put("b", "").encode() + put("d", "").encode()
  (after, last) = (each("a", "b"), each("c", "d", "e"))
  bounds = Bounds { after: copy after.bytes, last: copy last.bytes }
  if after == "a" and last == "d" {
    expect read_all(records, :table(1), bounds).size == 2
  } else {
    expect read_all(records, :table(1), bounds) fails Problem.damaged("1.table")
  }
}
