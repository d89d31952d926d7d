import system { FakeDisk }
import ./entry { Entry }
import ./helpers { put, take_all }

with Fs, Disk, FileInfo, FileControl = FakeDisk.new()

fn read_all(contents: [u8]) -> List<Entry> {
  io.save("1.log", contents)
  var entries = List<Entry>(), at: Size = 0
  while at < contents.size {
    var found = read_entries(io.open("1.log"), :log(1), at, contents.size)
    entries.append(take_all(edit found))
    at += found.take_passed()
  }

  entries
}

test "entries are read back, whether smaller or larger than the read-ahead" (sizes: List<u16>) {
  entries = sizes.map(size => Entry { key: [1], value: List.filled(2 * Int(size), u8(7)) })
  expect read_all(entries.flat_map(written => written.encode())) == entries
}

test "a file that ends inside an entry is damaged" {
  record = Entry { key: [1], value: some([2, 3]) }.encode()
  expect read_all(record[..each(1..record.size)]) fails Problem.damaged("1.log")
}

test "damage is reported when its entry is reached, and not before" {
  var records = put("a", "1").encode() + put("b", "2").encode()
  records[20] ^= 1
  expect read_all(records) fails Problem.damaged("1.log")
  var found = read_entries(io.open("1.log"), :log(1), 0, records.size)
  expect take_all(edit found) == [put("a", "1")]
}
