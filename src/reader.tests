import system { FakeDisk }

with Fs, Disk, FileInfo, FileControl = FakeDisk.new()

fn read_all(contents: [u8]) -> List<Entry> {
  var disk = files.create("db")
  disk.append(:log(1), 0, contents)
  var reader = Reader(:log(1), 0, contents.size), entries = List<Entry>()
  while reader.next(disk) is some(found) { entries.push(found) }
  entries
}

test "entries are read back, whether smaller or larger than the read-ahead" (sizes: List<u16>) {
  entries = sizes.map(size => Entry { key: [1], value: List.filled(size, u8(7)) })
  expect read_all(entries.flat_map(written => written.encode())) == entries
}

test "a file that ends inside an entry is damaged" {
  record = Entry { key: [1], value: some([2, 3]) }.encode()
  expect read_all(record[..each(1..record.size)]) fails Problem.damaged("1.log")
}
