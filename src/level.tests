import system { FakeDisk }
import ./buffer { Buffer }
import ./helpers { Entry, db, deletion, put }

with Fs, Disk, FileInfo, FileControl = FakeDisk.new()

const layout = Layout { table_size: 30, chunk_size: 20, is_held: true }
const keeping = true

fn source_of(edit disk: Files, entries: [Entry]) -> Source {
  var buffer = Buffer(edit disk)
  for written in entries { buffer.log(written.view(), disk.hash(written.key)) }
  buffer.flush(edit disk)
  :buffer(buffer)
}

// Every entry is 14 bytes, but for the deletion's 13. The merge has 97 bytes to rewrite.
fn about_to_merge(edit disk: Files) -> Level {
  var level = Level(layout)
  first = source_of(edit disk, [put("a", "0"), put("b", "0"), put("d", "0"), put("e", "0")])
  level.begin_merge(first, 56)
  _ = level.merge_slice(edit disk, 1000, 1000, keeping)
  second = source_of(edit disk, [put("b", "1"), put("c", "1"), deletion("d")])
  level.begin_merge(second, 41)
  level
}

fn Level.look_up(edit self, edit disk: Files, key: [u8]) -> Entry? {
  probe = Probe(disk.seed, key)
  helpers.look_up(key, (edit places) => @search(edit disk, probe, edit places))
}

fn expect_exact_reads(edit level: Level, edit disk: Files) {
  for wanted in [put("a", "0"), put("b", "1"), put("c", "1"), deletion("d"), put("e", "0")] {
    expect level.look_up(edit disk, wanted.key) == wanted
  }

  expect level.look_up(edit disk, "f") is none
}

test "reads are exact after each step, and a saved merge resumes from there" {
  var disk = files.create(db())
  var level = about_to_merge(edit disk), boundaries = ""
  while level.merge is not none {
    boundaries.add(if level.boundary() is some(key) { key.utf8_lossy() } else { "-" })
    _ = level.merge_slice(edit disk, 1, 1000, keeping)
    expect_exact_reads(edit level, edit disk)

    level.flush(edit disk)
    level = bytes.try_decode<Level>(bytes.encode(level)) else panic("it was just encoded")
    level.restore(edit disk, layout)
    expect_exact_reads(edit level, edit disk)
  }

  expect boundaries == "-aabccd"
  expect level.size() == 69
}

test "a slice passes its goal to finish an entry, but never its limit" {
  var disk = files.create(db())
  var level = about_to_merge(edit disk)
  expect level.debt() == 97
  expect level.merge_slice(edit disk, 0, 1000, keeping) == 0
  expect level.merge_slice(edit disk, 1000, 13, keeping) == 0
  expect level.merge_slice(edit disk, 15, 1000, keeping) == 28
  expect level.merge_slice(edit disk, 15, 27, keeping) == 14
  expect level.debt() == 55
}

test "the last level drops a deletion along with what it hides" {
  var disk = files.create(db())
  var level = about_to_merge(edit disk)
  expect level.merge_slice(edit disk, 1000, 1000, keeps_deletions: false) == 97
  expect level.look_up(edit disk, "d") is none and level.size() == 56
}

test "a level can hand over its entries at any point of a merge into it" {
  var disk = files.create(db())
  var upper = about_to_merge(edit disk), lower = Level(layout)
  for _ in 0..each(0..=7) { _ = upper.merge_slice(edit disk, 1, 1000, keeping) }
  lower.begin_merge(:run(upper.hand_over(edit disk)), 0)
  expect (upper.merge is none) == (upper.debt() == 0)
  _ = upper.merge_slice(edit disk, 1000, 1000, keeping)
  _ = lower.merge_slice(edit disk, 1000, 1000, keeping)
  lower.begin_merge(:run(upper.hand_over(edit disk)), 0)
  expect_exact_reads(edit lower, edit disk)
}
