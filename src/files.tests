import system { FakeDisk }
import ./folders
import ./helpers { db, db_turn, look_up, put }

with Fs, Disk, FileInfo, FileControl = FakeDisk.new()

const first: FileId = :table(1)
const second: FileId = :log(2)

fn commit_first(text: [u8]) {
  var disk = create(db())
  disk.append(first, 0, copy text)
  disk.commit(copy "state".bytes, Set.of([first]))
}

test "a read spans what's committed, what's written and what's held" {
  records = ["a", "b", "c", "d", "e"].map(key => put(key, "v").encode())
  commit_first(records[0])
  var disk = open(db_turn(:writing)).0
  disk.append(first, 14, records[1], is_held: false)
  disk.append(first, 28, records[2] + records[3])
  disk.append(first, 56, records[4])
  from = each(0..=5)
  to = each(from..=5)
  var seen = List<u8>()
  disk.each_chunk(first, 14 * from, 14 * to, Bounds {}, (chunk, _) => seen.extend(chunk))
  expect seen == records[from..to].flatten()
  if from < 5 {
    key = stored.key_at(records[from], 0)
    found = look_up(
      key,
      (edit places) => disk.try_entry(first, 14 * from, 70, key, Sieve { seed: 0 }, edit places),
    )
    expect found?.encode() == records[from]
  }
}

test "gets are exact when there are more tables than can be kept open" {
  var disk = create(db()), places = List<Place>()
  for n in 0..140 {
    record = put("{n}", "v").encode()
    disk.append(:table(n), 0, record, is_held: false)
    found = disk.try_entry(:table(n), 0, record.size, "{n}", Sieve { seed: 0 }, edit places)
    expect (found?.value == "v".bytes.list()) == (n >= 128)
  }

  expect places.size == 128
}

test "damage is noticed in a chunk that this run wrote" {
  var disk = create(db()), record = put("k", "v").encode()
  disk.append(first, 0, record, is_held: false)
  expect disk.read_entries(first, 0, 14, Bounds {}).rest() == record
  record[13] ^= 1
  io.open_to_write("db/1.table").write_at(0, record)
  expect disk.read_entries(first, 0, 14, Bounds {}) fails Problem.damaged("1.table")
}

// One entry's key and the next one's checksum are changed in ways that cancel out in a CRC-32C.
test "damage is noticed when part of a chunk is copied over a later part" {
  var disk = create(db()), records = ["10", "11", "12", "13"].flat_map(k => put(k, "old").encode())
  disk.append(first, 0, records, is_held: false)
  io.open_to_write("db/1.table").write_at(38, records[4..21])
  expect disk.read_entries(first, 0, 68, Bounds {}).rest() == records[..34]
  expect disk.read_entries(first, 34, 68, Bounds {}) fails Problem.damaged("1.table")
}

test "a table that's merged away is removed at once, unless the manifest names it" {
  var disk = create(db())
  (saved, unsaved) = (disk.new_number(), disk.new_number() + 1)
  disk.append(:table(saved), 0, [1], is_held: false)
  disk.commit([], Set.of([FileId.table(saved)]))
  expect disk.new_number() == unsaved
  disk.append(:table(unsaved), 0, [1], is_held: false)
  for number in [saved, unsaved] { disk.discard_table(number) }
  expect io.list_names("db") == ["1.table", "manifest"]
}

test "a commit survives a power loss, and nothing after it does" {
  commit_first("abc")
  var disk = open(db_turn(:writing)).0
  disk.append(first, 3, copy "def".bytes)
  _ = take disk
  Disk.restart(each(0..10))
  expect open(db_turn(:reading)).1 == "state".bytes
  expect io.read("db/1.table") == "abc".bytes
}

test "a commit of more files than can be kept open survives a power loss" {
  var disk = create(db())
  ids = List.filled_by(150, n => FileId.table(n))
  for id in ids { disk.append(id, 0, [1, 2, 3]) }
  disk.commit([], Set.of(ids))
  _ = take disk
  Disk.restart(0)
  for id in ids { expect io.read("db/{id.file_name()}") == [1, 2, 3] }
}

test "an append replaces what a crash left at the end of the file" {
  commit_first("abc")
  io.save("db/1.table", "abc, and a torn end")
  var disk = open(db_turn(:writing)).0
  disk.append(first, 3, copy "d".bytes)
  disk.commit([], Set.of([first]))
  expect io.read("db/1.table") == "abcd".bytes
}

test "a commit removes the store's dead files, and nobody else's" {
  commit_first("abc")
  for name in ["7.table", "07.table", "notes.log"] { io.save("db/{name}", "") }
  var disk = open(db_turn(:writing)).0
  disk.append(second, 0, copy "kept".bytes)
  disk.append(:table(3), 0, copy "dead before it was saved".bytes)
  disk.commit([], Set.of([second]))
  expect io.list_names("db") == ["07.table", "2.log", "manifest", "notes.log"]
}

test "a file's number isn't given out again after a restart" {
  var disk = create(db())
  number = disk.new_number()
  disk.commit([], Set())
  _ = take disk
  var reopened = open(db_turn(:writing)).0
  expect reopened.new_number() > number
}

test "a missing store, a used folder and a damaged manifest are told apart" {
  expect folders.open("db", :reading) fails Problem.no_store
  expect open(db_turn(:reading)) fails Problem.no_store
  commit_first("abc")
  expect create(db()) fails Problem.not_empty
  io.save("db/manifest", "something else altogether")
  expect open(db_turn(:reading)) fails Problem.damaged("manifest")
}
