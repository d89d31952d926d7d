import system { FakeDisk }
import tasks
import ./helpers { db, look_up, put }

with Fs, Disk, FileInfo, FileControl = FakeDisk.new()

const first: FileId = :table(1)
const second: FileId = :log(2)

fn commit_first(text: [u8]) {
  var disk = create(db())
  disk.append(first, 0, copy text)
  disk.commit(copy "state".bytes, Set.of([first]))
}

test "a read spans what's committed, what's written and what's held" {
  records = ["a", "b", "c", "d", "e"].map(key => put(key, "v").encode())
  commit_first(records[0])
  var disk = open(db(), :writing).0
  disk.append(first, 14, records[1], is_held: false)
  disk.append(first, 28, records[2] + records[3])
  disk.append(first, 56, records[4])
  from = each(0..=5)
  to = each(from..=5)
  var seen = List<u8>()
  disk.each_chunk(first, 14 * from, 14 * to, Bounds {}, (chunk, _) => seen.extend(chunk))
  expect seen == records[from..to].flatten()
  if from < 5 {
    key = stored.key_at(records[from], 0)
    found = look_up(
      key,
      (edit places) => disk.try_entry(first, 14 * from, 70, key, Sieve { seed: 0 }, edit places),
    )
    expect found?.encode() == records[from]
  }
}

test "damage is noticed in a chunk that this run wrote" {
  var disk = create(db()), record = put("k", "v").encode()
  disk.append(first, 0, record, is_held: false)
  expect disk.read_entries(first, 0, 14, Bounds {}).rest() == record
  record[13] ^= 1
  io.open_to_write("db/1.table").write_at(0, record)
  expect disk.read_entries(first, 0, 14, Bounds {}) fails Problem.damaged("1.table")
}

// One entry's key and the next one's checksum are changed in ways that cancel out in a CRC-32C.
test "damage is noticed when part of a chunk is copied over a later part" {
  var disk = create(db()), records = ["10", "11", "12", "13"].flat_map(k => put(k, "old").encode())
  disk.append(first, 0, records, is_held: false)
  io.open_to_write("db/1.table").write_at(38, records[4..21])
  expect disk.read_entries(first, 0, 68, Bounds {}).rest() == records[..34]
  expect disk.read_entries(first, 34, 68, Bounds {}) fails Problem.damaged("1.table")
}

test "a table that's merged away is removed at once, unless the manifest names it" {
  var disk = create(db())
  (saved, unsaved) = (disk.new_number(), disk.new_number() + 1)
  disk.append(:table(saved), 0, [1], is_held: false)
  disk.commit([], Set.of([FileId.table(saved)]))
  expect disk.new_number() == unsaved
  disk.append(:table(unsaved), 0, [1], is_held: false)
  for number in [saved, unsaved] { disk.discard_table(number) }
  expect io.list_names("db") == ["1.table", "manifest"]
}

test "a commit survives a power loss, and nothing after it does" {
  commit_first("abc")
  var disk = open(db(), :writing).0
  disk.append(first, 3, copy "def".bytes)
  _ = take disk
  Disk.restart(each(0..10))
  expect open(db(), :reading).1 == "state".bytes
  expect io.read("db/1.table") == "abc".bytes
}

test "a commit of more files than can be kept open survives a power loss" {
  var disk = create(db())
  ids = List.filled_by(150, n => FileId.table(n))
  for id in ids { disk.append(id, 0, [1, 2, 3]) }
  disk.commit([], Set.of(ids))
  _ = take disk
  Disk.restart(0)
  for id in ids { expect io.read("db/{id.file_name()}") == [1, 2, 3] }
}

test "an append replaces what a crash left at the end of the file" {
  commit_first("abc")
  io.save("db/1.table", "abc, and a torn end")
  var disk = open(db(), :writing).0
  disk.append(first, 3, copy "d".bytes)
  disk.commit([], Set.of([first]))
  expect io.read("db/1.table") == "abcd".bytes
}

test "a commit removes the store's dead files, and nobody else's" {
  commit_first("abc")
  for name in ["7.table", "07.table", "notes.log"] { io.save("db/{name}", "") }
  var disk = open(db(), :writing).0
  disk.append(second, 0, copy "kept".bytes)
  disk.append(:table(3), 0, copy "dead before it was saved".bytes)
  disk.commit([], Set.of([second]))
  expect io.list_names("db") == ["07.table", "2.log", "manifest", "notes.log"]
}

test "a file's number isn't given out again after a restart" {
  var disk = create(db())
  number = disk.new_number()
  disk.commit([], Set())
  _ = take disk
  var reopened = open(db(), :writing).0
  expect reopened.new_number() > number
}

test "readers share the store, and a writer has it alone" {
  commit_first("abc")
  _first = open(db(), :reading)
  _second = open(db(), :reading)
  expect open(db(), :writing) fails Problem.in_use
}

data Turn { asked: MonotonicTime, began: MonotonicTime, ended: MonotonicTime }

fn hold(access: Access, time: Duration) -> Turn {
  folder = open_folder("db", access)
  asked = Clock.monotonic()
  _held = lock(folder, access)
  began = Clock.monotonic()
  _ = tasks.sleep(time)
  Turn { asked, began, ended: Clock.monotonic() }
}

test "a writer gets its turn between readers that keep overlapping" {
  commit_first("abc")
  _ = tasks.map_index(3, n => {
    _ = tasks.sleep(150ms * n)
    if n == 2 {
      expect hold(:writing, 1ms) succeeds
    } else {
      for _ in 0..40 { _ = hold(:reading, 300ms) }
    }
  })
}

data Visit { arrival: u8, length: u8 }
type Crowd = List<Visit> where it.size <= 12

// Each try at a lock draws its own delay, and a crowd makes too many tries for a test to generate.
shared type NoJitter {}

NoJitter is Random {
  fn below(self, _n: Int) -> Int { 0 }

  fn bytes(self, n: Int) -> List<u8> { List.filled(n, u8(0)) }
}

test "a writer only waits for the readers that came before it, and they only wait for it" (
  writing: Visit,
  reading: Crowd,
) with Random = NoJitter {} {
  commit_first("abc")
  visits = [writing] + reading
  turns = tasks.map_index(visits.size, n => {
    _ = tasks.sleep(10ms * Int(visits[n].arrival))
    hold(if n == 0 { :writing } else { :reading }, 10ms * Int(visits[n].length))
  })

  // A command that's waiting tries the lock again at least this often.
  retry = 150ms
  writer = turns[0]
  var free = writer.asked
  for turn in turns[1..] {
    expect turn.ended <= writer.began or writer.ended <= turn.began
    expect turn.began == turn.asked or writer.ended <= turn.began <= writer.ended + retry
    if turn.asked <= writer.asked { free = max(free, turn.ended) }
  }

  expect writer.began <= free + retry
}

test "writers that are stuck behind a slow reader delay a read, but don't make it fail" {
  commit_first("abc")
  _slow = lock(db(), :reading)
  _ = tasks.map_index(4, n => {
    _ = tasks.sleep(1s * n)
    if n == 3 {
      turn = hold(:reading, 0s)
      expect turn.began - turn.asked <= 10.1s
    } else {
      for _ in 0..3 { expect hold(:writing, 0s) fails Problem.in_use }
    }
  })
}

test "a writer sees a command that's waiting, and doesn't overtake it when it queues again"
    with Random = NoJitter {} {
  commit_first("abc")
  access = each(Access.all)
  patience = each(0s, 3s)
  turns = tasks.map_index(2, n => {
    if n == 1 {
      _ = tasks.sleep(10ms)
      return hold(access, 100ms)
    }

    held = lock(db(), :writing)
    _ = tasks.sleep(20ms + patience)
    _ = is_awaited(db())
    _ = tasks.sleep(60ms)
    expect is_awaited(db())
    _ = take held

    asked = Clock.monotonic()
    _again = queue(db(), :writing)
    expect not is_awaited(db())
    Turn { asked, began: Clock.monotonic(), ended: Clock.monotonic() }
  })

  expect turns[1].began <= turns[0].asked + 150ms and turns[1].ended <= turns[0].began
}

test "a missing store, a used folder and a damaged manifest are told apart" {
  expect open_folder("db", :reading) fails Problem.no_store
  expect open(db(), :reading) fails Problem.no_store
  commit_first("abc")
  expect create(db()) fails Problem.not_empty
  io.save("db/manifest", "something else altogether")
  expect open(db(), :reading) fails Problem.damaged("manifest")
}
