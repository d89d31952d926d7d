import system { FakeDisk }

with Fs, Disk, FileInfo, FileControl = FakeDisk.new()

const first: FileId = :table(1)
const second: FileId = :log(2)

fn commit_first(text: Str) {
  var disk = create("db")
  disk.append(first, 0, text)
  disk.commit(copy "state".bytes, Set.of([first]))
}

test "a read spans what's committed and what isn't" {
  commit_first("abc")
  var disk = open("db", :writing).0
  disk.append(first, 3, "def")
  from = each(0..=6)
  to = each(from..=6)
  expect disk.read(first, from, to) == "abcdef".bytes[from..to]
}

test "a commit survives a power loss, and nothing after it does" {
  commit_first("abc")
  var disk = open("db", :writing).0
  disk.append(first, 3, "def")
  _ = take disk
  Disk.restart(each(0..10))
  expect open("db", :reading).1 == "state".bytes
  expect io.read("db/1.table") == "abc".bytes
}

test "an append replaces what a crash left at the end of the file" {
  commit_first("abc")
  io.save("db/1.table", "abc, and a torn end")
  var disk = open("db", :writing).0
  disk.append(first, 3, "d")
  disk.commit([], Set.of([first]))
  expect io.read("db/1.table") == "abcd".bytes
}

test "a commit removes the store's dead files, and nobody else's" {
  commit_first("abc")
  for name in ["7.table", "07.table", "notes.log"] { io.save("db/{name}", "") }
  var disk = open("db", :writing).0
  disk.append(second, 0, "kept")
  disk.append(:table(3), 0, "dead before it was saved")
  disk.commit([], Set.of([second]))
  expect io.list_names("db") == ["07.table", "2.log", "manifest", "notes.log"]
}

test "a file's number isn't given out again after a restart" {
  var disk = create("db")
  number = disk.new_number()
  disk.commit([], Set())
  _ = take disk
  var reopened = open("db", :writing).0
  expect reopened.new_number() > number
}

test "readers share the store, and a writer has it alone" {
  commit_first("abc")
  _first = open("db", :reading)
  _second = open("db", :reading)
  expect open("db", :writing) fails Problem.in_use
}

test "a missing store, a used folder and a damaged manifest are told apart" {
  expect open("db", :reading) fails Problem.no_store
  commit_first("abc")
  expect create("db") fails Problem.not_empty
  io.save("db/manifest", "something else altogether")
  expect open("db", :reading) fails Problem.damaged("manifest")
}
