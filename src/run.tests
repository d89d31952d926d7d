import system { FakeDisk }
import ./helpers { put }

with Fs, Disk, FileInfo, FileControl = FakeDisk.new()

const table_size = 5000

// Large enough that a table has several entries, and a run has several tables.
fn numbered(n: Int) -> Entry { put(n.zero_pad(3), "x".repeat(n * 37 % 900)) }

fn run_of(edit disk: Files, numbers: [Int]) -> Run {
  var run = Run()
  for n in numbers { run.push(edit disk, numbered(n), table_size) }
  run
}

fn expect_holds(edit run: Run, disk: Files, numbers: [Int], may_grow: Bool = false) {
  expect run.size == numbers.sum(n => numbered(n).size())
  for n in 0..=64 {
    key = n.zero_pad(3)
    found = run.get(disk, key, disk.hash(key), may_grow)
    expect found == if numbers.has(n) { numbered(n) } else { none }
  }
}

fn evens(count: Size) -> List<Int> { List.filled_by(count, i => 2 * i) }

test "every key is found while a run grows" {
  var disk = files.create("db"), run = Run()
  for i, n in evens(30) {
    run.push(edit disk, numbered(n), table_size)
    expect_holds(edit run, disk, evens(i + 1), may_grow: true)
  }

  expect run.files().size == 3
}

test "entries leave from the front, and their tables go with them" {
  var disk = files.create("db")
  numbers = evens(30)
  var run = run_of(edit disk, numbers)
  run.load_first(disk)
  for i, n in numbers {
    expect run.first() == numbered(n)
    expect run.pop_first(disk) == numbered(n)
    expect_holds(edit run, disk, numbers[i + 1..])
  }

  expect run.first() is none and run.files().is_empty()
}

test "an entry that has left stays hidden when its run is appended to another and saved" {
  var disk = files.create("db")
  var early = run_of(edit disk, [1, 3]), late = run_of(edit disk, [2, 4, 6, 8])
  late.load_first(disk)
  _ = late.pop_first(disk)
  _ = late.pop_first(disk)
  early.append(late)
  var joined = bytes.try_decode<Run>(bytes.encode(early)) else panic("it was just encoded")
  expect_holds(edit joined, disk, [1, 3, 6, 8])
}

test "long keys don't swell what a commit has to save" {
  var disk = files.create("db"), run = Run()
  for n in 0..600 { run.push(edit disk, put(n.zero_pad(3000), ""), table_size) }
  expect bytes.encode(run).size < run.size / 100
}
