import system { FakeDisk }
import ./helpers { Entry, db, look_up, put }

with Fs, Disk, FileInfo, FileControl = FakeDisk.new()

const layout = Layout { table_size: 5000, is_held: true }

fn Run.add(edit self, edit disk: Files, added: Entry, is_indexed: Bool = false) {
  @push(edit disk, added.encode(), added.key, layout, is_indexed)
}

fn Run.pop(edit self, edit disk: Files) -> Entry {
  first = Entry.of(@first_entries(edit disk).view())
  @drop_first(edit disk, first.size())
  first
}

// Large enough that a table has several entries, and a run has several tables.
fn numbered(n: Int) -> Entry { put(n.zero_pad(3), "x".repeat(n * 37 % 900)) }

fn run_of(edit disk: Files, numbers: [Int]) -> Run {
  var run = Run()
  for n in numbers { run.add(edit disk, numbered(n)) }
  run
}

fn expect_holds(edit run: Run, edit disk: Files, numbers: [Int], may_grow: Bool = false) {
  expect run.size == numbers.sum(n => numbered(n).size())
  for n in 0..=64 {
    key = n.zero_pad(3)
    probe = Probe(disk.seed, key)
    if n % 3 == 0 { run.aim(probe) }
    found = look_up(key, (edit places) => run.search(edit disk, probe, edit places, may_grow))
    expect found == if numbers.has(n) { numbered(n) } else { none }
  }
}

fn evens(count: Size) -> List<Int> { List.filled_by(count, i => 2 * i) }

test "every key is found while a run grows" {
  var disk = files.create(db()), run = Run()
  is_indexed = each(false, true)
  for i, n in evens(30) {
    run.add(edit disk, numbered(n), is_indexed)
    expect_holds(edit run, edit disk, evens(i + 1), may_grow: true)
  }

  expect run.files().size == 3
}

test "entries leave from the front, and their tables go with them" {
  var disk = files.create(db())
  numbers = evens(30)
  var run = run_of(edit disk, numbers)
  for i, n in numbers {
    expect run.pop(edit disk) == numbered(n)
    expect_holds(edit run, edit disk, numbers[i + 1..])
  }

  expect run.first_entries(edit disk).is_empty() and run.files().is_empty()
}

test "an entry that has left stays hidden when its run is appended to another and saved" {
  var disk = files.create(db())
  var early = run_of(edit disk, [1, 3]), late = run_of(edit disk, [2, 4, 6, 8])
  _ = late.pop(edit disk)
  _ = late.pop(edit disk)
  early.append(late)
  var joined = bytes.try_decode<Run>(bytes.encode(early)) else panic("it was just encoded")
  joined.restore()
  expect_holds(edit joined, edit disk, [1, 3, 6, 8])
}

test "long keys don't swell what a commit has to save" {
  var disk = files.create(db()), run = Run()
  for n in 0..600 { run.add(edit disk, put(n.zero_pad(3000), "")) }
  expect bytes.encode(run).size < run.size / 100
}
