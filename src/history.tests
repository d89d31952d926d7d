import codec
import io
import random
import system { FakeDisk }
import ./charge { Portion }
import ./helpers { db, db_turn }
import ./problem { Problem }

with Fs, Disk, FileInfo, FileControl = FakeDisk.new()

fn numbered(n: Size) -> Charge {
  portions: List<Portion> = [Portion { level: 2, work: n }, Portion { level: 0, work: 1 }]
  Charge { size: 10, quota: n, portions, refusal: if n % 100 == 0 { :full(2) } else { none } }
}

test "every charge is kept, across batches, and the totals add them up" {
  var disk = files.create(db()), history = History()
  charges = List.filled_by(2100, n => numbered(n))
  for charged in charges { history.record(edit disk, charged, 2100) }

  var seen = List<Charge>(), bookmark = history.bookmark(0)
  while history.next_charges(edit disk, edit bookmark, first_limit: 16) is some(batch) {
    batch.each((number, charged) => {
      seen.push(charged)
      expect number == seen.size
    })
  }

  expect seen == charges
  expect history.totals == Totals {
    writes: 2100,
    refusals: 21,
    accepted_bytes: 20_790,
    work: 2_206_050,
    most_work: 2100,
  }
}

// It takes 666 bytes, so that a few hundred fill a file.
fn wide(n: Int) -> Charge {
  Charge {
    size: 10,
    quota: n,
    portions: List.filled_by(60, level => Portion { level, work: 1 << 20 }),
  }
}

fn History.commit(edit self, edit disk: Files, length: Size) {
  @flush(edit disk, length)
  disk.commit(bytes.encode(self), Set.of(@files()))
}

fn History.expect_remembers(self, edit disk: Files, count: Int) {
  var seen = max(@totals.writes - count, 0), bookmark = @bookmark(seen)
  while @next_charges(edit disk, edit bookmark, first_limit: 16) is some(batch) {
    batch.each((number, charged) => if number > @totals.writes - count {
      seen += 1
      expect number == seen and charged.quota == number
    })
  }

  expect seen == @totals.writes
}

fn saved_sizes() -> Map<Text, Int> {
  names = io.list_names("db").filter(name => name.ends_with("history"))
  Map.of(names, name => (copy name, Int(Fs.files["db/{name}"].size)))
}

test "the latest charges are kept, in the space of twice as many and a megabyte" {
  set_time_limit(120s)
  length = each(0, 1, 200, 900, 2500)
  commit_odds = each(40, 1_000_000)
  var rng = random.new(1), disk = files.create(db()), history = History()
  for n in 1..=2 * length + 2000 {
    history.record(edit disk, wide(n), length)
    if not history.is_removal_overdue(length)
        and rng.below(commit_odds) > 0
        and n < 2 * length + 2000 {
      continue
    }

    // A commit has the old files and the new on the disk together.
    var both = saved_sizes()
    history.commit(edit disk, length)
    for name, size in saved_sizes() { both[name] = size }
    expect both.values().sum() <= 2 * length * 666 + 1_000_000
  }

  expect history.totals.writes == 2 * length + 2000 and not io.exists("db/history")
  _ = take disk
  Disk.restart(0)
  var (reopened, saved) = files.open(db_turn(:reading))
  restored = bytes.try_decode<History>(saved) else panic("it was just encoded")
  for count in [length, length / 3] { restored.expect_remembers(edit reopened, count) }
}

test "an earlier release's one file goes as soon as none of its writes is remembered" {
  var disk = files.create(db()), history = History()
  for n in 1..=1200 { history.record(edit disk, wide(n), length: 1 << 40) }
  history.commit(edit disk, length: 1 << 40)
  for n in 1201..=2200 {
    expect not history.is_removal_overdue(1000)
    history.record(edit disk, wide(n), 1000)
    if n == 2199 { history.commit(edit disk, 1000) }
  }

  expect io.exists("db/history") and history.is_removal_overdue(1000)
  history.commit(edit disk, 1000)
  expect not io.exists("db/history")
  history.expect_remembers(edit disk, 1000)
}

test "a file of charges that another has been copied over is named" {
  var disk = files.create(db()), history = History()
  for n in 1..=700 { history.record(edit disk, wide(n), 700) }
  history.commit(edit disk, 700)
  io.copy_file("db/2.history", "db/1.history")
  expect history.expect_remembers(edit disk, 700) fails Problem.damaged("1.history")
}

test "a write that was too large for the first release is given the store's first limit" {
  saved = codec.from_hex("81139ca204ce3e1d5603dbfcfa60c05f1900181aa102447cf8890110c1454c01181810")
  (count, packed) =
    read_batch(View { key: "", value: saved }, 0, first_limit: 24) else panic("it's whole")
  var seen = List<Charge>()
  Charges { earlier: 0, count, packed, file: :history(0), first_limit: 24 }.each(
    (_, charged) => seen.push(charged)
  )
  expect seen == [
    Charge { size: 26, refusal: :too_large(24) },
    Charge { size: 16, quota: 24, portions: [Portion { level: 1, work: 16 }], refusal: :full(1) },
  ]
}
