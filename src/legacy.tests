// Opens the real stores that earlier builds left. legacy.stet says which formats each one has.

import system { FakeDisk }
import ./config { Cap, Config }
import ./helpers { Entry, db_turn, put }
import ./model { Model }
import ./store { contents, expect_matches, expect_recovers_as, open }
import ./turns { Access }

with Fs, Disk, FileInfo, FileControl = FakeDisk.new()

// The first release wrote these files, by `paced init` and then a batch of `early_write`s.
const first_release = embed "first_release/"

// The second release wrote these, by two batches of 20 and 10 writes.
const second_release = embed "second_release/"

// An earlier build left these, when its batch was killed after answering 180 writes. The last 50,
// some of which were refused, are only in a journal, and one table has a saved index.
const killed_batch = embed "killed_batch/"

// A build of that time left these, with most writes in a journal. The first was as large as the
// cap, and held the merges up until six of the others were refused.
const killed_behind = embed "killed_behind/"

// The last release whose cap was fixed left these, at a cap of 40, when its batch was killed. The
// second write and the fourth were too large, and the fourth is only in a journal.
const fixed_cap = embed "fixed_cap/"

fn early_write(n: Int) -> Entry {
  key = (n * 37 % 101).zero_pad(3)
  if n % 7 == 0 { helpers.deletion(key) } else { put(key, "value-{n}") }
}

fn install(fixture: [(Str, [u8])]) {
  for (name, saved) in fixture { Fs.files["db/{name}"] = saved }
}

// The model of a store that has had the first so many `early_write`s.
fn early_model(config: Config, writes: Int) -> Model {
  var plain = Model(config)
  for n in 0..writes { _ = plain.write(early_write(n), works_ahead: false) }
  plain
}

test "a store that the first release wrote carries on from where it was" {
  install(first_release)
  var plain = early_model(Config { cap: 80, buffer: 512, growth: 2 }, 150)
  var store = open(db_turn(:writing))
  expect store.config().history == 1_000_000
  expect_matches(edit store, plain)
  for n in 150..each(151, 300) {
    expect store.write(early_write(n).view()) == plain.write(early_write(n))
  }

  store.commit()
  _ = take store
  var reopened = open(db_turn(:reading))
  expect_matches(edit reopened, plain)
}

test "a store that the second release wrote keeps its charges, and takes more" {
  install(second_release)
  var store = open(db_turn(:writing))
  var plain = early_model(Config { cap: 80, buffer: 512, growth: 2 }, 30)
  expect_matches(edit store, plain)
  expect store.write(early_write(30).view()) == plain.write(early_write(30))
  store.commit()
  _ = take store
  expect_recovers_as(plain)
}

test "a store whose batch was killed under an earlier build is read and recovered" {
  install(killed_batch)
  plain = early_model(Config { cap: 150, buffer: 256, growth: 70 }, 180)
  access = each(Access.all)
  var store = open(db_turn(access))
  for key, value in plain.values { expect store.get(key) == value }
  if access is not :looking_up { expect_matches(edit store, plain) }
}

test "an earlier build's journal is recovered as it was answered, though its merges were held up" {
  install(killed_behind)
  var plain = Model(Config { cap: 100, buffer: 400, growth: 2 })
  _ = plain.write(put("0", "x".repeat(87)), works_ahead: false)
  for n in 0..170 { _ = plain.write(early_write(n), works_ahead: false) }
  expect plain.charges.count(charge => charge.refusal is not none) == 6

  var store = open(db_turn(each(Access.reading, Access.writing)))
  expect_matches(edit store, plain)
}

test "a write that was too large for an earlier release is given the store's first limit" {
  install(fixed_cap)
  caps: List<Cap> = [100, 33, 50]
  for cap in caps[..each(0..=3)] {
    var store = open(db_turn(:writing))
    expect store.set_cap(cap) is :set(_)
    store.commit()
  }

  (_, charges) = contents()
  expect charges.map(charge => charge.refusal)
    == [none, some(:too_large(40)), none, some(:too_large(40))]
}

test "a store from an earlier build can be swept" {
  install(each(first_release[..], killed_batch[..]))
  var store = open(db_turn(:writing)), plain = early_model(store.config(), store.totals().writes)
  var step = store.step(starts_sweep: true)
  expect step == plain.step(starts_sweep: true)
  while not step.is_done {
    step = store.step()
    expect step == plain.step()
  }

  store.commit()
  _ = take store
  expect_recovers_as(plain)
}

test "an earlier build's store takes any cap that's not below an entry" {
  install(each(first_release[..], killed_batch[..]))
  var store = open(db_turn(:writing)), plain = early_model(store.config(), store.totals().writes)
  expect store.set_cap(23) == :below_entry(24)
  expect store.set_cap(24) == plain.set_cap(24)
  for n in 200..240 {
    expect store.write(early_write(n).view()) == plain.write(early_write(n))
  }

  store.commit()
  _ = take store
  expect_recovers_as(plain)
}
