// Tests of the engine, and the helpers that they share with damage.tests and legacy.tests.

import io
import random
import system { FakeDisk }
import ./checkpoints { Allowance }
import ./config { Growth }
import ./helpers { Entry, db, db_turn, folder_at, put, random_write, varied_write }
import ./interruptible { MustReopen }
import ./model { Model }
import ./problem { Problem }
import ./saver { PendingCommit, Saver }

with Fs, Disk, FileInfo, FileControl = FakeDisk.new()

pub const small = Config { cap: 64, buffer: 128, growth: 2 }

pub const even_entry_size = 20

pub fn even_write(n: Int) -> Entry { put((n * 37 % 997).zero_pad(3), n.zero_pad(5)) }

pub fn write_evenly(edit store: Store, count: Int) {
  for n in 0..count { _ = store.write(even_write(n).view()) }
}

pub fn each_pair(edit store: Store, from: [u8], before: List<u8>?, visit: fn([u8], [u8])) {
  var scan = store.begin_scan(from, before)
  while not scan.has_ended {
    store.load_scan(edit scan)
    scan.step(visit)
  }
}

fn Store.each_charge(edit self, visit: fn(Charge)) {
  var bookmark = @bookmark(0)
  while @next_charges(edit bookmark) is some(charges) { charges.each((_, charge) => visit(charge)) }
}

// Returns whether the writes went in a frame.
fn Store.write_frame(edit self) -> Bool {
  frame = @take_frame() else return false
  var writer = journal.Writer(@turn().folder)
  writer.write(frame)
  writer.sync()
  true
}

// Returns whether it took a commit.
fn Store.sync(edit self) -> Bool {
  _ = @write_frame()
  if @unsynced_bytes() == 0 and not @is_commit_due() { return false }
  @commit(keeps_journal: true)
  true
}

pub fn contents() -> (List<(List<u8>, List<u8>)>, List<Charge>) {
  var store = open(db_turn(:reading))
  var pairs = List<(List<u8>, List<u8>)>(), charges = List<Charge>()
  each_pair(edit store, [], none, (key, value) => pairs.push((key, value)))
  store.each_charge(charge => charges.push(charge))
  (pairs, charges)
}

pub fn table_names() -> List<Text> {
  io.list_names("db").filter(listed => listed.ends_with(".table"))
}

fn table_sizes() -> Map<Text, Int> {
  Map.of(table_names(), name => (copy name, Int(Fs.files["db/{name}"].size)))
}

fn expect_holds(edit store: Store, model: Map<List<u8>, List<u8>?>) {
  for n in 0..30 {
    key = n.zero_pad(3).into_bytes()
    expect store.get(key) == (model.get(key) else none)
  }

  for (from, before) in [("", "999"), ("007", "021"), ("0205", "030"), ("020", "010")] {
    wanted = model
      .filter_map((key, value) => (copy key, copy try value))
      .filter(((key, _)) => from.bytes <= key[..] < before.bytes)
      .sorted()
    var scanned = List<(List<u8>, List<u8>)>()
    each_pair(
      edit store,
      copy from.bytes,
      copy before.bytes,
      (key, value) => scanned.push((key, value)),
    )
    expect scanned == wanted
  }
}

// Comparing a store with the plain model.

pub fn expect_matches(edit store: Store, plain: Model) {
  expect store.config() == plain.config
  expect store.gauges() == plain.gauges() and store.idle_work() == plain.idle_work
  for level in 0..plain.gauges().size { expect store.boundary(level) == plain.boundary(level) }
  for key, value in plain.values { expect store.get(key) == value }

  var pairs = List<(List<u8>, List<u8>)>(), charges = List<Charge>()
  each_pair(edit store, [], none, (key, value) => pairs.push((key, value)))
  store.each_charge(charge => charges.push(charge))
  expect pairs == plain.values.filter_map((key, value) => (copy key, copy try value)).sorted()
  expect charges == plain.charges
}

pub fn expect_recovers_as(plain: Model) {
  var looking_up = open(Turn.nested(db(), :looking_up))
  var reading = open(Turn.nested(db(), :reading))
  for key, value in plain.values { expect looking_up.get(key) == value }
  expect looking_up.totals().writes <= plain.charges.size
  expect_matches(edit reading, plain)
  expect reading.gauges().all(gauge => gauge.load <= gauge.capacity)
  expect reading.totals().work == plain.charges.sum(charge => charge.work())
}

// Creates a store with settings that are drawn from these, and returns its model.
fn create_with_model(edit rng: random.Rng, caps: [Cap], growths: [Growth]) -> Model {
  config = Config {
    cap: caps[rng.below(caps.size)],
    buffer: [256, 1200][rng.below(2)],
    growth: growths[rng.below(growths.size)],
  }

  create(db(), config)
  Model(config)
}

fn expect_same_write(edit store: Store, edit plain: Model, edit rng: random.Rng) {
  written = varied_write(edit rng)
  expect store.write(written.view()) == plain.write(written)
}

fn expect_same_step(edit store: Store, edit plain: Model, edit rng: random.Rng) {
  starts_sweep = rng.below(12) == 0
  expect store.step(starts_sweep) == plain.step(starts_sweep)
}

// Half of the caps are within a byte of the least that will do.
fn expect_same_cap(edit store: Store, edit plain: Model, edit rng: random.Rng) {
  near = max(plain.largest_entry() - 1 + rng.below(3), 16)
  cap = if rng.below(2) == 0 { near } else { [16, 30, 64, 300, 1 << 30][rng.below(5)] }
  expect store.set_cap(cap) == plain.set_cap(cap)
}

// Opens the store so many times, and compares it with the model after each session.
fn expect_sessions_match<E>(
  count: Int,
  edit plain: Model,
  session: fn(edit Store, edit Model) fails E,
) {
  for _ in 0..count {
    var store = open(db_turn(:writing))
    session(edit store, edit plain)
    expect_matches(edit store, plain)
  }
}

// Stands in for a batch's threads, which may be any way behind.
type Threads {
  saver: Saver = Saver(),
  jobs: Deque<Job> = Deque(),
  pending: PendingCommit? = none,
  progress: Progress = Progress {},
}

// Runs the store's jobs, or the first `most` of them. A commit among them is only begun.
fn Threads.run_jobs(edit self, edit store: Store, most: Int? = none) {
  for job in take store.take_jobs() { @jobs.push_back(job) }
  for _ in 0..(most else @jobs.size) {
    job = @jobs.pop_front() else break
    if @saver.run(db(), job) is some(begun) { @pending = begun }
    @progress.jobs += 1
  }

  store.note_progress(@progress)
}

// Returns whether one had begun.
fn Threads.finish_commit(edit self, edit store: Store) -> Bool {
  begun = @pending.take() else return false
  begun.finish(db())
  @progress.commits += 1
  store.note_progress(@progress)
  true
}

fn Threads.catch_up(edit self, edit store: Store) {
  @run_jobs(edit store)
  _ = @finish_commit(edit store)
}

// Runs up to `most_jobs` of the store's jobs. Returns whether it also finished a commit.
fn Threads.run(edit self, edit store: Store, edit rng: random.Rng, most_jobs: Int) -> Bool {
  @run_jobs(edit store, rng.below(most_jobs + 1))
  rng.below(10) == 0 and @finish_commit(edit store)
}

// Writes, steps and caps.

test "gets and scans match a plain map, and a power loss goes back to the last commit" (seed: u16) {
  var rng = random.new(seed), committed = Map<List<u8>, List<u8>?>()
  create(db(), small)
  for _ in 0..8 {
    var store = open(db_turn(:writing)), model = copy committed
    expect_holds(edit store, model)
    for _ in 0..20 {
      written = random_write(edit rng, 30)
      if store.write(written.view()).refusal is none { model[written.key] = written.value }
      expect_holds(edit store, model)
      if rng.below(6) == 0 {
        store.commit()
        committed = model
      }
    }

    _ = take store
    Disk.restart(rng.below(10))
  }
}

test "a store that's reopened for each write charges just as one that stays open" {
  create(folder_at("steady"), small)
  create(folder_at("reopened"), small)
  var rng = random.new(1), steady = open(Turn(folder_at("steady"), :writing))
  for _ in 0..120 {
    written = random_write(edit rng, 30)
    var reopened = open(Turn(folder_at("reopened"), :writing))
    expect reopened.write(written.view()) == steady.write(written.view())
    reopened.commit()
  }
}

test "overwritten data doesn't pile up in the folder" {
  create(db(), small)
  var store = open(db_turn(:writing))
  for i in 0..200 {
    _ = store.write(put("{i % 3}", "value").view())
    store.commit()
  }

  expect io.list_names("db").size <= 8
}

test "after a failed commit, the store has to be reopened" {
  create(db(), small)
  var store = open(db_turn(:writing))
  _ = store.write(put("k", "v").view())
  Fs.failing_syncs = 1
  expect store.commit() fails io.Error { .. }
  expect store.commit() fails MustReopen {}
  expect store.get("k") fails MustReopen {}
  expect store.write(put("k", "v").view()) fails MustReopen {}
  expect store.step() fails MustReopen {}
  expect store.set_cap(100) fails MustReopen {}
  expect store.begin_scan([], none) fails MustReopen {}
  expect store.take_frame() fails MustReopen {}
  _ = take store
  var reopened = open(db_turn(:reading))
  expect reopened.get("k") is none
}

test "every charge, gauge and boundary is the plain model's" (seed: u16) {
  var rng = random.new(seed)
  var model = create_with_model(edit rng, caps: [64, 300, 5000], growths: [2, 3, 4, 17])
  expect_sessions_match(3, edit model, (edit store, edit plain) => {
    for _ in 0..100 {
      expect_same_write(edit store, edit plain, edit rng)
      if rng.below(40) == 0 { expect_matches(edit store, plain) }
    }

    store.commit()
  })
}

test "among writes, every step is the plain model's" (seed: u16) {
  var rng = random.new(seed)
  var model = create_with_model(edit rng, caps: [64, 300, 5000], growths: [2, 3, 17])
  expect_sessions_match(4, edit model, (edit store, edit plain) => {
    writes_per_step = [1, 4, 30][rng.below(3)]
    for _ in 0..70 {
      expect_same_write(edit store, edit plain, edit rng)
      while rng.below(writes_per_step + 1) == 0 {
        expect_same_step(edit store, edit plain, edit rng)
      }

      if rng.below(40) == 0 { expect_matches(edit store, plain) }
    }

    store.commit()
  })
}

test "as the cap changes, every write and step is the plain model's" (seed: u16) {
  var rng = random.new(seed)
  var model = create_with_model(edit rng, caps: [64], growths: [2, 17])
  expect_sessions_match(4, edit model, (edit store, edit plain) => {
    var threads = Threads {}
    store.queue_jobs()
    for _ in 0..60 {
      expect_same_write(edit store, edit plain, edit rng)
      while rng.below(3) == 0 { expect_same_step(edit store, edit plain, edit rng) }
      if rng.below(4) == 0 { expect_same_cap(edit store, edit plain, edit rng) }
      _ = threads.run(edit store, edit rng, most_jobs: 1)
    }

    store.commit()
    while not threads.run(edit store, edit rng, most_jobs: 20) {}
  })
}

test "the tables are only read for a cap below an entry that they may still hold" {
  create(db(), Config { buffer: 256 })
  var store = open(db_turn(:writing))
  _ = store.write(put("big", "x".repeat(40)).view())
  _ = store.write(put("big", "small").view())
  write_evenly(edit store, 40)
  has_looked = each(false, true)
  if has_looked { expect store.set_cap(30) is :set(_) }
  store.commit()
  _ = take store

  for name in table_names() { io.save("db/{name}", "") }
  var reopened = open(db_turn(:writing))
  bound = if has_looked { even_entry_size } else { 55 }
  expect reopened.set_cap(bound) is :set(_)
  expect reopened.set_cap(bound - 1) fails Problem.damaged(_)
}

// Journals and recovery.

test "after a power loss, every synced write and its charge are there, with the committed slices" (
  seed: u16,
  takes_steps: Bool,
) {
  var rng = random.new(seed)
  var synced = create_with_model(edit rng, caps: [64, 300], growths: [2, 17])
  for _ in 0..3 {
    var store = open(db_turn(:writing)), plain = copy synced, unpaid = copy synced
    for _ in 0..rng.below(200) {
      written = varied_write(edit rng)
      charge = store.write(written.view())
      expect charge == plain.write(written)
      unpaid.recover(written, charge)
      while takes_steps and rng.below(4) == 0 { expect_same_step(edit store, edit plain, edit rng) }
      if rng.below(4) == 0 {
        if store.sync() { unpaid = plain }
        synced = unpaid
      }
    }

    _ = take store
    Disk.restart(rng.below(10))
    expect_recovers_as(synced)
  }
}

test "after a power loss, the tables gain no more than the work that writes show" (seed: u16) {
  var rng = random.new(seed)

  // These tables are too small for indexes, and a commit is what brings them to the disk.
  create(db(), Config { cap: [64, 300][rng.below(2)], buffer: 1024, growth: 2 })
  for _ in 0..6 {
    before = table_sizes()
    var store = open(db_turn(:writing)), shown = 0
    for _ in 0..rng.below(3) {
      shown += store.write(random_write(edit rng, 30).view()).work()
    }

    store.commit(keeps_journal: true)
    gains = table_sizes().map((name, size) => size - (before.get(name) else 0))
    expect gains.sum() <= shown

    for _ in 0..rng.below(60) {
      _ = store.write(random_write(edit rng, 30).view())
      if rng.below(3) == 0 { _ = store.sync() }
    }

    _ = take store
    Disk.restart(rng.below(10))
  }
}

test "an entry that was only in a journal holds the cap up" {
  create(db(), Config { buffer: 1600 })
  var store = open(db_turn(:writing))
  store.commit(keeps_journal: true)
  write_evenly(edit store, 1)
  expect store.write_frame()
  _ = take store
  var recovered = open(db_turn(:writing))
  expect recovered.set_cap(even_entry_size - 1) == :below_entry(even_entry_size)
}

test "a commit is due past half of the last one's room, and a journal takes three quarters" {
  create(db(), Config { buffer: 1600 })
  var store = open(db_turn(:writing))
  store.commit(keeps_journal: true)
  for n in 1..=20 {
    _ = store.write(put(n.zero_pad(3), "x".repeat(65)).view())
    expect store.write_frame() == (80 * n <= 1200)
    expect store.is_commit_due() == (80 * n > 800)
  }
}

test "a journal that would overfill a level is named as damaged" {
  create(db(), Config { buffer: 256 })
  var store = open(db_turn(:writing))
  store.commit(keeps_journal: true)
  store.checkpoints.latest.allowance = Allowance { due: 1000, limit: 1000 }
  write_evenly(edit store, 13)
  expect store.write_frame()
  expect open(Turn.nested(db(), :reading)) fails Problem.damaged("2.journal")
}

// Jobs and commits that finish late, as they do in a batch.

test "the steps' work only counts as sealed once its commit has finished" {
  create(db(), Config { cap: 20, buffer: 160 })
  var store = open(db_turn(:writing)), threads = Threads {}
  store.queue_jobs()
  write_evenly(edit store, 4)
  expect store.are_steps_sealed()
  _ = store.step()
  store.commit()
  expect store.unsealed_work() == 20 and not store.are_steps_sealed()
  _ = store.step()
  expect store.unsealed_work() == 40

  threads.catch_up(edit store)
  expect store.unsealed_work() == 20 and not store.are_steps_sealed()
}

test "however late a commit finishes, a recovery has room for every frame" (seed: u16) {
  var rng = random.new(seed)
  config = Config { cap: [64, 300][rng.below(2)], buffer: 1200, growth: 2 }
  create(db(), config)
  var store = open(db_turn(:writing)), threads = Threads {}
  var plain = Model(config), unpaid = Model(config), synced = Model(config)

  // If a commit has begun, what `unpaid` and `synced` will be once it has finished.
  var begun: (Model, Model)? = none
  store.queue_jobs()
  for _ in 0..100 {
    written = random_write(edit rng, 99)
    charge = store.write(written.view())
    unpaid.recover(written, plain.write(written))
    if edit begun is some((next, _)) { next.recover(written, charge) }
    if rng.below(2) == 0 and store.write_frame() {
      synced = unpaid
      if edit begun is some((next, next_synced)) { next_synced = copy next }
    }

    if begun is none and rng.below(10) == 0 {
      store.commit(keeps_journal: true)
      begun = (copy plain, copy plain)
    }

    threads.run_jobs(edit store)
    if rng.below(15) == 0 and begun.take() is some((next, next_synced)) {
      expect_recovers_as(synced)
      expect threads.finish_commit(edit store)
      (unpaid, synced) = (next, next_synced)
      expect_recovers_as(synced)
    }
  }
}

test "no write is journaled after a change of cap, until that has been committed" {
  create(db(), Config { cap: 16, buffer: 1600 })
  var store = open(db_turn(:writing)), threads = Threads {}, rng = random.new(1)
  store.commit(keeps_journal: true)
  store.queue_jobs()
  expect store.set_cap(20) == :set(16)
  if each(false, true) { store.commit(keeps_journal: true) }
  write_evenly(edit store, 1)
  expect not store.write_frame()

  if not store.is_committing() { store.commit(keeps_journal: true) }
  while not threads.run(edit store, edit rng, most_jobs: 20) {}
  write_evenly(edit store, 1)
  expect store.write_frame()
}

test "reads are exact however far behind the disk's jobs are" (seed: u16) {
  var rng = random.new(seed)
  config = Config { cap: 5000, buffer: 1200, growth: [2, 17][rng.below(2)] }
  create(db(), config)
  var store = open(db_turn(:writing)), plain = Model(config), threads = Threads {}
  store.queue_jobs()
  for _ in 0..400 {
    expect_same_write(edit store, edit plain, edit rng)
    if not store.is_committing() and rng.below(30) == 0 { store.commit() }
    _ = threads.run(edit store, edit rng, most_jobs: 1)
    if rng.below(40) == 0 { expect_matches(edit store, plain) }
  }
}

test "through one crash after another, however late the jobs are, each commit keeps its files" (
  seed: u16,
) {
  var rng = random.new(seed)

  // With the larger growth, every table goes to the disk before its commit.
  config = Config { cap: [64, 300][rng.below(2)], buffer: 128, growth: [2, 17][rng.below(2)] }
  create(db(), config)
  var sealed = Model(config)
  for _ in 0..8 {
    var store = open(db_turn(:writing))
    var threads = Threads {}
    var plain = copy sealed
    var begun = copy sealed
    store.queue_jobs()
    (most_jobs, keeps_journal) = ([2, 20][rng.below(2)], rng.below(4) == 0)

    // The commits stop at some point, so that the crash has plenty to leave behind.
    committing = rng.below(50)
    for turn in 0..committing + rng.below(50) {
      if rng.below(3) == 0 {
        expect_same_step(edit store, edit plain, edit rng)
      } else {
        written = random_write(edit rng, 60)
        expect store.write(written.view()) == plain.write(written)
      }

      if turn < committing and not store.is_committing() and rng.below(4) == 0 {
        store.commit(keeps_journal)
        begun = plain
      }

      if threads.run(edit store, edit rng, most_jobs) {
        sealed = begun
        expect_matches(edit store, plain)
        expect_recovers_as(sealed)
      }
    }

    _ = take store
    _ = take threads
    if rng.below(2) == 0 { Disk.restart(rng.below(10)) }
    expect_recovers_as(sealed)
  }
}

test "a get that's finished late has the value from when it was asked, though its table is gone" {
  create(db(), Config { buffer: 128, growth: 17 })
  var store = open(db_turn(:writing)), places = List<Place>(), threads = Threads {}
  for n in 0..30 { _ = store.write(put("{n}", "old").view()) }
  store.commit()
  store.queue_jobs()
  otherwise = store.search("0", edit places)

  for n in 0..60 { _ = store.write(put("{n % 30}", "new").view()) }
  store.commit()
  threads.catch_up(edit store)
  expect places.size > 0 and not io.exists("db/{places[0].id.file_name()}")
  expect lookup.finish(db(), "0", places, otherwise, value => value?.list()) == "old".bytes.list()
}
