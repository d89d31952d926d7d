import random
import system { FakeDisk }
import ./helpers { Entry, db, folder_at, put, random_write }
import ./problem { Problem }

with Fs, Disk, FileInfo, FileControl = FakeDisk.new()

fn Tree.charge_for(edit self, edit disk: Files, written: View) -> Charge {
  var charge = Charge {
    size: 1,
    quota: 1,
    portions: [Portion { level: 1, work: 1 }],
    refusal: :full(1),
  }

  @write(edit disk, written, edit charge)
  charge
}

fn Tree.get(edit self, edit disk: Files, key: [u8]) -> List<u8>? {
  var places = List<Place>()
  otherwise = @search(edit disk, key, edit places)
  lookup.finish(db(), key, places, otherwise, value => value?.list())
}

test "reads match a plain map after every write" (seed: u16) {
  var rng = random.new(seed), disk = files.create(db()), model = Map<List<u8>, List<u8>?>()
  config = Config { cap: [32, 64, 4096][rng.below(3)], buffer: 128, growth: 2 + rng.below(3) }
  var tree = Tree(edit disk, config)
  for _ in 0..150 {
    written = random_write(edit rng, 30)
    if tree.charge_for(edit disk, written.view()).refusal is none {
      model[written.key] = written.value
    }

    for key, value in model { expect tree.get(edit disk, key) == value }
  }

  expect tree.get(edit disk, "never written") is none
}

test "a write that's too large to merge is refused, and does no work" {
  var disk = files.create(db())
  var tree = Tree(edit disk, each(Config { cap: 20 }, Config { buffer: 80 }))
  expect tree.charge_for(edit disk, put("k", "12345678").view())
    == Charge { size: 21, refusal: :too_large(20) }
  tree.flush(edit disk)
  expect disk.outbox.uncommitted_bytes == 0
  expect tree.charge_for(edit disk, put("k", "1234567").view()) == Charge { size: 20 }
}

// Works out each level's room from the README's words, without the tree's gauges.
fn room(tree: Tree) -> List<Int> {
  List.filled_by(tree.levels.size + 1, n => {
    leaving = if tree.levels.get(n) is some(below) { below.awaited() } else { 0 }
    held = tree.levels[..n].sum(level => level.awaited() + level.size()) + leaving
    Int(tree.config.buffer) * Int(tree.config.growth).pow(n) - tree.buffer.logged_bytes - held
  })
}

// Makes one write, and checks it against the rules. Returns whether it got in.
fn checked_write(edit tree: Tree, edit disk: Files, written: Entry) -> Bool {
  room_before = room(tree)
  gauges = copy tree.gauges
  bytes_before = disk.outbox.uncommitted_bytes
  value_before = tree.get(edit disk, written.key)

  charge = tree.charge_for(edit disk, written.view())
  tree.flush(edit disk)
  logged = if charge.refusal is none { written.size() } else { 0 }
  expect charge.work() <= tree.config.cap and charge.quota <= tree.config.cap
  expect disk.outbox.uncommitted_bytes - bytes_before - logged <= charge.work()
  expect room(tree).all(left => left >= 0)

  // No level is served while one with less room is still owed work by this write.
  for position, portion in charge.portions {
    for number, gauge in gauges {
      if room_before[number] >= room_before[portion.level] { continue }
      done = charge.portions[..position].filter(earlier => earlier.level == number)
      expect done.sum(earlier => earlier.work) >= gauge.owed(written.size())
    }
  }

  if charge.refusal is some(refusal) {
    expect refusal is :full(number) and room_before[number] < written.size()
    expect charge.work() > 0
    expect tree.get(edit disk, written.key) == value_before
  }

  charge.refusal is none
}

test "under overload the rules hold, and a refused write gets in when it's retried" (seed: u16) {
  var rng = random.new(seed), disk = files.create(db()), refusals = 0
  config = Config { cap: 32 + rng.below(32), buffer: 128, growth: 2 + rng.below(3) }
  var tree = Tree(edit disk, config)
  for _ in 0..200 {
    written = random_write(edit rng, 1000)
    while not checked_write(edit tree, edit disk, written) { refusals += 1 }
  }

  expect refusals > 0
}

test "if the cap never holds a merge back, no write is refused" (seed: u16) {
  var rng = random.new(seed), disk = files.create(db())
  var tree = Tree(edit disk, Config { cap: 1 << 20, buffer: 128, growth: 2 + rng.below(7) })
  for _ in 0..6 {
    key_count = [1, 5, 1000][rng.below(3)]
    for _ in 0..40 {
      expect checked_write(edit tree, edit disk, random_write(edit rng, key_count))
    }
  }
}

// Takes steps until they're done, and checks each against the rules.
fn checked_steps(
  edit tree: Tree,
  edit disk: Files,
  values: Map<List<u8>, List<u8>?>,
  is_sweep: Bool,
) {
  var starts_sweep = is_sweep
  loop {
    room_before = room(tree)
    step = tree.step(edit disk, replace(edit starts_sweep, false))
    expect step.work <= tree.config.cap and (step.work > 0 or step.is_done)
    for number, left in room_before { expect room(tree)[number] >= left }
    for key, value in values { expect tree.get(edit disk, key) == value }
    if step.is_done { break }
  }

  expect tree.levels.all(level => level.merge is none)
}

test "steps keep the cap, the room and every read, and a sweep leaves just the live entries" (
  seed: u16,
) {
  var rng = random.new(seed), disk = files.create(db()), values = Map<List<u8>, List<u8>?>()
  config = Config { cap: [32, 50, 4096][rng.below(3)], buffer: 128, growth: 2 + rng.below(3) }
  var tree = Tree(edit disk, config)
  for _ in 0..4 {
    for _ in 0..rng.below(60) {
      written = random_write(edit rng, 40)
      if tree.charge_for(edit disk, written.view()).refusal is none {
        values[written.key] = written.value
      }
    }

    is_sweep = rng.below(2) == 0
    checked_steps(edit tree, edit disk, values, is_sweep)
    live = values.filter_map((key, value) => 12 + key.size + (try value).size)
    if is_sweep {
      expect tree.gauges.sum(gauge => Int(gauge.size)) == live.sum()
    }
  }
}

test "at the lowest cap that's accepted, retried writes get in and steps reach done" (seed: u16) {
  var rng = random.new(seed), disk = files.create(db()), values = Map<List<u8>, List<u8>?>()
  var tree = Tree(edit disk, Config { buffer: 256, growth: 2 + rng.below(3) })
  for _ in 0..4 {
    expect tree.set_cap(edit disk, 64) is :set(_)
    for _ in 0..rng.below(30) {
      written = put(rng.below(8).zero_pad(3), "x".repeat(rng.below(50)))
      while not checked_write(edit tree, edit disk, written) {}
      values[written.key] = written.value
    }

    var cap = 16
    while tree.set_cap(edit disk, cap) is :below_entry(_) { cap += 1 }
    for _ in 0..rng.below(30) {
      written = put(rng.below(8).zero_pad(3), "x")
      while not checked_write(edit tree, edit disk, written) {}
      values[written.key] = written.value
    }

    checked_steps(edit tree, edit disk, values, is_sweep: rng.below(2) == 0)
  }
}

test "a step leaves the credit for work that a write did ahead" {
  var disk = files.create(db())
  var tree = Tree(edit disk, Config { cap: 500, buffer: 4000 })
  for key in ["a", "b", "c", "d"] {
    _ = tree.charge_for(edit disk, put(key, "x".repeat(487)).view())
  }

  expect tree.charge_for(edit disk, put("e", "x".repeat(87)).view()).work() == 500
  expect tree.gauges[0].credit == 400
  expect tree.step(edit disk, starts_sweep: false) == Step { work: 500, debt: 1000, is_done: false }
  expect tree.gauges[0].credit == 400
}

type KeyOrder = ascending | descending | scattered

fn KeyOrder.key(self, n: Int) -> Text {
  number = match self {
    :ascending => n
    :descending => 9999 - n
    :scattered => n * 7919 % 10_000
  }

  number.zero_pad(4)
}

// Makes the writes with these numbers, of 32 bytes each, and returns the work of each one.
fn Tree.load_steadily(
  edit self,
  edit disk: Files,
  order: KeyOrder,
  from: Int,
  count: Size,
) -> List<Int> {
  List.filled_by(count, n => {
    charge = @charge_for(edit disk, put(order.key(from + n), "0123456789abcdef").view())
    expect charge.refusal is none
    charge.work()
  })
}

test "a steady load is charged evenly, far below the cap" {
  order = each(KeyOrder.all)
  var disk = files.create(db())
  var tree = Tree(edit disk, Config { buffer: 2048 })
  works = tree.load_steadily(edit disk, order, 0, 3000)

  // The largest merges rewrite over 60,000 bytes, and a write is 32.
  expect tree.levels.size == 4
  expect works.all(work => work <= 3 * works.sum() / works.size)
}

test "a small write that has to merge a large entry spares the writes after it" {
  var disk = files.create(db())
  var tree = Tree(edit disk, Config { buffer: 4000 })
  for key in ["a", "b"] {
    _ = tree.charge_for(edit disk, put(key, "x".repeat(987)).view())
  }

  works = List.filled_by(
    20,
    i => tree.charge_for(edit disk, put(i.zero_pad(8), "x".repeat(80)).view()).work(),
  )
  expect works == [1000] + List.filled(9, 0) + [1000] + List.filled(9, 0)
}

test "a saved tree is only restored if no level is overfilled" {
  var disk = files.create(db())
  var tree = Tree(edit disk, Config { buffer: 64 })
  size = each(64, 65)
  tree.overlay(disk, put("k", "v".repeat(size - 13)).view())
  tree.flush(edit disk)
  var saved = bytes.try_decode<Tree>(bytes.encode(tree)) else panic("it was just encoded")
  if size == 64 {
    expect saved.restore(edit disk) succeeds
  } else {
    expect saved.restore(edit disk) fails Problem.damaged("manifest")
  }
}

type StoredCount = Int where 0 <= it <= 400

test "wherever a sweep is left, a steady load does at most twice the work that it would have" (
  order: KeyOrder,
  stored: StoredCount,
) {
  set_time_limit(120s)
  config = Config { cap: 1500, buffer: 512, growth: each(2, 4) }
  added = each(1, 40)
  most = List.filled_by(8, steps => {
    var disk = files.create(folder_at("./{steps}"))
    var tree = Tree(edit disk, config)
    _ = tree.load_steadily(edit disk, order, 0, 100 + stored)
    checked_steps(edit tree, edit disk, Map(), is_sweep: true)
    _ = tree.load_steadily(edit disk, order, 500, added)
    for n in 0..steps { _ = tree.step(edit disk, starts_sweep: n == 0) }
    tree.load_steadily(edit disk, order, 600, 600).max() else never
  })

  expect most.all(work => work <= 2 * most[0])
}

type Shortfall = Int where 0 <= it <= 100

test "one large entry costs a load just the heavy writes that take it" (
  order: KeyOrder,
  short_of_cap: Shortfall,
  seed: u16,
) {
  set_time_limit(120s)
  config = Config { cap: 1000, buffer: 4000, growth: each(2, 4) }
  key = each("0", "5000+", "z")
  large = put(key, "x".repeat(config.cap - short_of_cap - 12 - key.size))
  heaviest = [false, true].map(has_large => {
    var rng = random.new(seed), disk = files.create(folder_at("./{has_large}"))
    var tree = Tree(edit disk, config), most = 0
    if has_large {
      expect tree.charge_for(edit disk, large.view()).refusal is none
    }

    for n in 0..2000 {
      charge = tree.charge_for(edit disk, put(order.key(n), "x".repeat(rng.below(16))).view())
      expect charge.refusal is none and charge.quota < config.cap
      if charge.portions.all(portion => portion.work < large.size()) {
        most = max(most, charge.work())
      }
    }

    most
  })

  expect heaviest[1] <= heaviest[0] * 3 / 2
}
