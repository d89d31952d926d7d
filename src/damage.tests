// A store whose files have been damaged never gives a wrong answer in place of naming the file.

import io
import random
import system { FakeDisk }
import ./config { Config }
import ./helpers { db, db_turn, put, random_write }
import ./problem { Problem }
import ./store {
  contents, create, each_pair, even_entry_size, even_write, open, small, table_names, write_evenly,
}

with Fs, Disk, FileInfo, FileControl = FakeDisk.new()

// Swaps two of a file's entries from `even_write`.
fn swap_entries(name: Str, first: Size, second: Size) {
  var records = io.read("db/{name}")
  for offset in 0..even_entry_size {
    records.swap(first * even_entry_size + offset, second * even_entry_size + offset)
  }

  io.save("db/{name}", records)
}

test "a damaged file is named, unless the damage is to bytes that were merged away" (
  file_choice: u8,
  position: u16,
  is_cut: Bool,
) {
  create(db(), small)
  var rng = random.new(7), store = open(db_turn(:writing))
  for _ in 0..60 { _ = store.write(random_write(edit rng, 30).view()) }
  store.commit()
  _ = take store
  before = contents()

  names = io.list_names("db")
  name = names[Int(file_choice) % names.size]
  var damaged = io.read("db/{name}")
  at = Int(position) % damaged.size
  if is_cut { damaged.truncate(at) } else { damaged[at] ^= 0x10 }
  io.save("db/{name}", damaged)

  after = contents() catch Problem(problem) {
    expect problem == :damaged(name)
    return
  }

  expect after == before and name.ends_with(".table") and not is_cut
}

test "a scan and a merge each name a table that has two entries swapped" (seed: u16) {
  create(db(), Config { buffer: 256, growth: 2 })
  var rng = random.new(seed), store = open(db_turn(:writing))
  write_evenly(edit store, 40 + rng.below(100))
  store.commit()
  _ = take store
  (pairs, _) = contents()

  // A table's last entry is never one that has been merged away.
  tables = io.list_names("db").filter(listed => {
    listed.ends_with(".table") and Fs.files["db/{listed}"].size > even_entry_size
  })

  name = tables[rng.below(tables.size)]
  last = io.read("db/{name}").size / even_entry_size - 1
  swap_entries(name, rng.below(last), last)

  var reopened = open(db_turn(:writing)), scanned = List<(List<u8>, List<u8>)>()
  expect each_pair(
    edit reopened,
    [],
    none,
    (key, value) => scanned.push((key, value)),
  ) fails Problem.damaged(name)
  expect scanned == pairs[..scanned.size]
  expect write_evenly(edit reopened, 2000) fails Problem.damaged(name)
}

test "a get names a table whose index leads to an entry that has been swapped" {
  create(db(), Config { buffer: 8192 })
  var store = open(db_turn(:writing))
  write_evenly(edit store, 420)
  store.commit()
  _ = take store

  // The first table has the first 205 writes, which half filled the buffer.
  name = table_names()[0]
  key = List.filled_by(205, n => even_write(n).key).sorted()[100]
  swap_entries(name, 100, each(0, 99, 101, 200))
  var reopened = open(db_turn(:looking_up))
  expect reopened.get(key) fails Problem.damaged(name)
}

test "a get names a table that another has been copied over" {
  // Only the larger buffer's tables have saved indexes.
  (buffer, count) = each((256, 60), (2048, 480))
  create(db(), Config { buffer })
  var store = open(db_turn(:writing))
  write_evenly(edit store, count)
  store.commit()
  _ = take store

  // A table's last key is never one that has been merged away.
  (name, other) = (table_names()[0], each(table_names()[1..]))
  held = List
    .filled_by(count, n => even_write(n))
    .filter(written => Fs.files["db/{name}"].contains(written.encode()))
  key = held.map(written => written.key).sorted()[held.size - 1]
  io.copy_file("db/{other}", "db/{name}")
  var reopened = open(db_turn(:looking_up))
  expect reopened.get(key) fails Problem.damaged(name)
}

type Damage = to_another_entry | to_the_index | cut

test "a get reads a table's saved index, and names the file if that's damaged" {
  create(db(), Config { buffer: 8192 })
  var store = open(db_turn(:writing))
  for n in 0..234 { _ = store.write(put(n.zero_pad(3), "x".repeat(20)).view()) }
  store.commit()
  _ = take store

  [name] = table_names().first_items(1) else panic("the first buffer has been merged")
  var table = io.read("db/{name}")
  damage = each(Damage.all)
  match damage {
    :to_another_entry => table[20] ^= 1
    :to_the_index => table[table.size - 1] ^= 1
    :cut => table.truncate(table.size - 1)
  }

  io.save("db/{name}", table)
  var reopened = open(db_turn(:looking_up))
  if damage is :to_another_entry {
    expect reopened.get("100") == "x".repeat(20).into_bytes()
    expect reopened.get("000") fails Problem.damaged(name)
  } else {
    expect reopened.get("100") fails Problem.damaged(name)
  }
}

type Mishap = replaced | shifted | flipped | zeroed | cut

test "whatever happens to a table, each get gives the right value or names it" (
  mishap: Mishap,
  is_indexed: Bool,
  seed: u16,
) {
  var rng = random.new(seed)
  (buffer, count) = if is_indexed {
    (2048, 300 + rng.below(300))
  } else {
    (256, 40 + rng.below(99))
  }

  create(db(), Config { buffer })
  var store = open(db_turn(:writing))
  write_evenly(edit store, count)
  store.commit()
  _ = take store

  tables = table_names()
  (name, other) = (tables[rng.below(tables.size)], tables[rng.below(tables.size)])
  var table = io.read("db/{name}")
  at = rng.below(table.size)
  match mishap {
    :replaced => table = io.read("db/{other}")
    :shifted => table = concat([table[..at - at % even_entry_size], table])
    :flipped => table[at] ^= 0x10
    :zeroed => table[at..].fill(0)
    :cut => table.truncate(at)
  }

  io.save("db/{name}", table)
  var reopened = open(db_turn(:looking_up))
  for n in 0..count {
    found = reopened.get(even_write(n).key) catch Problem(problem) {
      expect problem == :damaged(name)
      continue
    }

    expect found == even_write(n).value
  }
}

test "a log that has two writes of one key swapped is named" {
  create(db(), Config {})
  for value in ["older", "newer"] {
    var store = open(db_turn(:writing))
    _ = store.write(put("key", value).view())
    store.commit()
  }

  swap_entries("1.log", 0, 1)
  expect open(db_turn(:looking_up)) fails Problem.damaged("1.log")
}

test "a history that has two batches swapped is named" {
  create(db(), Config {})
  for value in ["a", "bb"] {
    var store = open(db_turn(:writing))
    _ = store.write(put("key", value).view())
    store.commit()
  }

  saved = io.read("db/history")
  io.save("db/history", concat([saved[saved.size / 2..], saved[..saved.size / 2]]))
  expect contents() fails Problem.damaged("history")
}
