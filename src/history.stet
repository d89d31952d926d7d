// The record of what every write was charged. It has no keys or values. Each entry of its file
// holds a batch of charges, and its key says how they're encoded.

import bytes { Bytes }
import ./charge { Charge }
import ./entry { View }
import ./files { FileId, Files, Problem }

const batch_bytes = 16_000
const packed_key: List<u8> = [1]

pub const file: FileId = :history

// `writes` includes the refused ones, and `accepted_bytes` doesn't.
pub data Totals {
  writes: Int = 0,
  refusals: Int = 0,
  accepted_bytes: Int = 0,
  work: Int = 0,
  most_work: Int = 0,
}

// The first release saved these, under an empty key.
data Batch is Bytes { charges: List<Charge> = [] }

pub type History {
  pub readonly totals: Totals = Totals {},
  file_size: Size = 0,
  batch: List<u8> = [],  // packed charges that aren't in the file yet
}

// `flush` has to come before it's saved.
pub History is Bytes { skip batch }

pub fn History.new() -> History { History {} }

pub fn History.record(edit self, edit disk: Files, charged: Charge) {
  @totals.writes += 1
  if charged.refusal is none {
    @totals.accepted_bytes += charged.size
  } else {
    @totals.refusals += 1
  }

  work = charged.work()
  @totals.work += work
  @totals.most_work = max(@totals.most_work, work)

  charged.pack(edit @batch)
  if @batch.size >= batch_bytes { @flush(edit disk) }
}

pub fn History.flush(edit self, edit disk: Files) {
  if @batch.is_empty() { return }

  var record = List<u8>()
  View { key: packed_key, value: @batch[..] }.encode_to(edit record)
  at = replace(edit @file_size, @file_size + record.size)
  disk.append(file, at, record, is_held: false)
  @batch.clear()
}

// Calls `visit` with every charge, oldest first.
pub fn History.each_charge<E>(self, edit disk: Files, visit: fn(Charge) fails E) {
  disk.each_chunk(file, 0, @file_size, (records, _) => {
    entry.each_offset(records, at => each_stored(entry.view_at(records, at), visit))
  })

  each_packed(@batch, visit)
}

fn each_stored<E>(stored: View, visit: fn(Charge) fails E) {
  value = stored.value else fail damaged()
  if stored.key == packed_key { return each_packed(value, visit) }
  batch = bytes.try_decode<Batch>(value) else fail damaged()
  for charged in batch.charges { visit(charged) }
}

fn each_packed<E>(packed: [u8], visit: fn(Charge) fails E) {
  var charged = Charge { size: 0 }, at: Size = 0
  while at < packed.size {
    at = charged.unpack(packed, at) else fail damaged()
    visit(charged)
  }
}

fn damaged() -> Problem { :damaged(file.file_name()) }
