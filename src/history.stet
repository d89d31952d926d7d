// The record of what every write was charged. It has no keys or values. Each entry of its file
// holds a batch of charges.

import bytes { Bytes }
import ./charge { Charge }
import ./entry { Entry }
import ./files { FileId, Files, Problem }
import ./reader { Reader }

const batch_size = 1024

pub const file: FileId = :history

// `writes` includes the refused ones, and `accepted_bytes` doesn't.
pub data Totals {
  writes: Int = 0,
  refusals: Int = 0,
  accepted_bytes: Int = 0,
  work: Int = 0,
  most_work: Int = 0,
}

data Batch is Bytes { charges: List<Charge> = [] }

pub type History {
  pub readonly totals: Totals = Totals {},
  file_size: Size = 0,
  batch: Batch = Batch {},
}

// `flush` has to come before it's saved.
pub History is Bytes { skip batch }

pub fn History.new() -> History { History {} }

pub fn History.record(edit self, edit disk: Files, take charged: Charge) {
  @totals.writes += 1
  if charged.refusal is none {
    @totals.accepted_bytes += charged.size
  } else {
    @totals.refusals += 1
  }

  @totals.work += charged.work()
  @totals.most_work = max(@totals.most_work, charged.work())

  @batch.charges.push(charged)
  if @batch.charges.size >= batch_size { @flush(edit disk) }
}

pub fn History.flush(edit self, edit disk: Files) {
  if @batch.charges.is_empty() { return }

  batch = Entry { key: [], value: bytes.encode(replace(edit @batch, Batch {})) }
  if batch.size() > entry.max_size { panic("a batch of charges is small") }
  disk.append(file, @file_size, batch.encode())
  @file_size += batch.size()
}

// Calls `visit` with every charge, oldest first.
pub fn History.each_charge<E>(self, disk: Files, visit: fn(Charge) fails E) {
  var batches = Reader(file, 0, @file_size)
  while batches.next(disk) is some(stored) {
    batch = decode_batch(stored) else fail Problem.damaged(file.file_name())
    for charged in batch.charges { visit(charged) }
  }

  for charged in @batch.charges { visit(charged) }
}

fn decode_batch(stored: Entry) -> Batch? { bytes.try_decode<Batch>(try stored.value) }
