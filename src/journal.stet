// Makes writes durable between commits, at the cost of one sync. Each record is followed by its
// write's packed charge, so a recovery can tell what the write did without doing it again.
//
// A journal is a file of a fixed size, which the manifest names. It's filled with frames:
//
//     checksum | size of the records | number of earlier writes | records | room for a stamp
//
// A stamp is written once its frame has been synced. So a bad frame with a stamp anywhere after it
// is damage, and one without is a torn write, which was never acknowledged.

import crc
import io { Folder }
import system
import ./charge { Charge }
import ./entry { View }
import ./file_id { FileId }

const header_size = 16
const stamp_size = 16
const search_bytes = 1 << 20

// A stamp is this and then its own offset. No key or value of the command can hold it.
const stamp_mark = [u8('\n'); 8]

// In place of a key's size. A refused write has only its size recorded, and none of its data.
const refusal_mark: u32 = 0xffff_ffff

// Only a chargeless journal (legacy.stet) has no charges.
pub data Journal { number: Size, size: Size, has_charges: Bool = false }

pub fn Journal.file(self) -> FileId { :journal(@number) }

pub type Record = accepted(View) | refused(size: Size)

pub fn Record.size(self) -> Int {
  match self {
    :accepted(written) => written.size()
    :refused(size) => size
  }
}

// The writes that are to go in the next frame. It stops growing once no journal could take it.
pub type Draft { journal_size: Size, bytes: List<u8> = [] }

pub data Frame { file: FileId, at: Size, bytes: List<u8> }

pub fn Draft.new(journal_size: Size) -> Draft { Draft { journal_size } }

pub fn Draft.is_empty(self) -> Bool { @bytes.is_empty() }

pub fn Draft.frame_size(self) -> Size {
  if @is_empty() { 0 } else { @bytes.size + stamp_size }
}

pub inline fn Draft.add(edit self, record: Record, charge: Charge) {
  if @frame_size() > @journal_size { return }
  if @bytes.is_empty() { @bytes.grow_by(header_size, 0) }
  entry.prefetch_after(@bytes, @bytes.size)
  match record {
    :accepted(written) => {
      @bytes.put_le32(u32(written.key.size))
      @bytes.put_le32(if written.value is some(value) { u32(value.size + 1) } else { 0 })
      @bytes.extend(written.key)
      if written.value is some(value) { @bytes.extend(value) }
    }
    :refused(size) => {
      @bytes.put_le32(refusal_mark)
      @bytes.put_le_i64(size)
    }
  }

  charge.pack(edit @bytes)
}

// Leaves the draft empty, with room for a frame that's a little larger.
pub fn Draft.take_frame(edit self, file: FileId, at: Size, earlier_writes: Int) -> Frame {
  require 0 < @frame_size() <= @journal_size

  var bytes = @bytes.take()
  @bytes.reserve_exact(bytes.size + bytes.size / 16)
  bytes.store_le32(4, u32(bytes.size - header_size))
  bytes.store_le64(8, u64(earlier_writes))
  bytes.store_le32(0, crc.crc32c(0, bytes[4..]))
  bytes.grow_by(stamp_size, 0)
  Frame { file, at, bytes }
}

fn stamp(at: Size) -> List<u8> { concat([stamp_mark, u64(at).le_bytes()]) }

// The file is synced through a second handle, which is only for reading. A sync through the first
// also asks for the file's times, and Linux then rewrites its inode in each one, a third more work.
data Opened { id: FileId, file: io.File, to_sync: io.File, end: Size = 0, is_synced: Bool = true }

pub type Writer { pub readonly folder: read Folder, opened: Opened? = none }

pub fn Writer.new(folder: Folder) -> Writer { Writer { folder } }

pub spec fn Writer.is_synced(self) -> Bool {
  not (@opened is some(opened) and not opened.is_synced)
}

// Frames have to be written in order, and are durable after the next `sync`.
pub fn Writer.write(edit self, frame: Frame) {
  claim if succeeds {
    @opened is some(opened) and opened.id == frame.file and not @is_synced()
  }

  claim if succeeds { io.File.write_at(_, frame.at, frame.bytes) returned _ }

  // One journal is synced before the next is begun.
  claim before Folder.open_to_write(_) { (old self).is_synced() or system.OpenFile.sync returned _ }

  if not (@opened is some(current) and current.id == frame.file) {
    @sync()
    file = @folder.open_to_write(frame.file.file_name(), create: false, durable: false)
    @opened = Opened { id: frame.file, file, to_sync: @folder.open(frame.file.file_name()) }
  }

  edit opened = @opened else panic("it was just opened")
  opened.file.write_at(frame.at, frame.bytes)
  (opened.end, opened.is_synced) = (frame.at + frame.bytes.size, false)
}

pub fn Writer.sync(edit self) {
  claim if succeeds { (old self).is_synced() or system.OpenFile.sync returned _ }
  claim before io.File.write_at(_, _, _) { system.OpenFile.sync returned _ }

  edit opened = @opened else return
  if opened.is_synced { return }

  // This one blocks, where the file's own `sync` would wake another thread to make the call.
  opened.to_sync.handle.sync() catch reason { fail opened.file.error(reason) }
  opened.is_synced = true
  opened.file.write_at(opened.end - stamp_size, stamp(opened.end - stamp_size))
}

pub data OpenJournal { journal: Journal, file: io.File }

pub fn Journal.open(self, folder: Folder) -> OpenJournal {
  claim if succeeds { result.journal == self }

  OpenJournal { journal: self, file: folder.open(@file().file_name()) }
}

pub fn open_all(journals: [Journal], folder: Folder) -> List<OpenJournal> {
  claim if succeeds {
    every opened in result { journals.has(opened.journal) }
  }

  journals.map(left => left.open(folder))
}

// Calls `visit` with each record of the journals, and its charge if they have those. They follow
// the store's first `writes` writes. `first_limit` is for `Charge.unpack`.
pub fn replay<E>(
  journals: [OpenJournal],
  writes: Int,
  first_limit: Size,
  visit: fn(Record, read Charge?) fails E,
) {
  var earlier_writes = writes, charge = Charge { size: 0 }
  for OpenJournal { journal, file } in journals {
    id = journal.file()
    if file.size() != journal.size { fail id.damaged() }

    var at: Size = 0
    while journal.read_frame(file, at) is some(frame) {
      if frame.load_le64(8) != u64(earlier_writes) { fail id.damaged() }
      var offset: Size = header_size
      while offset < frame.size {
        (record, next) = record_at(frame, offset) else fail id.damaged()
        (offset, earlier_writes) = (next, earlier_writes + 1)
        if journal.has_charges {
          offset = charge.unpack(frame, offset, first_limit) else fail id.damaged()
          visit(record, charge)
        } else {
          visit(record, none)
        }
      }

      at += frame.size + stamp_size
    }

    if journal.has_stamp_after(file, at) { fail id.damaged() }
  }
}

// Returns the frame without its stamp, or none if there isn't a whole one here.
fn Journal.read_frame(self, file: io.File, at: Size) -> List<u8>? {
  header = try file.read_exact(at, header_size)
  size = header_size + Int(header.load_le32(4))
  if size == header_size or size > @size - at { return none }
  frame = try file.read_exact(at, size)
  if frame.load_le32(0) == crc.crc32c(0, frame[4..]) { frame } else { none }
}

fn record_at(frame: [u8], at: Size) -> (Record, Size)? {
  key_size = try frame.le32(at)
  if key_size == refusal_mark {
    return (Record.refused(try Size.of(try frame.le_i64(at + 4))), Size(at + 12))
  }

  stated = Int(try frame.le32(at + 4))
  key_end = at + 8 + Int(key_size)
  end = key_end + max(stated - 1, 0)
  value = if stated == 0 { none } else { some(try frame.slice(key_end, end)) }
  (Record.accepted(View { key: try frame.slice(at + 8, key_end), value }), Size(end))
}

fn Journal.has_stamp_after(self, file: io.File, from: Size) -> Bool {
  for at in from..@size by search_bytes {
    part =
      file.read_exact(at, min(search_bytes + stamp_size, @size - at)) else fail @file().damaged()
    var searched: Size = 0
    while part[searched..].find_bytes(stamp_mark) is some(offset) {
      searched += offset
      if part[searched..].starts_with(stamp(at + searched)) { return true }
      searched += 1
    }
  }

  false
}
