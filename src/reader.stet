// Reads the entries in part of a file, in order.
must only panic explicitly

import ./entry { Entry }
import ./files { FileId, Files, Problem }

pub type Reader {
  file: FileId,
  pub readonly at: Size,  // where the next entry starts
  end: Size,
  read_ahead: Size,
  chunk: List<u8> = [],
  chunk_at: Size = 0,
}

pub fn Reader.new(file: FileId, from: Size, to: Size, read_ahead: Size = 8192) -> Reader {
  Reader { file, at: from, end: to, read_ahead }
}

// Returns none at the end, and fails if the entry is damaged.
pub fn Reader.next(edit self, disk: Files) -> Entry? {
  if @at >= @end { return none }

  @load(disk, entry.header_size)
  size = entry.stated_size(@loaded(entry.header_size))
  @load(disk, size)
  found = entry.decode(@loaded(size)) else fail Problem.damaged(@file.file_name())
  @at += size
  found
}

// Makes sure that the chunk has the next `size` bytes.
fn Reader.load(edit self, disk: Files, size: Size) {
  if size > @end - @at { fail Problem.damaged(@file.file_name()) }
  if @at + size > @chunk_at + @chunk.size {
    @chunk = disk.read(@file, @at, min(@at + max(size, @read_ahead), @end))
    @chunk_at = @at
  }
}

fn Reader.loaded(self, size: Size) -> [u8] {
  tested claim result.size == size

  offset = @at - @chunk_at
  @chunk.slice(offset, offset + size) else panic("bytes have to be loaded before they're used")
}
