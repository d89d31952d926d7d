// A place in a chunk of whole, checked entries. Merges and scans work on the stored bytes, and
// never decode them.

import ./entry { View }
import ./format_specs { first_key, first_size }
import ./keys { Prefix }
import ./stored

pub type Chunk = Frozen<List<u8>>

pub type Cursor {
  pub readonly chunk: Chunk,
  counted_to: Size,
  pub readonly at: Size,
  pub readonly end: Size,
  // These describe the entry at `at`. An empty cursor has a size of 0, and sorts last.
  pub readonly size: Size = 0,
  pub readonly prefix: Prefix = keys.highest,
} where at + size <= end
  claim @counted_to <= @at and @end <= @chunk.size
  claim if @left().size > 0 {
    @size == first_size(@left()) and @prefix.is_of(first_key(@left()))
  } else {
    @size == 0 and @prefix == keys.highest
  }

// `rest`, for claims.
pub spec fn Cursor.left(self) -> [u8] {
  if @at <= @end <= @chunk.size { @chunk.value[@at..@end] } else { [] }
}

pub fn Cursor.new(take chunk: Chunk, from: Size, end: Size) -> Cursor {
  head = stored.head_at(chunk.value[..end], from)
  Cursor { chunk, counted_to: from, at: from, end, size: head.size, prefix: head.prefix }
}

pub fn Cursor.over(take records: List<u8>) -> Cursor {
  end = records.size
  Cursor(Frozen.of(records), 0, end)
}

pub fn Cursor.empty() -> Cursor { Cursor.over([]) }

pub inline fn Cursor.is_empty(self) -> Bool { @size == 0 }

pub inline fn Cursor.key(self) -> [u8] {
  claim if @size > 0 { result == first_key(@left()) }

  stored.key_at(@chunk.value, @at)
}

pub inline fn Cursor.view(self) -> View { stored.view_at(@chunk.value, @at) }

pub inline fn Cursor.is_deletion(self) -> Bool { stored.is_deletion_at(@chunk.value, @at) }

// The bytes that are left, starting with the current entry.
pub fn Cursor.rest(self) -> [u8] { @chunk.value[@at..@end] }

pub inline fn Cursor.advance(edit self) {
  claim @passed() == old @passed() + old @size
  claim @left() == (old self).left()[old @size..]

  at = @at + @size
  records = @chunk.value[..@end]

  entry.prefetch_after(records, at)
  head = stored.head_at(records, at)
  (@at, @size, @prefix) = (at, head.size, head.prefix)
}

pub inline fn Cursor.copy_to(self, edit out: List<u8>) {
  stored.copy_record(@chunk.value, @at, @size, edit out)
}

// The bytes that have been passed, and that the chunk's owner still counts as its own.
pub inline fn Cursor.passed(self) -> Int { @at - @counted_to }

pub fn Cursor.take_passed(edit self) -> Size {
  passed = @passed()
  @counted_to = @at
  passed
}

pub type Order = before | same | after

// Compares the current keys. An empty cursor comes after any other.
pub inline fn Cursor.order(self, other: Cursor) -> Order {
  if @prefix.is_before(other.prefix) { return :before }
  if @prefix != other.prefix { return :after }
  @order_in_full(other)
}

pub fn Cursor.order_in_full(self, other: Cursor) -> Order {
  if @is_empty() { return :after }
  if other.is_empty() { return :before }
  if @key() == other.key() { :same } else if @key() < other.key() { :before } else { :after }
}
