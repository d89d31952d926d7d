// The part of a merge that's in memory: a chunk of each input, and the latest of its output.

import hint
import ./cursor { Cursor }
import ./entry { View }
import ./keys { Prefix }

// Room for the entry that takes the output past a chunk's size. A larger one moves it.
const spare_bytes = 512

pub type Window {
  pub newer: Cursor = Cursor.empty(),
  pub older: Cursor = Cursor.empty(),
  pub readonly merged: List<u8> = [],
  last_at: Size = 0,  // where the last entry of `merged` starts
  // The boundary is usually that entry's key, and is only copied here when it isn't.
  is_boundary_merged: Bool = false,
  copied_boundary: List<u8>? = none,
  boundary_prefix: Prefix = keys.lowest,
}

pub fn Window.new(take boundary: List<u8>? = none) -> Window {
  boundary_prefix = if boundary is some(key) { keys.prefix_of(key) } else { keys.lowest }
  Window { copied_boundary: boundary, boundary_prefix }
}

// The last key that has been merged.
pub fn Window.boundary(self) -> [u8]? {
  if @is_boundary_merged { return entry.key_at(@merged, @last_at) }
  if @copied_boundary is some(key) { key[..] } else { none }
}

pub inline fn Window.has_passed(self, key: [u8]) -> Bool {
  prefix = keys.prefix_of(key)
  if prefix != @boundary_prefix { return prefix.is_before(@boundary_prefix) }
  @boundary() is some(boundary) and key <= boundary
}

pub fn Window.get(self, key: [u8]) -> View? {
  var at: Size = 0
  while at < @merged.size {
    if entry.key_at(@merged, at) == key { return entry.view_at(@merged, at) }
    at += entry.size_at(@merged, at)
  }

  none
}

// Gives up the output, if there's any, along with its last key.
pub fn Window.take_merged(edit self) -> (List<u8>, List<u8>)? {
  if @merged.is_empty() { return none }
  last_key = copy entry.key_at(@merged, @last_at)
  if replace(edit @is_boundary_merged, false) { @copied_boundary = copy last_key }
  (@merged.take(), last_key)
}

// Takes entries until it has done `goal` bytes of work, the next would take it past `limit`, an
// input needs its next chunk, or the output has `chunk_size` bytes. Returns the work.
//
// Each step takes one entry from one input, so the smallest slice is no larger than one entry.
pub inline fn Window.merge(
  edit self,
  goal: Int,
  limit: Size,
  chunk_size: Size,
  keeps_deletions: Bool,
) -> Size {
  tested claim result <= limit

  if @merged.is_empty() { @merged.reserve_exact(chunk_size + spare_bytes) }
  var work: Size = 0
  while work < goal and @merged.size < chunk_size {
    order = @newer.order(@older)
    edit input = if order is :before { @newer } else { @older }
    if input.is_empty() or input.size > limit - work { break }
    work += input.size

    if order is not :same {
      if not @boundary_prefix.is_before(input.prefix) {
        check_order(@merged, @last_at, @is_boundary_merged, @copied_boundary, input.key())
      }

      @boundary_prefix = input.prefix
      if keeps_deletions or not input.is_deletion() {
        (@last_at, @is_boundary_merged) = (@merged.size, true)
        @merged.extend(input.record())
      } else {
        (@copied_boundary, @is_boundary_merged) = (copy input.key(), false)
      }
    }

    input.advance()
    if input.is_empty() { break }
  }

  work
}

fn check_order(merged: [u8], last_at: Size, is_merged: Bool, copied: List<u8>?, key: [u8]) {
  hint.no_inline()
  is_after = if is_merged {
    key > entry.key_at(merged, last_at)
  } else {
    copied is none or (copied is some(boundary) and key > boundary[..])
  }

  if not is_after { panic("a run's keys have to ascend") }
}
