// The part of a merge that's in memory: a chunk of each input, and the latest of its output.

import ./cursor { Cursor }
import ./entry { View }
import ./keys { Prefix }
import ./lookup { Probe }
import ./stored

// Room for the entry that takes the output past a chunk's size. A larger one moves it.
const spare_bytes = 512

// Positions in `inputs`.
pub const older = 0
pub const newer = 1

pub type Window {
  pub inputs: [Cursor; 2] = [Cursor.empty(), Cursor.empty()],
  pub readonly merged: List<u8> = [],
  // The halves of the boundary's prefix are kept apart. If they were copied as one, the processor
  // would have to wait for the two stores that had just written them.
  boundary_high: u64 = 0,
  last_at: Size = 0,  // where the last entry of `merged` starts
  boundary_low: u64 = 0,
  // The boundary is usually that entry's key, and is only copied here when it isn't.
  is_boundary_merged: Bool = false,
  copied_boundary: List<u8>? = none,
}

pub fn Window.new(take boundary: List<u8>? = none) -> Window {
  prefix = if boundary is some(key) { keys.prefix_of(key) } else { keys.lowest }
  Window { copied_boundary: boundary, boundary_high: prefix.high, boundary_low: prefix.low }
}

// The last key that has been merged.
pub fn Window.boundary(self) -> [u8]? {
  if @is_boundary_merged { return stored.key_at(@merged, @last_at) }
  if @copied_boundary is some(key) { key[..] } else { none }
}

inline fn Window.boundary_prefix(self) -> Prefix {
  Prefix { high: @boundary_high, low: @boundary_low }
}

pub inline fn Window.has_passed(self, probe: Probe) -> Bool {
  if not probe.prefix.equals(@boundary_prefix()) {
    return probe.prefix.is_before(@boundary_prefix())
  }

  @boundary() is some(boundary) and probe.key <= boundary
}

pub fn Window.get(self, key: [u8]) -> View? {
  var at: Size = 0
  while at < @merged.size {
    if stored.key_at(@merged, at) == key { return stored.view_at(@merged, at) }
    at += stored.size_at(@merged, at)
  }

  none
}

// Gives up the output, if there's any, along with its last key.
pub fn Window.take_merged(edit self) -> (List<u8>, List<u8>)? {
  if @merged.is_empty() { return none }
  last_key = copy stored.key_at(@merged, @last_at)
  if replace(edit @is_boundary_merged, false) { @copied_boundary = copy last_key }
  (@merged.take(), last_key)
}

pub spec fn Window.passed(self) -> Int { @inputs[older].passed() + @inputs[newer].passed() }

// Takes entries until it has done `goal` bytes of work, the next would take it past `limit`, an
// input needs its next chunk, or the output has `chunk_size` bytes. Returns the work.
//
// Each step takes one entry from one input, so the smallest slice is no larger than one entry.
pub inline fn Window.merge(
  edit self,
  goal: Int,
  limit: Size,
  chunk_size: Size,
  keeps_deletions: Bool,
) -> Size {
  claim result <= limit and @passed() == old @passed() + result
  claim @inputs[newer].passed() >= old @inputs[newer].passed()
  claim @merged.size <= old @merged.size + result

  var work: Size = 0
  while work < goal and @merged.size < chunk_size {
    var side = Int(@inputs[newer].prefix.is_before(@inputs[older].prefix)), is_overwritten = false
    if @inputs[newer].prefix.equals(@inputs[older].prefix) {
      order = @inputs[newer].order_in_full(@inputs[older])
      (side, is_overwritten) = (Int(order is :before), order is :same)
    }

    passed = @boundary_prefix()
    edit input = @inputs[side]
    if input.is_empty() or input.size > limit - work { break }
    work += input.size

    if not is_overwritten {
      if not passed.is_before(input.prefix) {
        check_order(@merged, @last_at, @is_boundary_merged, @copied_boundary, input.key())
      }

      (@boundary_high, @boundary_low) = (input.prefix.high, input.prefix.low)
      if keeps_deletions or not input.is_deletion() {
        (@last_at, @is_boundary_merged) = (@merged.size, true)
        input.copy_to(edit @merged)
      } else {
        (@copied_boundary, @is_boundary_merged) = (copy input.key(), false)
      }
    }

    input.advance()
    if input.is_empty() { break }
  }

  work
}

pub fn Window.make_room(edit self, chunk_size: Size) {
  if @merged.is_empty() { @merged.reserve_exact(chunk_size + spare_bytes) }
}

// Whether `merge` can go on as it is.
pub inline fn Window.is_ready(self, chunk_size: Size) -> Bool {
  (@inputs[older].size > 0)
    & (@inputs[newer].size > 0)
    & (0 < @merged.size)
    & (@merged.size < chunk_size)
}

fn check_order(merged: [u8], last_at: Size, is_merged: Bool, copied: List<u8>?, key: [u8]) {
  is_after = if is_merged {
    key > stored.key_at(merged, last_at)
  } else {
    copied is none or (copied is some(boundary) and key > boundary[..])
  }

  if not is_after { panic("a run's keys have to ascend") }
}
