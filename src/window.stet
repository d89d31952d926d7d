// The part of a merge that's in memory: a chunk of each input, and the latest of its output.

import ./cursor { Cursor }
import ./entry { View }
import ./format_specs { entries, first_key, first_size, is_whole }
import ./keys { Prefix }
import ./lookup { Probe }
import ./merge_specs { Merging, find, is_up_to }
import ./stored

// Room for the entry that takes the output past a chunk's size. A larger one moves it.
const spare_bytes = 512

// Positions in `inputs`.
pub const older = 0
pub const newer = 1

type Side = Int where 0 <= it <= 1

// The input that a merge takes from next, and whether the other has a newer entry for that key.
data Next { side: Side, is_overwritten: Bool }

spec fn Next.is_for(self, plain: Merging) -> Bool {
  (@side == newer) == plain.takes_newer() and @is_overwritten == plain.is_overwriting()
}

pub type Window {
  pub inputs: [Cursor; 2] = [Cursor.empty(), Cursor.empty()],
  pub readonly merged: List<u8> = [],
  // The halves of the boundary's prefix are kept apart. If they were copied as one, the processor
  // would have to wait for the two stores that had just written them.
  boundary_high: u64 = 0,
  last_at: Size = 0,  // where the last entry of `merged` starts
  boundary_low: u64 = 0,
  // The boundary is usually that entry's key, and is only copied here when it isn't.
  is_boundary_merged: Bool = false,
  copied_boundary: List<u8>? = none,
}
  claim is_prefix_of(
    Prefix { high: @boundary_high, low: @boundary_low },
    if @is_boundary_merged { some(key_from(@merged, @last_at)) } else { @copied_boundary },
  )

spec fn key_from(records: [u8], at: Size) -> [u8] { first_key(records[min(at, records.size)..]) }

spec fn is_prefix_of(prefix: Prefix, boundary: [u8]?) -> Bool {
  if boundary is some(key) { prefix.is_of(key) } else { prefix == keys.lowest }
}

pub fn Window.new(take boundary: List<u8>? = none) -> Window {
  prefix = if boundary is some(key) { keys.prefix_of(key) } else { keys.lowest }
  Window { copied_boundary: boundary, boundary_high: prefix.high, boundary_low: prefix.low }
}

// The last key that has been merged.
pub fn Window.boundary(self) -> [u8]? {
  claim result == @last_key()

  if @is_boundary_merged { return stored.key_at(@merged, @last_at) }
  if @copied_boundary is some(key) { key[..] } else { none }
}

// The window as plain lists.
pub spec fn Window.plain(self) -> Merging {
  Merging {
    newer: entries(@inputs[newer].left()),
    older: entries(@inputs[older].left()),
    output: entries(@merged),
    boundary: @last_key(),
  }
}

// `boundary`, for claims.
pub spec fn Window.last_key(self) -> [u8]? {
  if @is_boundary_merged { some(key_from(@merged, @last_at)) } else { @copied_boundary }
}

pub spec fn Window.is_in_order(self) -> Bool { @has_whole_entries() and @plain().is_in_order() }

spec fn Window.has_whole_entries(self) -> Bool {
  is_whole(@inputs[newer].left()) and is_whole(@inputs[older].left()) and is_whole(@merged)
}

inline fn Window.boundary_prefix(self) -> Prefix {
  Prefix { high: @boundary_high, low: @boundary_low }
}

pub inline fn Window.has_passed(self, probe: Probe) -> Bool {
  claim result == is_up_to(@last_key(), probe.key)

  proof if @last_key() is some(key) {
    keys.prefixes_sort_as_keys(probe.prefix, probe.key, @boundary_prefix(), key)
  }

  if not probe.prefix.equals(@boundary_prefix()) {
    return probe.prefix.is_before(@boundary_prefix())
  }

  @boundary() is some(boundary) and probe.key <= boundary
}

pub fn Window.get(self, key: [u8]) -> View? {
  claim if is_whole(@merged) {
    if find(entries(@merged), key) is some(held) {
      result is some(found) and found.value == held.value
    } else {
      result is none
    }
  }

  var at: Size = 0
  while at < @merged.size {
    invariant if is_whole(@merged) {
      at <= @merged.size
        and is_whole(@merged[at..])
        and find(entries(@merged[at..]), key) == find(entries(@merged), key)
    }

    if stored.key_at(@merged, at) == key { return stored.view_at(@merged, at) }
    at += stored.size_at(@merged, at)
  }

  none
}

// Gives up the output, if there's any, along with its last key.
pub fn Window.take_merged(edit self) -> (List<u8>, List<u8>)? {
  claim @last_key() == (old self).last_key() and @merged.is_empty()
  claim if result is some((records, _)) { records == old @merged } else { (old @merged).is_empty() }

  if @merged.is_empty() { return none }
  last_key = copy stored.key_at(@merged, @last_at)
  if replace(edit @is_boundary_merged, false) { @copied_boundary = copy last_key }
  (@merged.take(), last_key)
}

pub spec fn Window.passed(self) -> Int { @inputs[older].passed() + @inputs[newer].passed() }

// The size of the entry that the merge has to take next.
pub spec fn Window.next_size(self) -> Int {
  @inputs[if @plain().takes_newer() { newer } else { older }].size
}

spec fn Window.has_run_dry_since(self, before: Window) -> Bool {
  (@inputs[older].size == 0 and before.inputs[older].size > 0)
    or (@inputs[newer].size == 0 and before.inputs[newer].size > 0)
}

// Takes entries until it has done `goal` bytes of work, the next would take it past `limit`, an
// input needs its next chunk, or the output has `chunk_size` bytes. Returns the work.
pub inline fn Window.merge(
  edit self,
  goal: Int,
  limit: Size,
  chunk_size: Size,
  keeps_deletions: Bool,
) -> Size {
  claim result <= limit and @passed() == old @passed() + result
  claim @inputs[newer].passed() >= old @inputs[newer].passed()
  claim @merged.size <= old @merged.size + result
  claim result >= goal
    or result + @next_size() > limit
    or @merged.size >= chunk_size
    or (result > 0 and @has_run_dry_since(old self))
    or @inputs[older].size + @inputs[newer].size == 0

  // It stops when an input runs dry, since its next chunk may have the least key.
  claim before Window.step(stepped, _, _) { not stepped.has_run_dry_since(old self) }

  // Every key keeps its newest entry, on the side of the boundary where a get will look.
  spec was_in_order = (old self).is_in_order()
  claim if was_in_order {
    @has_whole_entries() and @plain().reads_as((old self).plain(), keeps_deletions)
  }

  var work: Size = 0
  while work < goal and @merged.size < chunk_size {
    invariant not @has_run_dry_since(old self) and not (old self).has_run_dry_since(self)
    invariant if was_in_order {
      @has_whole_entries() and @plain().reads_as((old self).plain(), keeps_deletions)
    }

    next = @next()
    size = @inputs[next.side].size
    if size == 0 or size > limit - work { break }
    work += size
    proof if was_in_order {
      merge_specs.a_step_changes_no_read((old self).plain(), @plain(), keeps_deletions)
    }

    @step(next, keeps_deletions)
    if @inputs[next.side].is_empty() { break }
  }

  work
}

inline fn Window.next(self) -> Next {
  claim result.is_for(@plain())
  claim @inputs[result.side].size > 0 or @inputs[older].size + @inputs[newer].size == 0

  spec (new_left, old_left) = (@inputs[newer].left(), @inputs[older].left())
  proof if new_left.size > 0 and old_left.size > 0 {
    keys.prefixes_sort_as_keys(
      @inputs[newer].prefix,
      first_key(new_left),
      @inputs[older].prefix,
      first_key(old_left),
    )
  }

  if @inputs[newer].prefix.equals(@inputs[older].prefix) {
    order = @inputs[newer].order_in_full(@inputs[older])
    return Next { side: Int(order is :before), is_overwritten: order is :same }
  }

  Next { side: Int(@inputs[newer].prefix.is_before(@inputs[older].prefix)), is_overwritten: false }
}

// Takes one entry from one input, so the smallest slice is no larger than one entry.
inline fn Window.step(edit self, next: Next, keeps_deletions: Bool) {
  proved require next.is_for(@plain())
  proved require @inputs[next.side].size > 0
  claim if (old self).has_whole_entries() {
    @has_whole_entries() and @plain() == (old self).plain().step(keeps_deletions)
  }

  passed = @boundary_prefix()
  edit input = @inputs[next.side]
  proof format_specs.first_moves_whole(input.left(), @merged)
  if not next.is_overwritten {
    if not passed.is_before(input.prefix) {
      check_order(@merged, @last_at, @is_boundary_merged, @copied_boundary, input.key())
    }

    (@boundary_high, @boundary_low) = (input.prefix.high, input.prefix.low)
    if keeps_deletions or not input.is_deletion() {
      (@last_at, @is_boundary_merged) = (@merged.size, true)
      input.copy_to(edit @merged)
    } else {
      (@copied_boundary, @is_boundary_merged) = (copy input.key(), false)
    }
  }

  input.advance()
}

pub fn Window.make_room(edit self, chunk_size: Size) {
  if @merged.is_empty() { @merged.reserve_exact(chunk_size + spare_bytes) }
}

// Whether `merge` can go on as it is.
pub inline fn Window.is_ready(self, chunk_size: Size) -> Bool {
  (@inputs[older].size > 0)
    & (@inputs[newer].size > 0)
    & (0 < @merged.size)
    & (@merged.size < chunk_size)
}

fn check_order(merged: [u8], last_at: Size, is_merged: Bool, copied: List<u8>?, key: [u8]) {
  is_after = if is_merged {
    key > stored.key_at(merged, last_at)
  } else {
    copied is none or (copied is some(boundary) and key > boundary[..])
  }

  if not is_after { panic("a run's keys have to ascend") }
}
