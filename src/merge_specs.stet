// A merge as plain lists, and why no step of it changes what a get finds. `Window` is proved to
// take just these steps.

import ./format_specs { Decoded }

pub spec data Merging {
  newer: List<Decoded>,
  older: List<Decoded>,
  output: List<Decoded>,
  boundary: List<u8>?,
}

pub spec fn find(entries: [Decoded], key: [u8]) -> Decoded? {
  if entries.size == 0 { return none }
  if entries[0].key == key { entries[0] } else { find(entries[1..], key) }
}

pub spec fn is_up_to(boundary: [u8]?, key: [u8]) -> Bool { boundary is some(last) and key <= last }

spec fn ascends(entries: [Decoded]) -> Bool {
  every later in 0..entries.size {
    every earlier in 0..later { entries[earlier].key < entries[later].key }
  }
}

// All three lists ascend, and the boundary parts the output from the inputs.
pub spec fn Merging.is_in_order(self) -> Bool {
  ascends(@newer)
    and ascends(@older)
    and ascends(@output)
    and (every entry in @output { is_up_to(@boundary, entry.key) })
    and (every entry in @newer { not is_up_to(@boundary, entry.key) })
    and (every entry in @older { not is_up_to(@boundary, entry.key) })
}

// What a get finds: the output's entry up to the boundary, and past it the newer of the inputs'.
pub spec fn Merging.entry_for(self, key: [u8]) -> Decoded? {
  if is_up_to(@boundary, key) {
    find(@output, key)
  } else {
    find(@newer, key) else find(@older, key)
  }
}

// Whether a get finds what it did before, except for a deletion that needn't be kept.
spec fn Merging.keeps(self, before: Merging, key: [u8], keeps_deletions: Bool) -> Bool {
  @entry_for(key) == before.entry_for(key)
    or (not keeps_deletions
      and @entry_for(key) is none
      and before.entry_for(key) is some(dropped)
      and dropped.value is none)
}

pub spec fn Merging.reads_as(self, before: Merging, keeps_deletions: Bool) -> Bool {
  @is_in_order() and every key: List<u8> { @keeps(before, key, keeps_deletions) }
}

// The least key goes first. If both inputs have it, the older entry goes first, and is dropped.
pub spec fn Merging.takes_newer(self) -> Bool {
  @newer.size > 0 and (@older.size == 0 or @newer[0].key < @older[0].key)
}

pub spec fn Merging.is_overwriting(self) -> Bool {
  @newer.size > 0 and @older.size > 0 and @newer[0].key == @older[0].key
}

pub spec fn Merging.step(self, keeps_deletions: Bool) -> Merging {
  if @takes_newer() {
    return Merging { ..self, newer: @newer[1..] }.pass(@newer[0], keeps_deletions)
  }

  if @older.size == 0 { return self }
  rest = Merging { ..self, older: @older[1..] }
  if @is_overwriting() { return rest }
  rest.pass(@older[0], keeps_deletions)
}

spec fn Merging.pass(self, entry: Decoded, keeps_deletions: Bool) -> Merging {
  is_kept = keeps_deletions or entry.value is not none
  Merging { ..self, boundary: entry.key, output: if is_kept { @output + [entry] } else { @output } }
}

pub proof fn a_step_changes_no_read(first: Merging, now: Merging, keeps_deletions: Bool) {
  require now.reads_as(first, keeps_deletions)
  claim now.step(keeps_deletions).reads_as(first, keeps_deletions)

  prove every key: List<u8> { now.step(keeps_deletions).keeps(first, key, keeps_deletions) } by {
    a_step_keeps_a_key(now, key, keeps_deletions)
  }
}

proof fn a_step_keeps_a_key(now: Merging, key: [u8], keeps_deletions: Bool) {
  require now.is_in_order()
  claim now.step(keeps_deletions).keeps(now, key, keeps_deletions)

  finds_what_is_there(now.newer, key)
  if now.newer.size > 0 { finds_an_added_entry_last(now.output, now.newer[0], key) }
  if now.older.size > 0 { finds_an_added_entry_last(now.output, now.older[0], key) }
}

proof fn finds_what_is_there(entries: [Decoded], key: [u8]) {
  claim (find(entries, key) is none) == every entry in entries { entry.key != key }
}

proof fn finds_an_added_entry_last(entries: [Decoded], added: Decoded, key: [u8]) {
  claim find(entries + [added], key) == (find(entries, key) else find([added], key))
}
