// A hash table that can grow, from the hashes of keys to the offsets of their entries. It doesn't
// hold the keys, so its user has to check each match.

import hint
import ./entry
import ./keys

const fewest_chains = 256

// `next` and the heads count from 1, and 0 ends a chain.
pub type Link { pub readonly hash: u32, next: u32, pub at: Size }

pub fn Link.new(hash: u32, at: Size) -> Link { Link { hash, next: 0, at } }

pub type Chains { heads: List<u32> = [], pub links: List<Link> = [] }

pub fn Chains.new() -> Chains { Chains {} }

pub inline fn Chains.add(edit self, hash: u32, at: Size) {
  if @links.size >= @heads.size { @grow() }
  edit head = @heads[Int(hash) & (@heads.size - 1)]
  @links.push(Link { hash, next: head, at })
  head = u32(@links.size)
}

// Adds a chunk of entries that starts at offset `from` of its file.
pub fn Chains.add_entries(edit self, seed: u64, records: [u8], from: Size) {
  entry.each_offset(records, at => @add(keys.hash(seed, entry.key_at(records, at)), from + at))
}

fn Chains.grow(edit self) {
  hint.no_inline()
  @heads = List.filled(max(4 * @heads.size, fewest_chains), u32(0))
  for number, edit link in @links {
    edit head = @heads[Int(link.hash) & (@heads.size - 1)]
    link.next = replace(edit head, u32(number + 1))
  }
}

pub inline fn Chains.prefetch(self, hash: u32) { @heads.prefetch(Int(hash) & (@heads.size - 1)) }

// Returns the position of a link that has this hash, and whose offset `is_match` accepts.
pub inline fn Chains.find<E>(self, hash: u32, is_match: fn(Size) -> Bool fails E) -> Size? {
  if @heads.is_empty() { return none }
  var next = @heads[Int(hash) & (@heads.size - 1)]
  while next != 0 {
    link = @links[next - 1]
    if link.hash == hash and is_match(link.at) { return Size(next - 1) }
    next = link.next
  }

  none
}
