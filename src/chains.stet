// A hash table that can grow, from the hashes of keys to the offsets of their entries. It doesn't
// hold the keys, so its user has to check each match.

import ./keys
import ./stored

const fewest_chains = 256

// `next` and the heads count from 1, and 0 ends a chain.
pub type Link { pub readonly hash: u32, next: u32, pub at: Size }

pub fn Link.new(hash: u32, at: Size) -> Link { Link { hash, next: 0, at } }

pub type Chains { heads: List<u32> = [], pub links: List<Link> = [] }

pub fn Chains.new() -> Chains { Chains {} }

// Makes room for so many links at once. Lists that grow by steps leave the heap full of holes.
pub fn Chains.reserve(edit self, count: Size) {
  require @links.is_empty()

  @links.reserve_exact(count)
  @heads = List.filled(max(1 << u64(count).bit_width(), fewest_chains), u32(0))
}

pub inline fn Chains.add(edit self, hash: u32, at: Size) {
  @links.push(Link(hash, at))
  @link_from(@links.size - 1)
}

// Adds a chunk of entries that starts at offset `from` of its file.
pub fn Chains.add_entries(edit self, seed: u64, records: [u8], from: Size) {
  first = @links.size
  stored.each_offset(records, at => {
    hash = keys.hash(seed, stored.key_at(records, at))
    @prefetch(hash)
    @links.push(Link(hash, from + at))
  })

  @link_from(first)
}

// Puts the latest links in their chains.
inline fn Chains.link_from(edit self, first: Size) {
  var from = first
  if @links.size > @heads.size {
    @heads = List.filled(max(1 << u64(@links.size).bit_width(), fewest_chains), u32(0))
    from = 0
  }

  for position in from..@links.size {
    edit link = @links[position]
    link.next = replace(edit @heads[Int(link.hash) & (@heads.size - 1)], u32(position + 1))
  }
}

pub inline fn Chains.prefetch(self, hash: u32) { @heads.prefetch(Int(hash) & (@heads.size - 1)) }

pub inline fn Chains.prefetch_link(self, hash: u32) {
  head = @heads.get(Int(hash) & (@heads.size - 1)) else return
  @links.prefetch(Int(head) - 1)
}

// Returns the position of a link that has this hash, and whose offset `is_match` accepts.
pub inline fn Chains.find<E>(self, hash: u32, is_match: fn(Size) -> Bool fails E) -> Size? {
  if @heads.is_empty() { return none }
  var next = @heads[Int(hash) & (@heads.size - 1)]
  while next != 0 {
    link = @links[next - 1]
    if link.hash == hash and is_match(link.at) { return Size(next - 1) }
    next = link.next
  }

  none
}
