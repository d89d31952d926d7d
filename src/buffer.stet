// The newest writes: a log, and a hash table of where each key's latest entry is in it.
//
// The keys are sorted a block at a time as they arrive, and the blocks are merged as the buffer is
// drained. So however large a buffer is, no write has to wait for all of it to be sorted.

import bytes { Bytes }
import crc
import sorted/numbers
import ./chains { Chains }
import ./cursor { Cursor }
import ./entry { View }
import ./file_id { FileId }
import ./files { Files }
import ./keys
import ./reader { unbounded }
import ./scan { Input }
import ./stored

const block_bits = 13
const block_size = 1 << block_bits
const gathered_bytes = 1 << 13

pub type Buffer {
  log_number: Size,
  pub readonly logged_bytes: Size = 0,
  // Of the flushed records, since their own checksums don't cover their order. It's a different CRC
  // from theirs, as a chunk's is in `files`. An unchecked log (legacy.stet) has none.
  checksum: u32? = none,
  pub readonly size: Size = 0,  // leaves out entries that were overwritten or merged away
  records: List<u8> = [],
  flushed_bytes: Size = 0,
  latest: Chains = Chains(),
  order: List<u32> = [],  // positions in `latest.links`, sorted by key within each block
  blocks: Heap<Block> = Heap.of(List<Block>(), (_, _) => false),
} where size <= logged_bytes

// The part of a block of `order` that hasn't been drained.
data Block { next: Size, end: Size }

// `flush` has to come before it's saved, and `restore` rebuilds the rest from the log.
pub Buffer is Bytes {
  skip size
  skip records
  skip flushed_bytes
  skip latest
  skip order
  skip blocks
}

pub fn Buffer.new(edit disk: Files) -> Buffer { Buffer { log_number: disk.new_number() } }

// A new buffer, with room for a little more than this one was given.
pub fn Buffer.successor(self, edit disk: Files) -> Buffer {
  claim result.logged_bytes == 0

  var next = Buffer(edit disk)
  next.records.reserve_exact(with_room_to_grow(@records.size))
  next.latest.reserve(with_room_to_grow(@latest.links.size))
  next
}

// It's rounded so that one buffer after another asks for the same block.
fn with_room_to_grow(size: Size) -> Size {
  (size + size / 16).round_up(1 << max(u64(size).bit_width() - 3, 0))
}

pub fn Buffer.file(self) -> FileId { :log(@log_number) }

pub inline fn Buffer.prefetch(self, hash: u32) { @latest.prefetch(hash) }

// `hash` is the key's.
pub fn Buffer.log(edit self, written: View, hash: u32) {
  require written.size() <= entry.max_size
  claim @logged_bytes == old @logged_bytes + written.size()

  at = @records.size
  written.encode_to(edit @records)
  @logged_bytes += written.size()
  @remember(at, hash)
}

// Hands the log's new records to the disk.
pub fn Buffer.flush(edit self, edit disk: Files) {
  if @flushed_bytes == @records.size { return }
  @checksum = crc.crc32(@checksum else 0, @records[@flushed_bytes..])
  disk.append(@file(), @flushed_bytes, copy @records[@flushed_bytes..])
  @flushed_bytes = @records.size
}

inline fn Buffer.remember(edit self, at: Size, hash: u32) {
  @size += stored.size_at(@records, at)
  if @find(stored.key_at(@records, at), hash) is some(known) {
    @size -= stored.size_at(@records, replace(edit @latest.links[known].at, at))
    return
  }

  @latest.add(hash, at)
  if @latest.links.size - @order.size == block_size { @sort_block() }
}

// Reads the log back, leaving out the keys that have been merged, up to and including `boundary`.
pub fn Buffer.restore(edit self, edit disk: Files, boundary: List<u8>? = none) {
  @records.reserve_exact(with_room_to_grow(@logged_bytes))
  disk.each_chunk(@file(), 0, @logged_bytes, unbounded, (records, _) => @records.extend(records))
  checksum = crc.crc32(0, @records)
  if @checksum is some(saved) and saved != checksum { fail @file().damaged() }
  @checksum = checksum

  var at: Size = 0
  while at < @records.size {
    key = stored.key_at(@records, at)
    if not (boundary is some(merged) and key <= merged[..]) { @remember(at, disk.hash(key)) }
    at += stored.size_at(@records, at)
  }

  @flushed_bytes = @records.size
}

inline fn Buffer.find(self, key: [u8], hash: u32) -> Size? {
  @latest.find(hash, at => stored.key_at(@records, at) == key)
}

// Draining doesn't hide an entry from this.
pub fn Buffer.get(self, key: [u8], hash: u32) -> View? {
  stored.view_at(@records, @latest.links[try @find(key, hash)].at)
}

inline fn key_of(records: [u8], latest: Chains, position: Size) -> [u8] {
  stored.key_at(records, latest.links[position].at)
}

// Sorts the keys that aren't in a block yet. Each is ranked by one number, which holds its first
// bytes after those that they all share, and its place in the block. Only ties compare keys.
fn Buffer.sort_block(edit self) {
  first = @order.size
  links = @latest.links[first..]
  var shared = stored.key_at(@records, links[0].at)
  for place, link in links {
    if links.get(place + 16) is some(later) { @records.prefetch(later.at + entry.header_size) }
    shared = shared.common_prefix(stored.key_at(@records, link.at))
  }

  var ranks = List.filled_by(links.size, place => {
    word = keys.word_at(stored.key_at(@records, links[place].at), shared.size)
    (word & ~u64(block_size - 1)) | u64(place)
  })

  numbers.sort_u64s(edit ranks)
  for rank in ranks { @order.push(u32(first + Int(rank & (block_size - 1)))) }

  var from: Size = 0
  for to in 1..=ranks.size {
    if to < ranks.size and ranks[to] >> block_bits == ranks[from] >> block_bits { continue }
    if to - from > 1 {
      @order[first + from..first + to].sort_by(position => key_of(@records, @latest, position))
    }

    from = to
  }

  @blocks.push(Block { next: first, end: @order.size }, (a, b) => a.next < b.next)
}

// Ends the buffer's writes, and gets it ready to be drained.
pub fn Buffer.finish_sorting(edit self) {
  if @order.size < @latest.links.size { @sort_block() }
  blocks = copy @blocks.unordered()
  @blocks = Heap.of(blocks, (a, b) => comes_first(@records, @latest, @order, a, b))
}

inline fn comes_first(records: [u8], latest: Chains, order: [u32], a: Block, b: Block) -> Bool {
  key_of(records, latest, order[a.next]) < key_of(records, latest, order[b.next])
}

// Gathers the next few entries in order, once `finish_sorting` has been called.
pub simd fn Buffer.next_entries(edit self) -> Cursor {
  var gathered = List<u8>()
  gathered.reserve(2 * gathered_bytes)
  while gathered.size < gathered_bytes {
    var block = @blocks.pop((a, b) => comes_first(@records, @latest, @order, a, b)) else break
    while block.next < block.end and gathered.size < gathered_bytes {
      if @blocks.peek() is some(rival) and comes_first(@records, @latest, @order, rival, block) {
        break
      }

      if @order.get(block.next + 16) is some(position) { @latest.links.prefetch(position) }
      if @order.get(block.next + 8) is some(position) {
        for line in 0..3 { @records.prefetch(@latest.links[position].at + 64 * line) }
      }

      at = @latest.links[@order[block.next]].at
      stored.copy_record(@records, at, stored.size_at(@records, at), edit gathered)
      block.next += 1
    }

    if block.next < block.end {
      @blocks.push(block, (a, b) => comes_first(@records, @latest, @order, a, b))
    }
  }

  Cursor.over(gathered)
}

// Counts some of the gathered entries as merged away.
pub fn Buffer.drop_first(edit self, bytes: Size) { @size -= bytes }

// A copy of the entries from `key` on, for a scan to consume. It leaves out those up to `after`.
pub fn Buffer.input_from(self, key: [u8], after: List<u8>? = none) -> Input {
  var offsets = @latest.links.filter_map(link => {
    held = stored.key_at(@records, link.at)
    if held < key or (after is some(merged) and held <= merged[..]) { none } else { link.at }
  })

  offsets.sort_by(at => stored.key_at(@records, at))
  var records = List<u8>()
  for at in offsets { records.extend(stored.record_at(@records, at)) }
  Input.in_memory(records)
}
