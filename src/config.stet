// The settings that a store is created with.

import cli
import ./entry

pub const min_cap = 16

// The lower limits leave room for an entry. The upper ones keep its sizes within 32 bits, and the
// levels' capacities within an Int.
pub type Cap = Int where min_cap <= it <= entry.max_size
pub type BufferSize = Int where 64 <= it <= 1 << 40
pub type Growth = Int where 2 <= it <= 1000
pub type HistoryLength = Int where 0 <= it <= 1_000_000_000

const max_small_table_size = 1 << 20
const max_table_size = 1 << 22
const max_held_capacity = 1 << 24
const min_journal_size = 1 << 11
const max_journal_size = 1 << 25
const min_chunk_size = 15_800
const max_chunk_size = 32_000

pub data Config {
  cap: Cap = 262_144,                  // the most merge work that one write may do, in bytes
  buffer: BufferSize = 1_048_576,      // the capacity of level 0, in bytes
  growth: Growth = 4,                  // how many times larger each level is than the one above
  history: HistoryLength = 1_000_000,  // how many of the latest writes the report lists
}

pub Config is cli.Cli

// An entry above the cap could never be merged. One above a quarter of the buffer could use up most
// of the buffer's runway before its merge had begun.
pub fn Config.max_write_size(self) -> Size { min(@cap, @buffer / 4) }

// A journal's writes have to fit in level 0's headroom, which is usually half of the buffer.
pub fn Config.journal_size(self) -> Size { (@buffer / 2).clamp(min_journal_size, max_journal_size) }

pub type ChunkSize = Int where 1 <= it <= max_chunk_size

// How a level's merges write their output. None of this changes what a write is charged.
pub data Layout {
  table_size: Size = max_small_table_size,
  chunk_size: ChunkSize = max_chunk_size,
  // A small level is rewritten so often that its tables wait in memory, and most never reach the
  // disk.
  is_held: Bool = false,
}

pub fn Config.layout(self, capacity: Int) -> Layout {
  table_size = (capacity / 16).clamp(min(@buffer, max_small_table_size), max_table_size)
  Layout {
    table_size,
    chunk_size: (capacity / 256).clamp(min(table_size, min_chunk_size), max_chunk_size),
    is_held: capacity <= min(16 * @buffer, max_held_capacity),
  }
}
