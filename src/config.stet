// The settings that a store is created with.

import cli
import ./entry

// The lower limits leave room for an entry. The upper ones keep its sizes within 32 bits, and the
// levels' capacities within an Int.
pub type Cap = Int where 16 <= it <= entry.max_size
pub type BufferSize = Int where 64 <= it <= 1 << 40
pub type Growth = Int where 2 <= it <= 1000

const max_table_size = 1 << 20

pub data Config {
  cap: Cap = 262_144,              // the most merge work that one write may do, in bytes
  buffer: BufferSize = 1_048_576,  // the capacity of level 0, in bytes
  growth: Growth = 4,              // how many times larger each level is than the one above
}

pub Config is cli.Cli

// An entry above the cap could never be merged. One above a quarter of the buffer could use up most
// of the buffer's runway before its merge had begun.
pub fn Config.max_write_size(self) -> Size { min(@cap, @buffer / 4) }

pub fn Config.table_size(self) -> Size { min(@buffer, max_table_size) }
