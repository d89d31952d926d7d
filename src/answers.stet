// The lines that answer a group of requests. A get that has to read the disk leaves a gap, which is
// only filled as the lines are printed.

import io
import ./charge { Charge }
import ./config { Config }
import ./lookup { Place }
import ./report
import ./store { Store }

// What a gap counts for in `size`, which is about what it takes in memory.
const gap_size = 100
const print_bytes = 1 << 16

// `at` is in the lines. The gap's key and its places start where the last gap's end.
data Gap { at: Size, key_end: Size, places_end: Size, otherwise: List<u8>? }

pub type Answers {
  lines: List<u8> = [],
  gaps: List<Gap> = [],
  keys: List<u8> = [],
  places: List<Place> = [],
}

pub fn Answers.new() -> Answers { Answers {} }

pub fn Answers.size(self) -> Int { @lines.size + @keys.size + gap_size * @gaps.size }

// Leaves these empty, with room for a few more than they had.
pub fn Answers.take(edit self) -> Answers {
  taken = replace(edit self, Answers())
  @lines.reserve(taken.lines.size + taken.lines.size / 8)
  @gaps.reserve(taken.gaps.size + taken.gaps.size / 8)
  @keys.reserve(taken.keys.size + taken.keys.size / 8)
  @places.reserve(taken.places.size + taken.places.size / 8)
  taken
}

pub inline fn Answers.add_write(edit self, charge: Charge, config: Config) {
  report.add_answer(edit @lines, charge, config)
}

pub fn Answers.add_get(edit self, edit opened: Store, key: [u8]) {
  earlier_places = @places.size
  otherwise = opened.search(key, edit @places)
  if @places.size == earlier_places {
    return add_value(edit @lines, if otherwise is some(value) { value[..] } else { none })
  }

  @keys.extend(key)
  @gaps.push(Gap { at: @lines.size, key_end: @keys.size, places_end: @places.size, otherwise })
}

inline fn add_value(edit out: List<u8>, value: [u8]?) {
  found = value else return out.extend("missing\n")
  out.extend("found ")
  out.extend(found)
  out.push('\n')
}

pub fn Answers.print(self, folder: Path) {
  if @gaps.is_empty() { return io.write_stdout(@lines) }

  var out = List<u8>(), last = Gap { at: 0, key_end: 0, places_end: 0, otherwise: none }
  out.reserve(@size())
  for gap in @gaps {
    if out.size >= print_bytes {
      io.write_stdout(out)
      out.clear()
    }

    out.extend(@lines[last.at..gap.at])
    key = @keys[last.key_end..gap.key_end]
    places = @places[last.places_end..gap.places_end]
    lookup.finish(folder, key, places, gap.otherwise, value => add_value(edit out, value))
    (last.at, last.key_end, last.places_end) = (gap.at, gap.key_end, gap.places_end)
  }

  out.extend(@lines[last.at..])
  io.write_stdout(out)
}
