// The answers to a group of requests. They're only put into words, and a get only reads the disk,
// as they're printed, which another thread can do.

import io { Folder }
import ./charge { Charge }
import ./config { Cap }
import ./lookup { Place }
import ./report { Receipt }
import ./store { Store }
import ./tree { Step }

// What an answer counts for in `size`, apart from its bytes. It's about what it takes in memory.
const answer_size = 48
const print_bytes = 1 << 16

// Each get has the next so many of the `bytes` and the `places`: its key, and then any value that
// it has if none of the places has the key.
type Answer =
  | write(Receipt)
  | step(Step)
  | cap(Cap, was: Cap)
  | get(key_size: Size, value_size: Size?, places: Size)

pub type Answers {
  items: List<Answer> = [],
  bytes: List<u8> = [],
  places: List<Place> = [],
  // If so, they can't be printed until the steps are sealed, which an earlier commit may have done.
  pub readonly tells_of_sealed_steps: Bool = false,
  // If so, they can't be printed until a new commit has finished.
  pub readonly tells_of_new_cap: Bool = false,
}
  claim every method except [take] {
    if old @tells_of_new_cap { @tells_of_new_cap }
  }

pub fn Answers.new() -> Answers { Answers {} }

pub fn Answers.size(self) -> Int { @bytes.size + answer_size * @items.size }

pub fn Answers.reads_disk(self) -> Bool { not @places.is_empty() }

// Leaves these empty, with room for a few more than they had.
pub fn Answers.take(edit self) -> Answers {
  taken = replace(edit self, Answers())
  @items.reserve(taken.items.size + taken.items.size / 8)
  @bytes.reserve(taken.bytes.size + taken.bytes.size / 8)
  @places.reserve(taken.places.size + taken.places.size / 8)
  taken
}

pub inline fn Answers.add_write(edit self, charge: Charge) {
  @items.push(:write(Receipt.of(charge)))
}

pub fn Answers.add_step(edit self, step: Step, has_started_sweep: Bool) {
  claim @tells_of_sealed_steps == (old @tells_of_sealed_steps or step.is_done or has_started_sweep)

  @items.push(:step(step))
  if step.is_done or has_started_sweep { @tells_of_sealed_steps = true }
}

pub fn Answers.add_cap(edit self, cap: Cap, was: Cap) {
  claim @tells_of_new_cap

  @items.push(:cap(cap, was))
  @tells_of_new_cap = true
}

pub fn Answers.add_get(edit self, edit opened: Store, key: [u8]) {
  earlier_places = @places.size
  otherwise = opened.search(key, edit @places)
  @bytes.extend(key)
  if otherwise is some(value) { @bytes.extend(value) }
  @items.push(:get(key.size, otherwise?.size, @places.size - earlier_places))
}

pub fn Answers.print(self, folder: Folder) {
  var out = List<u8>(), bytes = @bytes[..], places = @places[..]
  out.reserve(min(@size(), print_bytes))
  for item in @items {
    if out.size >= print_bytes {
      io.write_stdout(out)
      out.clear()
    }

    match item {
      :write(receipt) => report.add_answer(edit out, receipt)
      :step(step) => out.extend(report.step_answer(step))
      :cap(cap, was) => out.extend(report.cap_answer(cap, was))
      :get(key_size, value_size, count) => {
        end = key_size + (value_size else 0)
        otherwise = if value_size is none { none } else { some(bytes[key_size..end]) }
        lookup.finish(
          folder,
          bytes[..key_size],
          places[..count],
          otherwise,
          value => add_value(edit out, value),
        )
        (bytes, places) = (bytes[end..], places[count..])
      }
    }
  }

  io.write_stdout(out)
}

inline fn add_value(edit out: List<u8>, value: [u8]?) {
  found = value else return out.extend("missing\n")
  out.extend("found ")
  out.extend(found)
  out.push('\n')
}
