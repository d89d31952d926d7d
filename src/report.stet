// The text that the command prints about writes and debt.

import io
import unicode
import ./charge { Charge, Refusal }
import ./config { Config }
import ./digits
import ./store { Store }

pub const print_bytes = 1 << 16

inline fn add_outcome(edit out: List<u8>, refusal: Refusal?, config: Config) {
  match refusal {
    none => out.extend("ok")
    some(:too_large) => out.extend("refused: over {config.max_write_size()} bytes")
    some(:full(level)) => out.extend("refused: level {level} is full")
  }
}

// Adds the line that answers a write.
pub fn add_answer(edit out: List<u8>, charge: Charge, config: Config) {
  add_outcome(edit out, charge.refusal, config)
  out.extend(" (quota ")
  digits.add(edit out, charge.quota)
  out.extend(", work ")
  digits.add(edit out, charge.work())
  out.extend(")\n")
}

// Shows the levels, the totals, and then each write, or only the `last` so many.
pub fn print(edit opened: Store, last: Size?, add: fn([u8]) fails io.Error) {
  config = opened.config()
  add("cap {config.cap}, buffer {config.buffer}, growth {config.growth}\n\n")
  add(level_table(opened))
  add("\n{summary(opened)}")

  writes = opened.totals().writes
  skipped = if last is some(count) { max(writes - count, 0) } else { 0 }
  if skipped == writes { return }

  add("\n  write    size   quota    work  outcome\n")
  var rows = List<u8>()
  add_rows(edit opened, skipped, edit rows, add) catch e {
    add(rows)  // What came before the damage is still printed.
    fail e
  }

  add(rows)
}

fn add_rows(edit opened: Store, skipped: Int, edit rows: List<u8>, add: fn([u8]) fails io.Error) {
  config = opened.config()
  var number = 0
  opened.each_charge(charge => {
    number += 1
    if number > skipped { add_row(edit rows, number, charge, config) }
    print_if_full(edit rows, add)
  })
}

// Shows each key and its value, from `from` until just before `before`.
pub fn print_pairs(
  edit opened: Store,
  from: [u8],
  before: List<u8>?,
  add: fn([u8]) fails io.Error,
) {
  var lines = List<u8>()
  add_pairs(edit opened, from, before, edit lines, add) catch e {
    add(lines)
    fail e
  }

  add(lines)
}

fn add_pairs(
  edit opened: Store,
  from: [u8],
  before: List<u8>?,
  edit lines: List<u8>,
  add: fn([u8]) fails io.Error,
) {
  opened.scan(from, before, (key, value) => {
    lines.extend(key)
    lines.push(' ')
    lines.extend(value)
    lines.push('\n')
    print_if_full(edit lines, add)
  })
}

inline fn print_if_full(edit lines: List<u8>, add: fn([u8]) fails io.Error) {
  if lines.size < print_bytes { return }
  add(lines)
  lines.clear()
}

fn level_table(opened: Store) -> Text {
  var rows: List<List<Text>> = [["level", "capacity", "size", "headroom", "debt", "boundary"]]
  for level, gauge in opened.gauges() {
    numbers = [level, gauge.capacity, gauge.size, gauge.headroom(), gauge.debt]
    boundary = if opened.boundary(level) is some(key) { key.utf8_lossy() } else { "-" }
    rows.push(numbers.map(number => "{number}") + [boundary])
  }

  unicode.format_table(rows, [:right; 5])
}

fn summary(opened: Store) -> Text {
  totals = opened.totals()
  accepted = totals.writes - totals.refusals
  """
    debt: {opened.gauges().sum(gauge => Int(gauge.debt))} bytes
    accepted: {accepted.with_noun("write", "writes")}, {totals.accepted_bytes} bytes
    refused: {totals.refusals.with_noun("write", "writes")}
    merge work: {totals.work} bytes, at most {totals.most_work} in one write

    """
}

// The widths are fixed, since there may be too many writes to hold in memory and measure.
fn add_row(edit out: List<u8>, number: Int, charge: Charge, config: Config) {
  digits.add_cell(edit out, number)
  digits.add_cell(edit out, charge.size)
  digits.add_cell(edit out, charge.quota)
  digits.add_cell(edit out, charge.work())
  out.push(' ')
  add_outcome(edit out, charge.refusal, config)
  for position, portion in charge.portions {
    if position == 0 { out.extend(" (merged ") } else { out.extend(", ") }
    digits.add(edit out, portion.work)
    out.extend(" for level ")
    digits.add(edit out, portion.level)
  }

  if not charge.portions.is_empty() { out.push(')') }
  out.push('\n')
}
