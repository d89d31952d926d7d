// The text that the command prints about writes and debt, and for a scan.

import cores
import io
import unicode
import ./charge { Charge, Refusal }
import ./digits
import ./history { Bookmark, Charges }
import ./store { Store }
import ./tree { Step }

const usual_row_size = 128

// Fewer rows than this are printed sooner than the other cores could be started.
const parallel_rows = 30_000

inline fn add_outcome(edit out: List<u8>, refusal: Refusal?) {
  match refusal {
    none => out.extend("ok")
    some(:too_large(limit)) => out.extend("refused: over {limit} bytes")
    some(:full(level)) => out.extend("refused: level {level} is full")
  }
}

// What the answer to a write tells of its charge.
pub data Receipt { quota: Size, work: Int, refusal: Refusal? }

pub inline fn Receipt.of(charge: Charge) -> Receipt {
  Receipt { quota: charge.quota, work: charge.work(), refusal: charge.refusal }
}

// Adds the line that answers a write.
pub fn add_answer(edit out: List<u8>, receipt: Receipt) {
  add_outcome(edit out, receipt.refusal)
  out.extend(" (quota ")
  digits.add(edit out, receipt.quota)
  out.extend(", work ")
  digits.add(edit out, receipt.work)
  out.extend(")\n")
}

// The line that answers a step, or several.
pub fn step_answer(step: Step) -> Text {
  "{if step.is_done { "done" } else { "more" }} (work {step.work}, debt {step.debt})\n"
}

pub fn cap_answer(cap: Int, was: Int) -> Text { "cap {cap} (was {was})\n" }

pub fn cap_refusal(largest: Size) -> LogLine {
  "the cap can't be below {largest}, since the store holds an entry of that size to merge"
}

fn print_bytes(text: [u8]) { io.with_stdout(add => add(text)) }

data Listing { opened: Store, bookmark: Bookmark, skipped: Int }

// Shows the levels, the totals, and then the writes that the store remembers, or only the `last` so
// many of those.
pub fn print(take opened: Store, last: Size?) {
  config = opened.config()
  settings = "cap {config.cap}, buffer {config.buffer}, growth {config.growth}"
  print_bytes("{settings}\n\n{level_table(opened)}\n{summary(opened)}")

  writes = opened.totals().writes
  listed = if last is some(count) { min(count, config.history) } else { config.history }
  skipped = max(writes - listed, 0)
  if skipped == writes { return }

  print_bytes("\n  write    size   quota    work  outcome\n")
  var listing = Listing { bookmark: opened.bookmark(skipped), opened, skipped }
  if writes - skipped < parallel_rows {
    while listing.next() is some(charges) { print_bytes(rows_for(charges, skipped)) }
    return
  }

  _ended = cores.fold_stream(
    listing,
    Listing.next,
    :in_order,
    false,
    charges => rows_for(charges, skipped),
    (edit _, take rows) => print_bytes(rows),
  )
}

fn Listing.next(edit self) -> Charges? {
  while @opened.next_charges(edit @bookmark) is some(charges) {
    if charges.earlier + charges.count > @skipped { return charges }
  }

  none
}

fn rows_for(charges: Charges, skipped: Int) -> List<u8> {
  var rows = List<u8>()
  rows.reserve(usual_row_size * charges.count)
  charges.each((number, charge) => if number > skipped { add_row(edit rows, number, charge) })

  rows
}

// Shows each key and its value, from `from` until just before `before`.
pub fn print_pairs(take opened: Store, from: [u8], take before: List<u8>?) {
  var scan = opened.begin_scan(from, before), lines = List<u8>()
  io.with_stdout(
    add => while not scan.has_ended {
      opened.load_scan(edit scan)
      scan.step((key, value) => {
        lines.extend(key)
        lines.push(' ')
        lines.extend(value)
        lines.push('\n')
      })

      add(lines)
      lines.clear()
    }
  )
}

fn level_table(opened: Store) -> Text {
  var rows: List<List<Text>> = [["level", "capacity", "size", "headroom", "debt", "boundary"]]
  for level, gauge in opened.gauges() {
    numbers = [level, gauge.capacity, gauge.size, gauge.headroom(), gauge.debt]
    boundary = if opened.boundary(level) is some(key) { key.utf8_lossy() } else { "-" }
    rows.push(numbers.map(number => "{number}") + [boundary])
  }

  unicode.format_table(rows, [:right; 5])
}

fn summary(opened: Store) -> Text {
  totals = opened.totals()
  accepted = totals.writes - totals.refusals
  idle = if opened.idle_work() > 0 { "idle work: {opened.idle_work()} bytes\n" } else { "" }
  """
    debt: {opened.debt()} bytes
    accepted: {accepted.with_noun("write", "writes")}, {totals.accepted_bytes} bytes
    refused: {totals.refusals.with_noun("write", "writes")}
    merge work: {totals.work} bytes, at most {totals.most_work} in one write
    {idle}
    """
}

// The widths are fixed, since there may be too many writes to hold in memory and measure.
fn add_row(edit out: List<u8>, number: Int, charge: Charge) {
  digits.add_cell(edit out, number)
  digits.add_cell(edit out, charge.size)
  digits.add_cell(edit out, charge.quota)
  digits.add_cell(edit out, charge.work())
  out.push(' ')
  add_outcome(edit out, charge.refusal)
  for position, portion in charge.portions {
    if position == 0 { out.extend(" (merged ") } else { out.extend(", ") }
    digits.add(edit out, portion.work)
    out.extend(" for level ")
    digits.add(edit out, portion.level)
  }

  if not charge.portions.is_empty() { out.push(')') }
  out.push('\n')
}
