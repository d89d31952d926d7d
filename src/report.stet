// The text that the command prints about writes and debt.

import io
import unicode
import ./charge { Charge, Refusal }
import ./config { Config }
import ./store { Store }

fn outcome(refusal: Refusal?, config: Config) -> Text {
  match refusal {
    none => "ok"
    some(:too_large) => "refused: over {config.max_write_size()} bytes"
    some(:full(level)) => "refused: level {level} is full"
  }
}

pub fn answer(charge: Charge, config: Config) -> Text {
  "{outcome(charge.refusal, config)} (quota {charge.quota}, work {charge.work()})"
}

// Shows the levels, the totals, and then each write, or only the `last` so many.
pub fn print(opened: Store, last: Size?, add: fn([u8]) fails io.Error) {
  config = opened.config()
  add("cap {config.cap}, buffer {config.buffer}, growth {config.growth}\n\n")
  add(level_table(opened))
  add("\n{summary(opened)}")

  writes = opened.totals().writes
  skipped = if last is some(count) { max(writes - count, 0) } else { 0 }
  if skipped == writes { return }

  add("\n{write_row(["write", "size", "quota", "work"], "outcome")}")
  var number = 0
  opened.each_charge(charge => {
    number += 1
    if number > skipped { add(charge_row(number, charge, config)) }
  })
}

fn level_table(opened: Store) -> Text {
  var rows: List<List<Text>> = [["level", "capacity", "size", "headroom", "debt", "boundary"]]
  for level, gauge in opened.gauges() {
    numbers = [level, gauge.capacity, gauge.size, gauge.headroom(), gauge.debt]
    boundary = if opened.boundary(level) is some(key) { key.utf8_lossy() } else { "-" }
    rows.push(numbers.map(number => "{number}") + [boundary])
  }

  unicode.format_table(rows, [:right; 5])
}

fn summary(opened: Store) -> Text {
  totals = opened.totals()
  accepted = totals.writes - totals.refusals
  """
    debt: {opened.gauges().sum(gauge => Int(gauge.debt))} bytes
    accepted: {accepted.with_noun("write", "writes")}, {totals.accepted_bytes} bytes
    refused: {totals.refusals.with_noun("write", "writes")}
    merge work: {totals.work} bytes, at most {totals.most_work} in one write

    """
}

fn charge_row(number: Int, charge: Charge, config: Config) -> Text {
  numbers = [number, charge.size, charge.quota, charge.work()]
  var note = outcome(charge.refusal, config)
  if not charge.portions.is_empty() {
    portions = charge.portions.map(portion => "{portion.work} for level {portion.level}")
    note.add(" (merged {portions.join(", ")})")
  }

  write_row(numbers.map(n => "{n}"), note)
}

// The widths are fixed, since there may be too many writes to hold in memory and measure.
fn write_row(cells: [Text], note: Str) -> Text {
  "{cells.map(cell => cell.pad_start(7)).join(" ")}  {note}\n"
}
