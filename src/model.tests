// The plainest store that follows README.md: lists in memory, with every number worked out afresh
// for each write. The real one has to charge, refuse and answer exactly as this one does.

import ./charge { Charge, Portion }
import ./config { Cap, Config }
import ./helpers { Entry }
import ./pacing { Gauge }
import ./tree { CapChange, Step }

data Merge {
  source: List<Entry>,
  output: List<Entry> = [],
  boundary: List<u8>? = none,
  starting_size: Int,
  credit: Int = 0,
}

data Level { run: List<Entry> = [], merge: Merge? = none }

pub type Model {
  pub readonly config: Config,
  log: List<Entry> = [],
  levels: List<Level> = [],
  pub readonly values: Map<List<u8>, List<u8>?> = Map(),
  pub readonly charges: List<Charge> = [],
  pub readonly idle_work: Int = 0,
  swept: List<Int>? = none,  // the levels whose merges the sweep has begun
}

pub fn Model.new(config: Config) -> Model { Model { config } }

fn size_of(entries: [Entry]) -> Int { entries.sum(held => held.size()) }

pub fn Model.gauges(self) -> List<Gauge> {
  var gauges = List<Gauge>(), above = 0, arrived = size_of(@log)
  for number in 0..=@levels.size {
    capacity = Int(@config.buffer) * Int(@config.growth).pow(number)
    var gauge = Gauge { capacity, size: arrived, load: 0 }
    if @levels.get(number) is some(below) {
      arrived = size_of(below.run)
      if below.merge is some(merge) {
        gauge.size += size_of(merge.source)
        gauge.debt = size_of(merge.source) + size_of(below.run)
        gauge.drained = merge.starting_size - size_of(merge.source)
        gauge.credit = merge.credit
        upper_capacity = gauges.last()?.capacity else 0
        gauge.margin = max((capacity - upper_capacity) / 2 - merge.starting_size, 0)
        arrived += size_of(merge.output)
      }
    }

    above += gauge.size
    gauge.load = above
    gauges.push(gauge)
  }

  gauges
}

pub fn Model.boundary(self, number: Int) -> List<u8>? {
  below = try @levels.get(number)
  merge = try below.merge
  merge.boundary
}

fn share(gauge: Gauge, size: Int) -> Int {
  runway = gauge.capacity - gauge.load - gauge.drained - gauge.margin
  uncharged = gauge.debt + gauge.credit
  if size >= runway { uncharged } else { (uncharged * size).ceil_div(runway) }
}

// Earlier releases never worked ahead.
pub fn Model.write(edit self, written: Entry, works_ahead: Bool = true) -> Charge {
  var charge = Charge { size: written.size() }
  limit = min(@config.cap, @config.buffer / 4)
  if charge.size > limit {
    charge.refusal = :too_large(limit)
  } else {
    @pay(edit charge, works_ahead)
    if @gauges().find_where(gauge => gauge.load + charge.size > gauge.capacity) is some(level) {
      charge.refusal = :full(level)
    } else {
      @accept(written)
    }

    @begin_merges()
  }

  @charges.push(charge)
  charge
}

fn Model.debt(self) -> Int { @gauges().sum(gauge => Int(gauge.debt)) }

fn Model.level_to_sweep(self) -> Int? {
  begun = try @swept
  for number, gauge in @gauges() {
    is_left_out = number == @levels.size and number != 0
    if gauge.size > 0 and not is_left_out and begun.all(upper => upper < number) { return number }
  }

  none
}

pub fn Model.step(edit self, starts_sweep: Bool = false) -> Step {
  if starts_sweep { @swept = some([]) }
  if @debt() == 0 and @level_to_sweep() is some(number) and edit @swept is some(begun) {
    begun.push(number)
    @begin_merge(number)
  }

  gauges = @gauges()
  order = List
    .filled_by(gauges.size, n => Int(n))
    .sorted_by(n => (gauges[n].capacity - gauges[n].load, n))
  var work = 0
  for number in order {
    credit = @levels.get(number)?.merge?.credit else continue
    is_last = number + 1 == @levels.size
    work += @levels[number].merge_slice(gauges[number].debt, @config.cap - work, is_last)
    edit unfinished = @levels[number].merge else continue
    unfinished.credit = credit
    break
  }

  @idle_work += work
  @begin_merges()
  is_done = @debt() == 0 and @level_to_sweep() is none
  if is_done { @swept = none }
  Step { work, debt: @debt(), is_done }
}

// Every entry that a merge may have to take. The log's overwritten entries go as its merge begins.
fn Model.entries(self) -> List<Entry> {
  var entries = Map.of(@log, held => (copy held.key, copy held)).values()
  for level in @levels {
    entries.extend(level.run)
    if level.merge is some(merge) { entries.extend(merge.source + merge.output) }
  }

  entries
}

pub fn Model.largest_entry(self) -> Int { @entries().map(held => held.size()).max() else 0 }

pub fn Model.set_cap(edit self, cap: Cap) -> CapChange {
  if @largest_entry() > cap { return :below_entry(@largest_entry()) }
  was = @config.cap
  @config.cap = cap
  :set(was)
}

// After a crash, an answered write keeps its charge, but the merging that it did is gone.
pub fn Model.recover(edit self, written: Entry, charge: Charge) {
  if charge.refusal is none { @accept(written) }
  @begin_merges()
  @charges.push(charge)
}

fn Model.accept(edit self, written: Entry) {
  @log.push(written)
  @values[written.key] = written.value
}

fn Model.begin_merges(edit self) {
  while @gauges().find_last_where(gauge => is_due(gauge)) is some(number) { @begin_merge(number) }
}

fn is_due(gauge: Gauge) -> Bool {
  gauge.debt == 0 and gauge.size > 0 and gauge.size >= gauge.capacity - gauge.load
}

fn Model.pay(edit self, edit charge: Charge, works_ahead: Bool) {
  gauges = @gauges()
  charge.quota = min(gauges.sum(gauge => share(gauge, charge.size)), @config.cap)
  order =
    List.filled_by(gauges.size, n => Int(n)).sorted_by(n => gauges[n].capacity - gauges[n].load)
  var works = List.filled(gauges.size, 0), ahead_of_stop = List<Int>()
  for position, number in order {
    if gauges[number].debt == 0 { continue }
    goal = share(gauges[number], charge.size) - gauges[number].credit
    is_last = number + 1 == @levels.size
    works[number] = @levels[number].merge_slice(goal, @config.cap - works.sum(), is_last)
    if works[number] < goal {
      if works_ahead { ahead_of_stop = copy order[..position] }
      break
    }
  }

  for number in ahead_of_stop {
    credit = @levels.get(number)?.merge?.credit else continue
    wanted = min(share(gauges[number], charge.size) - credit, gauges[number].debt - works[number])
    goal = min(wanted, charge.quota - works.sum())
    is_last = number + 1 == @levels.size
    work = @levels[number].merge_slice(goal, @config.cap - works.sum(), is_last)
    works[number] += work
    if edit @levels[number].merge is some(merge) { merge.credit = credit + work }
  }

  charge.portions = order.filter(n => works[n] > 0).map(n => Portion { level: n, work: works[n] })
}

fn Level.merge_slice(edit self, goal: Int, limit: Int, is_last: Bool) -> Int {
  edit merge = @merge else panic("the level above has a debt")
  var work = 0
  while work < goal {
    is_old = @run.size > 0 and (merge.source.is_empty() or @run[0].key <= merge.source[0].key)
    edit input = if is_old { @run } else { merge.source }
    if work + input[0].size() > limit { break }
    taken = input.remove(0)
    work += taken.size()
    if is_old and merge.source.size > 0 and merge.source[0].key == taken.key { continue }
    merge.boundary = copy taken.key
    if taken.value is not none or not is_last { merge.output.push(taken) }
  }

  merge.credit = max(work - goal, 0)
  @end_merge_if_done()
  work
}

fn Level.end_merge_if_done(edit self) {
  if @merge is some(merge) and merge.source.is_empty() and @run.is_empty() {
    self = Level { run: merge.output }
  }
}

fn Model.begin_merge(edit self, number: Int) {
  starting_size = @gauges()[number].size
  var source = List<Entry>()
  if number == 0 {
    source = Map.of(@log.take(), held => (copy held.key, copy held)).values()
    source.sort_by(held => held.key[..])
  } else {
    edit upper = @levels[number - 1]
    if edit upper.merge is some(merge) { source = merge.output.take() }
    source.append(upper.run.take())
    upper.end_merge_if_done()
  }

  if number == @levels.size { @levels.push(Level {}) }
  @levels[number].merge = Merge { source, starting_size }
}
