// The write buffer and the levels below it. Each write pays for some merging, and is then logged if
// there's room for it.

import bytes { Bytes }
import ./buffer { Buffer }
import ./charge { Charge, Portion }
import ./config { Config }
import ./entry { Entry }
import ./files { FileId, Files }
import ./level { Level, Output }
import ./pacing { Amount, Gauge }
import ./scan { Scan }
import ./source { Source }

// The buffer is level 0. So `levels[n]` is level n + 1, and has the merge that drains level n.
pub type Tree { pub readonly config: Config, buffer: Buffer, levels: List<Level> = [] }

pub Tree is Bytes

pub fn Tree.new(edit disk: Files, config: Config) -> Tree {
  Tree { config, buffer: Buffer(edit disk) }
}

// Rebuilds what's only held in memory, after the tree has been decoded.
pub fn Tree.restore(edit self, disk: Files) {
  @buffer.restore(disk)
  for edit level in @levels { level.restore(disk) }
}

pub fn Tree.files(self) -> List<FileId> {
  [@buffer.file()] + @levels.flat_map(level => level.files())
}

pub fn Tree.get(edit self, disk: Files, key: [u8]) -> List<u8>? {
  if @buffer.get(key) is some(newest) { return newest.value }
  for edit level in @levels {
    if level.get(disk, key) is some(newest) { return newest.value }
  }

  none
}

pub fn Tree.scan(self, disk: Files, from: List<u8>, take before: List<u8>?) -> Scan {
  var sources: List<Source> = [:buffer(@buffer.starting_at(from))]
  for level in @levels { sources.append(level.sources_from(disk, from)) }
  Scan(sources, before)
}

fn amount(bytes: Int) -> Amount {
  Amount.of(bytes) else panic("a count of bytes is out of range")
}

// One gauge for each level, from level 0 down.
pub fn Tree.gauges(self) -> List<Gauge> {
  var gauges = List<Gauge>()
  var capacity: Amount = @config.buffer, load: Amount = 0, arrived = amount(@buffer.logged_bytes)
  for below in @levels {
    awaited = amount(below.awaited())
    size = amount(arrived + awaited)
    load = amount(load + size)
    var gauge = Gauge { capacity, size, load, debt: amount(below.debt()) }
    if below.merge is some(merge) {
      gauge.drained = amount(merge.starting_size - awaited)
      gauge.prepaid = merge.prepaid
    }

    gauges.push(gauge)
    capacity = amount(capacity.checked_mul(@config.growth) else panic("a level is too large"))
    arrived = amount(below.size())
  }

  gauges.push(Gauge { capacity, size: arrived, load: amount(load + arrived) })
  gauges
}

// How far the merge that's draining a level has got, if there's one and it has begun.
pub fn Tree.boundary(self, number: Int) -> List<u8>? {
  below = try @levels.get(number)
  merge = try below.merge
  merge.boundary
}

// A write that's refused for lack of room has still done its work, so trying it again will get it
// in. If this fails, the tree is left partway through a slice, and mustn't be used again.
pub fn Tree.write(edit self, edit disk: Files, take written: Entry) -> Charge {
  claim if succeeds { result.work() <= @config.cap and result.quota <= @config.cap }
  claim if succeeds { (result.refusal is none) == (Buffer.log called) }
  claim before Buffer.log(_, _, logged) {
    last pacing.overfilled_by(write_size: logged.size()) returned none
  }

  size = written.size()
  if size > @config.max_write_size() { return Charge { size, refusal: :too_large } }

  var charge = @pay(edit disk, size)
  if pacing.overfilled_by(@gauges(), size) is some(level) {
    charge.refusal = :full(level)
  } else {
    @buffer.log(edit disk, written)
  }

  @begin_merges(edit disk)
  charge
}

// Meets each level's goal in turn, and stops at the first that the cap cuts short.
fn Tree.pay(edit self, edit disk: Files, size: Size) -> Charge {
  claim @config == old @config
  claim if succeeds { result.work() <= @config.cap and result.quota <= @config.cap }
  claim if succeeds { result.refusal is none }

  gauges = @gauges()
  var portions = List<Portion>(), left: Size = @config.cap
  for number in pacing.by_urgency(gauges) {
    invariant portions.sum(portion => portion.work) + left == @config.cap

    gauge = gauges[number]
    if gauge.debt == 0 { continue }

    goal = gauge.goal(size)
    how = Output { table_size: @config.table_size(), keeps_deletions: number + 1 < @levels.size }
    edit below = @levels.get(number) else panic("a level with debt has one below it")
    work = below.merge_slice(edit disk, goal, left, how)
    below.set_prepaid(amount(gauge.prepaid_after(size, work)))
    left -= work
    if work > 0 { portions.push(Portion { level: number, work }) }
    if work < goal { break }
  }

  Charge { size, quota: pacing.quota(gauges, size, @config.cap), portions }
}

// Beginning a merge rewrites nothing. The deepest goes first, so that the one above it finds an
// empty level to merge into.
fn Tree.begin_merges(edit self, edit disk: Files) {
  loop {
    gauges = @gauges()
    number = gauges.find_last_where(gauge => gauge.needs_merge()) else return
    source: Source = if edit @levels.get(number - 1) is some(level) {
      :run(level.hand_over())
    } else {
      :buffer(replace(edit @buffer, Buffer(edit disk)))
    }

    if number == @levels.size { @levels.push(Level()) }
    edit below = @levels.get(number) else panic("there's a gauge for each level")
    below.begin_merge(source, gauges[number].size)
  }
}
