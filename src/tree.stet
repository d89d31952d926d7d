// The write buffer and the levels below it. Each write pays for some merging, and is then logged if
// there's room for it. A step only pays.

part tree_legacy, tree_specs

import bytes { Bytes }
import ./buffer { Buffer }
import ./charge { Charge, Portion }
import ./config { Cap, Config, Layout }
import ./entry { View }
import ./file_id { FileId }
import ./files { Files }
import ./journal { Record }
import ./level { Level }
import ./lookup { Found, Place, Probe }
import ./pacing { Amount, Gauge, Payer, Urgency }
import ./scan { Input }
import ./source { Source }

// What the steps have done so far.
pub data Idle {
  work: Int = 0,
  sweep: Size? = none,  // during a sweep, the level below the last whose merge it began, or else 0
}

// The work of a step or of several, and what was then left.
pub data Step { work: Int, debt: Int, is_done: Bool }

// What came of asking for a new cap.
pub type CapChange = set(was: Cap) | below_entry(largest: Size)

// The buffer is level 0. So `levels[n]` is level n + 1, and has the merge that drains level n.
pub type Tree {
  pub readonly config: Config,
  buffer: Buffer,
  levels: List<Level> = [],
  pub readonly idle: Idle = Idle {},
  // No entry that a merge may have to take is larger. The default is for unbounded entries
  // (legacy.stet).
  entry_bound: Size = entry.max_size,
  pub readonly gauges: List<Gauge> = [],  // one for each level, from level 0 down
  urgency: Urgency = Urgency(),
}
  claim every method except [set_cap] { @config == old @config }

pub Tree is Bytes {
  skip gauges
  skip urgency
}

pub fn Tree.new(edit disk: Files, config: Config) -> Tree {
  claim result.is_sound()

  var tree = Tree { config, buffer: Buffer(edit disk), entry_bound: 0 }
  tree.measure()
  tree
}

// Rebuilds what's only held in memory, after the tree has been decoded. No overfilled tree is ever
// saved, so to find one is damage.
pub fn Tree.restore(edit self, edit disk: Files) {
  claim if succeeds { @is_sound() }

  @entry_bound = min(@entry_bound, @config.max_write_size())
  @buffer.restore(edit disk)
  for number in 0..@levels.size { @levels[number].restore(edit disk, @layout(number + 1)) }
  @measure()
  if pacing.overfilled_by(@gauges, 0) is not none { fail file_id.damaged_manifest() }
}

// Hands the disk what's only in memory. This has to come before the tree is saved.
pub fn Tree.flush(edit self, edit disk: Files) {
  claim if succeeds and (old self).is_sound() { @is_sound() } by { stays_sound(old self, self) }

  @buffer.flush(edit disk)
  for edit level in @levels { level.flush(edit disk) }
}

fn Tree.layout(self, number: Size) -> Layout {
  @config.layout(@config.buffer * Int(@config.growth).pow(number))
}

pub fn Tree.files(self) -> List<FileId> {
  below = @levels.flat_map(level => level.files())
  if @buffer.logged_bytes == 0 { below } else { [@buffer.file()] + below }
}

// Returns the newest value that's in memory, and lists the places on disk that may have a newer
// one.
pub simd fn Tree.search(
  edit self,
  edit disk: Files,
  key: [u8],
  edit places: List<Place>,
) -> List<u8>? {
  claim if (old self).is_sound() { @is_sound() } by { stays_sound(old self, self) }

  probe = Probe(disk.seed, key)

  // Each index costs two cache misses in a row, so those of all the levels are waited for together.
  @buffer.prefetch(probe.hash)
  for edit level in @levels { level.each_run_for(probe, (edit run) => run.aim(probe)) }
  if @buffer.get(key, probe.hash) is some(newest) { return Found.of(newest).value }
  for edit level in @levels {
    level.each_run_for(probe, (edit run) => run.prefetch_bucket(probe))
  }

  for edit level in @levels {
    if level.search(edit disk, probe, edit places) is some(newest) { return newest.value }
  }

  none
}

// What a scan from `key` has to read, newest first.
pub fn Tree.inputs_from(edit self, edit disk: Files, key: [u8]) -> List<Input> {
  claim if succeeds and (old self).is_sound() { @is_sound() } by { stays_sound(old self, self) }

  var inputs: List<Input> = [@buffer.input_from(key)]
  for edit level in @levels { inputs.append(level.inputs_from(edit disk, key)) }
  inputs
}

// Brings the gauges up to date.
fn Tree.measure(edit self) {
  claim @is_measured()

  if @gauges.size != @levels.size + 1 {
    @gauges = List.filled(@levels.size + 1, Gauge { capacity: 0, size: 0, load: 0 })
  }

  var limit: Amount = @config.buffer, limit_above: Amount = 0
  var above = 0, arrived: Int = @buffer.logged_bytes
  for number, below in @levels {
    invariant @gauges.size == @levels.size + 1 and limit == capacity(@config, number)
    invariant limit_above == capacity_above(@config, number)
    invariant above + arrived == @buffer.logged_bytes + held_by_first(@levels, number)
    invariant arrived + awaited_by(@levels, number) == @size_of(number)
    invariant every n in 0..number { @is_gauged_by(n, @gauges[n]) }

    size = arrived + below.awaited()
    var gauge = Gauge { capacity: limit, size, load: above + size, debt: below.debt() }
    if below.merge is some(merge) {
      gauge.drained = merge.starting_size - below.awaited()
      gauge.credit = merge.credit
      gauge.margin = pacing.margin(limit, limit_above, merge.starting_size)
    }

    @gauges[number] = gauge
    limit_above = limit
    limit *= @config.growth
    above += size
    arrived = below.size()
  }

  @gauges[@levels.size] = Gauge { capacity: limit, size: arrived, load: above + arrived }
}

// How far the merge that's draining a level has got, if there's one and it has begun.
pub fn Tree.boundary(self, number: Int) -> List<u8>? {
  below = try @levels.get(number)
  below.boundary()
}

// A write that's refused for lack of room has still done its work, so trying it again will get it
// in. If this fails, the tree is left partway through a slice, and mustn't be used again.
pub fn Tree.write(edit self, edit disk: Files, written: View, edit charge: Charge) {
  proved require @is_sound()
  claim if succeeds { @is_sound() and charge.size == written.size() }

  // It pays once, as much as it owes and the cap allows, and the most urgent level first.
  claim if succeeds { charge.work() <= @config.cap and charge.quota <= @config.cap }
  claim Tree.pay.calls.size <= 1
  claim if succeeds {
    every Tree.pay(paid, _, _, _) returned portions {
      charge.portions == portions
        and charge.quota == pacing.quota(old @gauges, written.size(), @config.cap)
        and paid.has_paid_all_it_can(portions, old @gauges, :write(written.size()))
    }
  }

  claim if succeeds {
    is_most_urgent_first(charge.portions, old @gauges, :write(written.size()))
  }

  // A write within the size limit pays, and is then judged by the room that there is.
  spec limit = min(old @config.cap, old @config.buffer / 4)
  spec is_too_large = written.size() > limit
  claim if succeeds { (charge.refusal is some(:too_large(_))) == is_too_large }
  claim if succeeds and charge.refusal is some(:too_large(stated)) { stated == limit }
  claim if succeeds { (Tree.pay returned _) == not is_too_large }
  claim if succeeds {
    every Tree.pay(paid, _, _, _) returned _ {
      (charge.refusal is none) == paid.has_room_for(written.size())
        and if charge.refusal is some(:full(number)) {
          paid.is_uppermost_full(number, written.size())
        }
    }
  }

  claim if succeeds and not is_too_large and (old self).has_room_for(written.size()) {
    charge.refusal is none
  }

  // It's logged only once it has been found to fit.
  claim if succeeds { (charge.refusal is none) == (Buffer.log called) }
  claim before Buffer.log(_, logged, _) {
    logged == written and last pacing.overfilled_by(write_size: logged.size()) returned none
  }

  claim if succeeds {
    @entry_bound
      == if charge.refusal is none {
        max(old @entry_bound, written.size())
      } else {
        old @entry_bound
      }
  }

  // It never moves a sweep on or sends it back.
  claim @idle == old @idle
  claim never uses Tree.begin_merge except [Tree.begin_merges]

  // It leaves no merge waiting to begin.
  claim if succeeds and not is_too_large {
    every number in 0..=@levels.size { not @is_due_to_merge(number) }
  }

  size = written.size()
  (charge.size, charge.quota, charge.refusal) = (size, 0, none)
  charge.portions.clear()
  if size > @config.max_write_size() {
    charge.refusal = :too_large(@config.max_write_size())
    return
  }

  hash = disk.hash(written.key)
  @buffer.prefetch(hash)
  charge.quota = pacing.quota(@gauges, size, @config.cap)
  charge.portions = @pay(edit disk, :write(size), charge.portions.take())
  @measure()
  if pacing.overfilled_by(@gauges, size) is some(level) {
    prove @is_uppermost_full(level, size)
    charge.refusal = :full(level)
  } else {
    @log(written, hash)
  }

  @begin_merges(edit disk)
}

// Pays off as much debt as the cap allows. If there's none, a sweep first begins its next merge. If
// this fails, the tree mustn't be used again.
pub fn Tree.step(edit self, edit disk: Files, starts_sweep: Bool) -> Step {
  proved require @is_sound()
  claim if succeeds { @is_sound() and result.work <= @config.cap }
  claim if succeeds { @config == old @config and @has_headroom_of(old self) }

  // It pays once, for all of the debt that the cap allows, and the writes get no credit for that.
  claim Tree.pay.calls.size <= 1 and Level.set_credit never called
  claim if succeeds {
    any Tree.pay(_, _, payer, _) returned portions {
      payer is :step and result.work == portions.sum(portion => portion.work)
    }
  }

  claim if succeeds { @idle.work == old @idle.work + result.work }

  // It leaves no merge waiting to begin, and is only done if nothing is left, which ends any sweep.
  claim if succeeds {
    every number in 0..=@levels.size { not @is_due_to_merge(number) }
  }

  claim if succeeds and result.is_done {
    @idle.sweep is none and every level in @levels { level.debt() == 0 }
  }

  if starts_sweep { @idle.sweep = 0 }
  if @total_debt() == 0 and @level_to_sweep() is some(number) {
    @begin_merge(edit disk, number, @gauges[number].size)
    @idle.sweep = number + 1
    @measure()
  }

  work = @pay(edit disk, :step, []).sum(portion => portion.work)
  @idle.work += work
  @measure()
  @begin_merges(edit disk)
  debt = @total_debt()
  is_done = debt == 0 and @level_to_sweep() is none
  if is_done { @idle.sweep = none }
  Step { work, debt, is_done }
}

// The last level has nothing that's deleted or overwritten, unless it's the buffer.
fn Tree.level_to_sweep(self) -> Size? {
  first = try @idle.sweep
  for number in first..max(@levels.size, 1) {
    if @gauges[number].size > 0 { return number }
  }

  none
}

// Entries can't be split, so a merge would never get past one that's above the cap. Such a cap is
// refused. If this fails, the tree mustn't be used again.
pub fn Tree.set_cap(edit self, edit disk: Files, cap: Cap) -> CapChange {
  proved require @is_sound()
  claim if succeeds { @is_sound() }
  claim if succeeds {
    match result {
      :set(was) => was == old @config.cap and @config == Config { ..old @config, cap }
      :below_entry(largest) => largest > cap and @config == old @config
    }
  }

  claim if succeeds and result is :set(_) { @entry_bound <= cap }

  // It merges nothing, and leaves the sweep and every level's size, debt and credit as they were.
  claim Level.merge_slice never called and Tree.begin_merge never called
  claim if succeeds { @gauges == old @gauges and @idle == old @idle }

  // The entry that set the bound may have been merged away since.
  if cap < @entry_bound {
    largest = @largest_entry(edit disk)
    if largest > cap { return :below_entry(largest) }
    @entry_bound = largest
  }

  :set(replace(edit @config.cap, cap))
}

// Reads every entry that a merge may have to take, which includes deletions, and the overwritten
// entries that have left the buffer.
fn Tree.largest_entry(edit self, edit disk: Files) -> Size {
  var inputs = @inputs_from(edit disk, []), largest: Size = 0
  for edit input in inputs { largest = max(largest, input.largest_entry(edit disk)) }
  largest
}

// Logs a write again after a crash. Whatever it had merged is owed again, by the writes to come.
// Returns false if there's no room for it.
pub fn Tree.log_unpaid(edit self, edit disk: Files, written: View) -> Bool {
  proved require @is_sound()
  claim Level.merge_slice never called and @idle == old @idle
  claim never uses Tree.begin_merge except [Tree.begin_merges]
  claim if succeeds {
    @is_sound() and result == (old self).has_room_for(written.size())
  }

  claim if succeeds { result == (Buffer.log(_, written, _) called) }
  claim if succeeds and result { @entry_bound == max(old @entry_bound, written.size()) }

  if pacing.overfilled_by(@gauges, written.size()) is not none { return false }
  @log(written, disk.hash(written.key))
  @begin_merges(edit disk)
  true
}

inline fn Tree.log(edit self, written: View, hash: u32) {
  size = written.size()
  @buffer.log(written, hash)
  @entry_bound = max(@entry_bound, size)
  @gauges[0].size += size
  for edit gauge in @gauges { gauge.load += size }
}

pub fn Tree.total_debt(self) -> Int { @gauges.sum(gauge => Int(gauge.debt)) }

// How much can be written with no merging at all.
pub fn Tree.room(self) -> Int {
  proved require @is_sound()
  claim result >= 0 and @has_room_for(result) and not @has_room_for(result + 1)

  @gauges.map(gauge => gauge.headroom()).min() else panic("there's always level 0")
}

// Lets gets and scans see a write, without paying for it. The tree can't be written to afterwards.
pub fn Tree.overlay(edit self, disk: Files, written: View) {
  @buffer.log(written, disk.hash(written.key))
}

// Meets each level's goal in turn, and stops at the first that the cap cuts short. The result
// reuses the memory of `portions`.
fn Tree.pay(
  edit self,
  edit disk: Files,
  payer: Payer,
  take portions: List<Portion>,
) -> List<Portion> {
  require portions.is_empty()
  proved require @is_measured()
  claim if succeeds { result.sum(portion => portion.work) <= @config.cap }
  claim if succeeds {
    result.sum(portion => portion.work) == (old self).debt() - @debt()
  }

  claim if succeeds { @is_no_fuller_than(old self) } by { loads_follow_levels(old self, self) }
  claim if succeeds { is_most_urgent_first(result, old @gauges, payer) }
  claim if succeeds { @has_paid_all_it_can(result, old @gauges, payer) }
  claim if payer is :step { Level.set_credit never called }

  // Nothing is done ahead unless the cap has held a write back.
  claim before Tree.work_ahead(_, _, _, _, paid) {
    payer is :write(_)
      and any number in 0..(old @gauges).size { not meets_goal(paid, old @gauges, payer, number) }
  }

  claim never uses Level.merge_slice except [Tree.drain]

  @urgency.update(@gauges)
  var left: Size = @config.cap
  for position in 0..@urgency.levels.size {
    invariant portions.sum(portion => portion.work) + left == @config.cap
    invariant portions.sum(portion => portion.work) == (old self).debt() - @debt()
    invariant every n in 0..@levels.size { holds_no_more(@levels[n], (old @levels)[n]) }
    invariant is_most_urgent_first(portions, @gauges, payer)
    invariant every later in position..@urgency.levels.size {
      waiting = @urgency.levels[later]
      waiting >= @levels.size or identical(@levels[waiting], (old @levels)[waiting])
    }

    invariant every portion in portions { @urgency.levels[..position].has(portion.level) }
    invariant every done in @urgency.levels[..position] {
      meets_goal(portions, @gauges, payer, done)
    }

    number = @urgency.levels[position]
    gauge = @gauges[number]
    if gauge.debt == 0 { continue }

    owed = gauge.owed_by(payer)
    work = @drain(edit disk, number, owed, left)
    if payer is not :step { @levels[number].set_credit(pacing.credit_after(owed, work)) }

    left -= work
    if work > 0 { portions.push(Portion { level: number, work }) }
    if work < owed {
      prove @levels[number].next_size() > left
      prove not meets_goal(portions, @gauges, payer, number)
      prove has_its_turn(portions, @gauges, payer, number)
      if payer is :write(size) {
        more_urgent = copy @urgency.levels[..position]
        spec paid = portions
        @work_ahead(edit disk, size, more_urgent, edit portions)
        proof stays_in_turn(portions, paid, more_urgent, @gauges, payer, number)
        prove @levels[number].next_size() > @config.cap - portions.sum(portion => portion.work)
      }

      prove @has_paid_all_it_can(portions, @gauges, payer)
      break
    }
  }

  portions
}

// An entry that's nearly as large as the cap only fits in a write that owes nothing before it. So a
// write that the cap has stopped spends the rest of its quota on the more urgent levels, until each
// has credit for another write like it.
fn Tree.work_ahead(
  edit self,
  edit disk: Files,
  write_size: Size,
  more_urgent: [Int],
  edit portions: List<Portion>,
) {
  proved require portions.sum(portion => portion.work) <= @config.cap
  spec paid = (old portions).sum(portion => portion.work)
  claim if succeeds { paid <= portions.sum(portion => portion.work) <= @config.cap }
  claim if succeeds {
    portions.sum(portion => portion.work) - paid == (old self).debt() - @debt()
  }

  claim if succeeds { @has_only_merged(more_urgent, old self) }
  claim if succeeds { adds_to(portions, old portions, more_urgent) }
  claim if succeeds { is_by_headroom(portions, @gauges) }

  quota = pacing.quota(@gauges, write_size, @config.cap)
  for number in more_urgent {
    invariant paid <= portions.sum(portion => portion.work) <= @config.cap

    credit = @levels.get(number)?.merge?.credit else continue
    spent = portions.sum(portion => portion.work)
    goal = min(@gauges[number].share(write_size) - credit, quota - spent)
    work = @drain(edit disk, number, goal, @config.cap - spent)
    @levels[number].set_credit(credit + work)
    if work > 0 { add_work(edit portions, number, work) }
  }

  sort_by_urgency(edit portions, @gauges)
}

fn add_work(edit portions: List<Portion>, level: Size, work: Size) {
  claim portions.sum(portion => portion.work) == (old portions).sum(portion => portion.work) + work
  claim adds_to(portions, old portions, [level])

  at = portions.find_where(portion => portion.level == level)
    else return portions.push(Portion { level, work })

  portions[at].work += work
}

fn sort_by_urgency(edit portions: List<Portion>, gauges: [Gauge]) {
  claim is_permutation(portions, old portions) and is_by_headroom(portions, gauges)

  portions.sort_by(portion => (gauges[portion.level].headroom(), portion.level))
}

// Does a slice of the merge that's draining a level.
inline fn Tree.drain(edit self, edit disk: Files, number: Size, goal: Int, limit: Size) -> Size {
  // Only the last level drops deletions, since nothing below it can come back.
  claim before Level.merge_slice(merged, _, _, _, is_keeping) {
    is_keeping or ((old @levels).last() is some(last) and identical(merged, last))
  }

  keeps_deletions = number + 1 < @levels.size
  @levels[number].merge_slice(edit disk, goal, limit, keeps_deletions)
}

// Beginning a merge rewrites nothing. The deepest goes first, so that the one above it finds an
// empty level to merge into.
fn Tree.begin_merges(edit self, edit disk: Files) {
  proved require @is_measured()
  claim Level.merge_slice never called
  claim if succeeds and (old self).has_room_for(0) { @has_room_for(0) }
  claim if succeeds { @is_measured() and @has_headroom_of(old self) }
  claim before Tree.begin_merge(begun, _, number, _) { begun.is_due_to_merge(number) }
  claim if succeeds {
    every number in 0..=@levels.size { not @is_due_to_merge(number) }
  }

  while @gauges.find_last_where(gauge => gauge.needs_merge()) is some(number) {
    invariant @is_measured() and @has_headroom_of(old self)

    @begin_merge(edit disk, number, @gauges[number].size)
    @measure()
  }
}

fn Tree.begin_merge(edit self, edit disk: Files, number: Size, starting_size: Amount) {
  proved require starting_size == @size_of(number) > 0
  claim if succeeds and (old self).has_room_for(0) { @has_room_for(0) }
  claim if succeeds { @has_headroom_of(old self) }

  source: Source = if number == 0 {
    next = @buffer.successor(edit disk)
    :buffer(replace(edit @buffer, next))
  } else {
    :run(@levels[number - 1].hand_over(edit disk))
  }

  if number == @levels.size { @levels.push(Level(@layout(number + 1))) }
  @levels[number].begin_merge(source, starting_size)
  prove every n in 0..=@levels.size { @load(n) <= (old self).load(n) }
}
