// A level on disk, and the merge that's bringing it the entries of the level above.
//
// A merge goes through the keys in order, a slice at a time. Up to its boundary, the keys are in
// its output. Past the boundary, they're still in its source and in the level's old run.

import bytes { Bytes }
import ./entry { Entry, View }
import ./files { FileId, Files }
import ./pacing { Amount }
import ./run { Run }
import ./source { Source }

pub type Merge {
  pub readonly source: Source,
  output: Run,
  pub readonly boundary: List<u8>? = none,  // the last key that has been merged
  pub readonly starting_size: Amount,       // the size of the level above when the merge began
  pub readonly prepaid: Amount = 0,         // see `pacing.Gauge`
}

pub type Level { run: Run, pub readonly merge: Merge? = none }

pub Merge is Bytes
pub Level is Bytes

// How a merge writes its output. Deletions can go once there's nothing older left for them to hide.
pub data Output { table_size: Int, keeps_deletions: Bool }

pub fn Level.new() -> Level { Level { run: Run() } }

// The bytes that have arrived in this level.
pub fn Level.size(self) -> Int {
  @run.size + if @merge is some(merge) { merge.output.size } else { 0 }
}

// The bytes of the merge's source that haven't arrived yet.
pub fn Level.awaited(self) -> Int {
  if @merge is some(merge) { merge.source.size() } else { 0 }
}

// The bytes that the merge has yet to rewrite.
pub fn Level.debt(self) -> Int {
  if @merge is some(merge) { merge.source.size() + @run.size } else { 0 }
}

pub fn Level.files(self) -> List<FileId> {
  merge = @merge else return @run.files()
  @run.files() + merge.output.files() + merge.source.files()
}

// Rebuilds what's only held in memory, after the level has been decoded.
pub fn Level.restore(edit self, disk: Files) {
  edit merge = @merge else return
  if edit merge.source is :buffer(buffer) {
    buffer.restore(disk, merge.boundary)
    buffer.seal()
  }
}

// Hands the disk what's only in memory. This has to come before the level is saved.
pub fn Level.flush(edit self, edit disk: Files) {
  edit merge = @merge else return
  if edit merge.source is :buffer(buffer) { buffer.flush(edit disk) }
}

pub fn Level.begin_merge(edit self, take source: Source, starting_size: Amount) {
  require @merge is none
  tested claim @awaited() == (old source).size() and @size() == old @size()

  if edit source is :buffer(buffer) { buffer.seal() }
  @merge = Merge { source, output: Run(), starting_size }
}

pub fn Level.set_prepaid(edit self, prepaid: Amount) {
  tested claim @awaited() == old @awaited() and @size() == old @size() and @debt() == old @debt()

  if edit @merge is some(merge) { merge.prepaid = prepaid }
}

// Gives up all that has arrived, as the source of a merge into the next level. A merge into this
// level needn't finish first: both sides of its boundary go, and it carries on into an empty level.
pub fn Level.hand_over(edit self) -> Run {
  tested claim result.size == old @size() and @size() == 0 and @awaited() == old @awaited()

  var arrived = Run()
  if edit @merge is some(merge) { arrived = replace(edit merge.output, Run()) }
  arrived.append(replace(edit @run, Run()))
  @end_merge_if_done()
  arrived
}

// Looks in the merge's source too, which is newer than the level's own entries.
pub fn Level.get(edit self, disk: Files, key: [u8], hash: u32) -> Entry? {
  edit merge = @merge else return @run.get(disk, key, hash)
  if merge.boundary is some(boundary) and key <= boundary[..] {
    return merge.output.get(disk, key, hash, may_grow: true)
  }

  merge.source.get(disk, key, hash) else @run.get(disk, key, hash)
}

// What a scan from `key` has to read here, newest first.
pub fn Level.sources_from(self, disk: Files, key: List<u8>) -> List<Source> {
  unmerged = Source.run(@run.starting_at(disk, key))
  merge = @merge else return [unmerged]
  [merge.source.starting_at(disk, key), :run(merge.output.starting_at(disk, key)), unmerged]
}

// Each step takes one entry from one input, so the smallest slice is no larger than one entry.
type Step = move_new | move_old | drop_old

data NextStep { step: Step, work: Int }

fn next_step(newer: View?, older: View?) -> NextStep? {
  if older is some(held) {
    if newer is none or (newer is some(arriving) and held.key < arriving.key) {
      return NextStep { step: :move_old, work: held.size() }
    }

    if newer is some(arriving) and held.key == arriving.key {
      return NextStep { step: :drop_old, work: held.size() }
    }
  }

  arriving = try newer
  NextStep { step: :move_new, work: arriving.size() }
}

// Merges whole entries until it has done `goal` bytes of work, or the next entry would take it past
// `limit`. Returns the work, which is every byte that it took from the inputs, kept or not.
pub fn Level.merge_slice(edit self, edit disk: Files, goal: Int, limit: Size, how: Output) -> Size {
  tested claim if succeeds { result <= limit }
  tested claim if succeeds { @debt() == old @debt() - result }
  tested claim if succeeds { @awaited() <= old @awaited() }
  tested claim if succeeds { @awaited() + @size() <= old @awaited() + old @size() }

  edit merge = @merge else return 0
  var work: Size = 0
  while work < goal {
    invariant work <= limit and merge.source.size() + @run.size + work == old @debt()
    invariant merge.source.size() <= old @awaited()
    invariant merge.source.size() + @run.size + merge.output.size <= old @awaited() + old @size()

    merge.source.load_first(disk)
    @run.load_first(disk)
    next = next_step(merge.source.first(), @run.first()?.view()) else break
    if next.work > limit - work { break }

    taken = if next.step is :move_new { merge.source.pop_first(disk) } else { @run.pop_first(disk) }
    work += taken.size()
    if next.step is not :drop_old { merge.emit(edit disk, taken, how) }
  }

  @end_merge_if_done()
  work
}

fn Level.end_merge_if_done(edit self) {
  if @debt() > 0 { return }
  merge = @merge.take() else return
  @run = take merge.output
}

fn Merge.emit(edit self, edit disk: Files, take merged: Entry, how: Output) {
  tested claim @source.size() == old @source.size()
  tested claim @output.size <= old @output.size + (old merged).size()

  @boundary = copy merged.key
  if merged.value is not none or how.keeps_deletions {
    @output.push(edit disk, merged, how.table_size)
  }
}
