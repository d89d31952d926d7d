// A level on disk, and the merge that's bringing it the entries of the level above.
//
// A merge goes through the keys in order, a slice at a time. Up to its boundary, the keys are in
// its output. Past the boundary, they're still in its source and in the level's old run.

import bytes { Bytes }
import ./config { Layout }
import ./cursor { Cursor }
import ./file_id { FileId }
import ./files { Files }
import ./lookup { Found, Place, Probe }
import ./merge_specs { is_up_to }
import ./pacing { Amount }
import ./run { Run }
import ./scan { Input }
import ./source { Source }
import ./window { Window, newer, older }

pub type Merge {
  source: Source,
  output: Run,
  boundary: List<u8>? = none,          // the window's, as of the last flush
  pub readonly starting_size: Amount,  // the size of the level above when the merge began
  pub readonly credit: Amount = 0,     // see `pacing.Gauge`
  window: Window = Window(),
}

pub type Level {
  run: Run,
  pub readonly merge: Merge? = none,
  layout: Layout = Layout {},
  is_searched: Bool = false,  // once it is, its output is indexed as it's written
}

// `flush` has to come before they're saved.
pub Merge is Bytes {
  credit as "prepaid"  // the name that it has always been saved under
  skip window
}

pub Level is Bytes {
  skip layout
  skip is_searched
}

pub fn Level.new(layout: Layout) -> Level { Level { run: Run(), layout } }

// The bytes that have arrived in this level.
pub inline fn Level.size(self) -> Int {
  merge = @merge else return @run.size
  @run.size - merge.window.inputs[older].passed() + merge.output.size + merge.window.merged.size
}

// The bytes of the merge's source that haven't arrived yet.
pub inline fn Level.awaited(self) -> Int {
  if @merge is some(merge) { merge.source.size() - merge.window.inputs[newer].passed() } else { 0 }
}

// The bytes that the merge has yet to rewrite.
pub inline fn Level.debt(self) -> Int {
  if @merge is some(merge) {
    @awaited() + @run.size - merge.window.inputs[older].passed()
  } else {
    0
  }
}

// What the merge has taken out of the level above.
pub spec fn Level.drained(self) -> Int {
  if @merge is some(merge) { merge.starting_size - @awaited() } else { 0 }
}

pub spec fn Level.credit(self) -> Int {
  if @merge is some(merge) { merge.credit } else { 0 }
}

// How much less than `size` the merge began with.
pub spec fn Level.short_of(self, size: Int) -> Int {
  if @merge is some(merge) { max(size - merge.starting_size, 0) } else { 0 }
}

// The size of the entry that the merge has to take next.
pub spec fn Level.next_size(self) -> Int {
  opaque
  if @merge is some(merge) { merge.window.next_size() } else { 0 }
}

// Whether the two are the same in all that pacing goes by.
pub spec fn Level.measures_as(self, other: Level) -> Bool {
  @size() == other.size()
    and @awaited() == other.awaited()
    and @debt() == other.debt()
    and @drained() == other.drained()
    and @credit() == other.credit()
    and @merge?.starting_size == other.merge?.starting_size
}

// The last key that has been merged.
pub fn Level.boundary(self) -> List<u8>? {
  merge = try @merge
  copy try merge.window.boundary()
}

pub fn Level.files(self) -> List<FileId> {
  merge = @merge else return @run.files()
  @run.files() + merge.output.files() + merge.source.files()
}

// Rebuilds what's only held in memory, after the level has been decoded.
pub fn Level.restore(edit self, edit disk: Files, layout: Layout) {
  @layout = layout
  @run.restore()
  edit merge = @merge else return
  merge.output.restore()
  merge.window = Window(merge.boundary)
  match edit merge.source {
    :buffer(buffer) => {
      buffer.restore(edit disk, merge.boundary)
      buffer.finish_sorting()
    }
    :run(run) => run.restore()
  }
}

// Hands the disk what's only in memory. This has to come before the level is saved.
pub fn Level.flush(edit self, edit disk: Files) {
  claim if succeeds { @measures_as(old self) }

  @settle(edit disk)
  @run.save_indexes(edit disk)
  edit merge = @merge else return
  merge.boundary = merge.window.boundary()?.list()
  merge.output.save_indexes(edit disk, may_grow: true)
  match edit merge.source {
    :buffer(buffer) => buffer.flush(edit disk)
    :run(run) => run.save_indexes(edit disk)
  }
}

// Brings the merge's inputs and its output up to date with its window.
fn Level.settle(edit self, edit disk: Files) {
  claim if succeeds { @measures_as(old self) }

  edit merge = @merge else return
  merge.source.drop_first(edit disk, merge.window.inputs[newer].take_passed())
  @run.drop_first(edit disk, merge.window.inputs[older].take_passed())
  merge.push_merged(edit disk, @layout, @is_searched)
}

fn Merge.push_merged(edit self, edit disk: Files, layout: Layout, is_searched: Bool) {
  (records, last_key) = @window.take_merged() else return
  @output.push(edit disk, records, last_key, layout, is_searched)
}

pub fn Level.begin_merge(edit self, take source: Source, starting_size: Amount) {
  require @merge is none
  claim @awaited() == (old source).size() and @size() == old @size()

  if edit source is :buffer(buffer) { buffer.finish_sorting() }
  @merge = Merge { source, output: Run(), starting_size }
}

pub inline fn Level.set_credit(edit self, credit: Amount) {
  claim @awaited() == old @awaited() and @size() == old @size() and @debt() == old @debt()
  claim @next_size() == (old self).next_size()

  if edit @merge is some(merge) { merge.credit = credit }
}

// Gives up all that has arrived, as the source of a merge into the next level. A merge into this
// level needn't finish first: both sides of its boundary go, and it carries on into an empty level.
pub fn Level.hand_over(edit self, edit disk: Files) -> Run {
  claim if succeeds {
    result.size == old @size() and @size() == 0 and @awaited() == old @awaited()
  }

  @settle(edit disk)
  var arrived = Run()
  if edit @merge is some(merge) {
    arrived = replace(edit merge.output, Run())
    merge.window.inputs[older] = Cursor.empty()
  }

  arrived.append(replace(edit @run, Run()))
  if @debt() == 0 { @end_merge(edit disk) }
  arrived
}

// Calls `visit` with the runs that `search` would look in.
pub inline fn Level.each_run_for(edit self, probe: Probe, visit: fn(edit Run)) {
  if edit @merge is some(merge) {
    if merge.window.has_passed(probe) { return visit(edit merge.output) }
    if edit merge.source is :run(run) { visit(edit run) }
  }

  visit(edit @run)
}

// Looks in the merge's source too, which is newer than the level's own entries.
pub inline fn Level.search(
  edit self,
  edit disk: Files,
  probe: Probe,
  edit places: List<Place>,
) -> Found? {
  claim @measures_as(old self)

  // Up to the boundary it only looks in the output, and past it only in the inputs.
  spec is_passed = (old @merge) is some(was) and is_up_to(was.window.last_key(), probe.key)
  claim before Source.search(_, _, _, _) { not is_passed }
  claim before Window.get(_, key) { is_passed and key == probe.key }
  claim before Run.search(searched, _, _, _, _) {
    match old @merge {
      none => identical(searched, old @run)
      some(was) if is_passed => identical(searched, was.output)
      some(was) => (was.source is :run(upper) and identical(searched, upper))
        or (identical(searched, old @run) and Source.search returned none)
    }
  }

  // It doesn't give up before it has looked there, and the source's entry wins.
  claim if succeeds and is_passed { Run.search returned result or Window.get called }
  claim if succeeds and not is_passed {
    (result is not none and Source.search returned result)
      or (last Run.search returned result
        and after Source.search(_, _, _, _) returned found {
          found is none and Run.search returned _
        })
  }

  @is_searched = true
  edit merge = @merge else return @run.search(edit disk, probe, edit places)
  if not merge.window.has_passed(probe) {
    return merge.source.search(edit disk, probe, edit places)
      else @run.search(edit disk, probe, edit places)
  }

  if merge.output.reaches(probe.key, probe.prefix) {
    return merge.output.search(edit disk, probe, edit places, may_grow: true)
  }

  Found.of(try merge.window.get(probe.key))
}

// What a scan from `key` has to read here, newest first.
pub fn Level.inputs_from(edit self, edit disk: Files, key: [u8]) -> List<Input> {
  claim if succeeds { @measures_as(old self) }

  @settle(edit disk)
  merge = @merge else return [@run.input_from(key)]
  arriving = match merge.source {
    :buffer(buffer) => buffer.input_from(key, after: @boundary())
    :run(run) => run.input_from(key, after: merge.window.boundary())
  }

  [arriving, merge.output.input_from(key), @run.input_from(key, after: merge.window.boundary())]
}

// Merges whole entries until it has done `goal` bytes of work, or the next entry would take it past
// `limit`. Returns the work, which is every byte that it took from the inputs, kept or not.
// Deletions can go once there's nothing older left for them to hide.
pub simd fn Level.merge_slice(
  edit self,
  edit disk: Files,
  goal: Int,
  limit: Size,
  keeps_deletions: Bool,
) -> Size {
  claim if succeeds { result <= limit }
  claim if succeeds {
    result >= min(goal, old @debt()) or result + @next_size() > limit
  }

  claim if succeeds { @debt() == old @debt() - result }
  claim if succeeds { @awaited() <= old @awaited() }
  claim if succeeds { @awaited() + @size() <= old @awaited() + old @size() }

  // The window's proof takes this as given. It depends on the buffer's sort, and on the disk.
  tested claim before Window.merge(given, _, _, _, _) { given.is_in_order() }

  var work: Size = 0
  while edit @merge is some(merge) {
    invariant work <= limit and @debt() + work == old @debt() and @awaited() <= old @awaited()

    if not merge.window.is_ready(@layout.chunk_size) {
      merge.prepare(edit disk, edit @run, @layout, @is_searched)
    }

    done = merge.window.merge(goal - work, limit - work, @layout.chunk_size, keeps_deletions)
    work += done
    if merge.window.is_ready(@layout.chunk_size) { break }
    if @debt() == 0 { @end_merge(edit disk) }
    if done == 0 { break }
  }

  work
}

// Empties the window's output if it's full, and refills its inputs unless they have ended.
fn Merge.prepare(edit self, edit disk: Files, edit run: Run, layout: Layout, is_searched: Bool) {
  claim if succeeds {
    @source.size() - @window.inputs[newer].passed()
      == old @source.size() - old @window.inputs[newer].passed()
  }

  claim if succeeds {
    run.size - @window.inputs[older].passed() == old run.size - old @window.inputs[older].passed()
  }

  claim if succeeds {
    @output.size + @window.merged.size == old @output.size + old @window.merged.size
  }

  claim if succeeds { @window.merged.size < layout.chunk_size }
  claim if succeeds { @window.inputs[newer].size > 0 or @source.size() == 0 }
  claim if succeeds { @window.inputs[older].size > 0 or run.size == 0 }
  claim if succeeds { @window.last_key() == (old @window).last_key() }

  if @window.merged.size >= layout.chunk_size { @push_merged(edit disk, layout, is_searched) }
  @window.make_room(layout.chunk_size)
  if @window.inputs[newer].is_empty() and @source.size() > 0 {
    @source.drop_first(edit disk, @window.inputs[newer].take_passed())
    @window.inputs[newer] = @source.next_entries(edit disk, @window.boundary())
    if @window.inputs[newer].is_empty() and @source.size() > 0 {
      panic("a source has the entries that it counts")
    }
  }

  if @window.inputs[older].is_empty() and run.size > 0 {
    run.drop_first(edit disk, @window.inputs[older].take_passed())
    @window.inputs[older] = run.first_entries(edit disk, @window.boundary())
    if @window.inputs[older].is_empty() and run.size > 0 {
      panic("a run has the entries that it counts")
    }
  }
}

fn Level.end_merge(edit self, edit disk: Files) {
  claim if succeeds { @merge is none }
  claim if succeeds and old @debt() == 0 {
    old @awaited() >= 0 and @size() <= old @size() + old @awaited()
  }

  @settle(edit disk)
  merge = @merge.take() else return
  @run = take merge.output
}
