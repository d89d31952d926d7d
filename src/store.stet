// The storage engine. Keys and values are any bytes. A write can be read at once, and is durable
// after the next `commit`, along with the merge slices that it paid for.

import bytes { Bytes }
import ./charge { Charge }
import ./config { Config }
import ./entry { View }
import ./files { Access, Files }
import ./history { History, Totals }
import ./pacing { Gauge }
import ./scan
import ./tree { Tree }

data State is Bytes { tree: Tree, history: History }

pub type Store {
  disk: Files,
  state: State,
  // A write or a commit that fails stops partway, and what it leaves must never be saved or read.
  is_interrupted: Bool = false,
}

// Opening the store again goes back to its last commit.
pub type MustReopen {}

pub MustReopen is Shown {
  fn text(self) -> LogLine {
    "a write or a commit has failed, so the store has to be reopened"
  }
}

pub fn create(folder: Path, config: Config) {
  var disk = files.create(folder)
  state = State { tree: Tree(edit disk, config), history: History() }
  var store = Store { disk, state }
  store.commit()
}

pub fn open(folder: Path, access: Access) -> Store {
  var (disk, saved) = files.open(folder, access)
  var state = bytes.try_decode<State>(saved) else fail files.damaged_manifest()
  state.tree.restore(edit disk)
  Store { disk, state }
}

pub fn Store.config(self) -> Config { @state.tree.config }

pub fn Store.uncommitted_bytes(self) -> Size { @disk.uncommitted_bytes }

pub fn Store.gauges(self) -> List<Gauge> { @state.tree.gauges() }

pub fn Store.boundary(self, level: Int) -> List<u8>? { @state.tree.boundary(level) }

pub fn Store.totals(self) -> Totals { @state.history.totals }

pub fn Store.each_charge<E>(edit self, visit: fn(Charge) fails E) {
  @state.history.each_charge(edit @disk, visit)
}

pub fn Store.get(edit self, key: [u8]) -> List<u8>? {
  if @is_interrupted { fail MustReopen {} }
  @state.tree.get(edit @disk, key)
}

// Calls `visit` with each key and its value, in order, from `from` until just before `before`.
pub fn Store.scan<E>(edit self, from: [u8], before: List<u8>?, visit: fn([u8], [u8]) fails E) {
  if @is_interrupted { fail MustReopen {} }
  @is_interrupted = true
  inputs = @state.tree.inputs_from(edit @disk, from)
  @is_interrupted = false
  scan.each_pair(edit @disk, inputs, from, before, visit)
}

pub fn Store.write(edit self, written: View) -> Charge {
  if @is_interrupted { fail MustReopen {} }
  @is_interrupted = true
  charge = @state.tree.write(edit @disk, written)
  @state.history.record(edit @disk, charge)
  @is_interrupted = false
  charge
}

pub fn Store.commit(edit self) {
  if @is_interrupted { fail MustReopen {} }
  @is_interrupted = true
  @state.tree.flush(edit @disk)
  @state.history.flush(edit @disk)
  @disk.commit(bytes.encode(@state), Set.of(@state.tree.files() + [history.file]))
  @is_interrupted = false
}
