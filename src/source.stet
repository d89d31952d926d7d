// What a merge or a scan drains: a buffer or a run that no longer takes new entries.

import ./buffer { Buffer }
import ./entry { Entry, View }
import ./files { FileId, Files }
import ./run { Run }

pub type Source = buffer(Buffer) | run(Run)

pub fn Source.size(self) -> Size {
  match self {
    :buffer(buffer) => buffer.size
    :run(run) => run.size
  }
}

pub fn Source.files(self) -> List<FileId> {
  match self {
    :buffer(buffer) => [buffer.file()]
    :run(run) => run.files()
  }
}

pub fn Source.get(edit self, disk: Files, key: [u8], hash: u32) -> Entry? {
  match edit self {
    :buffer(buffer) => buffer.get(key, hash)?.to_entry()
    :run(run) => run.get(disk, key, hash)
  }
}

pub fn Source.starting_at(self, disk: Files, key: List<u8>) -> Source {
  match self {
    :buffer(buffer) => :buffer(buffer.starting_at(key))
    :run(run) => :run(run.starting_at(disk, key))
  }
}

// Call this before `first` or `pop_first`.
pub fn Source.load_first(edit self, disk: Files) {
  tested claim @size() == old @size()

  if edit self is :run(run) { run.load_first(disk) }
}

pub fn Source.first(self) -> View? {
  match self {
    :buffer(buffer) => buffer.first()
    :run(run) => run.first()?.view()
  }
}

pub fn Source.pop_first(edit self, disk: Files) -> Entry {
  tested claim if succeeds { @size() == old @size() - result.size() }
  tested claim if succeeds { (old self).first() == result.view() }

  match edit self {
    :buffer(buffer) => buffer.pop_first()
    :run(run) => run.pop_first(disk)
  }
}
