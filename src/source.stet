// What a merge drains: a buffer or a run that no longer takes new entries.

import ./buffer { Buffer }
import ./cursor { Cursor }
import ./files { FileId, Files }
import ./run { Found, Run }

pub type Source = buffer(Buffer) | run(Run)

pub inline fn Source.size(self) -> Size {
  match self {
    :buffer(buffer) => buffer.size
    :run(run) => run.size
  }
}

pub fn Source.files(self) -> List<FileId> {
  match self {
    :buffer(buffer) => [buffer.file()]
    :run(run) => run.files()
  }
}

pub fn Source.get(edit self, edit disk: Files, key: [u8], hash: u32) -> Found? {
  match edit self {
    :buffer(buffer) => Found.of(try buffer.get(key, hash))
    :run(run) => run.get(edit disk, key, hash)
  }
}

// The entries at the front. Call this once those of the last call have all been dropped.
pub fn Source.next_entries(edit self, edit disk: Files) -> Cursor {
  tested claim @size() == old @size()

  match edit self {
    :buffer(buffer) => buffer.next_entries()
    :run(run) => run.first_entries(edit disk)
  }
}

pub fn Source.drop_first(edit self, edit disk: Files, bytes: Size) {
  tested claim if succeeds { @size() == old @size() - bytes }

  match edit self {
    :buffer(buffer) => buffer.drop_first(bytes)
    :run(run) => run.drop_first(edit disk, bytes)
  }
}
