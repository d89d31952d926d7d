// What a merge drains: a buffer or a run that no longer takes new entries.

import ./buffer { Buffer }
import ./cursor { Cursor }
import ./file_id { FileId }
import ./files { Files }
import ./lookup { Found, Place, Probe }
import ./run { Run }

pub type Source = buffer(Buffer) | run(Run)

pub inline fn Source.size(self) -> Size {
  match self {
    :buffer(buffer) => buffer.size
    :run(run) => run.size
  }
}

pub fn Source.files(self) -> List<FileId> {
  match self {
    :buffer(buffer) => [buffer.file()]
    :run(run) => run.files()
  }
}

pub inline fn Source.search(
  edit self,
  edit disk: Files,
  probe: Probe,
  edit places: List<Place>,
) -> Found? {
  match edit self {
    :buffer(buffer) => Found.of(try buffer.get(probe.key, probe.hash))
    :run(run) => run.search(edit disk, probe, edit places)
  }
}

// The entries at the front, which follow `boundary`. Call this once those of the last call have all
// been dropped.
pub fn Source.next_entries(edit self, edit disk: Files, boundary: [u8]?) -> Cursor {
  claim @size() == old @size()
  claim if succeeds { result.passed() == 0 }

  match edit self {
    :buffer(buffer) => buffer.next_entries()
    :run(run) => run.first_entries(edit disk, boundary)
  }
}

pub fn Source.drop_first(edit self, edit disk: Files, bytes: Size) {
  claim if succeeds { @size() == old @size() - bytes }

  match edit self {
    :buffer(buffer) => buffer.drop_first(bytes)
    :run(run) => run.drop_first(edit disk, bytes)
  }
}
