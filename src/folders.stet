// Opens a store's folder. A command does that as it starts, and then reaches every file through the
// result. So it keeps to the same store even if the folder is moved, or another takes its name.

import io { Folder }
import ./problem { Problem }
import ./turns { Access }

pub fn open(path: Path, access: Access) -> Folder {
  {
    if access is :writing { Folder.open_to_edit(path) } else { Folder.open_to_read(path) }
  } catch io.Error { reason: :missing, .. } {
    fail Problem.no_store
  }
}

// A folder's handle can't be copied, so the only way to a second one is by its name.
pub fn open_again(path: Path, first: Folder) -> Folder {
  second = Folder.open_to_edit(path)
  if first.stat() is some(was) and second.stat() is some(now) and now.is_same_file(was) {
    return second
  }

  fail Problem.replaced
}
