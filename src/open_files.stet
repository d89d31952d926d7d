// The files that are kept open for reading.

import io { Folder }
import system
import ./file_id { FileId }

const max_open_files = 128

// A retired file is no longer the store's, but a get that began earlier may still have to read it.
pub type OpenFiles { kept: Map<FileId, io.File> = Map(), retired: List<io.File> = [] }

pub fn OpenFiles.new() -> OpenFiles { OpenFiles {} }

// Returns none if too many other files are open.
pub inline fn OpenFiles.keep(edit self, folder: Folder, id: FileId) -> system.FileId? {
  if @kept.get(id) is some(file) { return file.handle.id() }
  if @kept.size + @retired.size >= max_open_files { return none }
  @kept[id] = folder.open(id.file_name())
  @kept.get(id)?.handle.id()
}

pub fn OpenFiles.with_file<R: Owned, E>(
  edit self,
  folder: Folder,
  id: FileId,
  read: fn(io.File) -> R fails E | io.Error,
) -> R {
  _ = @keep(folder, id)
  if @kept.get(id) is some(file) { read(file) } else { read(folder.open(id.file_name())) }
}

pub fn OpenFiles.ids(self) -> List<FileId> { @kept.keys() }

pub fn OpenFiles.close(edit self, id: FileId) { _ = @kept.swap_remove(id) }

pub fn OpenFiles.retire(edit self, id: FileId) {
  if @kept.swap_remove(id) is some(file) { @retired.push(file) }
}

pub fn OpenFiles.take_retired(edit self) -> List<io.File> { @retired.take() }
