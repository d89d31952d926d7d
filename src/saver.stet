// Makes the changes to the store's folder that `Files` has decided on.

import io
import ./files { FileId, Span }
import ./index

// A file is kept open from its first write until it's synced, so that no failure is missed.
const max_open_files = 64

pub data Commit { manifest: List<u8>, dead: List<FileId>, unindexed: List<Span>, seed: u64 }

pub type Saver { folder: Path, unsynced: Map<FileId, io.File> = Map(), has_new_files: Bool = false }

pub fn Saver.new(folder: Path) -> Saver { Saver { folder } }

// `at` is the file's size as the store knows it. Whatever a crash left past that is dropped.
pub fn Saver.append(edit self, id: FileId, at: Size, records: [u8]) {
  if not @unsynced.has(id) { @open(id, at) }
  file = @unsynced.get(id) else panic("it was just opened")
  file.write_at(at, records)
}

pub fn Saver.create_blank(edit self, id: FileId, size: Size) {
  @open(id, 0)
  file = @unsynced.get(id) else panic("it was just opened")
  file.resize(size)
}

fn Saver.open(edit self, id: FileId, size: Size) {
  if @unsynced.size >= max_open_files {
    for _, file in @unsynced { file.sync() }
    @unsynced.clear()
  }

  file = io.open_to_write(id.path(@folder), create: size == 0, durable: false)
  if file.size() != size { file.resize(size) }
  @unsynced[id] = file
  if size == 0 { @has_new_files = true }
}

// Removes a file that no manifest has named.
pub fn Saver.discard(edit self, id: FileId) {
  _ = @unsynced.swap_remove(id)
  io.remove(id.path(@folder), durable: false)
}

// Makes the appends and the new indexes durable, saves the manifest, and removes the `dead` files.
pub fn Saver.commit(edit self, commit: Commit) {
  // No file is removed while the manifest on disk may still name it.
  claim before io.remove(_, _) { io.save returned _ }

  for id in commit.dead { _ = @unsynced.swap_remove(id) }
  for table in commit.unindexed {
    if not @unsynced.has(table.file) { @open(table.file, table.to) }
    index.save(@unsynced.get(table.file) else panic("it was just opened"), table, commit.seed)
  }

  for _, file in @unsynced { file.sync() }
  @unsynced.clear()
  if replace(edit @has_new_files, false) { io.sync(@folder) }

  io.save("{@folder}/{files.manifest_name}", commit.manifest)

  // If a crash brings one of these back, a later commit removes it again.
  for id in commit.dead { io.remove(id.path(@folder), durable: false) }
}
