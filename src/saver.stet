// Makes the changes to the store's folder that `Files` has decided on.

import io { Folder }
import tasks
import ./cursor { Chunk }
import ./file_id { FileId }
import ./index
import ./reader { Span }

// A file is kept open from its first write until it's synced, so that no failure is missed.
const max_open_files = 64

// A disk gets through several files sooner together than in turn, but they delay a journal's syncs.
fn Commit.files_at_once(self) -> Int {
  if @is_beside_journal { 2 } else { 8 }
}

pub type Job =
  | append(FileId, at: Size, records: Chunk)  // whatever a crash left past `at` is dropped
  | create_blank(FileId, size: Size)
  | discard(FileId)  // only for a file that no manifest has named
  | commit(Commit)

pub data Commit {
  manifest: List<u8>,
  dead: List<FileId>,
  unindexed: List<Span>,
  seed: u64,
  is_beside_journal: Bool,
  syncs_removals: Bool = false,
}

pub type Saver { unsynced: Map<FileId, io.File> = Map(), has_new_files: Bool = false }

// The slow part of a commit. Later jobs needn't wait for it, unless they're commits.
pub type PendingCommit { unsynced: Map<FileId, io.File>, has_new_files: Bool, commit: Commit }

pub fn Saver.new() -> Saver { Saver {} }

pub fn Saver.run(edit self, folder: Folder, take job: Job) -> PendingCommit? {
  match take job {
    :append(id, at, records) => @opened(folder, id, at).write_at(at, records.value)
    :create_blank(id, size) => @opened(folder, id, 0).resize(size)
    :discard(id) => {
      _ = @unsynced.swap_remove(id)
      folder.remove(id.file_name(), durable: false)
    }
    :commit(commit) => {
      for id in commit.dead { _ = @unsynced.swap_remove(id) }
      Saver { unsynced, has_new_files } = replace(edit self, Saver())
      return PendingCommit { unsynced, has_new_files, commit }
    }
  }

  none
}

fn Saver.opened(edit self, folder: Folder, id: FileId, size: Size) -> edit io.File fails io.Error {
  if not @unsynced.has(id) {
    if @unsynced.size >= max_open_files {
      for _, file in @unsynced { file.sync() }
      @unsynced.clear()
    }

    @unsynced[id] = open_at(folder, id, size)
    if size == 0 { @has_new_files = true }
  }

  @unsynced.get(id) else panic("it was just opened")
}

fn open_at(folder: Folder, id: FileId, size: Size) -> io.File {
  file = folder.open_to_write(id.file_name(), create: size == 0, durable: false)
  if file.size() != size { file.resize(size) }
  file
}

// Makes the appends and the new indexes durable, saves the manifest, and removes the dead files.
pub fn PendingCommit.finish(self, folder: Folder) {
  // The manifest is saved durably, and only once the files that it names have been synced.
  claim if succeeds { Folder.save returned _ }
  claim before Folder.save(_, _, saved, _, is_durable) { saved == @commit.manifest and is_durable }
  claim before Folder.save(_, _, _) { not @has_new_files or Folder.sync returned _ }
  claim before Folder.save(_, _, _) {
    every id in @unsynced.keys() { PendingCommit.sync_file(_, _, id) returned _ }
  }

  claim before Folder.save(_, _, _) {
    every table in @commit.unindexed { PendingCommit.sync_file(_, _, table.file) returned _ }
  }

  // No file is removed while the manifest on disk may still name it.
  claim before Folder.remove(_, _) { Folder.save returned _ }

  var ids = @unsynced.keys()
  for position, table in @commit.unindexed {
    invariant every listed in @commit.unindexed[..position] { ids.has(listed.file) }

    ids.push_unique(table.file)
  }

  _ = tasks.map(ids, max_tasks: @commit.files_at_once(), id => @sync_file(folder, id))
  if @has_new_files { folder.sync() }

  folder.save(file_id.manifest_name, @commit.manifest)

  // If a crash brings one of these back, a later commit removes it again.
  _ = tasks.map(
    @commit.dead,
    max_tasks: @commit.files_at_once(),
    id => folder.remove(id.file_name(), durable: false),
  )

  if @commit.syncs_removals and not @commit.dead.is_empty() { folder.sync() }
}

fn PendingCommit.sync_file(self, folder: Folder, id: FileId) {
  claim if succeeds and @unsynced.has(id) { io.File.sync returned _ }
  claim if succeeds {
    after index.save(_, _, _) returned _ { io.File.sync returned _ }
  }

  unindexed = @commit.unindexed.first_where(table => table.file == id)
  if @unsynced.get(id) is some(file) {
    if unindexed is some(table) { index.save(file, table, @commit.seed) }
    file.sync()
  } else if unindexed is some(table) {
    file = open_at(folder, id, table.to)
    index.save(file, table, @commit.seed)
    file.sync()
  }
}
