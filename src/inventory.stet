// Which files the store's folder has, and which numbers are free for new ones.

import io { Folder }
import ./file_id { FileId }
import ./manifest

pub type Inventory {
  pub readonly next_number: Size = 1,
  first_uncommitted: Size = 1,  // no manifest has named a file with this number or a later one
  found: Set<FileId> = Set(),   // what was in the folder when it was opened
  found_half_saved_manifest: Bool = false,
  on_disk: Set<FileId> = Set(),  // what it will have once the jobs so far have been run
}

pub fn Inventory.empty() -> Inventory { Inventory {} }

// `next_number` is the manifest's.
pub fn Inventory.read(folder: Folder, next_number: Size) -> Inventory {
  names = folder.list_names()
  found = Set.of(names.filter_map(name => FileId.of_name(name)))
  Inventory {
    next_number,
    first_uncommitted: next_number,
    found,
    found_half_saved_manifest: names.any(name => manifest.is_half_saved(name)),
    on_disk: found,
  }
}

// Returns a number that no manifest has named, and that no file in the folder has. A crash leaves
// files with numbers past the manifest's, and a commit may be removing those while this goes on.
pub fn Inventory.new_number(edit self) -> Size {
  while file_id.all_numbered(@next_number).any(id => @found.has(id)) { @next_number += 1 }
  @next_number += 1
  @next_number - 1
}

pub fn Inventory.add(edit self, id: FileId) { @on_disk.add(id) }

// Returns whether the table is on the disk, and can be removed without waiting for a commit.
pub fn Inventory.drop_if_uncommitted(edit self, table: Size) -> Bool {
  table >= @first_uncommitted and @on_disk.swap_remove(:table(table))
}

// Whether the folder had any file for a commit to remove, when it was opened.
pub fn Inventory.found_files_besides(self, live: Set<FileId>) -> Bool {
  @found_half_saved_manifest or not live.has_all(@found)
}

// Returns the files that a commit of the `live` ones has to remove.
pub fn Inventory.commit(edit self, live: Set<FileId>) -> List<FileId> {
  dead = @on_disk.difference(live).keys()
  @on_disk.retain(id => live.has(id))
  @first_uncommitted = @next_number
  dead
}
