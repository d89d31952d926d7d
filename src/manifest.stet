// The file that says what the store is made of. Each commit replaces it whole.

import bytes { Bytes }
import crc
import file_trees
import io { Folder }
import ./file_id { FileId, manifest_name }
import ./problem { Problem }

// `state` is the engine's, `next_number` is the next file's, and `seed` is for hashing keys. Only
// a store of unindexed tables (legacy.stet) has no seed.
pub data Manifest is Bytes { next_number: Size, state: List<u8>, seed: u64? = none }

pub fn read(folder: Folder) -> Manifest {
  record = folder.read(manifest_name) catch io.Error { reason: :missing, .. } {
    fail if has_store_files(folder) { Problem.no_manifest } else { Problem.no_store }
  }

  decode(record) else fail file_id.damaged_manifest()
}

// A new store saves its manifest before it has any of these.
fn has_store_files(folder: Folder) -> Bool {
  folder.list()
    .any(listed => listed.stat.kind is not :folder and FileId.of_name(listed.name) is not none)
}

// A crash can leave such a file, which the next save of the manifest removes.
pub fn is_half_saved(name: Str) -> Bool {
  file_trees.is_unfinished(name) and name.contains(manifest_name)
}

pub fn Manifest.encode(self) -> List<u8> {
  body = bytes.encode(self)
  concat([crc.crc32c(0, body).le_bytes(), body])
}

fn decode(record: [u8]) -> Manifest? {
  checksum = try record.le32(0)
  body = try record.slice(4, record.size)
  if checksum != crc.crc32c(0, body) { return none }
  bytes.try_decode<Manifest>(body)
}
