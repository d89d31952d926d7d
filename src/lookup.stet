// A get has two halves. The first only looks in memory, and lists the places on disk where the
// key's entry may be. The second reads those, and can be left to another thread.

import io { Folder }
import system
import ./entry { View }
import ./file_id { FileId }
import ./index { Sieve }
import ./keys { Prefix }
import ./reader
import ./stored

// A get reads this much at first, and reads again if its entry turns out to be larger.
const usual_entry_size = 256

pub type Probe { pub readonly key: [u8], pub readonly hash: u32, pub readonly prefix: Prefix }
  claim @prefix.is_of(@key)

pub fn Probe.new(seed: u64, key: [u8]) -> Probe {
  Probe { key, hash: keys.hash(seed, key), prefix: keys.prefix_of(key) }
}

// A key's entry. A deletion has no value.
pub data Found { value: List<u8>? }

pub fn Found.of(viewed: View) -> Found {
  Found { value: if viewed.value is some(value) { copy value } else { none } }
}

pub inline fn Found.if_match(viewed: View, key: [u8]) -> Found? {
  if viewed.key == key { Found.of(viewed) } else { none }
}

// An entry that ends by `end`. It can be read for as long as its file is open, even if the table
// has been merged away and removed.
pub data Place { file: system.FileId, id: FileId, at: Size, end: Size, sieve: Sieve }

pub inline fn Place.read(self, folder: Folder) -> List<u8> {
  reader.read_first_by(@id, @at, @end, usual_entry_size, size => {
    system.OpenFile.read_exact(@file, @at, size) catch reason {
      fail folder.error(@id.file_name(), reason)
    }
  })
}

// Whether the record that an index led to is the key's. One that it couldn't have led to has been
// moved there, and to pass over it would give an older value.
pub inline fn is_for(key: [u8], record: [u8], id: FileId, sieve: Sieve) -> Bool {
  held = stored.key_at(record, 0)
  if held == key { return true }
  if not sieve.confuses(key, held) { fail id.damaged() }
  false
}

// Calls `visit` with the key's value, which is `otherwise` unless one of the places has the key.
// The places go from newest to oldest.
pub inline fn finish<R: Owned>(
  folder: Folder,
  key: [u8],
  places: [Place],
  otherwise: [u8]?,
  visit: fn([u8]?) -> R,
) -> R {
  for place in places {
    record = place.read(folder)
    if is_for(key, record, place.id, place.sieve) { return visit(stored.view_at(record, 0).value) }
  }

  visit(otherwise)
}
