import io { Folder }
import random
import ./cursor { Cursor }
import ./entry { View }
import ./lookup { Found, Place }
import ./stored
import ./turns { Access, Turn }

// An entry that owns its bytes, so that a test can keep it.
pub data Entry { key: List<u8>, value: List<u8>? }

pub fn Entry.of(viewed: View) -> Entry {
  Entry { key: copy viewed.key, value: viewed.value?.list() }
}

pub fn Entry.view(self) -> View {
  View { key: @key, value: if @value is some(value) { value[..] } else { none } }
}

// The model goes by this, so it has to stay apart from `View.size`.
pub fn Entry.size(self) -> Int { entry.header_size + @key.size + (@value?.size else 0) }

pub fn Entry.encode(self) -> List<u8> {
  var record = List<u8>()
  @view().encode_to(edit record)
  record
}

pub fn folder_at(path: Path) -> Folder { Folder.open_or_create(path) }

pub fn db() -> Folder { folder_at("db") }

pub fn db_turn(access: Access) -> Turn { Turn(db(), access) }

pub fn put(key: Str, value: Str) -> Entry { Entry { key: copy key.bytes, value: copy value.bytes } }

pub fn deletion(key: Str) -> Entry { Entry { key: copy key.bytes, value: none } }

// Runs both halves of a get, and returns the key's entry.
pub fn look_up<E>(key: [u8], search: fn(edit List<Place>) -> Found? fails E) -> Entry? {
  var places = List<Place>()
  found = search(edit places)
  for place in places {
    record = place.read(db())
    if stored.key_at(record, 0) == key { return Entry.of(stored.view_at(record, 0)) }
  }

  Entry { key, value: (try found).value }
}

pub fn take_all(edit cursor: Cursor) -> List<Entry> {
  var entries = List<Entry>()
  while not cursor.is_empty() {
    entries.push(Entry.of(cursor.view()))
    cursor.advance()
  }

  entries
}

// A write to one of `key_count` keys, of 15 to 32 bytes. One in five is a deletion.
pub fn random_write(edit rng: random.Rng, key_count: Int) -> Entry {
  key = rng.below(key_count).zero_pad(3)
  if rng.below(5) == 0 { return deletion(key) }
  Entry { key: copy key.bytes, value: List.filled(rng.below(18), u8(rng.below(256))) }
}

// Keys of up to 21 bytes, which often differ only at their ends, or in how many zeros they end
// with.
pub fn varied_key(edit rng: random.Rng) -> List<u8> {
  var key = List.filled([0, 6, 14, 18][rng.below(4)], u8('k'))
  for _ in 0..rng.below(4) { key.push([u8(0), 'k', 255][rng.below(3)]) }
  key
}

pub fn varied_write(edit rng: random.Rng) -> Entry {
  key = varied_key(edit rng)
  if rng.below(5) == 0 { return Entry { key, value: none } }
  size = rng.below(if rng.below(10) == 0 { 280 } else { 30 })
  Entry { key, value: List.filled(size, u8(rng.below(256))) }
}
