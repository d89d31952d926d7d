import ./helpers { Entry }
import ./stored { is_intact_at, size_at, view_at }

fn decode(record: [u8]) -> Entry? {
  if not is_intact_at(record, 0) or size_at(record, 0) != record.size { return none }
  Entry.of(view_at(record, 0))
}

test "an entry reads back as it was written" (entry: Entry) {
  record = entry.encode()
  expect record.size == entry.size()
  expect decode(record) == entry
}

test "an empty value isn't a deletion" {
  emptied = Entry { key: copy "k".bytes, value: some([]) }
  expect decode(emptied.encode()) == emptied
}

test "a flipped bit or a missing byte is noticed" {
  var record = Entry { key: copy "key".bytes, value: copy "value".bytes }.encode()
  at = each(0..20)
  expect decode(record[..at]) is none

  record[at] ^= u8(1) << each(0..8)
  expect decode(record) is none
}
