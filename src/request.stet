// The lines that the batch command reads. The store takes any bytes, but the command only takes
// keys and values that keep its input and output unambiguous.
must not panic

import ./entry { Entry }

pub type Request = write(Entry) | get(key: List<u8>)

pub fn is_key(text: [u8]) -> Bool {
  not text.is_empty() and not text.any(byte => byte.is_space())
}

pub fn is_value(text: [u8]) -> Bool { not text.has('\n') and not text.has('\r') }

// A value is all of the line after the key's space, so it may be empty or have spaces of its own.
pub fn parse(line: [u8]) -> Request? {
  (verb, operands) = line.cut(' ')
  (key, value) = (try operands).cut(' ')
  if not is_key(key) { return none }

  match (try verb.utf8(), value) {
    ("put", some(text)) if is_value(text) => :write(Entry { key, value: copy text })
    ("delete", none) => :write(Entry { key, value: none })
    ("get", none) => :get(key)
    else => none
  }
}
