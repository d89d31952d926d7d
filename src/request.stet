// The lines that the batch command reads. The store takes any bytes, but the command only takes
// keys and values that keep its input and output unambiguous.
must not panic

import ./entry { View }

pub type Request = write(View) | get(key: [u8])

const spaces = ascii_set_where(byte => byte.is_space())

pub fn is_key(text: [u8]) -> Bool { not text.is_empty() and text.find_in(spaces) is none }

pub fn is_value(text: [u8]) -> Bool { not text.has('\n') and not text.has('\r') }

// A value is all of the line after the key's space, so it may be empty or have spaces of its own.
pub fn parse(line: [u8]) -> Request? {
  if line.strip_prefix("put ") is some(operands) {
    (key, value) = operands.cut(' ')
    if is_key(key) and is_value(try value) { return :write(View { key, value }) }
  } else if line.strip_prefix("get ") is some(key) {
    if is_key(key) { return :get(key) }
  } else if line.strip_prefix("delete ") is some(key) {
    if is_key(key) { return :write(View { key, value: none }) }
  }

  none
}
