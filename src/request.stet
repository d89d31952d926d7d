// The lines that the batch command reads. The store takes any bytes, but the command only takes
// keys and values that keep its input and output unambiguous.
must not panic

import ./config { Cap }
import ./entry { View }

pub type Request =
  | write(View)
  | get(key: [u8])
  | merge(starts_sweep: Bool)
  | cap(Cap?)  // none if it isn't a number in the range

const spaces = ascii_set_where(byte => byte.is_space())

pub fn is_key(text: [u8]) -> Bool { not text.is_empty() and text.find_in(spaces) is none }

const line_ends = ascii_set("\r\n")

pub fn is_value(text: [u8]) -> Bool { text.find_in(line_ends) is none }

// A value is all of the line after the key's space, so it may be empty or have spaces of its own.
pub fn parse(line: [u8]) -> Request? {
  if line.strip_prefix("put ") is some(operands) {
    key_size = try operands.find_in(spaces)
    (key, value) = (operands[..key_size], operands[key_size + 1..])
    if key_size > 0 and operands[key_size] == ' ' and is_value(value) {
      return :write(View { key, value })
    }
  } else if line.strip_prefix("get ") is some(key) {
    if is_key(key) { return :get(key) }
  } else if line.strip_prefix("delete ") is some(key) {
    if is_key(key) { return :write(View { key, value: none }) }
  } else if line == "merge" {
    return :merge(false)
  } else if line == "merge all" {
    return :merge(true)
  } else if line.strip_prefix("cap ") is some(number) {
    return :cap(if number.to_int() is some(cap) { Cap.of(cap) } else { none })
  }

  none
}
