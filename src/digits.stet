// Writes numbers in decimal, without a branch on how many digits they have.

const eight_digits = 100_000_000
const zeros: u64 = 0x3030_3030_3030_3030
const spaces: u64 = 0x2020_2020_2020_2020

// Each of these is a number's four digits, one in each byte, with the first in the lowest.
const quads: List<u32> = List.filled_by(10_000, n => {
  u32((n / 1000) | (n / 100 % 10) << 8 | (n / 10 % 10) << 16 | (n % 10) << 24)
})

inline fn spread(number: Int) -> u64 {
  require 0 <= number < eight_digits

  u64(quads[number / 10_000]) | u64(quads[number % 10_000]) << 32
}

// The bits that the leading zeros take. The last digit is never one of them.
inline fn leading_bits(digits: u64) -> Int { (digits | u64(1) << 56).trailing_zeros() & 56 }

pub inline fn add(edit out: List<u8>, number: Int) {
  if not (0 <= number < eight_digits) { return out.extend_number(number, 10) }

  digits = spread(number)
  skipped = leading_bits(digits)
  out.put_le64((digits | zeros) >> skipped)
  out.truncate(out.size - skipped / 8)
}

// Adds a number that's aligned to the right in seven columns, and then a space.
pub inline fn add_cell(edit out: List<u8>, number: Int) {
  if not (0 <= number < eight_digits / 10) { return out.extend("{"{number}".pad_start(7)} ") }

  digits = spread(number) >> 8
  skipped = (digits | u64(1) << 48).trailing_zeros() & 56
  out.put_le64(digits | spaces | ((zeros >> 8) & (~u64(0) <<% skipped)))
}
