fn expect_as_plain(number: Int) {
  var out: List<u8> = ['>']
  add(edit out, number)
  add_cell(edit out, number)
  expect out == ">{number}{"{number}".pad_start(7)} ".bytes
}

test "numbers are written as they would be in a string" (number: Int, shift: u8) {
  expect_as_plain(number >> (shift % 64))
}

test "so are those around each power of ten" {
  expect_as_plain(Int(10).pow(each(0..=18)) + each(-1, 0, 1))
}
