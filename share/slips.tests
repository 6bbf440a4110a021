expect between("1234", "1294") == Slip.wrong_digit(2)
expect between("1234", "1243") == Slip.swap(2)

test "the same code, a far swap, two slips and another length aren't one slip" {
  expect between("1234", each("1234", "3214", "2143", "1994", "2934", "12345", "")) is none
}
