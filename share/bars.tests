// Reads a symbol as a scanner does, by the widths of its bars and spaces in turn.
fn widths(code: Barcode) -> Text {
  symbol = stripes(code)
  var found = "", width = 0
  for i, stripe in symbol {
    width += 1
    if symbol.get(i + 1) != stripe {
      found.add("{width}")
      width = 0
    }
  }

  found
}

// These were worked out by hand, from the standard's table of widths.
test "an EAN-8 and an EAN-13 have the standard's widths" {
  expect widths("96385074")
    == "111 3112 1114 1411 1213 11111 1231 3211 1312 1132 111".replace(" ", "")
  expect widths("4006381333931")
    == "111 3211 1123 1114 1411 3121 1222 11111 1411 1411 1411 3112 1411 2221 111".replace(" ", "")
  expect widths("5012345678900")
    == "111 3211 1222 2212 1411 1132 1321 11111 1114 1312 1213 3112 3211 3211 111".replace(" ", "")
}
