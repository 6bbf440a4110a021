// Reads a symbol as a scanner does, by the widths of its bars and spaces in turn.
fn widths(code: Barcode) -> Text {
  symbol = stripes(code)
  var found = "", width = 0
  for i, stripe in symbol {
    width += 1
    if symbol.get(i + 1) != stripe {
      found.add("{width}")
      width = 0
    }
  }

  found
}

// These were worked out by hand, from the standard's table of widths.
test "an EAN-8 and an EAN-13 have the standard's widths" {
  expect widths("96385074")
    == "111 3112 1114 1411 1213 11111 1231 3211 1312 1132 111".replace(" ", "")
  expect widths("4006381333931")
    == "111 3211 1123 1114 1411 3121 1222 11111 1411 1411 1411 3112 1411 2221 111".replace(" ", "")
  expect widths("5012345678900")
    == "111 3211 1222 2212 1411 1132 1321 11111 1114 1312 1213 3112 3211 3211 111".replace(" ", "")
}

// The standard's widths for each digit in its sets A and C. Set B has them backward.
const digit_widths: [Str] = [
  "3211", "2221", "2122", "1411", "1132", "1231", "1114", "1312", "1213", "3112",
]

// A scanner learns an EAN-13's first digit from the sets that the next six are drawn in.
table first_digit(sets: Str) -> Str {
  "AAAACCCC"     => ""
  "AAAAAACCCCCC" => "0"
  "AABABBCCCCCC" => "1"
  "AABBABCCCCCC" => "2"
  "AABBBACCCCCC" => "3"
  "ABAABBCCCCCC" => "4"
  "ABBAABCCCCCC" => "5"
  "ABBBAACCCCCC" => "6"
  "ABABABCCCCCC" => "7"
  "ABABBACCCCCC" => "8"
  "ABBABACCCCCC" => "9"
  else           => "?"
}

// Returns what a scanner would make of the code's bars. It shares no table with `stripes`.
fn scanned(code: Barcode) -> Text? {
  if not stripes(code)[0] { return none }
  symbol = widths(code)
  inside = try (try symbol.strip_prefix("111")).strip_suffix("111")
  half = (inside.size - 5) / 2
  drawn = "{inside[..half]}{try inside[half..].strip_prefix("11111")}"

  var digits = "", sets = ""
  for at in 0..drawn.size by 4 {
    group = drawn[at..at + 4]
    if digit_widths.find(group) is some(digit) {
      digits.add("{digit}")
      sets.add(if at < half { "A" } else { "C" })
    } else {
      digits.add("{try digit_widths.find_where(it => it.bytes.reversed() == group.bytes)}")
      sets.add("B")
    }
  }

  first_digit(sets) + digits
}

fn with_check_digit(digits: Str) -> Barcode {
  Barcode.of("{digits}{barcode.expected_check_digit("{digits}0")}") else panic("it's valid")
}

test "each digit scans back from each place of an EAN-13, after each first digit" {
  for first in 0..=9 {
    for second in 0..=9 {
      code = with_check_digit("{first}{"01234567890123456789"[second..second + 11]}")
      expect scanned(code) == code
    }
  }
}

test "each digit scans back from each place of an EAN-8" {
  for first in 1..=9 {
    for second in 0..=9 {
      code = with_check_digit("{first}{"01234567890123456789"[second..second + 6]}")
      expect scanned(code) == code
    }
  }
}

test "a 12-digit code has the bars of its UPC-A" {
  expect widths("0036000291452")
    == "111 3211 1411 1114 3211 3211 3211 11111 2122 3112 2221 1132 1231 2122 111".replace(" ", "")
}
