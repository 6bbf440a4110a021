// Random codes for the tests. This uses none of the program's code, not even its check digit.
import random

// What the short code 0abcdefk stands for, up to its check digit.
table long_pattern(f: u8) -> Str {
  '0'..='2' => "0abf0000cde"
  '3'       => "0abc00000de"
  '4'       => "0abcd00000e"
  else      => "0abcde0000f"
}

fn check_digit(digits: Str) -> Int {
  var total = 0
  for i, digit in digits.bytes.reversed() { total += (Int(digit) - '0') * [3, 1][i % 2] }
  (10 - total % 10) % 10
}

// Half of the digits are 0, since that's where one form can be mistaken for another.
pub fn draw_digits(edit rng: random.Rng, count: Int) -> Text {
  var digits = ""
  for _ in 0..count { digits.add("{rng.below(2) * rng.below(10)}") }
  digits
}

// Draws a valid code, and returns ways to write it.
pub fn draw_forms(edit rng: random.Rng) -> List<Text> {
  six = "{draw_digits(edit rng, 5)}{rng.below(10)}"
  is_upc_e = rng.below(3) > 0
  long = if is_upc_e {
    long_pattern(six[5]).bytes.map(it => if it == '0' { it } else { six[it - 'a'] }).utf8_lossy()
  } else {
    "0000{1 + rng.below(9)}{six}"
  }

  // A UPC-E's long form may be a padded EAN-8 too.
  var forms: List<Text> = [long, "0{long}"]
  if is_upc_e { forms.push("0{six}") }
  if long.starts_with("0000") and long[4] != '0' { forms.push(long[4..]) }
  forms.map(form => "{form}{check_digit(long)}")
}

pub fn draw_label(edit rng: random.Rng, number: Str) -> Text {
  digits = "02{number}{draw_digits(edit rng, 5)}"
  "{digits}{check_digit(digits)}"
}

// The code that a product with these 13 digits is listed under, if they're valid.
pub fn listed_under(digits: Str) -> Text? {
  if digits[12..] != "{check_digit(digits[..12])}" { return none }
  start = if digits.starts_with("02") { "{digits[..7]}00000" } else { Text(digits[..12]) }
  "{start}{check_digit(start)}"
}
