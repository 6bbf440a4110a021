// Barcodes and their check digits. The page uses this as someone types, and the server decides.

// The digits of an EAN-8 or an EAN-13, which may have been mistyped.
pub type Code = Text where is_code(it), "A barcode has 8, 12 or 13 digits."

// A code whose check digit is right.
pub type Barcode = Code where passes_check(it), "That code fails its check digit."

pub const wrong_length = "A barcode has 8, 12 or 13 digits. Count the small ones at each end too."

pub fn is_code(digits: [u8]) -> Bool {
  digits.size is 8 | 13 and digits.all(digit => digit.is_digit())
}

// Leaves out the gaps that people copy from a label or a web page. Returns none if there's anything
// else between the digits.
pub fn without_gaps(typed: Str) -> Text? {
  claim if result is some(digits) { digits.bytes == digits_in(typed) }
  claim if has_only_digits_and_gaps(typed) { result is not none }

  for c in typed.chars {
    if not (c.is_digit() or c.is_space() or c is '-' | '\u{2010}'..='\u{2013}') { return none }
  }

  typed.bytes.filter(byte => byte.is_digit()).utf8_lossy()
}

// A 12-digit UPC is the same product as the EAN-13 that has a 0 in front, so both get that
// spelling.
pub fn read(typed: Str) -> Code? {
  spec typed_digits = digits_in(typed)

  // The code depends on the typed digits alone, and none of them is lost, moved or changed.
  claim if result is some(code) {
    code.bytes == if typed_digits.size == 12 { "0".bytes + typed_digits } else { typed_digits }
  }

  // Spaces and hyphens are allowed anywhere.
  claim if has_only_digits_and_gaps(typed) {
    (result is not none) == (typed_digits.size is 8 | 12 | 13)
  }

  digits = try without_gaps(typed)
  Code.of(if digits.size == 12 { "0{digits}" } else { digits })
}

spec fn digits_in(typed: [u8]) -> [u8] { typed.filter(byte => byte is '0'..='9') }

spec fn has_only_digits_and_gaps(typed: [u8]) -> Bool {
  typed.all(byte => byte is '0'..='9' | ' ' | '-')
}

// Works out what the last digit should be. From the right, the others count three times and once in
// turn, and the check digit brings their total up to a multiple of ten.
pub fn expected_check_digit(digits: [u8]) -> Int {
  var total = 0
  for distance in 1..=12 {
    weight = if distance % 2 == 1 { 3 } else { 1 }
    if distance < digits.size {
      total += weight * value_of(digits[digits.size - 1 - distance])
    }
  }

  (-total).floor_mod(10)
}

pub fn passes_check(digits: [u8]) -> Bool {
  claim if is_code(digits) { result == (standard_total(digits) % 10 == 0) }

  digits.last() is some(last) and value_of(last) == expected_check_digit(digits)
}

pub fn value_of(digit: u8) -> Int { Int(digit) - '0' }

// The sum that the EAN standard gives, written out for each length.
pub spec fn standard_total(digits: [u8]) -> Int {
  d = digits.map(digit => Int(digit) - 48)
  match d.size {
    8 => 3 * (d[0] + d[2] + d[4] + d[6]) + d[1] + d[3] + d[5] + d[7]
    13 => 3 * (d[1] + d[3] + d[5] + d[7] + d[9] + d[11])
      + (d[0] + d[2] + d[4] + d[6] + d[8] + d[10] + d[12])
    else => 0
  }
}
