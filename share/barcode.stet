// Barcodes and their check digits. The page uses this as someone types, and the server decides.

// The digits of an EAN-8 or an EAN-13, which may have been mistyped.
pub type Code = Text where is_code(it), "A barcode has 8, 12 or 13 digits."

// A code whose check digit is right.
pub type Barcode = Code where passes_check(it), "That code fails its check digit."

pub fn is_code(digits: [u8]) -> Bool {
  digits.size is 8 | 13 and digits.all(digit => digit.is_digit())
}

// Leaves out the gaps that people copy from a label.
pub fn without_gaps(typed: Str) -> Text { typed.trim().replace(" ", "").replace("-", "") }

// A 12-digit UPC is the same product as the EAN-13 that has a 0 in front, so both get that
// spelling.
pub fn read(typed: Str) -> Code? {
  digits = without_gaps(typed)
  Code.of(if digits.size == 12 { "0{digits}" } else { digits })
}

// Works out what the last digit should be. From the right, the others count three times and once in
// turn, and the check digit brings their total up to a multiple of ten.
pub fn expected_check_digit(digits: [u8]) -> Int {
  var total = 0
  for place in 0..digits.size - 1 {
    weight = if (digits.size - place) % 2 == 0 { 3 } else { 1 }
    total = (total + weight * value_of(digits[place])).floor_mod(10)
  }

  (10 - total) % 10
}

pub fn passes_check(digits: [u8]) -> Bool {
  digits.last() is some(last) and value_of(last) == expected_check_digit(digits)
}

pub fn value_of(digit: u8) -> Int { Int(digit) - '0' }
