// Barcodes and their check digits. The page uses this as someone types, and the server decides.
//
// A code takes three steps from the keyboard to its product, and is a `Code` after each:
// 1. As typed, from `read_as_typed`. Gaps are gone, and 12 digits have a 0 in front. The desk looks
//    this up, so that it can show a slip in the form that was typed.
// 2. Its main form, from `main_form`, which is the same however a valid code is written. A report
//    is saved with this. `read` takes both of those steps.
// 3. Its product code, from `scale.product_code`, which turns a pack's label into its item's code.
//    Products and cases are kept under this. `scale.product_code_of_typed` takes steps 2 and 3.
//
//   Typed          As typed        Main form       Product code
//   0 496340 6     04963406        0049000006346   0049000006346
//   000096385074   0000096385074   96385074        96385074
//   212345007495   0212345007495   0212345007495   0212345000007
//
// Steps 2 and 3 leave a code alone if it fails its check.
import unicode

// The digits of a UPC-E, an EAN-8 or an EAN-13, which may have been mistyped.
pub type Code = Text where is_code(it), "A barcode has 8, 12 or 13 digits."

// A valid code in its main form, which is what bars are drawn for. It may be a pack's label.
pub type Barcode = Code
  where passes_check(it) and is_main_form(it), "That can't be a product's code."

pub const wrong_length = "A barcode has 8, 12 or 13 digits. Count the small ones at each end too."

pub fn is_code(digits: [u8]) -> Bool {
  digits.size is 8 | 13 and digits.all(digit => digit.is_digit())
}

// Leaves out the gaps that people copy from a label or a web page. Returns none if there's anything
// else between the digits.
pub fn without_gaps(typed: Str) -> Text? {
  claim if result is some(digits) { digits.bytes == digits_in(typed) }
  claim if has_only_digits_spaces_and_hyphens(typed) { result is not none }

  for c in typed.chars {
    if not (c.is_digit() or is_gap(c)) { return none }
  }

  typed.bytes.filter(byte => byte.is_digit()).utf8_lossy()
}

// A space, a dash or something invisible. Unicode doesn't class the hyphen bullet, the swung dash
// or the minus sign as dashes, and a few of its invisible characters are letters.
fn is_gap(c: Char) -> Bool {
  c.is_space()
    or c is '-' | '\u{2043}' | '\u{2053}' | '\u{2212}'
    or unicode.category(c) is :dash_punctuation
    or (unicode.is_default_ignorable(c) and not unicode.is_letter(c))
}

// Gives the main form of what was typed.
pub fn read(typed: Str) -> Code? {
  claim match (result, read_as_typed(typed)) {
    (some(code), some(as_typed)) => are_one_code(as_typed, code) and is_main_form(code)
    (none, none) => true
    else => false
  }

  main_form(try read_as_typed(typed))
}

// A 12-digit UPC is the same product as the EAN-13 that has a 0 in front, so both get that
// spelling.
pub fn read_as_typed(typed: Str) -> Code? {
  spec typed_digits = digits_in(typed)

  // The code depends on the typed digits alone, and none of them is lost, moved or changed.
  claim if result is some(code) {
    code.bytes == if typed_digits.size == 12 { "0".bytes + typed_digits } else { typed_digits }
  }

  // Spaces and hyphens are allowed anywhere.
  claim if has_only_digits_spaces_and_hyphens(typed) {
    (result is not none) == (typed_digits.size is 8 | 12 | 13)
  }

  digits = try without_gaps(typed)
  Code.of(if digits.size == 12 { "0{digits}" } else { digits })
}

spec fn digits_in(typed: [u8]) -> [u8] { typed.filter(byte => byte is '0'..='9') }

// The claims cover just these two gaps. pasted_codes.tests tries all the others in `is_gap`.
spec fn has_only_digits_spaces_and_hyphens(typed: [u8]) -> Bool {
  typed.all(byte => byte is '0'..='9' | ' ' | '-')
}

pub fn is_upc_e(digits: [u8]) -> Bool { digits.size == 8 and digits[0] == '0' }

// An EAN-8 can't begin with 0, so a code with six zeros in front is just itself.
fn is_padded_ean_8(digits: [u8]) -> Bool {
  digits is ['0', '0', '0', '0', '0', '1'..='9', _, _, _, _, _, _, _]
}

// Gives the 13 digits that a code stands for. An EAN-8 has zeros put in front, and a UPC-E's
// seventh digit says where its zeros go.
pub fn long_form(digits: [u8]) -> List<u8> {
  [z, a, b, c, d, e, f, k] = digits else return digits
  if z != '0' { return "00000".bytes + digits }
  match f {
    '0'..='2' => [z, z, a, b, f, z, z, z, z, c, d, e, k]
    '3' => [z, z, a, b, c, z, z, z, z, z, d, e, k]
    '4' => [z, z, a, b, c, d, z, z, z, z, z, e, k]
    else => [z, z, a, b, c, d, e, z, z, z, z, f, k]
  }
}

// Whether these are ways to write one code. A mistyped code has only one.
pub spec fn are_one_code(code: [u8], other: [u8]) -> Bool {
  opaque
  is_code(code)
    and is_code(other)
    and if passes_check(code) { long_form(code) == long_form(other) } else { code == other }
}

// The form that a code is saved and shown in, which is an EAN-8 if it has one, and otherwise the
// long form. A mistyped code stands for nothing, so it's left alone.
pub fn main_form(code: Code) -> Code {
  claim are_one_code(code, result) and is_main_form(result)
  claim passes_check(result) == passes_check(code)

  if is_main_form(code) { return code }
  long = long_form(code)
  Code.of(long[if is_padded_ean_8(long) { 5 } else { 0 }..].utf8_lossy())
    else panic("it has 8 or 13 digits")
}

pub fn is_main_form(digits: [u8]) -> Bool {
  not ((is_upc_e(digits) or is_padded_ean_8(digits)) and passes_check(digits))
}

// Every way to write a code has the same main form, and two different codes never share one.
pub proof fn each_code_has_one_main_form(code: Code, other: Str) {
  claim (is_main_form(other) and are_one_code(code, other)) == (other == main_form(code))
}

// Returns the ways to write a code, beginning with the one that's given. A long form can have
// several short ones, as 0012000000454 has 01204504 and 01204534.
pub fn forms(code: [u8]) -> List<List<u8>> {
  claim if is_code(code) {
    every other: List<u8> { result.has(other) == are_one_code(code, other) }
  }

  var found: List<List<u8>> = [code]
  long = long_form(code)
  ['0', '0', a, b, c, d, e, _, _, x, y, z, k] = long[..] else return found
  if not passes_check(code) { return found }
  candidates: List<List<u8>> = [
    long,
    long[5..],
    ['0', a, b, x, y, z, c, k],
    ['0', a, b, c, y, z, '3', k],
    ['0', a, b, c, d, z, '4', k],
    ['0', a, b, c, d, e, z, k],
  ]
  found + candidates.filter(form => form != code and long_form(form) == long)
}

// Works out what the last digit should be. A UPC-E has its long form's.
pub fn expected_check_digit(digits: [u8]) -> Int {
  if is_upc_e(digits) { check_digit_for(long_form(digits)) } else { check_digit_for(digits) }
}

// From the right, the others count three times and once in turn, and the check digit brings their
// total up to a multiple of ten.
fn check_digit_for(digits: [u8]) -> Int {
  var total = 0
  for distance in 1..=12 {
    weight = if distance % 2 == 1 { 3 } else { 1 }
    if distance < digits.size {
      total += weight * value_of(digits[digits.size - 1 - distance])
    }
  }

  (-total).floor_mod(10)
}

pub fn passes_check(digits: [u8]) -> Bool {
  claim if is_code(digits) { result == (standard_total(long_form(digits)) % 10 == 0) }
  claim if is_code(digits) and not is_upc_e(digits) { result == (standard_total(digits) % 10 == 0) }

  digits.last() is some(last) and value_of(last) == expected_check_digit(digits)
}

pub fn value_of(digit: u8) -> Int { Int(digit) - '0' }

// The sum that the EAN standard gives, written out for each length.
pub spec fn standard_total(digits: [u8]) -> Int {
  d = digits.map(digit => Int(digit) - 48)
  match d.size {
    8 => 3 * (d[0] + d[2] + d[4] + d[6]) + d[1] + d[3] + d[5] + d[7]
    13 => 3 * (d[1] + d[3] + d[5] + d[7] + d[9] + d[11])
      + (d[0] + d[2] + d[4] + d[6] + d[8] + d[10] + d[12])
    else => 0
  }
}
