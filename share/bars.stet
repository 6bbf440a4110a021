// The bars of an EAN-8 or an EAN-13, so that a register can scan a product from the screen.
import ./barcode { Barcode, value_of }

// Each digit's pattern in the left half, where 1 is black. The other two sets come from this one.
const odd_patterns: [Str] = [
  "0001101", "0011001", "0010011", "0111101", "0100011",
  "0110001", "0101111", "0111011", "0110111", "0001011",
]

// An EAN-13's first digit has no bars. It decides which of the next six are odd and which even.
const parities: [Str] = [
  "oooooo", "ooeoee", "ooeeoe", "ooeeeo", "oeooee",
  "oeeooe", "oeeeoo", "oeoeoe", "oeoeeo", "oeeoeo",
]

// Returns the symbol as stripes of equal width, from left to right. A black one is true.
pub fn stripes(code: Barcode) -> List<Bool> {
  drawn = code.bytes[code.size % 2..]
  parity = parities[if code.size == 13 { value_of(code[0]) } else { 0 }]
  half = drawn.size / 2

  var symbol = read_pattern("101")
  for i, digit in drawn[..half] {
    symbol += if parity[i] == 'o' { odd(digit) } else { right(digit).reversed() }
  }

  symbol += read_pattern("01010")
  for digit in drawn[half..] { symbol += right(digit) }
  symbol + read_pattern("101")
}

fn odd(digit: u8) -> List<Bool> { read_pattern(odd_patterns[value_of(digit)]) }
fn right(digit: u8) -> List<Bool> { odd(digit).map(is_black => not is_black) }
fn read_pattern(pattern: Str) -> List<Bool> { pattern.bytes.map(stripe => stripe == '1') }
