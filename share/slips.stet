// The two typing slips that we look for: one wrong digit, and two neighbors swapped.
import ./barcode { is_code, is_upc_e, long_form, passes_check, standard_total }

// A place counts from 0. A swap is of the digit at that place and the next.
pub type Slip = wrong_digit(place: Int) | swap(place: Int)

spec fn differ_only_in(typed: [u8], meant: [u8], first: Int, last: Int) -> Bool {
  typed.size == meant.size
    and 0 <= first <= last < typed.size
    and every i in 0..typed.size { (typed[i] != meant[i]) == (first <= i <= last) }
}

// What it means for this slip to have turned `meant` into `typed`.
pub spec fn explains(slip: Slip, typed: [u8], meant: [u8]) -> Bool {
  match slip {
    :wrong_digit(place) => differ_only_in(typed, meant, place, place)
    :swap(place) => differ_only_in(typed, meant, place, place + 1)
      and typed[place] == meant[place + 1]
      and typed[place + 1] == meant[place]
  }
}

// Returns the one slip that turns `meant` into `typed`, if there is one.
pub fn between(typed: [u8], meant: [u8]) -> Slip? {
  claim every slip: Slip { (result == slip) == explains(slip, typed, meant) }

  if typed.size != meant.size { return none }
  place = try next_difference(typed, meant, 0)
  second = next_difference(typed, meant, place + 1) else return :wrong_digit(place)
  is_swap = second == place + 1
    and typed[place] == meant[second]
    and typed[second] == meant[place]
    and next_difference(typed, meant, second + 1) is none

  if is_swap { :swap(place) } else { none }
}

fn next_difference(typed: [u8], meant: [u8], from: Size) -> Size? {
  require typed.size == meant.size

  for place in from..typed.size {
    if typed[place] != meant[place] { return place }
  }

  none
}

pub fn Slip.places(self) -> List<Int> {
  match self {
    :wrong_digit(place) => [place]
    :swap(place) => [place, place + 1]
  }
}

// One wrong digit never turns a barcode into another, so it can't pass for a missing product. The
// exceptions are a UPC-E's first and seventh digits, which say how the others are read.
pub proof fn one_wrong_digit_is_caught(typed: [u8], meant: [u8], place: Int) {
  require is_code(typed) and is_code(meant) and explains(:wrong_digit(place), typed, meant)
  require if is_upc_e(typed) or is_upc_e(meant) { place is not 0 | 6 }
  claim not (passes_check(typed) and passes_check(meant))

  // The total moves by once or three times the error, and neither is a multiple of ten.
  error = Int(typed[place]) - meant[place]
  change = standard_total(long_form(typed)) - standard_total(long_form(meant))
  prove change == error or change == 3 * error
}
