// The two typing slips that we look for: one wrong digit, and two neighbors swapped.
import ./barcode { Code, are_one_code, is_code, is_upc_e, long_form, passes_check, standard_total }
import ./scale { are_one_product }

// A place counts from 0. A swap is of the digit at that place and the next.
pub type Slip = wrong_digit(place: Int) | swap(place: Int)

spec fn differ_only_in(typed: [u8], meant: [u8], first: Int, last: Int) -> Bool {
  typed.size == meant.size
    and 0 <= first <= last < typed.size
    and every i in 0..typed.size { (typed[i] != meant[i]) == (first <= i <= last) }
}

// What it means for this slip to have turned `meant` into `typed`.
spec fn explains(slip: Slip, typed: [u8], meant: [u8]) -> Bool {
  match slip {
    :wrong_digit(place) => differ_only_in(typed, meant, place, place)
    :swap(place) => differ_only_in(typed, meant, place, place + 1)
      and typed[place] == meant[place + 1]
      and typed[place + 1] == meant[place]
  }
}

// Returns the one slip that turns `meant` into `typed`, if there is one.
pub fn between(typed: [u8], meant: [u8]) -> Slip? {
  claim every slip: Slip { (result == slip) == explains(slip, typed, meant) }

  if typed.size != meant.size { return none }
  place = try next_difference(typed, meant, 0)
  second = next_difference(typed, meant, place + 1) else return :wrong_digit(place)
  is_swap = second == place + 1
    and typed[place] == meant[second]
    and typed[second] == meant[place]
    and next_difference(typed, meant, second + 1) is none

  if is_swap { :swap(place) } else { none }
}

fn next_difference(typed: [u8], meant: [u8], from: Size) -> Size? {
  require typed.size == meant.size

  for place in from..typed.size {
    if typed[place] != meant[place] { return place }
  }

  none
}

// Returns every code that's one slip away, so that finding the products among them takes about 130
// lookups, however long the list is.
pub fn neighbors(code: [u8]) -> List<List<u8>> {
  claim every other: List<u8> {
    if is_code(other) and between(code, other) is not none { result.has(other) }
  }

  claim result.all_distinct(other => other)
  claim if is_code(code) {
    every other in result { is_code(other) }
  }

  var found = List<List<u8>>()
  for place in 0..code.size {
    invariant every other in found {
      between(code, other) is some(slip) and slip.first_place() < place
    }

    invariant every other: List<u8> {
      if is_code(other) and between(code, other) is some(slip) and slip.first_place() < place {
        found.has(other)
      }
    }

    found.append(neighbors_at(code, place))
  }

  found
}

fn neighbors_at(code: [u8], place: Size) -> List<List<u8>> {
  require place < code.size
  claim every other: List<u8> {
    if is_code(other) and explains(:wrong_digit(place), code, other) { result.has(other) }
  }

  claim every other: List<u8> {
    if explains(:swap(place), code, other) { result.has(other) }
  }

  claim result.all_distinct(other => other)
  claim every other in result {
    between(code, other) is some(slip) and slip.first_place() == place
  }

  claim if is_code(code) {
    every other in result { is_code(other) }
  }

  var found = List<List<u8>>()
  for digit in u8('0')..='9' {
    invariant every other in found {
      explains(:wrong_digit(place), code, other) and '0' <= other[place] < digit
    }

    invariant every other: List<u8> {
      if explains(:wrong_digit(place), code, other) and '0' <= other[place] < digit {
        found.has(other)
      }
    }

    var changed: List<u8> = code
    changed[place] = digit
    if digit != code[place] { found.push(changed) }
  }

  if place + 1 < code.size and code[place] != code[place + 1] {
    var swapped: List<u8> = code
    swapped.swap(place, place + 1)
    found.push(swapped)
  }

  found
}

// The code of a product that may have been meant. A weighed item has no `comparison`, which would
// be a guess at the label, and so at the pack's price.
pub data Likeness { code: Text, comparison: Comparison? }

// The slip is between `typed` and `meant`, which are forms of the cashier's code and the product's.
pub data Comparison { typed: Text, meant: Text, slip: Slip }

// Twelve typed digits are compared with a 0 in front. This takes it off both codes, if both have
// it.
pub fn Comparison.without_padding(self) -> Comparison? {
  claim if result is some(it) {
    it.typed.size == 12
      and @typed == "0{it.typed}"
      and @meant == "0{it.meant}"
      and explains(it.slip, it.typed, it.meant)
  }

  claim if explains(@slip, @typed, @meant) and @typed.size == 13 {
    (result is not none) == (@typed[0] == '0' and @meant[0] == '0')
  }

  if @typed.size != 13 { return none }
  (typed, meant) = (try @typed.strip_prefix("0"), try @meant.strip_prefix("0"))
  Comparison { typed, meant, slip: try between(typed, meant) }
}

// Whether `code` is another product's, and some form or valid label of it is one slip from some
// form of `typed`.
pub spec fn is_close(typed: Str, code: Str) -> Bool {
  any form: List<u8> {
    any meant: List<u8> { is_close_by(typed, code, form, meant) }
  }
}

spec fn is_close_by(typed: [u8], code: [u8], form: [u8], meant: [u8]) -> Bool {
  opaque
  passes_check(code)
    and barcode.is_main_form(code)
    and not scale.is_pack(code)
    and not are_one_product(typed, code)
    and are_one_code(typed, form)
    and are_one_product(meant, code)
    and between(form, meant) is not none
}

pub spec fn Likeness.is_true_of(self, typed: Str) -> Bool {
  shown = @comparison else return scale.is_label(@code) and is_close(typed, @code)
  not scale.is_label(@code)
    and is_close_by(typed, @code, shown.typed, shown.meant)
    and between(shown.typed, shown.meant) == shown.slip
}

// If several forms explain a slip, the result has the first, which is the one that was typed. A
// weighed item whose number is just as typed comes before the rest.
pub fn likenesses(typed: Code) -> List<Likeness> {
  claim every it in result { it.is_true_of(typed) }
  claim every code: Text {
    (any it in result { it.code == code }) == is_close(typed, code)
  }

  claim result.all_distinct(it => it.code)

  once_each(likeliest_first(likenesses_in_any_form(typed), typed))
}

fn likenesses_in_any_form(typed: Code) -> List<Likeness> {
  claim every it in result { it.is_true_of(typed) }
  claim every code: Text {
    if is_close(typed, code) {
      any it in result { it.code == code }
    }
  }

  barcode.forms(typed).flat_map(form => likenesses_in(typed, form))
}

// If the slip is in a label's price or its check digit, the item's number is right.
fn likeliest_first(found: [Likeness], typed: Str) -> List<Likeness> {
  claim every it in result { found.has(it) }
  claim every it in found { result.has(it) }

  found.sorted_by(it => not has_number_as_typed(it.code, typed))
}

fn has_number_as_typed(code: Str, typed: Str) -> Bool {
  scale.is_label(code) and typed.size == 13 and code.bytes[2..7] == typed.bytes[2..7]
}

fn likenesses_in(typed: Code, form: [u8]) -> List<Likeness> {
  claim if are_one_code(typed, form) {
    every it in result { it.is_true_of(typed) }
  }

  claim every code: Text {
    every meant: List<u8> {
      if is_close_by(typed, code, form, meant) {
        any it in result { it.code == code }
      }
    }
  }

  neighbors(form).filter_map(meant => likeness(typed, form, meant))
}

fn likeness(typed: Code, form: [u8], meant: [u8]) -> Likeness? {
  claim if are_one_code(typed, form) and is_code(meant) and result is some(it) {
    it.is_true_of(typed)
  }

  claim every code: Text {
    if is_close_by(typed, code, form, meant) { result?.code == code }
  }

  if not passes_check(meant) { return none }
  digits = try Code.of(meant.utf8_lossy())
  code = scale.product_code_of_typed(digits)
  own_code = scale.product_code_of_typed(typed)
  prove are_one_product(typed, code) == (code == own_code) by {
    scale.each_product_has_one_code(typed, code)
  }

  prove every other: Text {
    if is_close_by(typed, other, form, meant) { other == code }
  } by {
    if is_close_by(typed, other, form, meant) { scale.each_product_has_one_code(digits, other) }
  }

  if code == own_code { return none }
  slip = try between(form, meant)
  if scale.is_label(code) { return Likeness { code, comparison: none } }
  Likeness { code, comparison: Comparison { typed: form.utf8_lossy(), meant: digits, slip } }
}

// Keeps the first for each code.
fn once_each(candidates: [Likeness]) -> List<Likeness> {
  claim every it in result { candidates.has(it) }
  claim every it in candidates {
    any kept in result { kept.code == it.code }
  }

  claim result.all_distinct(it => it.code)

  var found = List<Likeness>()
  for candidate in candidates {
    if not found.any(it => it.code == candidate.code) { found.push(candidate) }
  }

  found
}

spec fn Slip.first_place(self) -> Int {
  match self {
    :wrong_digit(place) | :swap(place) => place
  }
}

pub fn Slip.places(self) -> List<Int> {
  match self {
    :wrong_digit(place) => [place]
    :swap(place) => [place, place + 1]
  }
}

pub fn Slip.description(self) -> Text {
  match self {
    :wrong_digit(place) => "Digit {place + 1} differs"
    :swap(place) => "Digits {place + 1} and {place + 2} are swapped"
  }
}

// One wrong digit never turns a barcode into another, so it can't pass for a missing product. The
// exceptions are a UPC-E's first and seventh digits, which say how the others are read.
pub proof fn one_wrong_digit_is_caught(typed: [u8], meant: [u8], place: Int) {
  require is_code(typed) and is_code(meant) and explains(:wrong_digit(place), typed, meant)
  require if is_upc_e(typed) or is_upc_e(meant) { place is not 0 | 6 }
  claim not (passes_check(typed) and passes_check(meant))

  // The total moves by once or three times the error, and neither is a multiple of ten.
  error = Int(typed[place]) - meant[place]
  change = standard_total(long_form(typed)) - standard_total(long_form(meant))
  prove change == error or change == 3 * error
}
