// Works out which product codes a cashier may have meant, through each code's forms and labels.
//
// A close match has three types on its way to a screen:
// - A `Likeness` is a product code that's one slip away, whether or not it's listed.
// - A `Suggestion`, in src/suggestions.stet, is a listed one with its product. Clerks get these.
// - A `Hint`, in src/lookup.stet, is a suggestion without its price. Cashiers get these.
import ./barcode { Code, are_one_code, is_code, passes_check }
import ./neighbors
import ./scale { are_one_product }
import ./slips { Slip, between }

// A weighed item has no `comparison`, which would be a guess at the label, and so at the pack's
// price.
pub data Likeness { code: Text, comparison: Comparison? }

// The slip is between `typed` and `meant`, which are forms of the cashier's code and the product's.
pub data Comparison { typed: Text, meant: Text, slip: Slip }

// Whether `code` is another product's, and some form or valid label of it is one slip from some
// form of `typed`.
pub spec fn is_close(typed: Str, code: Str) -> Bool {
  any form: List<u8> {
    any meant: List<u8> { is_close_by(typed, code, form, meant) }
  }
}

spec fn is_close_by(typed: [u8], code: [u8], form: [u8], meant: [u8]) -> Bool {
  opaque
  passes_check(code)
    and barcode.is_main_form(code)
    and not scale.is_pack(code)
    and not are_one_product(typed, code)
    and are_one_code(typed, form)
    and are_one_product(meant, code)
    and between(form, meant) is not none
}

pub spec fn Likeness.is_true_of(self, typed: Str) -> Bool {
  shown = @comparison else return scale.is_weighed(@code) and is_close(typed, @code)
  not scale.is_weighed(@code)
    and is_close_by(typed, @code, shown.typed, shown.meant)
    and between(shown.typed, shown.meant) == shown.slip
}

// If several forms explain a slip, the result has the first, which is the one that was typed. A
// weighed item whose number is just as typed comes before the rest.
pub fn for_code(typed: Code) -> List<Likeness> {
  claim every it in result { it.is_true_of(typed) }
  claim every code: Text {
    (any it in result { it.code == code }) == is_close(typed, code)
  }

  claim result.all_distinct(it => it.code)

  once_each(likeliest_first(from_every_form(typed), typed))
}

fn from_every_form(typed: Code) -> List<Likeness> {
  claim every it in result { it.is_true_of(typed) }
  claim every code: Text {
    if is_close(typed, code) {
      any it in result { it.code == code }
    }
  }

  barcode.forms(typed).flat_map(form => from_one_form(typed, form))
}

// If the slip is in a label's price or its check digit, the item's number is right.
fn likeliest_first(found: [Likeness], typed: Str) -> List<Likeness> {
  claim every it in result { found.has(it) }
  claim every it in found { result.has(it) }

  found.sorted_by(it => not has_number_as_typed(it.code, typed))
}

fn has_number_as_typed(code: Str, typed: Str) -> Bool {
  scale.is_weighed(code) and typed.size == 13 and code.bytes[2..7] == typed.bytes[2..7]
}

fn from_one_form(typed: Code, form: [u8]) -> List<Likeness> {
  claim if are_one_code(typed, form) {
    every it in result { it.is_true_of(typed) }
  }

  claim every code: Text {
    every meant: List<u8> {
      if is_close_by(typed, code, form, meant) {
        any it in result { it.code == code }
      }
    }
  }

  neighbors.of(form).filter_map(meant => from_one_neighbor(typed, form, meant))
}

fn from_one_neighbor(typed: Code, form: [u8], meant: [u8]) -> Likeness? {
  claim if are_one_code(typed, form) and is_code(meant) and result is some(it) {
    it.is_true_of(typed)
  }

  claim every code: Text {
    if is_close_by(typed, code, form, meant) { result?.code == code }
  }

  if not passes_check(meant) { return none }
  digits = try Code.of(meant.utf8_lossy())
  code = scale.product_code_of_typed(digits)
  own_code = scale.product_code_of_typed(typed)
  prove are_one_product(typed, code) == (code == own_code) by {
    scale.each_product_has_one_code(typed, code)
  }

  prove every other: Text {
    if is_close_by(typed, other, form, meant) { other == code }
  } by {
    if is_close_by(typed, other, form, meant) { scale.each_product_has_one_code(digits, other) }
  }

  if code == own_code { return none }
  slip = try between(form, meant)
  prove if are_one_code(typed, form) and is_code(meant) {
    is_close_by(typed, code, form, meant)
  } by {
    scale.each_product_has_one_code(digits, code)
  }

  if scale.is_weighed(code) { return Likeness { code, comparison: none } }
  Likeness { code, comparison: Comparison { typed: form.utf8_lossy(), meant: digits, slip } }
}

// Keeps the first for each code.
fn once_each(candidates: [Likeness]) -> List<Likeness> {
  claim every it in result { candidates.has(it) }
  claim every it in candidates {
    any kept in result { kept.code == it.code }
  }

  claim result.all_distinct(it => it.code)

  var found = List<Likeness>()
  for candidate in candidates {
    if not found.any(it => it.code == candidate.code) { found.push(candidate) }
  }

  found
}
