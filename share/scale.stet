// The labels that a scale prints for weighed packs. With a 0 in front, one is 02iiiiipppppk, where
// iiiii is the item's number and ppppp is the pack's price in cents.
import ./barcode { Barcode, Code, is_code, passes_check, value_of }

// A code that a product can be listed under. barcode.stet says how a typed code becomes one.
pub type ProductCode = Barcode where not is_pack(it), "That's a pack's label."

// A label that fails its check is just a mistyped code, so nothing is read from it.
pub fn is_label(digits: [u8]) -> Bool {
  digits is ['0', '2', _, _, _, _, _, _, _, _, _, _, _] and is_code(digits) and passes_check(digits)
}

// A label with a price of 00000 stands for its item, and is no pack.
pub fn is_pack(digits: [u8]) -> Bool {
  is_label(digits) and digits is not [_, _, _, _, _, _, _, '0', '0', '0', '0', '0', _]
}

// Ask this of a product or a case, and `is_label` of a code that was typed or reported.
pub fn is_weighed(product_code: [u8]) -> Bool {
  // Claims about prices call this too, so only this one would notice a mistake in it.
  claim result == any label: List<u8> { are_of_one_item(label, product_code) }

  is_label(product_code)
}

pub fn item_number(code: Str) -> Text? {
  if is_label(code) { code.bytes[2..7].utf8_lossy() } else { none }
}

// A weighed item goes by its number, since its code isn't any pack's.
pub fn item_title(code: Str) -> Text? { "Item {try item_number(code)}" }

pub spec fn are_of_one_item(label: [u8], other: [u8]) -> Bool {
  is_label(label) and is_label(other) and every i in 2..7 { label[i] == other[i] }
}

pub spec fn are_one_product(code: [u8], other: [u8]) -> Bool {
  barcode.are_one_code(code, other) or are_of_one_item(code, other)
}

// Takes a code in its main form to the one that its product and its cases are kept under. That's
// the item's for a pack's label, and any other code is its own.
pub fn product_code(code: Code) -> Code {
  claim if is_label(code) { are_of_one_item(code, result) } else { result == code }
  claim not is_pack(result) and (is_pack(code) or result == code)
  claim passes_check(result) == passes_check(code)
  claim barcode.is_main_form(result) == barcode.is_main_form(code)

  // An index calls this, and a proof only follows one that returns.
  claim never panics
  claim terminates

  if not is_pack(code) { return code }
  var digits: List<u8> = code.bytes[..7] + "000000".bytes
  digits[12] = u8('0' + barcode.expected_check_digit(digits))
  Code.of(digits.utf8_lossy()) else panic("it has 13 digits")
}

pub fn product_code_of_typed(typed: Code) -> Code { product_code(barcode.main_form(typed)) }

// An item has one product whichever label names it, and two items never share one.
pub proof fn each_item_has_one_code(label: Code, other: Str) {
  require is_label(label)
  claim (are_of_one_item(label, other) and not is_pack(other)) == (other == product_code(label))
}

// The same goes for any code, in any of its forms.
pub proof fn each_product_has_one_code(code: Code, other: Str) {
  claim (barcode.is_main_form(other) and not is_pack(other) and are_one_product(code, other))
    == (other == product_code_of_typed(code))

  barcode.each_code_has_one_main_form(code, other)
  if is_label(code) { each_item_has_one_code(code, other) }
}

// This is a type of its own, so that it can't be mixed up with a price per pound.
pub type PackPrice = Decimal(2)

pub data Pack { label: Barcode, price: PackPrice }

// Whether this is the pack that the label was printed for.
pub spec fn Pack.is_read_from(self, label: [u8]) -> Bool {
  d = label.map(digit => Int(digit) - 48)
  is_label(label)
    and @label.bytes == label
    and @price.units == 10_000 * d[7] + 1_000 * d[8] + 100 * d[9] + 10 * d[10] + d[11]
    and @price.units > 0
}

pub fn pack(code: Str) -> Pack? {
  claim if result is some(found) { found.is_read_from(code) } else { not is_pack(code) }

  if not is_pack(code) { return none }
  var cents = 0
  for place in 7..12 { cents = 10 * cents + value_of(code[place]) }
  Pack { label: Barcode.of(code) else panic("a label is valid"), price: PackPrice.units(cents) }
}

// Gives the pack that a cashier has in hand, if their code is a label of the product that they're
// shown. A product that was matched to the code is another one, so it has no pack.
pub fn pack_of(product: Str?, code: Code) -> Pack? {
  claim is_right_pack(result, product, code)

  if product == product_code(code) { pack(code) } else { none }
}

pub spec fn is_right_pack(shown: Pack?, product: Str?, code: Str) -> Bool {
  opaque
  is_due =
    is_pack(code) and product is some(item) and are_of_one_item(code, item) and not is_pack(item)
  if shown is some(found) { is_due and found.is_read_from(code) } else { not is_due }
}
