fn read(typed: Str) -> Code { barcode.read(typed) else panic("it's a code") }

test "a label has its item's number and its pack's price, with or without a 0 in front" {
  label = read(each("212345007495", "0212345007495", "2 12345 00749 5"))
  expect item_number(label) == "12345" and product_code(label) == "0212345000007"
  expect pack(label) == Pack { label: "0212345007495", price: 7.49 }
}

test "a label with a price of 00000 names its item, and is no pack" {
  label = read("212345000007")
  expect item_number(label) == "12345" and product_code(label) == label and pack(label) is none
}

test "nothing is read from a mistyped label, or from any other code that has a 2 near its front" {
  code = read(each("212345007995", "2123456007497", "2212345007493", "21234569", "02345673"))
  expect passes_check(code) == (code != "0212345007995")
  expect item_number(code) is none and product_code(code) == code and pack(code) is none
}

test "the steps at the top of barcode.stet give the codes in its table" {
  (typed, as_typed, main_form, kept_under) = each(
    ("0 496340 6", "04963406", "0049000006346", "0049000006346"),
    ("000096385074", "0000096385074", "96385074", "96385074"),
    ("212345007495", "0212345007495", "0212345007495", "0212345000007"),
  )
  code = barcode.read_as_typed(typed) else panic("it's a code")
  expect code == as_typed and read(typed) == main_form
  expect product_code(read(typed)) == kept_under and product_code_of_typed(code) == kept_under
}

type FiveDigits = Int where 0 <= it <= 99_999

// This tries each check digit, since just one passes.
fn label_for(number: FiveDigits, cents: FiveDigits) -> Code {
  tries = List.filled_by(10, last => read("2{number.zero_pad(5)}{cents.zero_pad(5)}{last}"))
  tries.first_where(it => passes_check(it)) else panic("one of them passes")
}

test "any item's number and any price are read back" (number: FiveDigits, cents: FiveDigits) {
  label = label_for(number, cents)
  expect item_number(label) == number.zero_pad(5) and product_code(label) == label_for(number, 0)
  expect pack(label)?.price.units == if cents == 0 { none } else { some(cents) }
}
