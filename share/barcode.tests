// These are published examples of an EAN-13, an ISBN, a UPC-A and an EAN-8.
const real_codes: [Str] = ["4006381333931", "9780306406157", "036000291452", "96385074"]

test "a real barcode passes, and fails with any other last digit" {
  for typed in real_codes {
    for last in 0..=9 {
      changed = "{typed[..typed.size - 1]}{last}"
      expect read(changed) is some(code) and passes_check(code) == (changed == typed)
    }
  }
}

test "a total that's already a multiple of ten has the check digit 0" {
  expect expected_check_digit("5012345678909") == 0
}

test "gaps are ignored, and a UPC gets a 0 in front" {
  expect read(" 4 006381-333931\n") == "4006381333931"
  expect read(each("0 36000 29145 2", "0036000291452")) == "0036000291452"
}

test "anything but 8, 12 or 13 digits is refused" {
  expect read(each("", "1234567", "12345678901", "12345678901234", "400638133393l")) is none
  expect read(each("+9638507", "９６３８")) is none
}

const gaps: [Str] = [
  " ",
  "\t",
  "\u{a0}",
  "\u{2009}",
  "\u{202f}",
  "\u{3000}",
  "-",
  "\u{2010}",
  "\u{2011}",
  "\u{2013}",
]

test "any kind of space or hyphen is ignored, in any place" {
  (gap, typed) = (each(gaps), each(real_codes))
  for place in 0..=typed.size {
    expect read("{typed[..place]}{gap}{typed[place..]}") == read(typed)
  }
}

test "a valid short code is read as its long form, and a mistyped one stays as it is" {
  expect read(each("04963406", "0 496340 6", "049000006346")) == "0049000006346"
  expect read_as_typed("04963406") == "04963406"
  expect read("04963400") == "04963400" and forms("04963400").size == 1
}

test "a wrong seventh or first digit can turn a short code into another valid one" {
  expect read("04963486") == "0049634000086"
  expect passes_check("01234531") and passes_check("11234531")
}

test "a long form may have several short ones" {
  expect forms("01204534").map(form => form.utf8_lossy())
    == ["01204534", "0012000000454", "01204504"]
}

test "only a valid EAN-8 loses its padding" {
  expect read(each("96385074", "000096385074", "0000096385074")) == "96385074"
  expect read("0000096385075") == "0000096385075"

  // Without five of its zeros, this would be a UPC-E that fails its check.
  expect read("0000004963400") == "0000004963400" and passes_check("0000004963400")
}

test "a UPC-E whose long form is a padded EAN-8 is that EAN-8" {
  expect read(each("00001250", "000012000050", "12000050")) == "12000050"
}
