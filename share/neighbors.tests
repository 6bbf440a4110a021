import ./barcode

fn neighbor_texts(code: Str) -> List<Text> { of(code).map(other => other.utf8_lossy()) }

type FourDigits = Int where 0 <= it <= 9_999

test "the neighbors are just the codes that are one slip away, once each" (number: FourDigits) {
  code = number.zero_pad(4)
  every_code = List.filled_by(10_000, other => other.zero_pad(4))
  expect neighbor_texts(code).sorted()
    == every_code.filter(other => between(code, other) is not none)
}

test "a full code has 9 neighbors for each digit, and one for each unequal pair" {
  found = neighbor_texts("4006381333931")
  expect found.size == 13 * 9 + 9 and Set.of(found).size == found.size
  expect found.all(other => between("4006381333931", other) is not none)
}

test "the check digit misses only a swap of two digits that differ by 5" {
  expect neighbor_texts("4006381333931").filter(code => barcode.passes_check(code))
    == ["4006831333931"]
}
