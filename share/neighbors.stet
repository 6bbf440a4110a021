// A code's neighbors are the codes that are one slip from it.
import ./barcode { is_code }
import ./slips { Slip, between, explains }

// A code has about 130, so finding the products among them is quick, however long the list is.
pub fn of(code: [u8]) -> List<List<u8>> {
  claim every other: List<u8> {
    if is_code(other) and between(code, other) is not none { result.has(other) }
  }

  claim result.all_distinct(other => other)
  claim if is_code(code) {
    every other in result { is_code(other) }
  }

  var found = List<List<u8>>()
  for place in 0..code.size {
    invariant every other in found {
      between(code, other) is some(slip) and first_place(slip) < place
    }

    invariant every other: List<u8> {
      if is_code(other) and between(code, other) is some(slip) and first_place(slip) < place {
        found.has(other)
      }
    }

    found.append(at_place(code, place))
  }

  found
}

fn at_place(code: [u8], place: Size) -> List<List<u8>> {
  require place < code.size
  claim every other: List<u8> {
    if is_code(other) and explains(:wrong_digit(place), code, other) { result.has(other) }
  }

  claim every other: List<u8> {
    if explains(:swap(place), code, other) { result.has(other) }
  }

  claim result.all_distinct(other => other)
  claim every other in result {
    between(code, other) is some(slip) and first_place(slip) == place
  }

  claim if is_code(code) {
    every other in result { is_code(other) }
  }

  var found = List<List<u8>>()
  for digit in u8('0')..='9' {
    invariant every other in found {
      explains(:wrong_digit(place), code, other) and '0' <= other[place] < digit
    }

    invariant every other: List<u8> {
      if explains(:wrong_digit(place), code, other) and '0' <= other[place] < digit {
        found.has(other)
      }
    }

    var changed: List<u8> = code
    changed[place] = digit
    if digit != code[place] { found.push(changed) }
  }

  if place + 1 < code.size and code[place] != code[place + 1] {
    var swapped: List<u8> = code
    swapped.swap(place, place + 1)
    found.push(swapped)
  }

  found
}

spec fn first_place(slip: Slip) -> Int {
  match slip {
    :wrong_digit(place) | :swap(place) => place
  }
}
