// The two typing slips that we look for: one wrong digit, and two neighbors swapped.

// A place counts from 0. A swap is of the digit at that place and the next.
pub type Slip = wrong_digit(place: Int) | swap(place: Int)

spec fn differ_only_in(typed: [u8], meant: [u8], first: Int, last: Int) -> Bool {
  typed.size == meant.size
    and 0 <= first <= last < typed.size
    and every i in 0..typed.size { (typed[i] != meant[i]) == (first <= i <= last) }
}

// What it means for this slip to have turned `meant` into `typed`.
spec fn explains(slip: Slip, typed: [u8], meant: [u8]) -> Bool {
  match slip {
    :wrong_digit(place) => differ_only_in(typed, meant, place, place)
    :swap(place) => differ_only_in(typed, meant, place, place + 1)
      and typed[place] == meant[place + 1]
      and typed[place + 1] == meant[place]
  }
}

// Returns the one slip that turns `meant` into `typed`, if there is one.
pub fn between(typed: [u8], meant: [u8]) -> Slip? {
  claim every slip: Slip { (result == slip) == explains(slip, typed, meant) }

  if typed.size != meant.size { return none }
  place = try next_difference(typed, meant, 0)
  second = next_difference(typed, meant, place + 1) else return :wrong_digit(place)
  is_swap = second == place + 1
    and typed[place] == meant[second]
    and typed[second] == meant[place]
    and next_difference(typed, meant, second + 1) is none

  if is_swap { :swap(place) } else { none }
}

fn next_difference(typed: [u8], meant: [u8], from: Size) -> Size? {
  require typed.size == meant.size

  for place in from..typed.size {
    if typed[place] != meant[place] { return place }
  }

  none
}

// Returns every code that's one slip away, so that finding the products among them takes about 130
// lookups, however long the list is.
pub fn neighbors(code: Str) -> List<Text> {
  var found = List<Text>()
  for place, typed in code.bytes {
    for digit in "0123456789".bytes {
      if digit == typed { continue }
      var changed: List<u8> = code.bytes
      changed[place] = digit
      found.push(changed.utf8_lossy())
    }

    if code.bytes.get(place + 1) is some(next) and next != typed {
      var swapped: List<u8> = code.bytes
      swapped.swap(place, place + 1)
      found.push(swapped.utf8_lossy())
    }
  }

  found
}

pub fn Slip.places(self) -> List<Int> {
  match self {
    :wrong_digit(place) => [place]
    :swap(place) => [place, place + 1]
  }
}

pub fn Slip.description(self) -> Text {
  match self {
    :wrong_digit(place) => "Digit {place + 1} differs"
    :swap(place) => "Digits {place + 1} and {place + 2} are swapped"
  }
}
