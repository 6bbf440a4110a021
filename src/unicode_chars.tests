// For the tests that try every character of a kind.
import unicode

pub fn chars_with(property: Str) -> List<Char> {
  ranges = unicode.property_ranges(property) else panic("Unicode has that property")
  var found = List<Char>()
  for range in ranges.chunks(2) {
    for point in range[0]..=range[1] { found.push(Char.of(point) else continue) }
  }

  found
}
