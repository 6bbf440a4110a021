// What the search boxes find. Each thing that's searched has a code and some words.
import calls
import text_search
import extra/data_table { Query }
import ../share/barcode
import ../share/scale
import ../share/searching { max_search }

// A word of a search, already folded. It has `digits` if it could be part of a code. If it's
// a scale's label, or a piece of one that's all there, `items` has that label's item number.
pub type Term { word: Text, digits: Text?, items: Set<Text> }

pub fn terms_in(query: Query) -> List<Term> {
  if query.search.char_count() > max_search {
    fail calls.invalid("Search for up to {max_search} characters.")
  }

  labels = labels_in(query.search)
  query.search_words().map(word => Term {
    word,
    digits: barcode.without_gaps(word),
    items: Set.of(labels.filter(label => label.words.has(word)).map(label => label.item)),
  })
}

// A label that's typed with spaces is several words in a row.
data Label { item: Text, words: List<Text> }

// This can't use `search_words`, which leaves out a word that's repeated, but has to split the
// search at just the same places.
fn labels_in(search: Str) -> List<Label> {
  folded = text_search.fold(search)
  words = folded.words().list().map(word => Text(word))
  var found = List<Label>()
  for first in 0..words.size {
    var digits = ""
    for last in first..words.size {
      digits.add(barcode.without_gaps(words[last]) else break)
      if digits.size > 13 { break }
      item = scale.item_number(barcode.read(digits) else continue) else continue
      found.push(Label { item, words: words[first..=last] })
    }
  }

  found
}

pub fn has_all(terms: [Term], code: Str, words: Str) -> Bool {
  if terms.is_empty() { return true }
  folded = text_search.fold(words)
  forms: List<List<u8>> = if terms.any(it => it.digits is not none) {
    barcode.forms(code)
  } else {
    []
  }

  terms.all(it => {
    folded.contains(it.word)
      or (it.digits is some(digits) and forms.any(form => form.contains(digits)))
      or (not it.items.is_empty() and scale.item_number(code) is some(item) and it.items.has(item))
  })
}
