// What the search boxes find. Each thing that's searched has a code and some words.
import calls
import text_search
import extra/data_table { Query }
import ../share/barcode
import ../share/searching { max_search }

// A word of a search, already folded. It has `digits` if it could be part of a code.
pub type Term { word: Text, digits: Text? }

pub fn terms_in(query: Query) -> List<Term> {
  if query.search.char_count() > max_search {
    fail calls.invalid("Search for up to {max_search} characters.")
  }

  query.search_words().map(word => Term { word, digits: barcode.without_gaps(word) })
}

pub fn has_all(terms: [Term], code: Str, words: Str) -> Bool {
  if terms.is_empty() { return true }
  folded = text_search.fold(words)
  forms: List<List<u8>> = if terms.any(it => it.digits is not none) {
    barcode.forms(code)
  } else {
    []
  }

  terms.all(it => {
    folded.contains(it.word)
      or (it.digits is some(digits) and forms.any(form => form.contains(digits)))
  })
}
