// What the search boxes find. Each thing that's searched has a code and some words.
import text_search
import extra/data_table { Query }
import ../share/barcode

// A word of a search. It has `digits` if it could be part of a code.
pub type Term { word: Text, digits: Text? }

pub fn terms_in(query: Query) -> List<Term> {
  query.search_words().map(word => Term { word, digits: barcode.without_gaps(word) })
}

pub fn has_all(terms: [Term], code: Str, words: Str) -> Bool {
  terms.all(term => {
    (term.digits is some(digits) and code.contains(digits))
      or text_search.contains(words, term.word)
  })
}
