// Finds the listed products that a cashier may have meant.
import ../share/barcode { Code }
import ../share/likenesses { Likeness }
import ./case_rows { ReportKey }
import ./consistency { report_at }
import ./products { Product }
import ./state { State }

// A likeness whose code is listed.
pub data Suggestion { product: Product, likeness: Likeness }

// The suggestions are all the listed products that are one slip away, once each, and no others.
// Each has its product's own name and price, and says which slip it was, and in which form, unless
// it's a weighed item.
pub spec fn are_right(found: [Suggestion], db: State, typed: Str) -> Bool {
  every it in found { it.is_true_of(db, typed) }
    and every code: Text {
      (any it in found { it.product.code == code }) == is_close_match(db, typed, code)
    }
    and found.all_distinct(it => it.product.code)
}

spec fn Suggestion.is_true_of(self, db: State, typed: Str) -> Bool {
  db.products.row(@product.code) is some(listed)
    and @product.name == listed.name
    and @product.price == listed.price
    and @likeness.code == @product.code
    and @likeness.is_true_of(typed)
}

pub spec fn is_close_match(db: State, typed: Str, code: Str) -> Bool {
  db.products.has(code) and likenesses.is_close(typed, code)
}

pub fn for_code(db: State, typed: Code) -> List<Suggestion> {
  claim are_right(result, db, typed)

  likenesses.for_code(typed)
    .filter_map(it => Suggestion { product: try products.find(db, it.code), likeness: it })
}

fn is_suggested(db: State, typed: Code, code: Str) -> Bool {
  claim result == is_close_match(db, typed, code)

  db.products.has(code) and likenesses.for_code(typed).any(it => it.code == code)
}

// One answer goes to all of a case's reports, so a match has to be close to each one's own code.
pub spec fn is_match_for_case(db: State, case_id: Str, code: Str) -> Bool {
  consistency.has_report(db, case_id) and every key: ReportKey {
    if report_at(db, key) is some(report) and report.case_id == case_id {
      is_close_match(db, report.code, code)
    }
  }
}

// A case's suggestions are all of its matches, once each, with the slip that a report of it has.
pub spec fn are_right_for_case(found: [Suggestion], db: State, case_id: Str) -> Bool {
  every it in found {
    any typed: Text {
      consistency.has_report_of(db, case_id, typed) and it.is_true_of(db, typed)
    }
  }
    and every code: Text {
      (any it in found { it.product.code == code }) == is_match_for_case(db, case_id, code)
    }
    and found.all_distinct(it => it.product.code)
}

pub fn for_all(db: State, reported: [Code]) -> List<Suggestion> {
  claim every case_id: Text {
    if consistency.are_codes_of(reported, db, case_id) { are_right_for_case(result, db, case_id) }
  }

  first = reported.first() else return []
  candidates = for_code(db, first)
  found = candidates.filter(it => is_suggested_for_all(db, reported, it.product.code))
  prove found.all_distinct(it => it.product.code)
  prove every it in found { it.is_true_of(db, first) }
  prove every code: Text {
    (any it in found { it.product.code == code }) == is_close_to_all(db, reported, code)
  }

  prove every case_id: Text {
    if consistency.are_codes_of(reported, db, case_id) { are_right_for_case(found, db, case_id) }
  } by {
    matches_are_close_to_all(db, case_id, reported)
  }

  found
}

pub spec fn is_close_to_all(db: State, reported: [Code], code: Str) -> Bool {
  reported.size > 0 and every typed in reported { is_close_match(db, typed, code) }
}

pub proof fn matches_are_close_to_all(db: State, case_id: Str, reported: [Code]) {
  require consistency.are_codes_of(reported, db, case_id)
  claim every code: Text {
    is_match_for_case(db, case_id, code) == is_close_to_all(db, reported, code)
  }
}

pub fn is_suggested_for_all(db: State, reported: [Code], code: Str) -> Bool {
  claim result == is_close_to_all(db, reported, code)

  first = reported.first() else return false
  is_suggested(db, first, code)
    and reported.all(typed => typed == first or is_suggested(db, typed, code))
}
