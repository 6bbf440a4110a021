// Finds the listed products that a cashier may have meant.
import ../share/barcode
import ../share/slips { Slip }
import ./products { Product }
import ./state { State }

pub data Suggestion { product: Product, slip: Slip }

// The suggestions are all the listed products that are one slip away, once each, and no others.
// Each has its product's own name and price, and says which slip it was.
pub spec fn are_right(found: [Suggestion], db: State, typed: Str) -> Bool {
  every it in found {
    db.products.row(it.product.code) is some(listed)
      and it.product.name == listed.name
      and it.product.price == listed.price
      and slips.between(typed, it.product.code) == it.slip
  }
    and every code: Text {
      if is_close_match(db, typed, code) {
        any it in found { it.product.code == code }
      }
    }
    and if barcode.is_code(typed) { found.all_distinct(it => it.product.code) }
}

pub spec fn is_close_match(db: State, typed: Str, code: Str) -> Bool {
  barcode.is_code(code) and db.products.has(code) and slips.between(typed, code) is not none
}

pub fn for_code(db: State, typed: Str) -> List<Suggestion> {
  claim are_right(result, db, typed)

  codes_near(db, typed).filter_map(code => Suggestion {
    product: try products.find(db, code),
    slip: try slips.between(typed, code),
  })
}

fn codes_near(db: State, typed: Str) -> List<Text> {
  claim every code in result {
    db.products.has(code) and slips.between(typed, code) is not none
  }

  claim every code: Text {
    if barcode.is_code(code) and db.products.has(code) and slips.between(typed, code) is not none {
      result.has(code)
    }
  }

  claim if barcode.is_code(typed) { result.all_distinct(code => code) }

  slips.neighbors(typed)
    .map(digits => digits.utf8_lossy())
    .filter(code => is_suggested(db, typed, code))
}

pub fn is_suggested(db: State, typed: Str, code: Str) -> Bool {
  db.products.has(code) and slips.between(typed, code) is not none
}
