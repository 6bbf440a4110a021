// Finds the listed products that a cashier may have meant.
import ../share/barcode
import ../share/slips { Slip }
import ./products { Product }
import ./state { State }

pub data Suggestion { product: Product, slip: Slip }

pub fn for_code(db: State, typed: Str) -> List<Suggestion> {
  codes_near(db, typed).filter_map(code => Suggestion {
    product: try products.find(db, code),
    slip: try slips.between(typed, code),
  })
}

fn codes_near(db: State, typed: Str) -> List<Text> {
  claim every code in result {
    db.products.has(code) and slips.between(typed, code) is not none
  }

  claim every code: Text {
    if barcode.is_code(code) and db.products.has(code) and slips.between(typed, code) is not none {
      result.has(code)
    }
  }

  slips.neighbors(typed)
    .map(digits => digits.utf8_lossy())
    .filter(code => is_suggested(db, typed, code))
}

pub fn is_suggested(db: State, typed: Str, code: Str) -> Bool {
  db.products.has(code) and slips.between(typed, code) is not none
}
