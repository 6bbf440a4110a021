// Finds the listed products that a cashier may have meant.
import ../share/barcode { Code }
import ../share/slips { Likeness }
import ./products { Product }
import ./state { State }

pub data Suggestion { product: Product, likeness: Likeness }

// The suggestions are all the listed products that are one slip away, once each, and no others.
// Each has its product's own name and price, and says which slip it was, and in which form, unless
// it's a weighed item.
pub spec fn are_right(found: [Suggestion], db: State, typed: Str) -> Bool {
  every it in found {
    db.products.row(it.product.code) is some(listed)
      and it.product.name == listed.name
      and it.product.price == listed.price
      and it.likeness.code == it.product.code
      and it.likeness.is_true_of(typed)
  }
    and every code: Text {
      (any it in found { it.product.code == code }) == is_close_match(db, typed, code)
    }
    and found.all_distinct(it => it.product.code)
}

pub spec fn is_close_match(db: State, typed: Str, code: Str) -> Bool {
  db.products.has(code) and slips.is_close(typed, code)
}

pub fn for_code(db: State, typed: Code) -> List<Suggestion> {
  claim are_right(result, db, typed)

  slips.likenesses(typed)
    .filter_map(it => Suggestion { product: try products.find(db, it.code), likeness: it })
}

pub fn is_suggested(db: State, typed: Code, code: Str) -> Bool {
  claim result == is_close_match(db, typed, code)

  db.products.has(code) and slips.likenesses(typed).any(it => it.code == code)
}
