// What a cashier is told about a code as they type it.
import server/backend { User }
import ../share/barcode { Code }
import ../share/scale { Pack }
import ../share/slips { Likeness }
import ./products { Product }
import ./reports { StoreReport }
import ./state { State }
import ./suggestions

// A suggestion that no clerk has confirmed. It has no price, so that nobody rings it up.
pub data Hint { name: Text, likeness: Likeness }

// `earlier` is the cashier's own store's latest report of the code, or of any label of its item.
pub data Findings { product: Product?, pack: Pack?, hints: List<Hint>, earlier: StoreReport? }

export query find(user: User, db: State, code: Code) -> Findings {
  claim if succeeds {
    every other: Code {
      (any hint in result.hints { hint.likeness.code == other })
        == suggestions.is_close_match(db, code, other)
    }
  }

  claim if succeeds {
    every hint in result.hints {
      db.products.row(hint.likeness.code)?.name == hint.name and hint.likeness.is_true_of(code)
    }
  }

  // A pack's price and bars are those of the label that was typed, and come just with its item.
  claim if succeeds { scale.is_right_pack(result.pack, result.product?.code, code) }
  claim if succeeds and scale.is_label(code) {
    result.product?.name == db.products.row(scale.product_code(code))?.name
  }

  product_code = scale.product_code(barcode.main_form(code))
  earlier = reports.of_code(db, user, product_code)  // This refuses anyone who isn't in a store.
  product = products.find(db, product_code)
  Findings {
    pack: scale.pack_of(product?.code, code),
    product,
    hints: suggestions.for_code(db, code)
      .map(it => Hint { name: it.product.name, likeness: it.likeness }),
    earlier: earlier.last(),
  }
}
