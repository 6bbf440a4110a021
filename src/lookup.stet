// What a cashier is told about a code as they type it.
import server/backend { User }
import ../share/barcode { Code }
import ../share/slips { Likeness }
import ./products { Product }
import ./reports { StoreReport }
import ./state { State }
import ./suggestions

// A suggestion that no clerk has confirmed. It has no price, so that nobody rings it up.
pub data Hint { name: Text, likeness: Likeness }

// `earlier` is the latest report of the code from the cashier's own store.
pub data Findings { product: Product?, hints: List<Hint>, earlier: StoreReport? }

export query find(user: User, db: State, code: Code) -> Findings {
  claim if succeeds {
    every other: Code {
      (any hint in result.hints { hint.likeness.code == other })
        == suggestions.is_close_match(db, code, other)
    }
  }

  claim if succeeds {
    every hint in result.hints {
      db.products.row(hint.likeness.code)?.name == hint.name and hint.likeness.is_true_of(code)
    }
  }

  main_form = barcode.main_form(code)
  earlier = reports.of_code(db, user, main_form)  // This refuses anyone who isn't in a store.
  Findings {
    product: products.find(db, main_form),
    hints: suggestions.for_code(db, code)
      .map(it => Hint { name: it.product.name, likeness: it.likeness }),
    earlier: earlier.last(),
  }
}
