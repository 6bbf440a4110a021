// What a cashier is told about a code as they type it.
import server/backend { User }
import ../share/barcode { Code }
import ../share/likenesses { Likeness }
import ../share/scale { Pack }
import ./answers { DeskAnswer }
import ./notice
import ./products { DeskProduct }
import ./reports { StoreReport }
import ./state { State }
import ./suggestions

// A suggestion that no clerk has confirmed. It has no price, so that nobody rings it up.
pub data Hint { name: Text, likeness: Likeness }

// `earlier` is the cashier's own store's latest report of the code, or of any label of its item.
// `notice` is the answer that we don't sell it, while that stands.
pub data Findings {
  product: DeskProduct?,
  pack: Pack?,
  notice: DeskAnswer?,
  hints: List<Hint>,
  earlier: StoreReport?,
}

// `code` is as it was typed.
export query find(user: User, db: State, code: Code) -> Findings {
  claim if succeeds { are_right_hints(result.hints, db, code) }
  claim if succeeds { result.has_right_pack(db, code) }
  claim if succeeds { notice.is_right(result.notice, db, user, code) }

  product_code = scale.product_code_of_typed(code)
  earlier = reports.of_code(db, user, product_code)  // This refuses anyone who isn't in a store.
  product = products.find(db, product_code)?.for_desk()
  proof notice.for_code_is_right(db, user, code)
  Findings {
    pack: scale.pack_of(product?.code, code),
    notice: notice.for_code(code, product is not none, earlier),
    product,
    hints: suggestions.for_code(db, code)
      .map(it => Hint { name: it.product.name, likeness: it.likeness }),
    earlier: earlier.last(),
  }
}

// The hints are just the close matches, each with its product's name and its true slip.
spec fn are_right_hints(hints: [Hint], db: State, typed: Code) -> Bool {
  every code: Code {
    (any hint in hints { hint.likeness.code == code })
      == suggestions.is_close_match(db, typed, code)
  }
    and every hint in hints {
      db.products.row(hint.likeness.code)?.name == hint.name and hint.likeness.is_true_of(typed)
    }
}

// A label finds its item. A pack's price and bars are those of the label that was typed, and come
// just with that item.
spec fn Findings.has_right_pack(self, db: State, typed: Code) -> Bool {
  scale.is_right_pack(@pack, @product?.code, typed)
    and if scale.is_label(typed) {
      @product?.name == db.products.row(scale.product_code(typed))?.name
    }
}
