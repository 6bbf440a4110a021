// What a cashier is told about a code as they type it.
import server/backend { User }
import ../share/barcode { Code }
import ../share/likenesses { Likeness }
import ../share/scale { Pack, ProductCode }
import ./answers { DeskAnswer }
import ./case_rows { ReportKey }
import ./products { DeskProduct }
import ./reports { StoreReport, answer_to, is_last_answered, repeats }
import ./state { State }
import ./suggestions

// A suggestion that no clerk has confirmed. It has no price, so that nobody rings it up.
pub data Hint { name: Text, likeness: Likeness }

// `earlier` is the cashier's own store's latest report of the code, or of any label of its item.
// `notice` is the answer that we don't sell it, while that stands.
pub data Findings {
  product: DeskProduct?,
  pack: Pack?,
  notice: DeskAnswer?,
  hints: List<Hint>,
  earlier: StoreReport?,
}

// `code` is as it was typed.
export query find(user: User, db: State, code: Code) -> Findings {
  claim if succeeds {
    every other: Code {
      (any hint in result.hints { hint.likeness.code == other })
        == suggestions.is_close_match(db, code, other)
    }
  }

  claim if succeeds {
    every hint in result.hints {
      db.products.row(hint.likeness.code)?.name == hint.name and hint.likeness.is_true_of(code)
    }
  }

  // A pack's price and bars are those of the label that was typed, and come just with its item.
  claim if succeeds { scale.is_right_pack(result.pack, result.product?.code, code) }
  claim if succeeds and scale.is_label(code) {
    result.product?.name == db.products.row(scale.product_code(code))?.name
  }

  // Nobody is told to turn away a listed product, or a code that they may have mistyped.
  claim if succeeds and result.notice is not none {
    barcode.passes_check(code) and every listed: ProductCode {
      if db.products.has(listed) { not scale.are_one_product(code, listed) }
    }
  }

  // The notice is the latest answer to the store's reports, and comes whenever it's due.
  spec item = scale.product_code_of_typed(code)
  claim if succeeds and result.notice is some(notice) {
    notice.outcome is :not_sold and any key: ReportKey {
      is_last_answered(db, user, item, key) and repeats(notice, db, key)
    }
  }

  claim if succeeds and barcode.passes_check(code) and not db.products.has(item) {
    every key: ReportKey {
      if is_last_answered(db, user, item, key) and answer_to(db, key)?.outcome is some(:not_sold) {
        result.notice is not none
      }
    }
  }

  product_code = scale.product_code_of_typed(code)
  earlier = reports.of_code(db, user, product_code)  // This refuses anyone who isn't in a store.
  product = products.find(db, product_code)?.for_desk()
  proof reports.last_answer_is_found(db, user, product_code)
  prove every listed: ProductCode {
    if scale.are_one_product(code, listed) { listed == product_code }
  } by {
    scale.each_product_has_one_code(code, listed)
  }

  Findings {
    pack: scale.pack_of(product?.code, code),
    notice: if product is none and barcode.passes_check(code) { not_sold(earlier) } else { none },
    product,
    hints: suggestions.for_code(db, code)
      .map(it => Hint { name: it.product.name, likeness: it.likeness }),
    earlier: earlier.last(),
  }
}

// Gives the latest answer to a store's reports of a valid code, if it's that we don't sell it. An
// answer to another store would give its report away, so it doesn't count.
//
// A valid code has one open case at a time, so its reports are answered in the order that they were
// made. That holds even if the clock was put back.
fn not_sold(oldest_first: [StoreReport]) -> DeskAnswer? {
  answer = try reports.last_answer(oldest_first)
  if answer.outcome is :not_sold { answer } else { none }
}
