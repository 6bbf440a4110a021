// The desk's notice that we don't sell something. This has its rule, then what's claimed of it in
// terms of the saved rows, and then the proof.
import server/backend { User }
import ../share/barcode { Code }
import ../share/scale { ProductCode }
import ./account
import ./answers { DeskAnswer }
import ./case_rows { Answer, ReportKey }
import ./consistency { report_at }
import ./reports { StoreReport, all_shown, keys_of_code, of_code, shown }
import ./state { State }

// Gives the latest answer to a store's own reports of a code, if it's that we don't sell it. An
// answer to another store would give its report away, so it doesn't count.
pub fn for_code(typed: Code, is_listed: Bool, oldest_first: [StoreReport]) -> DeskAnswer? {
  if is_listed or not barcode.passes_check(typed) { return none }
  answer = try last_answer(oldest_first)
  if answer.outcome is :not_sold { answer } else { none }
}

// A valid code has one open case at a time, so its reports are answered in the order that they were
// made. That holds even if the clock was put back.
fn last_answer(oldest_first: [StoreReport]) -> DeskAnswer? {
  oldest_first.last_where(it => it.answer is not none)?.answer
}

pub spec fn is_right(notice: DeskAnswer?, db: State, user: User, typed: Code) -> Bool {
  product_code = scale.product_code_of_typed(typed)
  if notice is some(answer) {
    may_be_turned_away(db, typed) and answer.outcome is :not_sold and any key: ReportKey {
      is_last_answered(db, user, product_code, key) and repeats(answer, db, key)
    }
  } else {
    not is_due(db, user, typed)
  }
}

// Nobody is told to turn away a listed product, or a code that they may have mistyped.
spec fn may_be_turned_away(db: State, typed: Code) -> Bool {
  barcode.passes_check(typed) and every listed: ProductCode {
    if db.products.has(listed) { not scale.are_one_product(typed, listed) }
  }
}

spec fn is_due(db: State, user: User, typed: Code) -> Bool {
  product_code = scale.product_code_of_typed(typed)
  barcode.passes_check(typed) and not db.products.has(product_code) and any key: ReportKey {
    is_last_answered(db, user, product_code, key) and answer_to(db, key)?.outcome is some(:not_sold)
  }
}

spec fn answer_to(db: State, key: ReportKey) -> Answer? {
  report = try report_at(db, key)
  db.cases.row(report.case_id)?.answer
}

// Whether this is the newest report of the code, at the user's store, that has been answered.
spec fn is_last_answered(db: State, user: User, product_code: Str, key: ReportKey) -> Bool {
  is_own_report_of(db, user, product_code, key)
    and answer_to(db, key) is not none
    and every other: ReportKey {
      if is_own_report_of(db, user, product_code, other) and other > key {
        answer_to(db, other) is none
      }
    }
}

spec fn is_own_report_of(db: State, user: User, product_code: Str, key: ReportKey) -> Bool {
  report_at(db, key) is some(report)
    and scale.product_code(report.code) == product_code
    and db.reports.row(key)?.owner == db.workplaces.row(user.id)
}

spec fn repeats(answer: DeskAnswer, db: State, key: ReportKey) -> Bool {
  answer_to(db, key) is some(given)
    and answer.outcome == given.outcome
    and answer.note == given.note
    and answer.given_at == given.given_at
    and answer.clerk == account.name_of(db, given.clerk_id)
}

pub proof fn for_code_is_right(db: State, user: User, typed: Code) {
  spec product_code = scale.product_code_of_typed(typed)

  require of_code(db, user, product_code) returns _

  spec notice = for_code(typed, db.products.has(product_code), of_code(db, user, product_code))
  claim is_right(notice, db, user, typed)

  last_answer_is_found(db, user, product_code)
  prove every listed: ProductCode {
    if scale.are_one_product(typed, listed) { listed == product_code }
  } by {
    scale.each_product_has_one_code(typed, listed)
  }
}

proof fn last_answer_is_found(db: State, user: User, product_code: Str) {
  require of_code(db, user, product_code) returns _

  spec found = last_answer(of_code(db, user, product_code))
  claim if found is some(answer) {
    any key: ReportKey {
      is_last_answered(db, user, product_code, key) and repeats(answer, db, key)
    }
  }

  claim every key: ReportKey {
    if is_last_answered(db, user, product_code, key) {
      found is some(answer) and repeats(answer, db, key)
    }
  }

  store_id = db.workplaces.row(user.id) else return
  keys = keys_of_code(db, store_id, product_code)
  prove every key in keys { is_own_report_of(db, user, product_code, key) }
  prove every key: ReportKey {
    if is_own_report_of(db, user, product_code, key) { keys.has(key) }
  }

  prove every i in 1..keys.size { keys[i] > keys[i - 1] }
  prove every key in keys { shown(db, user, key) is not none }
  listed = all_shown(db, user, keys)
  prove listed.size == keys.size
  prove every i in 0..keys.size { identical(shown(db, user, keys[i]), some(listed[i])) }
  prove every i in 0..keys.size {
    if listed[i].answer is some(answer) {
      repeats(answer, db, keys[i])
    } else {
      answer_to(db, keys[i]) is none
    }
  }

  prove every i in 0..keys.size {
    every j in 0..keys.size { (keys[j] > keys[i]) == (j > i) }
  }

  last = listed.find_last_where(it => it.answer is not none) else return
  prove identical(found, listed[last].answer)
  prove is_last_answered(db, user, product_code, keys[last])
  prove every key: ReportKey {
    if is_last_answered(db, user, product_code, key) { key == keys[last] }
  }
}
