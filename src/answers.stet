// Answering a case, and what an answer shows.
import calls { Seen }
import server/backend { Staff, Tx }
import ../share/barcode { Code }
import ./access
import ./account
import ./case_rows { Answer, Case, Outcome, ReportKey }
import ./products { DeskProduct, Price, Product, ProductName }
import ./state { State }
import ./suggestions { Suggestion }

pub type Note = case_rows.Note

// What a clerk's answer depends on. Their screen may be out of date, so the page passes this back,
// and the answer is refused if any of it has changed.
pub data Evidence {
  case_id: Text,
  reports: List<ReportKey>,
  listed: Product?,
  suggestions: List<Suggestion>,
}

pub fn evidence(db: State, staff: Staff, case_id: Str, case: Case) -> Evidence {
  Evidence {
    case_id,
    reports: db.report_keys(case_id),
    listed: products.find(db, case.code),
    suggestions: suggestions.for_all(db, access.codes_in(db, staff, case_id)),
  }
}

// Gives any answer that leaves the product list as it is.
export mutation give(
  staff: Staff,
  edit db: State,
  edit tx: Tx,
  seen: Seen<Evidence>,
  outcome: Outcome,
  note: Note = "",
) {
  case = case_to_answer(db, staff, seen)
  reported = access.codes_in(db, staff, seen.value.case_id)
  if refusal(db, case.code, reported, outcome) is some(reason) { fail calls.invalid(reason) }
  record(edit db, tx, seen.value.case_id, outcome, note)
}

export mutation add_product(
  staff: Staff,
  edit db: State,
  edit tx: Tx,
  seen: Seen<Evidence>,
  name: ProductName,
  price: Price,
  note: Note = "",
) {
  code = products.unlisted_product_code(db, case_to_answer(db, staff, seen).code)
  db.products.insert(code, state.Product { name, price })
  record(edit db, tx, seen.value.case_id, :added, note)
}

fn case_to_answer(db: State, staff: Staff, seen: Seen<Evidence>) -> Case {
  id = seen.value.case_id
  case = db.cases.get(id) else fail calls.not_found("That case's reports have been withdrawn.")
  if case.answer is some(answer) {
    fail calls.invalid("{account.name_of(db, answer.clerk_id)} has already answered this case.")
  }

  seen.check_unchanged(
    evidence(db, staff, id, case),
    message: "This case's reports or products have just changed. Have another look.",
  )
  case
}

// Returns why `give` won't answer a case that way, or none if it will. `code` is the case's, and
// `reported` has those of its reports.
pub fn refusal(db: State, code: Code, reported: [Code], outcome: Outcome) -> Str? {
  match outcome {
    :added => "Enter the product's name and price to add it."
    :matched(meant) if not suggestions.is_suggested_for_all(db, reported, meant) =>
      "That isn't one of the suggested products."
    :already_listed if not db.products.has(code) => "That code isn't on the list."
    :not_sold if db.products.has(code) => "That code is on the list. Remove its product first."
    else => none
  }
}

pub fn record(edit db: State, tx: Tx, case_id: Str, outcome: Outcome, note: Note) {
  answer = Answer { outcome, note, clerk_id: tx.user_id, given_at: tx.now }
  _ = db.cases.update(case_id, case => { case.answer = answer })
}

// `product` is as it's listed now, so that a corrected price reaches the cashier. If a code that
// wasn't sold has one, it has since been listed.
pub data ShownAnswer<P> { outcome: Outcome, product: P?, note: Text, clerk: Text, given_at: Moment }

pub type DeskAnswer = ShownAnswer<DeskProduct>

pub fn for_desk(answer: ShownAnswer<Product>) -> DeskAnswer {
  claim result.outcome == answer.outcome and result.product == answer.product?.for_desk()

  ShownAnswer { outcome, product, note, clerk, given_at } = answer
  ShownAnswer { outcome, product: product?.for_desk(), note, clerk, given_at }
}

// Returns none while the case is open.
pub fn shown(db: State, case_id: Str) -> ShownAnswer<Product>? {
  // Nobody is told that a listed code isn't sold without being sent its product, as it is now.
  claim if result is some(answer) and answer.outcome is :not_sold {
    db.cases.row(case_id) is some(case)
      and answer.product?.name == db.products.row(case.code)?.name
      and answer.product?.price == db.products.row(case.code)?.price
  }

  case = try db.cases.get(case_id)
  Answer { outcome, note, clerk_id, given_at } = try case.answer
  product = match outcome {
    :added | :already_listed | :not_sold => products.find(db, case.code)
    :matched(meant) => products.find(db, meant)
    :check_again => none
  }

  ShownAnswer { outcome, product, note, clerk: account.name_of(db, clerk_id), given_at }
}
