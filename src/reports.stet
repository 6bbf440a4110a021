// What a cashier does: report a code, follow their store's reports, and withdraw their own.
part privacy

import calls { Seen }
import extra/data_table { Query, ServerPage }
import server/backend { Tx, User }
import server/private_rows { Private }
import ../share/barcode { Code }
import ../share/scale { Pack }
import ./access
import ./account
import ./answers { DeskAnswer }
import ./case_rows { Case, Report, ReportKey }
import ./consistency { is_open_for, report_at }
import ./search { Term, has_all, terms_in }
import ./state { State }

pub type Words = case_rows.Words

// The part of a report that the cashier typed, and its number in their store.
pub data Entry { number: Int, code: Text, words: Text }

// Every store in a case gets the same `answer`, so the `pack` that goes with it is kept apart.
pub data StoreReport {
  entry: Entry,
  cashier: Text,
  made_at: Moment,
  answer: DeskAnswer?,
  pack: Pack?,
  may_withdraw: Bool,
}

const page_size = 10

// A pack's price and bars are those of the report's own label, and come just with its item.
spec fn StoreReport.has_its_own_pack(self) -> Bool {
  scale.is_right_pack(@pack, @answer?.product?.code, @entry.code)
}

pub fn shown(db: State, user: User, key: ReportKey) -> StoreReport? {
  claim if result is some(it) {
    report_at(db, key)?.code == it.entry.code and it.has_its_own_pack()
  }

  saved = try access.report(db, user, key)
  answer = answers.shown(db, saved.case_id).map(answers.for_desk)
  StoreReport {
    entry: Entry { number: key.1, code: saved.code, words: saved.words },
    cashier: account.name_of(db, saved.cashier_id),
    made_at: saved.made_at,
    pack: scale.pack_of(answer?.product?.code, saved.code),
    answer,
    may_withdraw: access.withdrawal_refusal(db, user, saved) is none,
  }
}

pub fn all_shown(db: State, user: User, keys: [ReportKey]) -> List<StoreReport> {
  keys.filter_map(key => shown(db, user, key))
}

pub data ReportPage { reports: List<StoreReport>, page_count: Size }

pub type Showing = everything | waiting | answered

// Gives the reports of the user's store.
export query list(
  user: User,
  db: State,
  showing: Showing = :everything,
  search: Text = "",
  page: Int = 1,
) -> ReportPage {
  claim if succeeds {
    every it in result.reports { it.has_its_own_pack() }
  }

  query = Query { search, page, page_size }
  keys = matching(db, user, keys_for(db, user, showing), terms_in(query))
  ReportPage {
    reports: all_shown(db, user, query.page_of(keys).rows),
    page_count: keys.size.ceil_div(page_size),
  }
}

fn matching(db: State, user: User, take keys: List<ReportKey>, terms: [Term]) -> List<ReportKey> {
  if terms.is_empty() { return keys }
  keys.filter(key => matches(db, user, key, terms))
}

fn matches(db: State, user: User, key: ReportKey, terms: [Term]) -> Bool {
  access.report(db, user, key) is some(saved) and has_all(terms, saved.code, saved.words)
}

// The newest report is first, or else the newest answer, since that may be to an old report.
fn keys_for(db: State, user: User, showing: Showing) -> List<ReportKey> {
  keys = newest_keys(db, access.workplace(db, user))
  match showing {
    :everything => keys
    :waiting => keys.filter(key => answered_at(db, user, key) is none)
    :answered => {
      timed = keys.filter_map(key => (try answered_at(db, user, key), key))
      timed.sorted().reversed().map(((_, key)) => key)
    }
  }
}

fn newest_keys(db: State, store_id: Str) -> List<ReportKey> {
  db.reports.all().under(store_id).reversed().keys()
}

fn answered_at(db: State, user: User, key: ReportKey) -> Moment? {
  saved = try access.report(db, user, key)
  db.cases.get(saved.case_id)?.answer?.given_at
}

// Returns the new report's number.
export mutation add(user: User, edit db: State, edit tx: Tx, digits: Text, words: Words) -> Int {
  store_id = access.workplace(db, user)
  code = barcode.read(digits) else fail calls.invalid(barcode.wrong_length, field: "digits")
  earlier = of_code(db, user, scale.product_code(code))
  if earlier.any(it => it.may_withdraw and it.entry.code == code) {
    fail calls.invalid(
      "You've already reported this code, and it's still waiting.",
      field: "digits",
    )
  }

  number = take_number(edit db, store_id)
  file(edit db, edit tx, (store_id, number), code, words)
  number
}

// Saves a report in an open case for its code, or for its label's item.
fn file(edit db: State, edit tx: Tx, key: ReportKey, code: Code, words: Words) {
  claim if consistency.holds(old db) { consistency.holds(db) }
  claim db.reports.differs_only_at(old db.reports, key)
  claim (old db).reports.row(key) is none and db.reports.row(key)?.owner == key.0
  claim report_at(db, key) is some(filed)
    and filed.code == code
    and filed.words == words
    and filed.cashier_id == tx.user_id
    and is_open_for(db, filed.case_id, scale.product_code(code))
    and db.cases.differs_only_at(old db.cases, filed.case_id)
    and (identical(db.cases, old db.cases) or (old db).cases.row(filed.case_id) is none)

  case_id = case_for(edit db, edit tx, scale.product_code(code))
  report = Report { code, words, cashier_id: tx.user_id, case_id, made_at: tx.now }
  spec saved = report
  db.reports.insert(key, Private(key.0, report))
  prove every other: ReportKey {
    other == key or identical(report_at(db, other), report_at(old db, other))
  }

  prove consistency.is_in_case(db, key, saved.case_id)
}

// Returns the reports of a code from the user's store, oldest first. A weighed item's code gives
// those of all its labels.
pub fn of_code(db: State, user: User, product_code: Str) -> List<StoreReport> {
  all_shown(db, user, keys_of_code(db, access.workplace(db, user), product_code))
}

pub fn keys_of_code(db: State, store_id: Str, product_code: Str) -> List<ReportKey> {
  db.reports.all_with_key(it => it.store_and_code, (Text(store_id), Text(product_code))).keys()
}

// A valid code joins its open case, if it has one. A mistyped code always gets a new case, since
// the same wrong digits can come from different products.
fn case_for(edit db: State, edit tx: Tx, product_code: Code) -> Text {
  if barcode.passes_check(product_code) and db.open_case_id(product_code) is some(open_id) {
    return open_id
  }

  id = tx.new_id()
  db.cases.insert(id, Case { code: product_code, opened_at: tx.now })
  id
}

fn take_number(edit db: State, store_id: Str) -> Int {
  claim if consistency.holds(old db) { consistency.holds(db) }

  var store = db.stores.get(store_id) else panic("a store is never removed")
  store.last_report_number += 1
  db.stores.put(store_id, store)
  store.last_report_number
}

export mutation withdraw(user: User, edit db: State, seen: Seen<Entry>) {
  key = (access.workplace(db, user), seen.value.number)
  saved = access.report(db, user, key) else fail calls.not_found("That report is no longer there.")
  if access.withdrawal_refusal(db, user, saved) is some(reason) { fail calls.forbidden(reason) }
  seen.check_unchanged(Entry { number: key.1, code: saved.code, words: saved.words })
  remove(edit db, key, saved.case_id)
}

// A case goes with its last report.
fn remove(edit db: State, key: ReportKey, case_id: Str) {
  proved require consistency.is_in_case(db, key, case_id)
  claim if consistency.holds(old db) { consistency.holds(db) }

  db.reports.remove(key)
  prove every other: ReportKey {
    identical(report_at(db, other), if other == key { none } else { report_at(old db, other) })
  }

  if db.report_count(case_id) == 0 { db.cases.remove(case_id) }
}
