// The rules about reports and cases. `State.rules` holds every change to each of them.
import server/private_rows { Private }
import server/saved_state { Tx }
import ../share/barcode { Code }
import ../share/scale
import ./case_rows { Outcome, Report }
import ./consistency
import ./office_rules { is_by_clerk }
import ./state { State }
import ./suggestions

// The rules have to see every store's reports. main.stet lets no other code reach this.
fn opened(stored: Private<Report>) -> Report {
  stored.read(private_rows.read_as(stored.owner)) else panic("its owner can read it")
}

// A report is only ever made or withdrawn, and only by its cashier, at the store where they work.
pub fn reports_are_their_cashiers(before: State, after: State, edit tx: Tx) {
  holds = after.reports.all_changes(before.reports, (key, old_report, new_report) => {
    match (old_report, new_report) {
      (none, some(stored)) | (some(stored), none) => opened(stored).cashier_id == tx.user_id
        and stored.owner == key.0
        and before.workplaces.get(tx.user_id) == stored.owner
      else => false
    }
  })

  kept = tx.keeps_rule("a report is its cashier's, at their own store", holds)
  proved require kept
}

pub fn report_numbers_never_go_back(before: State, after: State, edit tx: Tx) {
  holds = after.stores.all_changes(before.stores, (_, old_store, new_store) => {
    earlier = old_store else return true
    new_store is some(later) and later.last_report_number >= earlier.last_report_number
  })

  kept = tx.keeps_rule("a store's report number never goes back", holds)
  proved require kept
}

// A withdrawal names its report by number, so a late one mustn't find a newer report there.
pub fn new_reports_have_unused_numbers(before: State, after: State, edit tx: Tx) {
  holds = after.reports.all_changes(before.reports, (key, old_report, _) => {
    if old_report is not none { return true }
    earlier = before.stores.get(key.0) else return false
    later = after.stores.get(key.0) else return false
    earlier.last_report_number < key.1 <= later.last_report_number
  })

  kept = tx.keeps_rule("a new report gets a number that its store hasn't used", holds)
  proved require kept
}

pub fn reports_join_and_leave_open_cases(before: State, after: State, edit tx: Tx) {
  holds = after.reports.all_changes(before.reports, (_, old_report, new_report) => {
    if old_report is some(left) and not before.is_open(opened(left).case_id) { return false }
    report = opened(new_report else return true)
    after.is_open(report.case_id)
      and after.cases.get(report.case_id)?.code == scale.product_code(report.code)
  })

  kept = tx.keeps_rule("a report only joins or leaves an open case for its code", holds)
  proved require kept
}

// A case keeps its code, and stays for as long as it has reports.
pub fn reports_keep_their_cases(before: State, after: State, edit tx: Tx) {
  holds = after.cases.all_changes(before.cases, (id, old_case, new_case) => {
    case = new_case else return after.reports.count_by(it => it.case, id) == 0
    old_case is none or old_case?.code == case.code
  })

  kept = tx.keeps_rule("a report never loses its case", holds)
  proved require kept
}

// A code has just one main form, so the next rule holds however the code is written.
pub fn cases_have_main_forms(before: State, after: State, edit tx: Tx) {
  holds =
    after.cases.all_new_values(before.cases, case => case.code, code => barcode.is_main_form(code))
  kept = tx.keeps_rule("a case's code is in its main form", holds)
  proved require kept
}

// And a weighed item has just one code that isn't a pack's, so it holds for all of its labels.
pub fn cases_are_not_for_packs(before: State, after: State, edit tx: Tx) {
  holds =
    after.cases.all_new_values(before.cases, case => case.code, code => not scale.is_pack(code))
  kept = tx.keeps_rule("a case's code isn't a pack's label", holds)
  proved require kept
}

pub fn valid_codes_have_one_open_case(before: State, after: State, edit tx: Tx) {
  holds = after.cases.all_new_values(
    before.cases,
    case => case.code,
    code => {
      not barcode.passes_check(code) or after.cases.count_by(it => it.open, code) <= 1
    },
  )

  kept = tx.keeps_rule("a valid code never has two open cases", holds)
  proved require kept
}

pub fn answers_are_final(before: State, after: State, edit tx: Tx) {
  holds = after.cases.all_old_rows(before.cases, case => case.answer is none)
  kept = tx.keeps_rule("an answer never changes", holds)
  proved require kept
}

pub fn answers_are_from_clerks(before: State, after: State, edit tx: Tx) {
  holds = after.cases.all_changes(before.cases, (_, _, case) => {
    answer = case?.answer else return true
    is_by_clerk(tx) and answer.clerk_id == tx.user_id
  })

  kept = tx.keeps_rule("only a clerk answers, in their own name", holds)
  proved require kept
}

pub fn answers_fit_the_list(before: State, after: State, edit tx: Tx) {
  holds = after.cases.all_changes(before.cases, (id, _, new_case) => {
    case = new_case else return true
    answer = case.answer else return true
    fits(after, id, case.code, answer.outcome)
  })

  kept = tx.keeps_rule("an answer agrees with the product list", holds)
  proved require kept
}

fn fits(db: State, case_id: Str, code: Code, outcome: Outcome) -> Bool {
  match outcome {
    :matched(meant) => suggestions.is_suggested_for_all(db, codes_in(db, case_id), meant)
    :added | :already_listed => db.products.has(code)
    :not_sold => not db.products.has(code)
    :check_again => true
  }
}

fn codes_in(db: State, case_id: Str) -> List<Code> {
  claim consistency.are_codes_of(result, db, case_id)

  db.report_keys(case_id).filter_map(key => opened(try db.reports.get(key)).code)
}

// A case is opened with its first report, and goes with its last.
pub fn cases_have_reports(before: State, after: State, edit tx: Tx) {
  none_begins_empty = after.cases.all_changes(before.cases, (id, old_case, _) => {
    old_case is not none or after.report_count(id) > 0
  })

  none_is_left_empty = after.reports.all_old_rows(before.reports, left => {
    case_id = opened(left).case_id
    not after.cases.has(case_id) or after.report_count(case_id) > 0
  })

  tx.guard_rule("a case always has a report", none_begins_empty and none_is_left_empty)
}

// The same wrong digits can come from different products, so one answer can't serve two of them.
pub fn mistyped_reports_are_alone(before: State, after: State, edit tx: Tx) {
  holds = after.reports.all_changes(before.reports, (_, _, new_report) => {
    report = opened(new_report else return true)
    barcode.passes_check(report.code) or after.report_count(report.case_id) <= 1
  })

  tx.guard_rule("a code that fails its check has a case for each report", holds)
}

pub fn new_products_answer_their_cases(before: State, after: State, edit tx: Tx) {
  holds = after.products.all_changes(before.products, (code, old_product, _) => {
    if old_product is not none { return true }
    case_id = before.open_case_id(code) else return true
    after.cases.get(case_id)?.answer?.outcome is some(:added)
  })

  tx.guard_rule("adding a product answers its open case", holds)
}

// The same rule for one case, without the index that the guard and the mutations both rely on.
pub spec fn is_answered_if_added(before: State, after: State, case_id: Str) -> Bool {
  case = before.cases.row(case_id) else return true
  if case.answer is none and after.products.has(case.code) and not before.products.has(case.code) {
    after.cases.row(case_id)?.answer?.outcome is some(:added)
  }
}
