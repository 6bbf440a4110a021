// Everything in the saved data that stops the server from starting. Another release may have saved
// that data, so this one's proofs say nothing of it. The server refuses:
// 1. a product whose code fails its check, isn't in its main form, or is a pack's label;
// 2. a case or a confirmed match whose code this release reads differently;
// 3. reports and cases that don't agree, as consistency.stet defines that.
//
// `main` tests the second at each start. The others are `State.invariants`, which Stet runs after
// every change, and with an empty `before` at a start on another release's data.
import server/config
import server/private_rows
import server/saved_state { Checks }
import ../share/barcode
import ../share/scale
import ./case_rows { ReportKey }
import ./consistency { has_no_rival, is_alone_if_mistyped }
import ./state { State }

pub fn check_product_codes(before: State, after: State, edit checks: Checks) {
  are_valid =
    all_new_codes(before, after, code => barcode.is_code(code) and barcode.passes_check(code))
  kept_valid = checks.keeps_rule("a code that fails its check is never a product", are_valid)
  proved require kept_valid

  are_main = all_new_codes(before, after, code => barcode.is_main_form(code))
  kept_main = checks.keeps_rule("a product's code is in its main form", are_main)
  proved require kept_main

  are_not_packs = all_new_codes(before, after, code => not scale.is_pack(code))
  kept_items = checks.keeps_rule("a product's code isn't a pack's label", are_not_packs)
  proved require kept_items
}

fn all_new_codes(before: State, after: State, is_allowed: fn(Str) -> Bool) -> Bool {
  after.products.all_changes(before.products, (code, old_product, _) => {
    old_product is not none or is_allowed(code)
  })
}

// Earlier releases took any 8 digits for an EAN-8, a padded one for an EAN-13, and each pack's
// label for a product of its own. A case that depends on that could give one product two open
// cases. This isn't an invariant, since an invariant's message couldn't name the code.
pub fn refuse_outdated_cases(db: State) {
  code = outdated_code(db) else return
  fail config.exit_error(
    2,
    "can't start: a saved case has the code {code}, which this release reads differently",
  )
}

fn outdated_code(db: State) -> Text? {
  for row in db.cases.all() {
    case = row.value()
    if is_outdated(case.code) { return case.code }

    // This passed as an EAN-8, but now each of its reports would be a slip with a case of its own.
    if barcode.is_upc_e(case.code) and db.report_count(row.key()) > 1 { return case.code }
    if case.answer?.outcome is some(:matched(meant)) and is_outdated(meant) { return meant }
  }

  none
}

fn is_outdated(code: Str) -> Bool { not barcode.is_main_form(code) or scale.is_pack(code) }

// Returns whether they agree. If they don't and a code is outdated, the invariant passes, so that
// `refuse_outdated_cases` gets to stop the start with the more useful message.
pub fn check_reports_and_cases(before: State, after: State, edit checks: Checks) -> Bool {
  rows_agree = not may_be_a_start(before) or all_rows_pass(after)
  checks.guard_rule(
    "the saved reports and cases agree",
    rows_agree or outdated_code(after) is not none,
  )
  rows_agree
}

// Only a start needs every row tested, since each change is proved to keep them in agreement. Stet
// doesn't say which this is, but a start's `before` is empty, and a change from no cases is cheap.
fn may_be_a_start(before: State) -> Bool { before.cases.size() == 0 }

fn all_rows_pass(db: State) -> Bool {
  claim if result { consistency.holds(db) }

  db.reports.all().keys().all(key => report_passes(db, key))
    and db.cases.all().keys().all(id => case_passes(db, id))
}

fn report_passes(db: State, key: ReportKey) -> Bool {
  claim if result { is_alone_if_mistyped(db, key) }

  stored = db.reports.get(key) else return true
  report = stored.read(private_rows.read_as(stored.owner)) else return false
  db.cases.get(report.case_id)?.code == scale.product_code(report.code)
    and (barcode.passes_check(report.code) or db.report_count(report.case_id) <= 1)
}

fn case_passes(db: State, id: Str) -> Bool {
  claim if result { has_no_rival(db, id) }

  case = db.cases.get(id) else return true
  if db.report_count(id) == 0 { return false }
  not barcode.passes_check(case.code) or db.cases.count_by(it => it.open, case.code) <= 1
}
