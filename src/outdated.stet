// Earlier releases took any 8 digits for an EAN-8, a padded one for an EAN-13, and each pack's
// label for a product of its own. The server won't start on a case that depends on that, since it
// could give one product two open cases.
import server/config
import ../share/barcode
import ../share/scale
import ./state { State }

// This isn't left to `State.invariants`, whose message would have the case's id and not its code.
pub fn refuse_cases(db: State) {
  code = code_in_cases(db) else return
  fail config.exit_error(
    2,
    "can't start: a saved case has the code {code}, which this release reads differently",
  )
}

pub fn code_in_cases(db: State) -> Text? {
  for row in db.cases.all() {
    case = row.value()
    if is_outdated(case.code) { return case.code }

    // This passed as an EAN-8, but now each of its reports would be a slip with a case of its own.
    if barcode.is_upc_e(case.code) and db.report_count(row.key()) > 1 { return case.code }
    if case.answer?.outcome is some(:matched(meant)) and is_outdated(meant) { return meant }
  }

  none
}

fn is_outdated(code: Str) -> Bool { not barcode.is_main_form(code) or scale.is_pack(code) }
