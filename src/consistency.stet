// What's always true of the saved reports and cases. The rules in case_rules.stet count by indexes,
// to be quick. This speaks only of the rows, so its proof would notice a wrong index too.
import server/private_rows
import ../share/barcode { Code }
import ../share/scale
import ./case_rows { Report, ReportKey }
import ./state { State }

pub spec fn holds(db: State) -> Bool {
  every_report_has_its_case(db)
    and every_case_has_a_report(db)
    and no_valid_code_has_two_open_cases(db)
    and no_mistyped_reports_share_a_case(db)
}

pub proof fn holds_at_first() { claim holds(State {}) }

pub spec fn report_at(db: State, key: ReportKey) -> Report? {
  stored = try db.reports.row(key)
  stored.read(private_rows.read_as(stored.owner))
}

pub spec fn is_in_case(db: State, key: ReportKey, case_id: Str) -> Bool {
  report_at(db, key) is some(report) and report.case_id == case_id
}

// Whether `keys` has each of the case's reports, just once, and no other.
pub spec fn are_reports_of(keys: [ReportKey], db: State, case_id: Str) -> Bool {
  keys.all_distinct(key => key)
    and every key in keys { is_in_case(db, key, case_id) }
    and every key: ReportKey {
      if is_in_case(db, key, case_id) { keys.has(key) }
    }
}

// Whether `codes` has the code of each of the case's reports, and no other.
pub spec fn are_codes_of(codes: [Code], db: State, case_id: Str) -> Bool {
  every code in codes { has_report_of(db, case_id, code) } and every key: ReportKey {
    if report_at(db, key) is some(report) and report.case_id == case_id { codes.has(report.code) }
  }
}

pub spec fn has_report_of(db: State, case_id: Str, code: Str) -> Bool {
  any key: ReportKey {
    is_in_case(db, key, case_id) and report_at(db, key)?.code == code
  }
}

pub spec fn is_open_for(db: State, case_id: Str, code: Str) -> Bool {
  db.cases.row(case_id) is some(case) and case.answer is none and case.code == code
}

spec fn every_report_has_its_case(db: State) -> Bool {
  every key: ReportKey {
    if report_at(db, key) is some(report) {
      db.cases.row(report.case_id)?.code == scale.product_code(report.code)
    }
  }
}

spec fn every_case_has_a_report(db: State) -> Bool {
  every id: Text {
    if db.cases.row(id) is not none { has_report(db, id) }
  }
}

pub spec fn has_report(db: State, case_id: Str) -> Bool {
  any key: ReportKey { is_in_case(db, key, case_id) }
}

spec fn no_valid_code_has_two_open_cases(db: State) -> Bool {
  every id: Text { has_no_rival(db, id) }
}

pub spec fn has_no_rival(db: State, id: Str) -> Bool {
  if db.cases.row(id) is some(case) and case.answer is none and barcode.passes_check(case.code) {
    every other_id: Text {
      if is_open_for(db, other_id, case.code) { other_id == id }
    }
  }
}

spec fn no_mistyped_reports_share_a_case(db: State) -> Bool {
  every key: ReportKey { is_alone_if_mistyped(db, key) }
}

pub spec fn is_alone_if_mistyped(db: State, key: ReportKey) -> Bool {
  if report_at(db, key) is some(report) and not barcode.passes_check(report.code) {
    every other: ReportKey {
      if is_in_case(db, other, report.case_id) { other == key }
    }
  }
}
