// One case in full, for a clerk.
import calls
import server/backend { Staff }
import ../share/barcode { Code }
import ./access
import ./account
import ./answers { Evidence, ShownAnswer }
import ./case_rows { Case, Outcome }
import ./consistency
import ./products { Product }
import ./queues { Queue }
import ./ranking
import ./state { State }
import ./stores
import ./suggestions

pub data CaseReport {
  store: Text,
  number: Int,
  code: Text,
  words: Text,
  cashier: Text,
  made_at: Moment,
}

pub data CaseFile {
  code: Text,
  queue: Queue,
  store_count: Int,
  reports: List<CaseReport>,
  evidence: Evidence,
  choices: List<Outcome>,
  answer: ShownAnswer<Product>?,
  other_answer: ShownAnswer<Product>?,  // from the latest other case for the same code
}

export query get(staff: Staff, db: State, id: Text) -> CaseFile {
  claim succeeds == db.cases.has(id)
  claim if succeeds {
    db.cases.row(id)?.code == result.code
      and suggestions.are_right_for_case(result.evidence.suggestions, db, id)
  }

  claim if succeeds {
    consistency.are_reports_of(result.evidence.reports, db, id)
      and queues.has_counts(db, id, result.evidence.reports.size, result.store_count)
  }

  // The clerk is offered each product that's close to every report, and no other.
  claim if succeeds and db.is_open(id) {
    every meant: Code {
      result.choices.has(:matched(meant)) == suggestions.is_match_for_case(db, id, meant)
    }
  }

  case = db.cases.get(id)
    else fail calls.not_found("There's no such case. Its reports may have been withdrawn.")
  evidence = answers.evidence(db, staff, id, case)
  reported = access.codes_in(db, staff, id)
  proof suggestions.matches_are_close_to_all(db, id, reported)
  other_id = db.cases.all_with_key(it => it.answered, case.code).keys().last_where(it => it != id)
  CaseFile {
    code: case.code,
    queue: queues.queue_of(db, case),
    store_count: ranking.count_stores(evidence.reports),
    reports: reports_in(db, staff, id),
    choices: choices(db, case, reported, evidence),
    evidence,
    answer: answers.shown(db, id),
    other_answer: if other_id is some(other) { answers.shown(db, other) } else { none },
  }
}

fn reports_in(db: State, staff: Staff, id: Str) -> List<CaseReport> {
  access.reports_in(db, staff, id).map(((key, report)) => CaseReport {
    store: stores.name_of(db, key.0),
    number: key.1,
    code: report.code,
    words: report.words,
    cashier: account.name_of(db, report.cashier_id),
    made_at: report.made_at,
  })
}

// Returns the answers that the server would accept, with the likeliest first.
fn choices(db: State, case: Case, reported: [Code], evidence: Evidence) -> List<Outcome> {
  claim every outcome in result {
    outcome is :added or answers.refusal(db, case.code, reported, outcome) is none
  }

  claim every it in evidence.suggestions {
    if case.answer is none and suggestions.is_close_to_all(db, reported, it.product.code) {
      result.has(:matched(it.product.code))
    }
  }

  if case.answer is not none { return [] }
  var found = evidence.suggestions.map(it => Outcome.matched(it.product.code))
  found.insert(0, :already_listed)
  found.extend([Outcome.check_again, Outcome.not_sold])
  prove every it in evidence.suggestions { found.has(:matched(it.product.code)) }
  found.retain(outcome => answers.refusal(db, case.code, reported, outcome) is none)
  if queues.queue_of(db, case) is :missing { found.insert(0, :added) }
  found
}
