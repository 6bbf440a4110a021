// The clerks' lists of cases.
import fields
import extra/data_table { Query, ServerPage }
import server/backend { Staff }
import ../share/barcode
import ./access
import ./case_rows { Case, Outcome }
import ./ranking { Standing }
import ./state { State }
import ./suggestions

// An open case's queue follows the product list, so it isn't saved.
pub type Queue = missing | slips | listed | answered

pub fn queue_of(db: State, case: Case) -> Queue {
  if case.answer is not none { return :answered }
  if not barcode.passes_check(case.code) { return :slips }
  if db.products.has(case.code) { :listed } else { :missing }
}

// `words` are from the case's first report.
pub data CaseRow {
  key id: Text,
  code: Text,
  words: Text,
  stores: Int,
  reports: Int,
  suggested: List<Text>,
  opened_at: Moment,
  outcome: Outcome?,
}

pub CaseRow is fields.Fields

// Gives how many cases are in each queue, in the order of `Queue.all`.
export query counts(_: Staff, db: State) -> List<Int> {
  open = db.cases.all_by(it => it.open).map(row => queue_of(db, row.value()))
  Queue.all.map(queue => {
    if queue is :answered { db.cases.size() - open.size } else { open.count(it => it == queue) }
  })
}

export query list(staff: Staff, db: State, queue: Queue, query: Query) -> ServerPage<CaseRow> {
  var ids = ids_in(db, queue)
  words = query.search_words()
  if not words.is_empty() {
    ids.retain(id => access.reports_in(db, staff, id).any(((_, report)) => report.has_all(words)))
  }

  page = query.page_of(ids)
  ServerPage { rows: page.rows.map(id => row_for(db, staff, id)), total: page.total, query }
}

// Open cases are ranked, and answered ones come with the latest answer first.
pub fn ids_in(db: State, queue: Queue) -> List<Text> {
  if queue is :answered {
    return db.cases.all_by(it => it.answered_at).reversed().keys()
  }

  var standings = List<Standing>()
  for row in db.cases.all_by(it => it.open) {
    if queue_of(db, row.value()) == queue { standings.push(standing(db, row.key(), row.value())) }
  }

  ranking.ranked(standings).map(it => it.case_id)
}

pub fn standing(db: State, case_id: Str, case: Case) -> Standing {
  keys = db.reports.all_with_key(it => it.case, case_id).keys()
  Standing {
    case_id,
    stores: ranking.count_stores(keys),
    reports: keys.size,
    opened_at: case.opened_at,
  }
}

fn row_for(db: State, staff: Staff, id: Str) -> CaseRow {
  claim result.id == id and db.cases.row(id)?.code == result.code
  claim result.suggested == suggestions.for_code(db, result.code).map(it => Text(it.product.name))

  case = db.cases.get(id) else panic("its id has just been read from the table")
  Standing { stores, reports, .. } = standing(db, id, case)
  CaseRow {
    id,
    code: case.code,
    words: access.reports_in(db, staff, id).first()?.1.words else "",
    stores,
    reports,
    suggested: suggestions.for_code(db, case.code).map(it => Text(it.product.name)),
    opened_at: case.opened_at,
    outcome: case.answer?.outcome,
  }
}
