// The clerks' lists of cases.
import fields
import extra/data_table { Query, ServerPage }
import server/backend { Staff }
import ../share/barcode
import ../share/scale
import ./access
import ./answers { ShownAnswer }
import ./case_rows { Case, Report, ReportKey }
import ./consistency { are_reports_of }
import ./products { Product }
import ./ranking { Standing }
import ./search { Term }
import ./state { State }
import ./suggestions { Suggestion }

// An open case's queue follows the product list, so it isn't saved.
pub type Queue = missing | slips | listed | answered

pub fn queue_of(db: State, case: Case) -> Queue {
  if case.answer is not none { return :answered }
  if not barcode.passes_check(case.code) { return :slips }
  if db.products.has(case.code) { :listed } else { :missing }
}

spec fn belongs_in(db: State, case_id: Str, queue: Queue) -> Bool {
  case = db.cases.row(case_id) else return false
  (is_open, is_valid) = (case.answer is none, barcode.passes_check(case.code))
  match queue {
    :missing => is_open and is_valid and not db.products.has(case.code)
    :listed => is_open and is_valid and db.products.has(case.code)
    :slips => is_open and not is_valid
    :answered => not is_open
  }
}

// `words` are from the case's first report.
pub data CaseRow {
  key id: Text,
  code: Text,
  words: Text,
  stores: Int,
  reports: Int,
  suggested: List<Text>,
  opened_at: Moment,
  answer: ShownAnswer<Product>?,
}

pub CaseRow is fields.Fields

// Gives how many cases are in each queue, in the order of `Queue.all`.
export query counts(_: Staff, db: State) -> List<Int> {
  open = db.cases.all_by(it => it.open).map(row => queue_of(db, row.value()))
  Queue.all.map(queue => {
    if queue is :answered { db.cases.size() - open.size } else { open.count(it => it == queue) }
  })
}

export query list(staff: Staff, db: State, queue: Queue, query: Query) -> ServerPage<CaseRow> {
  claim if succeeds {
    every row in result.rows {
      belongs_in(db, row.id, queue)
        and has_counts(db, row.id, row.reports, row.stores)
        and names_its_suggestions(row, db)
    }
  }

  var ids = ids_in(db, queue)
  terms = search.terms_in(query)
  if not terms.is_empty() {
    ids.retain(id => access.reports_in(db, staff, id).any(((_, it)) => is_found(it, terms)))
  }

  page = query.page_of(ids)
  ServerPage { rows: page.rows.map(id => row_for(db, staff, id)), total: page.total, query }
}

// A weighed item's case is also found by what the queue calls it.
fn is_found(report: Report, terms: [Term]) -> Bool {
  name = scale.item_title(report.code) else return search.has_all(terms, report.code, report.words)
  search.has_all(terms, report.code, "{name} {report.words}")
}

// Open cases are ranked, and answered ones come with the latest answer first.
pub fn ids_in(db: State, queue: Queue) -> List<Text> {
  claim every id in result { belongs_in(db, id, queue) }
  claim every id: Text {
    if belongs_in(db, id, queue) { result.has(id) }
  }

  claim queue is :answered or result.all_distinct(id => id)
  claim queue is :answered or any order: List<Standing> { is_true_ranking(order, db, result) }

  if queue is :answered {
    return db.cases.all_by(it => it.answered_at).reversed().keys()
  }

  ranking.ranked(standings_in(db, queue)).map(it => it.case_id)
}

fn standings_in(db: State, queue: Queue) -> List<Standing> {
  require queue is not :answered
  claim every it in result {
    belongs_in(db, it.case_id, queue) and is_true_standing(it, db)
  }

  claim every id: Text {
    if belongs_in(db, id, queue) {
      any it in result { it.case_id == id }
    }
  }

  claim result.all_distinct(it => it.case_id)

  // A proof doesn't know that `all_by` gives a row just once, but it knows that of a Map.
  open = db.cases.all_by(it => it.open).to_map()
  prove every id: Text {
    if db.is_open(id) { open.has(id) }
  }

  var standings = List<Standing>()
  for id, case in open {
    invariant every it in standings { not _rest.has(it.case_id) }
    invariant every other: Text {
      if belongs_in(db, other, queue) and not _rest.has(other) {
        any it in standings { it.case_id == other }
      }
    }

    if queue_of(db, case) == queue { standings.push(standing(db, id, case)) }
  }

  standings
}

// Whether `order` has the standings of these cases as they're saved, with the most urgent first.
spec fn is_true_ranking(order: [Standing], db: State, ids: [Text]) -> Bool {
  order.size == ids.size
    and every i in 0..ids.size {
      order[i].case_id == ids[i] and is_true_standing(order[i], db)
    }
    and every i in 1..order.size { ranking.may_precede(order[i - 1], order[i]) }
}

spec fn is_true_standing(it: Standing, db: State) -> Bool {
  db.cases.row(it.case_id)?.opened_at == it.opened_at
    and has_counts(db, it.case_id, it.reports, it.stores)
}

// Whether the case has this many reports, from this many different stores.
pub spec fn has_counts(db: State, case_id: Str, reports: Int, stores: Int) -> Bool {
  opaque
  any keys: List<ReportKey> {
    keys.size == reports
      and are_reports_of(keys, db, case_id)
      and any ids: List<Text> { ids.size == stores and ranking.are_stores_of(ids, keys) }
  }
}

pub fn standing(db: State, case_id: Str, case: Case) -> Standing {
  claim result.case_id == case_id and result.opened_at == case.opened_at
  claim has_counts(db, case_id, result.reports, result.stores)

  keys = db.report_keys(case_id)
  Standing {
    case_id,
    stores: ranking.count_stores(keys),
    reports: keys.size,
    opened_at: case.opened_at,
  }
}

spec fn names_its_suggestions(row: CaseRow, db: State) -> Bool {
  opaque
  any found: List<Suggestion> {
    suggestions.are_right_for_case(found, db, row.id)
      and row.suggested == found.map(it => title(it))
  }
}

fn title(suggestion: Suggestion) -> Text {
  // The claims on a row call this too, so only these would notice a mistake in it.
  claim result.starts_with(suggestion.product.name)
  claim scale.is_weighed(suggestion.product.code) or result == suggestion.product.name

  number = scale.item_number(suggestion.product.code) else return suggestion.product.name
  "{suggestion.product.name} (item {number})"
}

fn row_for(db: State, staff: Staff, id: Str) -> CaseRow {
  claim result.id == id and db.cases.row(id)?.code == result.code
  claim has_counts(db, id, result.reports, result.stores)
  claim names_its_suggestions(result, db)

  case = db.cases.get(id) else panic("its id has just been read from the table")
  Standing { stores, reports, .. } = standing(db, id, case)
  CaseRow {
    id,
    code: case.code,
    words: access.reports_in(db, staff, id).first()?.1.words else "",
    stores,
    reports,
    suggested: suggestions.for_all(db, access.codes_in(db, staff, id)).map(it => title(it)),
    opened_at: case.opened_at,
    answer: answers.shown(db, id),
  }
}
