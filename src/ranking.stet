// The order in which open cases should be answered.
import ./case_rows { ReportKey }

pub data Standing { case_id: Text, stores: Size, reports: Size, opened_at: Moment }

pub fn count_stores(reports: [ReportKey]) -> Size {
  claim any stores: List<Text> { stores.size == result and are_stores_of(stores, reports) }

  found = Set.of(reports.map(key => key.0))
  prove are_stores_of(found.items().map(it => it.key), reports)
  found.size
}

// Whether `stores` has each store that made one of these reports, just once, and no other.
pub spec fn are_stores_of(stores: [Text], reports: [ReportKey]) -> Bool {
  stores.all_distinct(id => id)
    and every id in stores {
      any key in reports { key.0 == id }
    }
    and every key in reports { stores.has(key.0) }
}

pub fn ranked(standings: [Standing]) -> List<Standing> {
  claim is_permutation(result, standings)
  claim every i in 1..result.size { may_precede(result[i - 1], result[i]) }

  // However many reports one store sends, they never put a case above one that more stores have
  // met.
  claim every i in 1..result.size { result[i - 1].stores >= result[i].stores }

  standings.sorted_by(it => (-it.stores, -it.reports, it.opened_at))
}

pub spec fn may_precede(above: Standing, below: Standing) -> Bool {
  if above.stores != below.stores { return above.stores > below.stores }
  if above.reports != below.reports { return above.reports > below.reports }
  above.opened_at <= below.opened_at
}
