// The order in which open cases should be answered.
import ./case_rows { ReportKey }

pub data Standing { case_id: Text, stores: Size, reports: Size, opened_at: Moment }

pub fn count_stores(reports: [ReportKey]) -> Size { Set.of(reports.map(key => key.0)).size }

pub fn ranked(standings: [Standing]) -> List<Standing> {
  claim is_permutation(result, standings)

  // However many reports one store sends, they never put a case above one that more stores have
  // met.
  claim every i in 1..result.size { result[i - 1].stores >= result[i].stores }

  standings.sorted_by(it => (-it.stores, -it.reports, it.opened_at))
}
