// Who may see and do what. An export that takes `Staff` is only for clerks and admins. The others
// ask here, and this is the only way to look inside a report.
import calls
import server/backend { Staff, User }
import server/private_rows
import ../share/barcode { Code }
import ./case_rows { Report, ReportKey }
import ./consistency
import ./roles { Role }
import ./state { State }

// This is true of admins too.
pub fn is_clerk(user: User) -> Bool { user.role >= Role.clerk.rank() }

// Returns the id of the store where a cashier works, and refuses anyone who has none.
pub fn workplace(db: State, user: User) -> Text {
  if is_clerk(user) {
    fail calls.forbidden("That's for cashiers. You'll find their reports under Cases.")
  }

  db.workplaces.get(user.id) else fail calls.forbidden("Head office hasn't put you in a store yet.")
}

// Returns none if there's no such report, or if the user may not see it.
pub fn report(db: State, user: User, key: ReportKey) -> Report? {
  claim (result is not none)
    == (db.reports.row(key) is some(row)
      and (user.role > Role.cashier.rank() or db.workplaces.row(user.id) == row.owner))

  stored = try db.reports.get(key)
  store_id = if is_clerk(user) { copy stored.owner } else { try db.workplaces.get(user.id) }
  stored.read(private_rows.read_as(store_id))
}

// Returns a case's reports from every store, oldest first.
pub fn reports_in(db: State, staff: Staff, case_id: Str) -> List<(ReportKey, Report)> {
  keys = db.report_keys(case_id)
  var found = keys.filter_map(key => (key, try report(db, User.of_staff(staff), key)))
  found.sort_by(((_, saved)) => saved.made_at)
  found
}

// Returns the code of each of a case's reports. Those differ only for a weighed item.
pub fn codes_in(db: State, staff: Staff, case_id: Str) -> List<Code> {
  claim consistency.are_codes_of(result, db, case_id)

  db.report_keys(case_id).map(key => {
    saved = report(db, User.of_staff(staff), key) else panic("head office can open every report")
    saved.code
  })
}

// Returns why the user may not withdraw this report, or none if they may. The list asks this too,
// so the page offers only what the server would allow.
pub fn withdrawal_refusal(db: State, user: User, saved: Report) -> Str? {
  if saved.cashier_id != user.id { return "Only the cashier who made a report can withdraw it." }
  if not db.is_open(saved.case_id) { return "Head office has already answered that report." }
  none
}
