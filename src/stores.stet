// The chain's stores, and who works at each.
import calls { Edit }
import fields
import server/backend { Staff, Tx, User }
import ../share/barcode
import ./access
import ./roles
import ./state { State }

pub type StoreName = state.StoreName

pub data Store { key id: Text, name: StoreName }

export query list(_: Staff, db: State) -> List<Store> {
  db.stores.all_by(it => it.name).map(row => Store { id: row.key(), name: row.value().name })
}

export query count(_: Staff, db: State) -> Int { db.stores.size() }

// `mistyped` counts the reports that fail their check digit.
pub data StoreFigures { key id: Text, name: StoreName, reports: Int, waiting: Int, mistyped: Int }

pub StoreFigures is fields.Fields

export query figures(staff: Staff, db: State) -> List<StoreFigures> {
  db.stores.all().map(row => {
    keys = db.reports.all().under(row.key()).keys()
    made = keys.filter_map(key => access.report(db, User.of_staff(staff), key))
    StoreFigures {
      id: row.key(),
      name: row.value().name,
      reports: made.size,
      waiting: made.count(report => db.is_open(report.case_id)),
      mistyped: made.count(report => not barcode.passes_check(report.code)),
    }
  })
}

export mutation add(staff: Staff, edit db: State, edit tx: Tx, name: StoreName) -> Text {
  roles.check_at_least(staff.role, :admin)
  id = tx.new_id()
  check_name_is_free(db, id, name)
  db.stores.insert(id, state.Store { name })
  id
}

export mutation rename(staff: Staff, edit db: State, id: Text, name: Edit<StoreName>) -> StoreName {
  roles.check_at_least(staff.role, :admin)
  var store = db.stores.get(id) else fail calls.not_found("There's no such store.")
  store.name = name.over(store.name)
  check_name_is_free(db, id, store.name)
  db.stores.put(id, store)
  store.name
}

fn check_name_is_free(db: State, id: Str, name: Str) {
  alike = db.stores.all_with_key(it => it.name, state.store_name_key(name)).keys()
  if alike.first_where(other_id => other_id != id) is some(other_id) {
    fail calls.invalid("There's already a store called {name_of(db, other_id)}.")
  }
}

pub fn name_of(db: State, id: Str) -> Text { db.stores.get(id)?.name else "" }

// With no store, they can no longer see or make reports.
pub fn set_workplace(edit db: State, user_id: Str, store_id: Str?) {
  id = store_id else return db.workplaces.remove(user_id)
  if not db.stores.has(id) { fail calls.invalid("There's no such store.") }
  db.workplaces.put(user_id, id)
}
