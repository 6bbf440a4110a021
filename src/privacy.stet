// Proves that what a cashier is sent doesn't depend on other stores' reports. Nothing calls this.
// Add a function here for each new query that shows a cashier anything about reports.
part of reports

import ./lookup
import ./roles { Role }
import ./suggestions

// Whether this user is a cashier, and the two States agree on all that they may know. Other stores'
// reports and counters may differ in any way, and so may each case that their store isn't in.
pub spec fn look_alike(db: State, other: State, user: User) -> Bool {
  user.role <= Role.cashier.rank()
    and identical(db.names, other.names)
    and identical(db.workplaces, other.workplaces)
    and identical(db.products, other.products)
    and every key: ReportKey {
      if is_from_own_store(db, user, key) or is_from_own_store(other, user, key) {
        identical(db.reports.row(key), other.reports.row(key))
          and if report_at(db, key) is some(own) {
            identical(db.cases.row(own.case_id), other.cases.row(own.case_id))
          }
      }
    }
}

spec fn is_from_own_store(db: State, user: User, key: ReportKey) -> Bool {
  db.workplaces.row(user.id) is some(store_id)
    and (key.0 == store_id or db.reports.row(key)?.owner == store_id)
}

type Outcome<T, E> = replied(T) | refused(E)

fn outcome<T, E>(ask: fn() -> T fails E) -> Outcome<T, E> {
  :replied(ask() catch refusal { return :refused(refusal) })
}

// The list is the same in both States, with its order, its page count and any refusal.
pub fn list_tells_nothing(
  db: State,
  other: State,
  user: User,
  showing: Showing,
  search: Text,
  page: Int,
) -> ProofOnly<Bool> fails nothing {
  claim result

  reply = outcome(() => list(user, db, showing: showing, search: search, page: page))
  other_reply = outcome(() => list(user, other, showing: showing, search: search, page: page))
  prove if look_alike(db, other, user) { identical(reply, other_reply) } by {
    same_keys_for(db, other, user, showing)
    query = Query { search, page, page_size }
    if keys_for(db, user, showing) returns keys and terms_in(query) returns terms {
      same_matches(db, other, user, keys, terms)
      if matching(db, user, keys, terms) returns found and query.page_of(found) returns shown {
        same_shown(db, other, user, shown.rows)
      }
    }
  }

  proof_only(not look_alike(db, other, user) or identical(reply, other_reply))
}

pub fn lookup_tells_nothing(db: State, other: State, user: User, code: Code) -> ProofOnly<Bool>
    fails nothing {
  claim result

  reply = outcome(() => lookup.find(user, db, code))
  other_reply = outcome(() => lookup.find(user, other, code))
  prove if look_alike(db, other, user) { identical(reply, other_reply) } by {
    same_reports_of_code(db, other, user, code)
    prove identical(suggestions.for_code(db, code), suggestions.for_code(other, code))
  }

  proof_only(not look_alike(db, other, user) or identical(reply, other_reply))
}
