// Proves that what a cashier is sent doesn't depend on other stores' reports. Nothing calls this.
// Add a function here for each new query that shows a cashier anything about reports.
part of reports

import ./lookup
import ./roles { Role }
import ./suggestions

// Whether this user is a cashier, and the two States agree on all that they may know. Other stores'
// reports and counters may differ in any way, and so may each case that their store isn't in.
pub spec fn look_alike(db: State, other: State, user: User) -> Bool {
  user.role <= Role.cashier.rank()
    and identical(db.names, other.names)
    and identical(db.workplaces, other.workplaces)
    and identical(db.products, other.products)
    and every key: ReportKey {
      if is_from_own_store(db, user, key) or is_from_own_store(other, user, key) {
        identical(db.reports.row(key), other.reports.row(key))
          and if report_at(db, key) is some(own) {
            identical(db.cases.row(own.case_id), other.cases.row(own.case_id))
          }
      }
    }
}

spec fn is_from_own_store(db: State, user: User, key: ReportKey) -> Bool {
  db.workplaces.row(user.id) is some(store_id)
    and (key.0 == store_id or db.reports.row(key)?.owner == store_id)
}

type Outcome<T, E> = replied(T) | refused(E)

fn outcome<T, E>(ask: fn() -> T fails E) -> Outcome<T, E> {
  :replied(ask() catch refusal { return :refused(refusal) })
}

// The list is the same in both States, with its order, its page count and any refusal.
pub fn list_tells_nothing(
  db: State,
  other: State,
  user: User,
  showing: Showing,
  search: Text,
  page: Int,
) -> ProofOnly<Bool> fails nothing {
  claim result

  reply = outcome(() => list(user, db, showing: showing, search: search, page: page))
  other_reply = outcome(() => list(user, other, showing: showing, search: search, page: page))
  prove if look_alike(db, other, user) { identical(reply, other_reply) } by {
    same_keys_for(db, other, user, showing)
    query = Query { search, page, page_size }
    if keys_for(db, user, showing) returns keys and terms_in(query) returns terms {
      same_matches(db, other, user, keys, terms)
      if matching(db, user, keys, terms) returns found and query.page_of(found) returns shown {
        same_shown(db, other, user, shown.rows)
      }
    }
  }

  proof_only(not look_alike(db, other, user) or identical(reply, other_reply))
}

pub fn lookup_tells_nothing(db: State, other: State, user: User, code: Code) -> ProofOnly<Bool>
    fails nothing {
  claim result

  reply = outcome(() => lookup.find(user, db, code))
  other_reply = outcome(() => lookup.find(user, other, code))
  prove if look_alike(db, other, user) { identical(reply, other_reply) } by {
    same_reports_of_code(db, other, user, code)
    prove identical(suggestions.for_code(db, code), suggestions.for_code(other, code))
  }

  proof_only(not look_alike(db, other, user) or identical(reply, other_reply))
}

// The rest are lemmas. Each says that one step of a reply gives the same in both States.

proof fn same_keys_for(db: State, other: State, user: User, showing: Showing) {
  require look_alike(db, other, user)
  claim if keys_for(db, user, showing) returns keys
      and keys_for(other, user, showing) returns other_keys {
    identical(keys, other_keys)
  }

  store_id = db.workplaces.row(user.id) else return
  reports_look_alike(db, other, user)
  same_keys(db, other, user, store_id)
}

proof fn same_reports_of_code(db: State, other: State, user: User, code: Str) {
  require look_alike(db, other, user)
  claim if of_code(db, user, code) returns found
      and of_code(other, user, code) returns other_found {
    identical(found, other_found)
  }

  store_id = db.workplaces.row(user.id) else return
  same_shown(db, other, user, keys_of_code(db, store_id, code))
  same_keys_of_code(db, other, user, store_id, code)
}

proof fn same_shown(db: State, other: State, user: User, keys: [ReportKey]) {
  require look_alike(db, other, user)
  claim identical(all_shown(db, user, keys), all_shown(other, user, keys))

  reports_look_alike(db, other, user)
}

proof fn same_matches(db: State, other: State, user: User, keys: List<ReportKey>, terms: [Term]) {
  require look_alike(db, other, user)
  claim if matching(db, user, keys, terms) returns found
      and matching(other, user, keys, terms) returns other_found {
    identical(found, other_found)
  }

  if terms.size > 0
      and matching(db, user, keys, terms) returns _
      and matching(other, user, keys, terms) returns _ {
    filter_same(keys, key => matches(db, user, key, terms), key => matches(other, user, key, terms))
  }
}

proof fn reports_look_alike(db: State, other: State, user: User) {
  require look_alike(db, other, user)
  claim every key: ReportKey {
    identical(access.report(db, user, key), access.report(other, user, key))
  }

  claim every key: ReportKey { identical(shown(db, user, key), shown(other, user, key)) }

  claim every key: ReportKey { answered_at(db, user, key) == answered_at(other, user, key) }
}

proof fn same_keys(db: State, other: State, user: User, store_id: Text) {
  require look_alike(db, other, user) and db.workplaces.row(user.id) == store_id
  claim identical(newest_keys(db, store_id), newest_keys(other, store_id))

  keys = newest_keys(db, store_id)
  other_keys = newest_keys(other, store_id)
  prove every key in keys { other_keys.has(key) }
  prove every key in other_keys { keys.has(key) }
  prove every i in 1..keys.size { keys[i] < keys[i - 1] }
  prove every i in 1..other_keys.size { other_keys[i] < other_keys[i - 1] }
  same_members_sorted(keys, other_keys, (x, y) => y.1 < x.1)
}

proof fn same_keys_of_code(db: State, other: State, user: User, store_id: Text, code: Str) {
  require look_alike(db, other, user) and db.workplaces.row(user.id) == store_id
  claim identical(keys_of_code(db, store_id, code), keys_of_code(other, store_id, code))

  keys = keys_of_code(db, store_id, code)
  other_keys = keys_of_code(other, store_id, code)
  prove every key in keys { other_keys.has(key) }
  prove every key in other_keys { keys.has(key) }
  prove every i in 1..keys.size { keys[i] > keys[i - 1] }
  prove every i in 1..other_keys.size { other_keys[i] > other_keys[i - 1] }
  same_members_sorted(keys, other_keys, (x, y) => x < y)
}
