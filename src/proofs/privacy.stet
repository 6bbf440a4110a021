// The lemmas for privacy.stet. Each says that one step of a reply gives the same in both States.
part of reports

proof fn same_keys_for(db: State, other: State, user: User, showing: Showing) {
  require look_alike(db, other, user)
  claim if keys_for(db, user, showing) returns keys
      and keys_for(other, user, showing) returns other_keys {
    identical(keys, other_keys)
  }

  store_id = db.workplaces.row(user.id) else return
  reports_look_alike(db, other, user)
  same_keys(db, other, user, store_id)
}

proof fn same_reports_of_code(db: State, other: State, user: User, code: Str) {
  require look_alike(db, other, user)
  claim if of_code(db, user, code) returns found
      and of_code(other, user, code) returns other_found {
    identical(found, other_found)
  }

  store_id = db.workplaces.row(user.id) else return
  same_shown(db, other, user, keys_of_code(db, store_id, code))
  same_keys_of_code(db, other, user, store_id, code)
}

proof fn same_shown(db: State, other: State, user: User, keys: [ReportKey]) {
  require look_alike(db, other, user)
  claim identical(all_shown(db, user, keys), all_shown(other, user, keys))

  reports_look_alike(db, other, user)
}

proof fn same_matches(db: State, other: State, user: User, keys: List<ReportKey>, terms: [Term]) {
  require look_alike(db, other, user)
  claim if matching(db, user, keys, terms) returns found
      and matching(other, user, keys, terms) returns other_found {
    identical(found, other_found)
  }

  if terms.size > 0
      and matching(db, user, keys, terms) returns _
      and matching(other, user, keys, terms) returns _ {
    filter_same(keys, key => matches(db, user, key, terms), key => matches(other, user, key, terms))
  }
}

proof fn reports_look_alike(db: State, other: State, user: User) {
  require look_alike(db, other, user)
  claim every key: ReportKey {
    identical(access.report(db, user, key), access.report(other, user, key))
  }

  claim every key: ReportKey { identical(shown(db, user, key), shown(other, user, key)) }

  claim every key: ReportKey { answered_at(db, user, key) == answered_at(other, user, key) }
}

proof fn same_keys(db: State, other: State, user: User, store_id: Text) {
  require look_alike(db, other, user) and db.workplaces.row(user.id) == store_id
  claim identical(newest_keys(db, store_id), newest_keys(other, store_id))

  keys = newest_keys(db, store_id)
  other_keys = newest_keys(other, store_id)
  prove every key in keys { other_keys.has(key) }
  prove every key in other_keys { keys.has(key) }
  prove every i in 1..keys.size { keys[i] < keys[i - 1] }
  prove every i in 1..other_keys.size { other_keys[i] < other_keys[i - 1] }
  same_members_sorted(keys, other_keys, (x, y) => y.1 < x.1)
}

proof fn same_keys_of_code(db: State, other: State, user: User, store_id: Text, code: Str) {
  require look_alike(db, other, user) and db.workplaces.row(user.id) == store_id
  claim identical(keys_of_code(db, store_id, code), keys_of_code(other, store_id, code))

  keys = keys_of_code(db, store_id, code)
  other_keys = keys_of_code(other, store_id, code)
  prove every key in keys { other_keys.has(key) }
  prove every key in other_keys { keys.has(key) }
  prove every i in 1..keys.size { keys[i] > keys[i - 1] }
  prove every i in 1..other_keys.size { other_keys[i] > other_keys[i - 1] }
  same_members_sorted(keys, other_keys, (x, y) => x < y)
}
