// Says which answer the desk's notice repeats, in terms of the saved rows.
part of reports

import ../case_rows { Answer }

pub spec fn answer_to(db: State, key: ReportKey) -> Answer? {
  report = try report_at(db, key)
  db.cases.row(report.case_id)?.answer
}

// Whether this is the newest report of the code, at the user's store, that has been answered.
pub spec fn is_last_answered(db: State, user: User, code: Str, key: ReportKey) -> Bool {
  is_own_report_of(db, user, code, key)
    and answer_to(db, key) is not none
    and every other: ReportKey {
      if is_own_report_of(db, user, code, other) and other > key { answer_to(db, other) is none }
    }
}

spec fn is_own_report_of(db: State, user: User, code: Str, key: ReportKey) -> Bool {
  report_at(db, key) is some(report)
    and scale.product_code(report.code) == code
    and db.reports.row(key)?.owner == db.workplaces.row(user.id)
}

pub spec fn repeats(answer: DeskAnswer, db: State, key: ReportKey) -> Bool {
  answer_to(db, key) is some(given)
    and answer.outcome == given.outcome
    and answer.note == given.note
    and answer.given_at == given.given_at
    and answer.clerk == account.name_of(db, given.clerk_id)
}

pub proof fn last_answer_is_found(db: State, user: User, code: Str) {
  require of_code(db, user, code) returns _

  spec found = last_answer(of_code(db, user, code))
  claim if found is some(answer) {
    any key: ReportKey {
      is_last_answered(db, user, code, key) and repeats(answer, db, key)
    }
  }

  claim every key: ReportKey {
    if is_last_answered(db, user, code, key) { found is some(answer) and repeats(answer, db, key) }
  }

  store_id = db.workplaces.row(user.id) else return
  keys = keys_of_code(db, store_id, code)
  prove every key in keys { is_own_report_of(db, user, code, key) }
  prove every key: ReportKey {
    if is_own_report_of(db, user, code, key) { keys.has(key) }
  }

  prove every i in 1..keys.size { keys[i] > keys[i - 1] }
  prove every key in keys { shown(db, user, key) is not none }
  listed = all_shown(db, user, keys)
  prove listed.size == keys.size
  prove every i in 0..keys.size { identical(shown(db, user, keys[i]), some(listed[i])) }
  prove every i in 0..keys.size {
    if listed[i].answer is some(answer) {
      repeats(answer, db, keys[i])
    } else {
      answer_to(db, keys[i]) is none
    }
  }

  prove every i in 0..keys.size {
    every j in 0..keys.size { (keys[j] > keys[i]) == (j > i) }
  }

  last = listed.find_last_where(it => it.answer is not none) else return
  prove identical(found, listed[last].answer)
  prove is_last_answered(db, user, code, keys[last])
  prove every key: ReportKey {
    if is_last_answered(db, user, code, key) { key == keys[last] }
  }
}
