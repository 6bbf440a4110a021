// Saved reports and cases that stop a start. state.tests has the rules about products' codes.
import ../share/barcode { Code }
import ./chain { gum, ham, ham_749, mistyped_ham, mistyped_pens, pens, soap }
import ./state { answer, open_case, put_report, report_in_new_case, report_label, sample_state }

// Returns whether the server would start on the sample, if another release had made this edit.
fn would_start(make_edit: fn(edit State)) -> Bool {
  var saved = sample_state()
  make_edit(edit saved)
  all_rows_pass(saved)
}

test "a start refuses a report that has lost its case, or a second open case" {
  code = each(pens, mistyped_pens)
  expect would_start(db => report_in_new_case(edit db, code))

  expect not would_start(db => db.cases.remove("gum"))
  expect not would_start(db => open_case(edit db, "gum", pens))
  expect not would_start(db => report_in_new_case(edit db, gum))
}

test "a start refuses a case that has no report, or two that are mistyped" {
  expect not would_start(db => db.reports.remove(("north", 0)))
  expect not would_start(db => put_report(edit db, ("south", 1), "bo", "slip", mistyped_pens))
}

test "every row is tested if there were no cases before, as at a start" {
  var saved = State {}, tx = saved_state.fake_tx("ann", Moment.epoch())
  put_report(edit saved, ("north", 1), "ann", "nowhere", gum)
  saved_state.run_rules(saved, saved, edit tx)
  expect tx.broken_rule.map(rule => "{rule.text()}") == "the saved reports and cases agree"
}

// Returns why the server wouldn't start on the sample's cases, if an earlier release had made this
// edit.
fn refusal_of(make_edit: fn(edit State)) -> Text? {
  var saved = sample_state()
  make_edit(edit saved)
  refuse_outdated_cases(saved) catch refusal { return "{refusal}" }
  none
}

test "a start names a case's code that's now read differently" {
  code = each("04963406", "00001250", "0000096385074", ham_749)
  expect refusal_of(db => report_in_new_case(edit db, code)) is some(why) and why.contains(code)
  expect refusal_of(db => answer(edit db, "slip", :matched(code))) is some(why)
    and why.contains(code)
}

test "a start takes a code that now fails its check for a slip, and names it if it can't" {
  expect refusal_of(db => report_in_new_case(edit db, each("04963400", "04963436", soap))) is none

  var saved = sample_state()
  report_in_new_case(edit saved, "04963400")
  put_report(edit saved, ("south", 2), "bo", "new", "04963400")
  expect refuse_outdated_cases(saved) fails why and "{why}".contains("04963400")
}

test "a start takes a weighed item's case, a mistyped label, and 13 digits that begin with 2" {
  (label, case_code) =
    each((ham_749, ham), (mistyped_ham, mistyped_ham), ("2123456007497", "2123456007497"))
  expect refusal_of(db => report_label(edit db, label, case_code)) is none
  expect would_start(db => report_label(edit db, label, case_code))
}

test "rows that disagree pass the invariants only if they're then refused by their code" {
  (code, is_named): (Code, Bool) = each(("04963400", true), (mistyped_pens, false))
  var before = State {}, tx = saved_state.fake_tx("ann", Moment.epoch())
  for number in 1..=2 {
    put_report(edit before, ("north", number), "ann", "shared", code)
  }

  var saved = copy before
  open_case(edit saved, "shared", code)

  saved_state.run_rules(before, saved, edit tx)
  if is_named {
    expect tx.broken_rule is none
    expect refuse_outdated_cases(saved) fails why and "{why}".contains(code)
  } else {
    expect tx.broken_rule.map(rule => "{rule.text()}") == "the saved reports and cases agree"
  }
}
