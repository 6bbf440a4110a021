// These tests break each rule in `State.rules` on purpose. The mutations never do, so nothing else
// would notice if a rule were weakened or removed.
import ../share/barcode { Code }
import ./case_rows { Answer, Outcome }
import ./chain { gum, ham, ham_749, mistyped_ham, mistyped_pens, pens, soap }
import ./unicode_chars { chars_with }

const product = Product { name: "An item", price: 1.29 }

// Ann has made three reports. The cases for the gum and the slip are open, and the other is
// answered.
pub fn sample_state() -> State {
  var sample = State {}
  sample.products.insert(pens, product)
  for id in ["north", "south"] { sample.stores.insert(id, Store { name: id }) }
  for (user_id, store_id) in [("ann", "north"), ("al", "north"), ("bo", "south")] {
    sample.workplaces.insert(user_id, store_id)
  }

  for number, (id, code) in [("gum", gum), ("slip", mistyped_pens), ("answered", pens)] {
    open_case(edit sample, id, code)
    put_report(edit sample, ("north", number), "ann", id, code)
  }

  answer(edit sample, "answered", :already_listed)
  sample
}

pub fn open_case(edit db: State, id: Str, code: Code) {
  db.cases.put(id, Case { code, opened_at: Moment.epoch() })
}

pub fn put_report(edit db: State, key: ReportKey, cashier_id: Str, case_id: Str, code: Code) {
  report = Report { code, words: "An item", cashier_id, case_id, made_at: Moment.epoch() }
  db.reports.put(key, Private(key.0, report))
  _ = db.stores.update(key.0, it => { it.last_report_number = max(it.last_report_number, key.1) })
}

fn set_last_number(edit db: State, store_id: Str, number: Int) {
  _ = db.stores.update(store_id, it => { it.last_report_number = number })
}

pub fn report_in_new_case(edit db: State, code: Code) {
  open_case(edit db, "new", code)
  put_report(edit db, ("south", 1), "bo", "new", code)
}

fn withdraw_gum(edit db: State) {
  db.reports.remove(("north", 0))
  db.cases.remove("gum")
}

pub fn answer(edit db: State, id: Str, outcome: Outcome, clerk_id: Str = "cleo") {
  given = Answer { outcome, note: "", clerk_id, given_at: Moment.epoch() }
  _ = db.cases.update(id, case => { case.answer = given })
}

fn add_gum(edit db: State, outcome: Outcome) {
  db.products.put(gum, product)
  answer(edit db, "gum", outcome)
}

table role_of(user_id: Str) -> Role {
  "admin" => :admin
  "cleo"  => :clerk
  else    => :cashier
}

// Returns the rule that stops `user_id` from making this edit to the sample, if any does.
fn broken_by(user_id: Str, make_edit: fn(edit State)) -> Text? {
  before = sample_state()
  var after = copy before
  var tx = saved_state.fake_tx(user_id, Moment.epoch(), role_of(user_id).rank())
  make_edit(edit after)
  saved_state.run_rules(before, after, edit tx)
  tx.broken_rule.map(rule => "{rule.text()}")
}

test "only head office can set someone else's name" {
  expect broken_by(each("ann", "cleo"), db => db.names.put("ann", "Ann")) is none
  expect broken_by("bo", db => db.names.put("ann", "Ann")) is not none
}

test "only clerks change the product list" {
  rule = "only clerks change the product list"
  expect broken_by("cleo", db => db.products.put(soap, product)) is none
  expect broken_by("ann", db => db.products.put(gum, product)) == rule
  expect broken_by("ann", db => db.products.remove(pens)) == rule
}

test "a code that fails its check is never a product" {
  code = each("4006381333932", "96385075", "036000291452", "0", "")
  expect broken_by("admin", db => db.products.put(code, product))
    == "a code that fails its check is never a product"
}

test "a product's code is in its main form, and so is a case's" {
  code = each("04963406", "0000096385074")
  expect broken_by("admin", db => db.products.put(code, product))
    == "a product's code is in its main form"
  expect broken_by("bo", db => report_in_new_case(edit db, code))
    == "a case's code is in its main form"
}

test "a product's code isn't a pack's label, and nor is a case's" {
  expect broken_by("admin", db => db.products.put(ham, product)) is none
  expect broken_by("admin", db => db.products.put(ham_749, product))
    == "a product's code isn't a pack's label"
  expect broken_by("bo", db => {
    report_in_new_case(edit db, ham)
    open_case(edit db, "other", ham_749)
  }) == "a case's code isn't a pack's label"
}

test "only admins name stores, and none is removed" {
  (rule, id) = ("only admins name stores, and none is removed", each("south", "east"))
  expect broken_by("admin", db => db.stores.put(id, Store { name: "New" })) is none
  expect broken_by("cleo", db => db.stores.put(id, Store { name: "New" })) == rule
  expect broken_by("admin", db => db.stores.remove("north")) == rule
}

fn broken_by_naming(first: StoreName, second: StoreName) -> Text? {
  broken_by("admin", db => {
    _ = db.stores.update("north", it => { it.name = first })
    db.stores.put("east", Store { name: second })
  })
}

test "no two stores' names look alike, whatever spaces and invisible characters they have" {
  (rule, spaces) = ("no two stores' names look alike", chars_with("White_Space"))
  for it in spaces {
    expect broken_by_naming("North Gate", "{it}north{it}GATE{it}") == rule
    expect broken_by_naming("North{it} {it}Gate", "North Gate") == rule
    expect broken_by_naming("North{it}Gate", "Northgate") is none
  }

  for it in chars_with("Default_Ignorable_Code_Point") + chars_with("Cc") {
    if spaces.has(it) { continue }
    expect broken_by_naming("Café Gate", "{it} Cafe{it}\u{301} {it} Ga{it}te") == rule
    expect broken_by_naming("North{it}Gate", "North Gate") is none
  }
}

test "stores that an earlier release let look alike still take reports, and can be renamed" {
  var before = sample_state(), tx = saved_state.fake_tx("bo", Moment.epoch(), Role.admin.rank())
  before.stores.put("east", Store { name: "south\u{200b}" })
  var after = copy before
  put_report(edit after, ("south", 1), "bo", "gum", gum)
  _ = after.stores.update("east", it => { it.name = each("south\u{200b}", "East") })
  saved_state.run_rules(before, after, edit tx)
  expect tx.broken_rule is none
}

test "only clerks put someone in a store" {
  rule = "only clerks put someone in a store"
  expect broken_by("cleo", db => db.workplaces.put("ann", "south")) is none
  expect broken_by("ann", db => db.workplaces.put("ann", "south")) == rule
  expect broken_by("cleo", db => db.workplaces.put("ann", "nowhere")) == rule
}

test "only cashiers have a store" {
  (role, had_store) = (each(Role.all), each(true, false))
  var tx = saved_state.fake_tx("admin", Moment.epoch(), Role.admin.rank())
  id = members.add_account(edit tx, "di@example.com", members.no_password(), database).id
  members.set_role(edit tx, id, role.rank(), members.allowed_by_app(), database)

  var placed = sample_state()
  placed.workplaces.put(id, "north")
  saved_state.run_rules(if had_store { copy placed } else { sample_state() }, placed, edit tx)
  expect tx.broken_rule.map(rule => "{rule.text()}")
    == if role is :cashier { none } else { "only cashiers have a store" }
}

test "a report is its cashier's, at their own store" {
  rule = "a report is its cashier's, at their own store"
  expect broken_by("bo", db => put_report(edit db, ("south", 1), "bo", "gum", gum)) is none
  expect broken_by("bo", db => put_report(edit db, ("north", 9), "bo", "gum", gum)) == rule
  expect broken_by("al", db => put_report(edit db, ("north", 9), "ann", "gum", gum)) == rule
  expect broken_by("al", db => put_report(edit db, ("north", 0), "al", "gum", gum)) == rule
  expect broken_by(each("al", "admin"), db => db.reports.remove(("north", 0))) == rule
}

test "a store's report number never goes back" {
  rule = "a store's report number never goes back"
  expect broken_by("ann", db => set_last_number(edit db, "north", 1)) == rule
  expect broken_by("admin", db => db.stores.put("north", Store { name: "New" })) == rule
}

test "a new report gets a number that its store hasn't used" {
  rule = "a new report gets a number that its store hasn't used"
  expect broken_by("bo", db => put_report(edit db, ("south", 0), "bo", "gum", gum)) == rule
  expect rule == broken_by("bo", db => {
    put_report(edit db, ("south", 2), "bo", "gum", gum)
    set_last_number(edit db, "south", 1)
  })
}

test "a report only joins or leaves an open case for its code" {
  rule = "a report only joins or leaves an open case for its code"
  case_id = each("answered", "gum", "nowhere")
  expect broken_by("bo", db => put_report(edit db, ("south", 1), "bo", case_id, pens)) == rule
  expect broken_by("ann", db => withdraw_gum(edit db)) is none
  expect broken_by("ann", db => db.reports.remove(("north", 2))) == rule
}

pub fn report_label(edit db: State, label: Code, case_code: Code) {
  open_case(edit db, "new", case_code)
  put_report(edit db, ("south", 1), "bo", "new", label)
}

test "a pack's report only joins its own item's case" {
  expect broken_by("bo", db => report_label(edit db, ham_749, ham)) is none
  for (label, case_code) in [(ham_749, ham_749), ("0254321004258", ham), (mistyped_ham, ham)] {
    expect broken_by("bo", db => report_label(edit db, label, case_code))
      == "a report only joins or leaves an open case for its code"
  }
}

test "a report never loses its case" {
  rule = "a report never loses its case"
  expect broken_by("cleo", db => db.cases.remove("gum")) == rule
  expect broken_by("cleo", db => open_case(edit db, "gum", pens)) == rule
}

test "a valid code never has two open cases" {
  expect broken_by("bo", db => open_case(edit db, "new", gum))
    == "a valid code never has two open cases"
  code = each(pens, mistyped_pens)
  expect broken_by("bo", db => report_in_new_case(edit db, code)) is none
}

test "a case always has a report" {
  rule = "a case always has a report"
  expect broken_by("bo", db => open_case(edit db, "new", pens)) == rule
  expect broken_by("ann", db => db.reports.remove(("north", 0))) == rule
}

test "a code that fails its check has a case for each report" {
  expect broken_by("bo", db => put_report(edit db, ("south", 1), "bo", "slip", mistyped_pens))
    == "a code that fails its check has a case for each report"
}

test "adding a product answers its open case" {
  rule = "adding a product answers its open case"
  expect broken_by("cleo", db => add_gum(edit db, :added)) is none
  expect broken_by("cleo", db => add_gum(edit db, :check_again)) == rule
  expect broken_by("cleo", db => db.products.put(gum, product)) == rule
}

test "an answer never changes" {
  rule = "an answer never changes"
  expect broken_by("cleo", db => answer(edit db, "answered", :check_again)) == rule
  expect broken_by("admin", db => open_case(edit db, "answered", pens)) == rule
}

test "only a clerk answers, in their own name" {
  rule = "only a clerk answers, in their own name"
  expect broken_by("cleo", db => answer(edit db, "slip", :matched(pens))) is none
  expect broken_by("ann", db => answer(edit db, "slip", :matched(pens), clerk_id: "ann")) == rule
  expect broken_by("admin", db => answer(edit db, "slip", :matched(pens))) == rule
}

test "an answer agrees with the product list" {
  rule = "an answer agrees with the product list"
  outcome =
    each(Outcome.added, Outcome.already_listed, Outcome.matched(pens), Outcome.matched("96835074"))
  expect broken_by("cleo", db => answer(edit db, "gum", outcome)) == rule
  expect broken_by("cleo", db => add_gum(edit db, :not_sold)) == rule
}

test "a match has to be close to each label in its case" {
  tea = "0720001004509"
  var before = sample_state(), tx = saved_state.fake_tx("cleo", Moment.epoch(), Role.clerk.rank())
  before.products.put(tea, product)
  report_label(edit before, "0270001004509", "0270001000006")
  other_label: Code = each("0270001004509", "0270001009757")
  put_report(edit before, (each("north", "south"), 9), "ann", "new", other_label)

  var after = copy before
  answer(edit after, "new", :matched(tea))
  saved_state.run_rules(before, after, edit tx)
  expect tx.broken_rule.map(rule => "{rule.text()}")
    == if other_label == "0270001004509" { none } else { "an answer agrees with the product list" }
}
