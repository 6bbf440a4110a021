// What the server saves, and the rules that it follows. Rows are held in memory, and each change is
// synced to a log on disk before the reply is sent.
import unicode
import server/members
import server/private_rows { Private }
import server/saved_state
import server/store
import ../share/barcode
import ../share/scale
import ./case_rows { Case, CaseIndexes, Report, ReportIndexes, ReportKey }
import ./case_rules
import ./consistency
import ./office_rules
import ./roles { Role }
import ./startup

// A form shows the message that follows each `where`.
pub type UserName = Text
  where not it.is_blank() and it.char_count() <= 100, "Enter a name of up to 100 characters."

pub type StoreName = Text
  where not it.is_blank() and it.char_count() <= 60, "Name the store, in up to 60 characters."

pub type ProductName = Text
  where not it.is_blank() and it.char_count() <= 100, "Name the product, in up to 100 characters."

pub type Amount = Decimal(2)
pub type Price = Amount where 0.01 <= it <= 99_999.99, "Enter a price from 0.01 to 99,999.99."

// A weighed item's price is per pound.
pub data Product { name: ProductName, price: Price }

pub data Store { name: StoreName, last_report_number: Int = 0 }

// Names that look alike have the same key.
pub fn store_name_key(name: Str) -> Text {
  var visible = ""
  for c in name.chars {
    is_invisible = unicode.is_default_ignorable(c) or unicode.category(c) is :control
    if c.is_space() or not is_invisible { visible.push_char(c) }
  }

  unicode.name_key(unicode.words(visible).join(" "))
}

// This isn't unique, so that the server starts on names that an earlier release let look alike.
pub data StoreIndexes { name: store.Index<Text> }

pub StoreIndexes is store.Indexes<Text, Store> {
  fn add_keys(edit self, _id: Text, saved: Store) { @name.add(store_name_key(saved.name)) }
}

pub type State {
  // By user id. Show these to others, and not email addresses.
  pub names: store.Table<Text, UserName> = store.Table(),
  pub stores: store.Table<Text, Store, store.InMemory, StoreIndexes> = store.Table(),
  pub workplaces: store.Table<Text, Text> = store.Table(),   // a store's id, by user id
  pub products: store.Table<Text, Product> = store.Table(),  // by product code
  pub cases: store.Table<Text, Case, store.InMemory, CaseIndexes> = store.Table(),

  // A report's owner is its store.
  pub reports: store.Table<ReportKey, Private<Report>, store.InMemory, ReportIndexes> =
    store.Table(),
}

pub State is store.Tables

pub fn State.is_open(self, case_id: Str) -> Bool {
  // The rules and the mutations both call this, so only this claim would notice a mistake in it.
  claim result == (@cases.row(case_id) is some(row) and row.answer is none)

  @cases.get(case_id) is some(case) and case.answer is none
}

// A valid code has at most one open case.
pub fn State.open_case_id(self, product_code: Str) -> Text? {
  claim if result is some(id) {
    consistency.is_open_for(self, id, product_code)
  } else {
    every id: Text { not consistency.is_open_for(self, id, product_code) }
  }

  @cases.all_with_key(it => it.open, product_code).keys().first()
}

pub fn State.report_keys(self, case_id: Str) -> List<ReportKey> {
  claim consistency.are_reports_of(result, self, case_id)

  @reports.all_with_key(it => it.case, case_id).keys()
}

pub fn State.report_count(self, case_id: Str) -> Int {
  claim every key: ReportKey {
    if consistency.is_in_case(self, key, case_id) { result > 0 }
  }

  claim if result > 0 { consistency.has_report(self, case_id) }
  claim every key: ReportKey {
    every other: ReportKey {
      if consistency.is_in_case(self, key, case_id)
          and consistency.is_in_case(self, other, case_id) {
        key == other or result > 1
      }
    }
  }

  spec rows = @reports.rows_with(it => it.case, case_id)
  spec keys = rows.keys()
  prove every key: ReportKey {
    if keys.size == 1 and rows.has(key) { key == keys[0] }
  }

  prove if keys.size > 0 { consistency.is_in_case(self, keys[0], case_id) }
  @reports.count_by(it => it.case, case_id)
}

pub const database = saved_state.Database<State>.new()

// Users sign in with an email address that they've shown is theirs. Their session is in a cookie.
pub const store_options: saved_state.Options = saved_state.Options {
  members: members.Options {
    token_transport: :cookie,
    names: :confirmed_emails,
    // So that an admin who leaves can be removed by another. Any admin can then demote or disable
    // the rest, so say that in your README.
    top_role: Role.admin.rank(),
  },
}

pub State is saved_state.Stored {
  keeps_members = true
  keeps_jobs = true
  staff_role = Role.clerk.rank()  // The lowest rank for an export that takes `Staff`.

  // These run after every change, and nothing is saved if one is broken. state.tests breaks them
  // all on purpose.
  fn rules(before: State, after: State, edit tx: saved_state.Tx) {
    // A new table won't compile until it's listed here, so that it isn't left without rules.
    State { names: _, stores: _, workplaces: _, products: _, cases: _, reports: _ } = after

    // Proved: each of these ends in a `proved require`, so no mutation can break it.
    office_rules.only_admins_name_stores(before, after, edit tx)
    office_rules.only_clerks_place_people(before, after, edit tx)
    office_rules.only_clerks_change_products(before, after, edit tx)
    case_rules.reports_are_their_cashiers(before, after, edit tx)
    case_rules.report_numbers_never_go_back(before, after, edit tx)
    case_rules.new_reports_have_unused_numbers(before, after, edit tx)
    case_rules.reports_join_and_leave_open_cases(before, after, edit tx)
    case_rules.reports_keep_their_cases(before, after, edit tx)
    case_rules.cases_have_main_forms(before, after, edit tx)
    case_rules.cases_are_not_for_packs(before, after, edit tx)
    case_rules.valid_codes_have_one_open_case(before, after, edit tx)
    case_rules.answers_are_final(before, after, edit tx)
    case_rules.answers_are_from_clerks(before, after, edit tx)
    case_rules.answers_fit_the_list(before, after, edit tx)

    // Proved of the rows themselves, by the two lines that follow.
    case_rules.cases_have_reports(before, after, edit tx)
    case_rules.mistyped_reports_are_alone(before, after, edit tx)
    case_rules.new_products_answer_their_cases(before, after, edit tx)
    if not tx.skips_proof {
      proved require if consistency.holds(before) { consistency.holds(after) }
      proved require if consistency.holds(before) {
        every id: Text { case_rules.is_answered_if_added(before, after, id) }
      }
    }

    // Not proved, and only checked here.
    office_rules.only_clerks_name_others(before, after, edit tx)
    office_rules.store_names_look_different(before, after, edit tx)
    office_rules.only_cashiers_have_stores(before, after, edit tx)
  }

  // These also run at a start, on rows that another release saved.
  fn invariants(before: State, after: State, edit checks: saved_state.Checks) {
    startup.check_product_codes(before, after, edit checks)
    rows_agree = startup.check_reports_and_cases(before, after, edit checks)
    proved require if consistency.holds(before) and rows_agree and checks.have_passed() {
      consistency.holds(after)
    }
  }
}
