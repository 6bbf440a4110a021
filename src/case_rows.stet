// The saved rows for reports and cases.
//
// A report has no answer of its own. It names its case, and the case holds the one answer, so
// there's no way to answer some of a case's reports and miss the others.
import server/private_rows { Private }
import server/store
import ../share/barcode { Code }
import ../share/scale

pub type Words = Text
  where not it.is_blank() and it.char_count() <= 200,
    "Say what the item is, in up to 200 characters."

pub type Note = Text where it.char_count() <= 300, "Keep the note to 300 characters."

// A store's id, and the report's number there. A number that ran across the chain would tell a
// cashier how many reports the other stores had made.
pub type ReportKey = (Text, Int)

// `code` is in its main form, so a pack keeps its own label.
pub data Report { code: Code, words: Words, cashier_id: Text, case_id: Text, made_at: Moment }

// `store_and_code` is by product code.
pub data ReportIndexes { case: store.Index<Text>, store_and_code: store.Index<(Text, Text)> }

pub ReportIndexes is store.Indexes<ReportKey, Private<Report>> {
  fn add_keys(edit self, _key: ReportKey, stored: Private<Report>) {
    report = stored.read_for_index(@case)
    @case.add(report.case_id)
    @store_and_code.add((stored.owner, scale.product_code(report.code)))
  }
}

pub type Outcome =
  | added                // The product was missing, and is now listed.
  | matched(code: Text)  // It was a typing slip, and this is the code that was meant.
  | already_listed
  | not_sold
  | check_again  // Head office couldn't tell what was meant.

pub data Answer { outcome: Outcome, note: Note, clerk_id: Text, given_at: Moment }

// `code` is a product code, so all of a weighed item's labels share a case.
pub data Case { code: Code, opened_at: Moment, answer: Answer? = none }

// `open` and `answered` are by code.
pub data CaseIndexes {
  open: store.Index<Text>,
  answered: store.Index<Text>,
  answered_at: store.Index<Moment>,
}

pub CaseIndexes is store.Indexes<Text, Case> {
  fn add_keys(edit self, _id: Text, case: Case) {
    answer = case.answer else return @open.add(case.code)
    @answered.add(case.code)
    @answered_at.add(answer.given_at)
  }
}
