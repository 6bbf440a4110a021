// The supermarket chain that the scenes are set in, and the steps that they share.
import calls { Seen }
import test_tabs { BrowserTab }
import extra/data_table { Query }
import server/scenarios { TestClient, wait }
import ./account { signed_in }
import ./answers { Evidence, Note }
import ./case_rows { Outcome }
import ./cases { CaseFile }
import ./people { invited }
import ./products { Product }
import ./queues { CaseRow, Queue }
import ./reports { Entry, StoreReport, Words }
import ./stores

// These all pass their check digits.
pub const milk = "5012345678900"
pub const pens = "4006381333931"
pub const soap = "0036000291452"
pub const gum = "96385074"

// These are a UPC-E and the 12 digits that it stands for.
pub const short_cola = "04963406"
pub const long_cola = "049000006346"

// Each of these has two neighbors swapped.
pub const mistyped_milk = "5012345687900"
pub const mistyped_pens = "4006381333913"

// Item 12345 is weighed, and these are its labels for packs of $7.49, $12.05 and $3.10.
pub const ham = "0212345000007"
pub const ham_749 = "0212345007495"
pub const ham_1205 = "0212345012055"
pub const ham_310 = "0212345003107"

// One digit of the $7.49 label's price is wrong.
pub const mistyped_ham = "0212345007995"

// Cleo is a clerk. Ann and Al work at Northgate, Bo at Southbank, and Wes at Westfield.
pub data Chain {
  cleo: TestClient,
  ann: TestClient,
  al: TestClient,
  bo: TestClient,
  wes: TestClient,
  north_id: Text,
  south_id: Text,
}

pub fn new_chain() -> Chain {
  admin = signed_in("admin")
  north_id = admin.send(Server.stores.add("Northgate"))
  south_id = admin.send(Server.stores.add("Southbank"))
  west_id = admin.send(Server.stores.add("Westfield"))
  Chain {
    cleo: invited("cleo", :clerk).0,
    ann: invited("ann", store_id: north_id).0,
    al: invited("al", store_id: north_id).0,
    bo: invited("bo", store_id: south_id).0,
    wes: invited("wes", store_id: west_id).0,
    north_id,
    south_id,
  }
}

pub fn send_report(cashier: TestClient, digits: Str, words: Words = "An item") {
  _ = cashier.send(Server.reports.add(digits, words))
}

pub fn type_at_desk(cashier: TestClient, digits: Str) -> BrowserTab {
  tab = cashier.open_tab("/desk")
  tab.type("Digits under the bars", digits)
  wait(1s)
  tab
}

pub fn reports_of(cashier: TestClient) -> List<StoreReport> {
  cashier.send(Server.reports.list()).reports
}

// What the page would pass back to withdraw the store's newest report.
pub fn seen_report(cashier: TestClient) -> Seen<Entry> { Seen.of(reports_of(cashier)[0].entry) }

pub fn withdraw_newest(cashier: TestClient) {
  cashier.send(Server.reports.withdraw(seen_report(cashier)))
}

pub fn listed(clerk: TestClient) -> List<Product> {
  clerk.send(Server.products.list(Query {})).rows
}

pub fn remove_first_product(clerk: TestClient) {
  clerk.send(Server.products.remove(Seen.of(listed(clerk)[0])))
}

pub fn cases_in(clerk: TestClient, queue: Queue) -> List<CaseRow> {
  clerk.send(Server.queues.list(queue, Query {})).rows
}

pub fn first_case(clerk: TestClient, queue: Queue) -> CaseFile {
  clerk.send(Server.cases.get(cases_in(clerk, queue)[0].id))
}

// What the page would pass back to answer the queue's first case.
pub fn seen_case(clerk: TestClient, queue: Queue) -> Seen<Evidence> {
  Seen.of(first_case(clerk, queue).evidence)
}

pub fn answer_first(clerk: TestClient, queue: Queue, outcome: Outcome, note: Note = "") {
  clerk.send(Server.answers.give(seen_case(clerk, queue), outcome, note: note))
}

// Names the product in the answer to each of a store's reports, newest first.
pub fn answers_to(cashier: TestClient) -> List<Text> {
  reports_of(cashier).map(report => {
    answer = report.answer else return Text("waiting")
    Text(answer.product?.name else "no product")
  })
}
