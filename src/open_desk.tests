// A desk can stay open through an upgrade, and its old page then draws what the new server sends.
import calls
import json { Json }
import server/scenarios { TestClient }
import server/two_worlds
import ../share/barcode { Code }
import ./answers
import ./chain {
  Chain, answer_first, answers_to, ham, ham_1205, ham_310, ham_749, milk, mistyped_ham, new_chain,
  seen_case, send_report,
}
import ./lookup
import ./main { play }
import ./products { Price }
import ./queues { Queue }

with scenarios

// A page from before weighed items reads these parts of a reply. It draws each product's price with
// the bars of its code, and if it can't read the reply, it asks for a reload.
data OldProduct { code: Text, name: Text, price: Price }
data OldFindings { product: OldProduct? }
data OldAnswer { product: OldProduct? }
data OldReport { answer: OldAnswer? }
data OldPage { reports: List<OldReport> }

OldFindings is Json
OldPage is Json

// These are that page's own addresses, by which the server knows what it expects.
const old_lookup =
  "/_calls/lookup/find?stet-names=3a3779.495411.7111fd.776093.7b3c11.daa178.f6454b.f90a50"

const old_list = "/_calls/reports/list?stet-names=776093.7b3c11.e49399.f90a50"

fn drawn(product: OldProduct?) -> Text {
  shown = product else return "no product"
  "{shown.name} {shown.price} {shown.code}"
}

fn old_desk_shows(cashier: TestClient, code: Str) -> Text {
  reply = cashier.post(old_lookup, "\{\"code\":\"{code}\"}")
  expect reply.status() == 200
  drawn((json.try_decode<OldFindings>(reply.body) else return "reload").product)
}

fn old_card_shows(cashier: TestClient) -> Text {
  reply = cashier.post(old_list, `{"showing":"everything","search":"","page":1}`)
  expect reply.status() == 200
  page = json.try_decode<OldPage>(reply.body) else return "reload"
  drawn(page.reports[0].answer?.product)
}

test "a desk from before weighed items asks for a reload in place of showing one" {
  play(() => {
    (chain, label) = (new_chain(), each("0212345016206", ham))
    send_report(chain.ann, label)
    chain.cleo.send(Server.products.add(ham_749, "Ham", 8.99))
    expect old_desk_shows(chain.bo, label) == "reload"
    expect old_card_shows(chain.ann) == "reload"
  })
}

test "a desk from before weighed items still shows an ordinary product" {
  play(() => {
    chain = new_chain()
    send_report(chain.ann, milk)
    chain.cleo.send(Server.products.add(milk, "Milk", 1.29))
    expect old_desk_shows(chain.ann, milk) == "Milk 1.29 {milk}"
    expect old_card_shows(chain.ann) == "Milk 1.29 {milk}"
  })
}

// No page, however old, can show what it isn't sent. This tries every route.
test "a cashier can't tell what a weighed item costs per pound" {
  set_time_limit(5m)
  two_worlds.run(play, worlds => {
    chain = new_chain()
    send_report(chain.ann, ham_310)
    try_adding_as_cashier(chain, :missing)
    answer_first(chain.cleo, :missing, :not_sold)
    send_report(chain.ann, ham_749)
    _ = worlds.secretly_either(
      owner: chain.cleo,
      outsiders: [copy chain.ann],
      () => chain.cleo.post_call(Server.products.add(ham, "Ham", 8.99)),
      () => chain.cleo.post_call(Server.products.add(ham, "Ham", 9.49)),
    )
    send_report(chain.ann, ham)
    try_adding_as_cashier(chain, :listed)
    answer_first(chain.cleo, :listed, :already_listed)
    send_report(chain.ann, mistyped_ham)
    try_adding_as_cashier(chain, :slips)
    answer_first(chain.cleo, :slips, :matched(ham))

    // Ann now has each kind of answer that names the item.
    expect answers_to(chain.ann) == ["Ham", "Ham", "Ham", "Ham"]
    typed: [Code] = [ham, ham_749, ham_1205, mistyped_ham]
    for code in typed { _ = chain.ann.post_call(Server.lookup.find(code)) }
  })
}

// two_worlds can't make up this call's arguments.
fn try_adding_as_cashier(chain: Chain, queue: Queue) {
  _ = chain.ann.post_call(Server.answers.add_product(seen_case(chain.cleo, queue), "Ham", 1.00))
}
