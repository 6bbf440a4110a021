// Weighed items, whose labels each have a pack's price in them.
import calls { Seen }
import test_tabs { css }
import server/scenarios
import ./answers
import ./chain {
  Chain, answers_to, cases_in, first_case, ham, ham_1205, ham_310, ham_749, listed, milk, new_chain,
  reports_of, send_report,
}
import ./main { play }
import ./product_import
import ./products
import ./queues { Queue }

with scenarios, test_tabs

fn chain_that_met_ham() -> Chain {
  chain = new_chain()
  send_report(chain.ann, "212345007495", "Sliced ham")
  send_report(chain.bo, "212345012055", "Big ham")
  send_report(chain.ann, "212345003107", "Small ham")
  chain
}

test "an item's labels share a case, and a cashier can report each of them once" {
  play(() => {
    chain = chain_that_met_ham()
    expect cases_in(chain.cleo, :missing).map(it => (it.code, it.stores, it.reports))
      == [(ham, 2, 3)]
    expect reports_of(chain.ann).map(it => it.entry.code) == [ham_310, ham_749]
    expect send_report(chain.ann, "0212345007495") fails e and e.message.contains("still waiting")

    // The case is ranked like any other.
    for cashier in [copy chain.ann, copy chain.bo, copy chain.wes] { send_report(cashier, milk) }
    expect cases_in(chain.cleo, :missing).map(it => it.code) == [milk, ham]
    send_report(chain.wes, ham_749)
    expect cases_in(chain.cleo, :missing).map(it => it.code) == [ham, milk]
  })
}

test "however an item is added, it's one product, and answers the reports of all its labels" {
  play(() => {
    chain = chain_that_met_ham()
    seen = Seen.of(first_case(chain.cleo, :missing).evidence)
    match each(0, 1, 2) {
      0 => chain.cleo.send(Server.answers.add_product(seen, "Ham", 8.99))
      1 => chain.cleo.send(Server.products.add("212345016206", "Ham", 8.99))
      else => _ = chain.cleo.send(Server.product_import.add_all("0212345016206,Ham,8.99"))
    }

    expect listed(chain.cleo).map(it => "{it.code} {it.name} {it.price}") == ["{ham} Ham 8.99"]
    expect answers_to(chain.ann) == ["Ham", "Ham"] and answers_to(chain.bo) == ["Ham"]
    expect chain.cleo.send(Server.products.add("212345012055", "Gammon", 1.00)) fails e
      and e.message == "That code is already listed, as Ham."
    expect chain.cleo.send(Server.product_import.add_all("{ham_749},Gammon,1")).already_listed == 1

    send_report(chain.ann, ham_749)
    send_report(chain.bo, ham_1205)
    expect cases_in(chain.cleo, :listed).map(it => (it.code, it.reports)) == [(ham, 2)]
  })
}

test "two labels of an item in an import are a repeated code, and one answers its case" {
  play(() => {
    chain = new_chain()
    send_report(chain.ann, "254321004258")
    twice = "254321008805,Brie,12.99\n254321009994,Brie,12.99"
    expect chain.cleo.send(Server.product_import.add_all(twice)) fails e
      and e.message == "Line 2: That code is on an earlier line too. Nothing was added."
    expect chain.cleo.send(Server.product_import.add_all("254321008805,Brie,12.99")).added == 1
    expect answers_to(chain.ann) == ["Brie"]
  })
}

test "a clerk sees each report's label and pack, and lists the item by the pound" {
  play(() => {
    chain = chain_that_met_ham()
    send_report(chain.al, ham, "Ham from the shelf")
    office = chain.cleo.open_tab("/cases")
    expect office.texts(css("tbody .digits")) == ["Item 12345"]
    office.click("Sliced ham")
    expect office.texts(css("h1")) == ["Item 12345"]
    expect office.has_text(css(".diagnosis"), "a weighed item that isn't on the price list")
    expect office.texts(css(".pack > *"))
      == [ham_749, "$7.49", ham_1205, "$12.05", ham_310, "$3.10", ham, "No pack price"]

    office.click("Add it to the price list")
    office.type("Product name", "Ham")
    office.type("Price per pound", "8.99")
    office.click("Answer 4 reports")
    office.visit("/products")
    expect office.texts(css("tbody td")) == ["Ham", ham, "$8.99 per pound", ""]
    office.click("Edit Ham")
    office.type("Price per pound", "9.49")
    office.click("Save")

    // A new case shows the listed item, and the earlier answer.
    send_report(chain.bo, ham_310)
    for (queue, labels) in [(Queue.answered, 1), (Queue.listed, 2)] {
      office.visit("/cases/{cases_in(chain.cleo, queue)[0].id}")
      expect office.has_text(css(".diagnosis"), "a weighed item that is on the price list")
      expect office.texts(css(".price")) == List.filled(labels, Text("$9.49 per pound"))
      expect office.count(css(".bars")) == 0
    }
  })
}

test "the form for a new product asks for a price per pound once it has a label" {
  play(() => {
    office = new_chain().cleo.open_tab("/products")
    office.click("Add a product")
    for ordinary in ["2123456007497", "212345007995"] {
      office.type("Barcode digits", ordinary)
      expect office.is_visible("Shelf price")
    }

    office.type("Barcode digits", "2 12345 00749 5")
    office.type("Product name", "Ham")
    office.type("Price per pound", "8.99")
    office.click("Add to the list")
    expect office.texts(css("tbody td")) == ["Ham", ham, "$8.99 per pound", ""]
  })
}
