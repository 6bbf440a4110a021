// The longest texts and the highest price. A limit counts characters, and an é is two bytes.
import test_tabs { BrowserTab }
import server/scenarios
import ./account { signed_in }
import ./chain { listed, milk, new_chain, reports_of, send_report, type_at_desk }
import ./main { play }
import ./stores

with scenarios, test_tabs

// Sends the form with one character too many in the field, and then with just the limit.
fn send_longest(tab: BrowserTab, field: Str, button: Str, limit: Size, refusal: Str) {
  tab.type(field, "é".repeat(limit + 1))
  tab.click(button)
  expect tab.is_visible(refusal)
  tab.type(field, "é".repeat(limit))
  tab.click(button)
}

test "a report's words may have 200 characters" {
  play(() => {
    ann = new_chain().ann
    desk = type_at_desk(ann, milk)
    refusal = "Say what the item is, in up to 200 characters."
    send_longest(desk, "What is it?", "Send to head office", 200, refusal)
    expect reports_of(ann).map(it => it.entry.words) == ["é".repeat(200)]
  })
}

test "a note may have 300 characters" {
  play(() => {
    chain = new_chain()
    send_report(chain.ann, milk, "Milk")
    office = chain.cleo.open_tab("/cases")
    office.click("Milk")
    office.click("We don't sell this")
    refusal = "Keep the note to 300 characters."
    send_longest(office, "Note for the cashiers", "Answer 1 report", 300, refusal)
    expect reports_of(chain.ann)[0].answer?.note == "é".repeat(300)
  })
}

test "a product's name may have 100 characters, and its price may be 99,999.99" {
  play(() => {
    admin = signed_in("admin")
    office = admin.open_tab("/products")
    office.click("Add a product")
    office.type("Barcode digits", milk)
    office.type("Product name", "Milk")
    office.type("Shelf price", "100000.00")
    office.click("Add to the list")
    expect office.is_visible("Enter a price from 0.01 to 99,999.99.")

    office.type("Shelf price", "99999.99")
    refusal = "Name the product, in up to 100 characters."
    send_longest(office, "Product name", "Add to the list", 100, refusal)
    expect listed(admin).map(it => "{it.name} {it.price}") == ["{"é".repeat(100)} 99999.99"]
  })
}

test "a store's name may have 60 characters" {
  play(() => {
    admin = signed_in("admin")
    refusal = "Name the store, in up to 60 characters."
    send_longest(admin.open_tab("/stores"), "New store", "Add store", 60, refusal)
    expect admin.send(Server.stores.list()).map(it => Text(it.name)) == ["é".repeat(60)]
  })
}
