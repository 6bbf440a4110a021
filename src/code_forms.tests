// A product's code can be written in several forms, and they all have to behave as one code.
import test_tabs { css }
import server/scenarios { TestClient, wait }
import ./chain { answers_to, cases_in, listed, new_chain, send_report }
import ./main { play }
import ./product_import
import ./products

with scenarios, test_tabs

const short_cola = "04963406"
const long_cola = "049000006346"

// Types a code at the desk, and returns the text of what `selector` then finds.
fn at_desk(cashier: TestClient, digits: Str, selector: Str) -> List<Text> {
  tab = cashier.open_tab("/desk")
  tab.type("Digits under the bars", digits)
  wait(1s)
  texts = tab.texts(css(".findings {selector}"))
  tab.close()
  texts
}

test "a short code and its long form are one case and one product" {
  play(() => {
    chain = new_chain()
    send_report(chain.ann, short_cola)
    send_report(chain.bo, long_cola)
    expect cases_in(chain.cleo, :missing).map(it => it.stores) == [2]
    expect cases_in(chain.cleo, :slips).is_empty()

    expect chain.cleo.send(Server.product_import.add_all("{short_cola},Cola,1.50")).added == 1
    expect answers_to(chain.ann) == ["Cola"] and answers_to(chain.bo) == ["Cola"]
    expect chain.cleo.send(Server.products.add(long_cola, "Soda", 1.00)) fails e
      and e.message == "That code is already listed, as Cola."
    for search in [short_cola, long_cola] {
      tab = chain.cleo.open_tab("/products?search={search}")
      expect tab.texts(css("tbody td")) == ["Cola", "0049000006346", "$1.50", ""]
    }
  })
}

test "the desk finds a product by each kind of short code, and an import can't have both forms" {
  play(() => {
    chain = new_chain()
    pairs = [
      ("04252614", "042100005264"),
      ("01234531", "012300000451"),
      ("01234543", "012340000053"),
      ("01234572", "012345000072"),
    ]
    rows = "04252614,Tea,1.00\n042100005264,Tea,1.00"
    expect chain.cleo.send(Server.product_import.add_all(rows)) fails e
      and e.message == "Line 2: That code is on an earlier line too. Nothing was added."

    for (_, long) in pairs {
      chain.cleo.send(Server.products.add(long, "Item {long}", 1.00))
    }

    for (short, long) in pairs {
      expect at_desk(chain.ann, short, "strong") == ["This is on the price list", "Item {long}"]
    }
  })
}

test "eight digits that begin with 0 can't pass as an EAN-8" {
  play(() => {
    chain = new_chain()
    expect at_desk(chain.ann, "04963400", "strong") == ["These digits don't add up"]
    expect chain.cleo.send(Server.products.add("04963400", "Cola", 1.50)) fails e
      and e.message == products.failed_check
    expect listed(chain.cleo).is_empty()

    send_report(chain.ann, "04963400", "A can")
    office = chain.cleo.open_tab("/cases?queue=slips")
    office.click("A can")
    expect office.texts(css("h1 .digits")) == ["04963400"]
    expect office.has_text(css(".diagnosis"), "the other digits call for 6.")
  })
}
