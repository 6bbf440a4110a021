// A code that's pasted from a web page or a document can have other things between its digits.
import test_tabs { css }
import extra/data_table { Query }
import server/scenarios
import ./chain { cases_in, listed, milk, new_chain, send_report, type_at_desk }
import ./main { play }
import ./product_import
import ./products

with scenarios, test_tabs

test "a code with an unusual hyphen or an invisible character is that code" {
  play(() => {
    chain = new_chain()
    gap = each("\u{ad}\u{200b}\u{ff0d}\u{fe63}\u{2212}\u{2060}\u{feff}\u{200e}".chars.list())
    pasted = "5012345{gap}678900"
    send_report(chain.ann, milk)
    send_report(chain.bo, pasted)
    expect cases_in(chain.cleo, :missing).map(it => (it.code, it.reports)) == [(milk, 2)]

    if each(false, true) {
      chain.cleo.send(Server.products.add(pasted, "Milk", 1.29))
    } else {
      _ = chain.cleo.send(Server.product_import.add_all("{pasted},Milk,1.29"))
    }

    expect listed(chain.cleo).map(it => it.code) == [milk]
    expect type_at_desk(chain.wes, pasted).texts(css(".label-words strong")) == ["Milk"]
    expect chain.cleo.send(Server.products.list(Query { search: pasted })).total == 1
  })
}

test "a code with a letter or another mark in it is refused, and finds nothing" {
  play(() => {
    (chain, pasted) = (new_chain(), each("5012345x678900", "5012345.678900"))
    expect send_report(chain.ann, pasted) fails e and e.kind is :invalid
    expect chain.cleo.send(Server.products.add(pasted, "Milk", 1.29)) fails e and e.kind is :invalid
    expect chain.cleo.send(Server.product_import.add_all("{pasted},Milk,1.29")) fails e
      and e.kind is :invalid

    chain.cleo.send(Server.products.add(milk, "Milk", 1.29))
    expect type_at_desk(chain.ann, pasted).is_visible("A barcode has only digits.")
    expect chain.cleo.send(Server.products.list(Query { search: pasted })).total == 0
  })
}
