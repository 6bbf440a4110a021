import calls
import tasks
import test_tabs { css }
import server/scenarios { becomes_true, wait }
import ./chain {
  cases_in, gum, ham, ham_1205, ham_310, ham_749, milk, mistyped_milk, new_chain, pens, send_report,
  soap, withdraw_newest,
}
import ./main { play }
import ./products
import ./reports

with scenarios

test "cases are ranked by stores, then by reports, and then by age" with test_tabs {
  play(() => {
    chain = new_chain()
    send_report(chain.wes, gum, "Gum")
    wait(1m)
    send_report(chain.bo, soap, "Soap")
    send_report(chain.ann, milk, "Milk")
    send_report(chain.al, milk)
    send_report(chain.bo, pens, "Pens")
    send_report(chain.ann, pens)

    tab = chain.cleo.open_tab("/")
    expect tab.texts(css("tbody a")) == ["Pens", "Milk", "Gum", "Soap"]
    expect tab.texts(css("tbody .reach")) == ["2 of 3", "1 of 3", "1 of 3", "1 of 3"]
    expect tab.texts(css("tbody td:nth-child(4)")) == ["2", "2", "1", "1"]

    send_report(chain.ann, "036000291452", "Hand soap")
    send_report(chain.wes, soap)
    expect becomes_true(15s, () => tab.texts(css("tbody a")) == ["Soap", "Pens", "Milk", "Gum"])
    tab.visit("/cases?search=hand")
    expect tab.texts(css("tbody a")) == ["Soap"]
    tab.visit("/cases?search=40063")
    expect tab.attribute(css(".fill"), "style") is some(style) and style.contains("66%")
  })
}

test "slips and listed codes are kept apart from missing products" with test_tabs {
  play(() => {
    chain = new_chain()
    chain.cleo.send(Server.products.add(milk, "Oat milk", 1.29))
    send_report(chain.bo, mistyped_milk, "Blue carton")
    for code in [mistyped_milk, milk, gum, pens, soap] { send_report(chain.ann, code) }
    send_report(chain.bo, milk)

    tab = chain.cleo.open_tab("/cases")
    expect tab.texts(css("[role=tab]"))
      == ["Missing products 3", "Typing slips 2", "Listed, but failing 1", "Answered 0"]
    tab.click("Typing slips 2")
    expect tab.texts(css("tbody a")) == ["Blue carton", "An item"]
    expect tab.texts(css("tbody td:nth-child(3)")) == ["Oat milk", "Oat milk"]
  })
}

test "a withdrawn report no longer counts, and the last one takes its case with it" {
  play(() => {
    chain = new_chain()
    send_report(chain.ann, milk)
    send_report(chain.bo, milk)
    withdraw_newest(chain.ann)
    expect cases_in(chain.cleo, :missing).map(it => (it.stores, it.reports)) == [(1, 1)]
    withdraw_newest(chain.bo)
    expect chain.cleo.send(Server.queues.counts()) == [0, 0, 0, 0]
  })
}

test "four cashiers who report a code at once share one case, in any of its forms or labels" {
  play(() => {
    chain = new_chain()
    cashiers = [copy chain.ann, copy chain.al, copy chain.bo, copy chain.wes]
    typed = each(
      [milk, milk, milk, milk],
      ["00001250", "12000050", "000012000050", "0000012000050"],
      [ham_749, ham_1205, ham_310, ham],
    )
    simulate(only: [], () => {
      _ = tasks.map_index(
        cashiers.size,
        i => cashiers[i].post_call(Server.reports.add(typed[i], "Milk")),
      )
      expect cases_in(chain.cleo, :missing).map(it => (it.stores, it.reports)) == [(3, 4)]
    })
  })
}
