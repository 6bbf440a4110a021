import test_tabs { css }
import server/scenarios { anonymous, kill, start, wait }
import ./account { joined, signed_in }
import ./answers
import ./cases
import ./chain { gum, milk, new_chain, pens, reports_of, seen_case, seen_report, send_report, soap }
import ./main { play }
import ./people { invited }
import ./products

with scenarios

test "a cashier sees their store's reports, newest first, and no other store's" {
  play(() => {
    chain = new_chain()
    send_report(chain.ann, milk, "Milk")
    send_report(chain.bo, milk, "Blue carton")
    send_report(chain.al, gum, "Gum")
    north = reports_of(chain.ann).map(it => "{it.entry.number} {it.entry.words} {it.cashier}")
    expect north == ["2 Gum al", "1 Milk ann"]
    expect reports_of(chain.bo).map(it => "{it.entry.number} {it.entry.words}") == ["1 Blue carton"]
    expect chain.ann.send(Server.reports.list(search: "blue")).reports.is_empty()
  })
}

test "nobody without a store can make or read reports" {
  play(() => {
    send_report(new_chain().ann, milk)
    for outsider in [joined("mal"), signed_in("admin")] {
      expect outsider.send(Server.reports.add(milk, "Milk")) fails e and e.kind is :forbidden
      expect outsider.send(Server.reports.list()) fails e and e.kind is :forbidden
    }

    expect anonymous().send(Server.reports.list()) fails e and e.kind is :signed_out
  })
}

test "a cashier who moves leaves their reports behind" {
  play(() => {
    chain = new_chain()
    (di, di_id) = invited("di", store_id: chain.north_id)
    send_report(di, milk)
    seen = seen_report(di)
    chain.cleo.send(Server.people.set_store(di_id, chain.south_id))
    expect reports_of(di).is_empty()
    expect di.send(Server.reports.withdraw(seen)) fails e and e.kind is :not_found
    expect reports_of(chain.ann).size == 1
  })
}

test "a wrong length is refused, and so is a cashier's second report of a waiting code" {
  play(() => {
    chain = new_chain()
    expect send_report(chain.ann, "50123456789") fails e and e.message == barcode.wrong_length
    send_report(chain.ann, soap)
    expect send_report(chain.ann, "036000291452") fails e and e.message.contains("already reported")
    send_report(chain.al, soap)
  })
}

test "only its cashier can withdraw a report, and its number isn't used again" {
  play(() => {
    chain = new_chain()
    send_report(chain.ann, milk)
    expect reports_of(chain.ann)[0].may_withdraw and not reports_of(chain.al)[0].may_withdraw
    withdrawal = Server.reports.withdraw(seen_report(chain.ann))
    expect chain.al.send(withdrawal) fails e and e.kind is :forbidden
    expect chain.bo.send(withdrawal) fails e and e.kind is :not_found

    chain.ann.send(withdrawal)
    send_report(chain.ann, milk)
    expect chain.ann.send(withdrawal) fails e and e.kind is :not_found
    expect reports_of(chain.ann).map(it => it.entry.number) == [2]
  })
}

test "a report is saved once, even if it's sent again after the server is killed" {
  play(() => {
    ann = new_chain().ann
    same_call = ann.with_header("idempotency-key", "first")
    send_report(same_call, milk)
    kill()
    start([])
    send_report(same_call, milk)
    expect reports_of(ann).size == 1
  })
}

test "a report is sent once, whatever the network does, and can be withdrawn" with test_tabs {
  play(() => {
    ann = new_chain().ann
    tab = ann.open_tab("/")
    tab.type("Digits under the bars", "5 012345 678900")
    tab.type("What is it?", "Blue carton")
    tab.set_network(each(:ok, :lost_request(1), :lost_reply(1)))
    tab.click("Send to head office")
    wait(45s)
    expect tab.texts(css(".reports h3")) == ["Blue carton"]
    expect tab.texts(css(".reports .digits")) == [milk] and tab.value("Digits under the bars") == ""

    tab.click("Withdraw report 1")
    tab.click("Withdraw it")
    expect tab.is_visible("There are no reports to show.") and reports_of(ann).is_empty()
  })
}

test "a store's reports come in pages, and can be searched" with test_tabs {
  play(() => {
    ann = new_chain().ann
    for number in 1..=12 {
      send_report(ann, (number * 1_000).zero_pad(8), "Item {number}")
    }

    (tab, titles) = (ann.open_tab("/desk?page=2"), css(".reports h3"))
    expect tab.texts(titles) == ["Item 2", "Item 1"]
    tab.type("Search reports", "item 7000")
    wait(1s)
    expect tab.texts(titles) == ["Item 7"]
  })
}

test "a cashier can see just what's waiting, or the latest answers first" with test_tabs {
  play(() => {
    chain = new_chain()
    for (code, words) in [(milk, "Milk"), (pens, "Pens"), (gum, "Gum")] {
      send_report(chain.ann, code, words)
    }

    chain.cleo.send(Server.products.add(gum, "Mint gum", 0.89))
    wait(1h)
    chain.cleo.send(Server.products.add(milk, "Oat milk", 1.29))

    (tab, titles) = (chain.al.open_tab("/"), css(".reports h3"))
    expect tab.texts(titles) == ["Gum", "Pens", "Milk"]
    tab.click("Still waiting")
    expect tab.texts(titles) == ["Pens"]
    tab.click("Latest answers")
    expect tab.texts(titles) == ["Milk", "Gum"]
    expect chain.cleo.open_tab("/cases?queue=answered").texts(css("tbody a")) == ["Milk", "Gum"]
  })
}

test "a colleague can't withdraw a report, and whoever is too late for it is told why" {
  play(() => {
    chain = new_chain()
    send_report(chain.ann, milk)
    opened = seen_case(chain.cleo, :missing)
    withdrawal = Server.reports.withdraw(seen_report(chain.ann))
    expect chain.al.send(withdrawal) fails e
      and e.message == "Only the cashier who made a report can withdraw it."

    chain.ann.send(withdrawal)
    expect chain.ann.send(withdrawal) fails e and e.message == "That report is no longer there."
    expect chain.cleo.send(Server.answers.give(opened, :not_sold)) fails e
      and e.message == "That case's reports have been withdrawn."
    expect chain.cleo.send(Server.cases.get(opened.value.case_id)) fails e
      and e.message == "There's no such case. Its reports may have been withdrawn."
  })
}
