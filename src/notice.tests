import calls
import test_tabs { BrowserTab, css }
import server/scenarios { becomes_true, move_clock, wait }
import ./case_rows { Outcome }
import ./chain {
  answer_first, cases_in, gum, mistyped_milk, new_chain, pens, remove_first_product, reports_of,
  send_report, type_at_desk,
}
import ./main { play }
import ./queues { Queue }
import ./products
import ./lookup

with scenarios, test_tabs

fn verdicts(tab: BrowserTab) -> List<Text> { tab.texts(css(".findings .alert strong")) }

// Returns the lines under a verdict's heading.
fn details(tab: BrowserTab) -> List<Text> {
  tab.texts(css(".findings .alert p, .findings .alert small"))
}

const not_sold = "We don't sell this"
const advice = "This isn't one of our products, so don't ring it up."
const unlisted = "This isn't on the price list"

test "the notice repeats the clerk's answer, outlasts a new report, and ends with another answer" {
  play(() => {
    chain = new_chain()
    send_report(chain.ann, pens, "Pens")
    wait(1h)
    answer_first(chain.cleo, :missing, :not_sold, note: "Supplier's sample")
    wait(2h)
    tab = type_at_desk(chain.al, pens)
    expect verdicts(tab) == [not_sold]
    expect details(tab) == [advice, "“Supplier's sample”", "cleo answered 2 hours ago"]
    expect not tab.screen().contains("missing")
    expect tab.texts(css(".findings .alert ~ .row > *"))
      == ["ann reported this code as “Pens”.", "Not sold here"]

    tab.type("What is it?", "Gel pens")
    tab.click("Send to head office")
    expect cases_in(chain.cleo, :missing).map(it => (it.code, it.reports)) == [(pens, 1)]
    tab.type("Digits under the bars", pens)
    expect verdicts(tab) == [not_sold] and details(tab).has("“Supplier's sample”")
    expect tab.texts(css(".findings .alert ~ .row > *"))
      == ["al reported this code as “Gel pens”.", "Waiting"]

    answer_first(chain.cleo, :missing, :check_again)
    expect verdicts(type_at_desk(chain.al, pens)) == [unlisted]
  })
}

test "any form of the code gets the notice in each store of the case, except while it's listed" {
  play(() => {
    chain = new_chain()
    send_report(chain.ann, "04963406")
    send_report(chain.bo, "049000006346")
    answer_first(chain.cleo, :missing, :not_sold)
    wait(5m)
    for cashier in [copy chain.ann, copy chain.bo] {
      for form in ["0049000006346", "049000006346", "04963406"] {
        desk = type_at_desk(cashier, form)
        expect verdicts(desk) == [not_sold]
        expect details(desk) == [advice, "cleo answered 5 minutes ago"]
      }
    }

    // A desk that already has the code follows the list too.
    tab = type_at_desk(chain.ann, "049000006346")
    chain.cleo.send(Server.products.add("049000006346", "Cola", 1.50))
    expect becomes_true(15s, () => verdicts(tab) == ["This is on the price list"])
    expect tab.texts(css(".findings .tag-words > *")) == ["Cola", "$1.50"]
    expect tab.count(css(".findings .bars")) == 1
    expect chain.ann.send(Server.lookup.find("04963406")).notice is none

    remove_first_product(chain.cleo)
    expect becomes_true(15s, () => verdicts(tab) == [not_sold])
  })
}

test "any label of a weighed item gets the notice, with no price and no bars" {
  play(() => {
    chain = new_chain()
    send_report(chain.ann, "233333006153")
    answer_first(chain.cleo, :missing, :not_sold)
    for label in ["233333002407", "233333000007"] {
      tab = type_at_desk(chain.al, label)
      expect verdicts(tab) == [not_sold]
      expect not tab.screen().contains("$") and tab.count(css(".bars")) == 0
    }

    expect verdicts(type_at_desk(chain.al, "233334002406")) == [unlisted]
  })
}

test "a code that fails its check never gets the notice" {
  play(() => {
    chain = new_chain()
    send_report(chain.ann, mistyped_milk)
    answer_first(chain.cleo, :slips, :not_sold)
    expect verdicts(type_at_desk(chain.ann, mistyped_milk)) == ["These digits don't add up"]
  })
}

test "close matches are shown under the notice, and confirming one ends it" {
  play(() => {
    chain = new_chain()
    chain.cleo.send(Server.products.add("720001004509", "Tea", 2.10))
    send_report(chain.ann, "270001004509")
    answer_first(chain.cleo, :missing, :not_sold)
    tab = type_at_desk(chain.ann, "270001004509")
    expect verdicts(tab) == [not_sold]
    expect tab.texts(css(".findings .alert ~ div .hints li > div"))
      == ["Tea Digits 1 and 2 are swapped"]

    send_report(chain.ann, "270001004509")
    answer_first(chain.cleo, :missing, :matched("0720001004509"))
    expect verdicts(type_at_desk(chain.ann, "270001004509")) == [unlisted]
  })
}

test "an answer that a product was added or is listed ends the notice, even once it's removed" {
  play(() => {
    chain = new_chain()
    send_report(chain.ann, gum)
    answer_first(chain.cleo, :missing, :not_sold)
    if each(true, false) {
      send_report(chain.al, gum)
      chain.cleo.send(Server.products.add(gum, "Gum", 0.89))
    } else {
      chain.cleo.send(Server.products.add(gum, "Gum", 0.89))
      send_report(chain.al, gum)
      answer_first(chain.cleo, :listed, :already_listed)
    }

    remove_first_product(chain.cleo)
    expect verdicts(type_at_desk(chain.ann, gum)) == [unlisted]

    send_report(chain.ann, gum)
    answer_first(chain.cleo, :missing, :not_sold, note: "Discontinued")
    expect details(type_at_desk(chain.ann, "0000096385074")).has("“Discontinued”")
  })
}

test "the answer that was given last counts, even if the clock was put back" {
  play(() => {
    chain = new_chain()
    wait(1h)
    for outcome in [Outcome.not_sold, Outcome.check_again, Outcome.not_sold] {
      move_clock(-10m)
      send_report(chain.ann, pens)
      answer_first(chain.cleo, :missing, outcome)
      has_notice = chain.ann.send(Server.lookup.find(pens)).notice is not none
      expect has_notice == (outcome is :not_sold)
    }
  })
}

test "another store's case doesn't start, change or end a store's notice" {
  play(() => {
    chain = new_chain()
    send_report(chain.ann, pens)
    answer_first(chain.cleo, :missing, :not_sold, note: "For Northgate")
    expect verdicts(type_at_desk(chain.bo, pens)) == [unlisted]

    before = chain.al.send(Server.lookup.find(pens))
    send_report(chain.bo, pens)
    answer_first(
      chain.cleo,
      :missing,
      each(Outcome.not_sold, Outcome.check_again),
      note: "For Southbank",
    )
    expect chain.al.send(Server.lookup.find(pens)) == before
    expect before.notice?.note == "For Northgate"
  })
}

test "showing the notice changes no report, case or answer" {
  play(() => {
    chain = new_chain()
    send_report(chain.ann, pens)
    answer_first(chain.cleo, :missing, :not_sold)
    send_report(chain.al, pens)
    (reports, queues) = (reports_of(chain.al), Queue.all.map(it => cases_in(chain.cleo, it)))
    expect verdicts(type_at_desk(chain.al, pens)) == [not_sold]
    expect reports_of(chain.al) == reports
    expect Queue.all.map(it => cases_in(chain.cleo, it)) == queues
  })
}
