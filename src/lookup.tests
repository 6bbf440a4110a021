// The cashier's screen.
import test_tabs { css }
import server/scenarios { becomes_true, wait }
import ./chain { gum, milk, new_chain, pens, reports_of, send_report }
import ./main { play }
import ./people { invited }

with scenarios, test_tabs

const digits_field = "Digits under the bars"

test "a cashier is told whether a code is mistyped, missing or listed" {
  play(() => {
    chain = new_chain()
    chain.cleo.send(Server.products.add(milk, "Oat milk", 1.29))
    (tab, verdict) = (chain.ann.open_tab("/"), css(".findings .alert strong"))
    tab.type(digits_field, "50123 456")
    expect tab.count(verdict) == 0
    wait(1s)
    expect tab.texts(verdict) == ["These digits don't add up"]
    tab.type(digits_field, "50123 4567")
    expect tab.is_visible("That's 9 digits. A barcode has 8, 12 or 13.")
    tab.type(digits_field, "50123 456l")
    expect tab.is_visible("A barcode has only digits.")
    tab.type(digits_field, gum)
    wait(1s)
    expect tab.texts(verdict) == ["This isn't on the price list"]
    tab.type(digits_field, milk)
    expect tab.texts(verdict) == ["This is on the price list"]
    expect tab.is_visible("Oat milk") and tab.is_visible("$1.29")

    // The guards have 6 black stripes, the left half 21, and the right half 20.
    expect tab.count(css(".bars rect")) == 47
  })
}

test "close matches show where they differ, and have no price" {
  play(() => {
    chain = new_chain()
    chain.cleo.send(Server.products.add(milk, "Oat milk", 1.29))
    chain.cleo.send(Server.products.add("5012345687902", "Rice milk", 1.49))
    chain.cleo.send(Server.products.add("5012345678917", "Soy milk", 1.19))
    chain.cleo.send(Server.products.add(pens, "Gel pens", 4.00))
    tab = chain.ann.open_tab("/")
    tab.type(digits_field, "5012345687900")
    expect tab.texts(css(".hints li > div"))
      == ["Oat milk Digits 9 and 10 are swapped", "Rice milk Digit 13 differs"]
    expect tab.texts(css(".hints .marked")) == ["7", "8", "2"]
    expect not tab.screen().contains("$")

    // This swap passes the check digit.
    tab.type(digits_field, "4006831333931")
    expect tab.texts(css(".hints li > div")) == ["Gel pens Digits 5 and 6 are swapped"]
  })
}

test "a report is sent once, whatever the network does, and can be withdrawn" {
  play(() => {
    ann = new_chain().ann
    tab = ann.open_tab("/")
    tab.type(digits_field, "5 012345 678900")
    tab.type("What is it?", "Blue carton")
    tab.set_network(each(:ok, :lost_request(1), :lost_reply(1)))
    tab.click("Send to head office")
    wait(45s)
    expect tab.texts(css(".reports h3")) == ["Blue carton"]
    expect tab.texts(css(".reports .digits")) == [milk] and tab.value(digits_field) == ""

    tab.click("Withdraw report 1")
    tab.click("Withdraw it")
    expect tab.is_visible("There are no reports to show.") and reports_of(ann).is_empty()
  })
}

test "a cashier hears of a colleague's report of the code, but not another store's" {
  play(() => {
    chain = new_chain()
    send_report(chain.al, milk, "Oat milk")
    send_report(chain.bo, milk, "Blue carton")
    tab = chain.ann.open_tab("/")
    tab.type(digits_field, milk)
    expect tab.is_visible("al reported this code as “Oat milk”.")
    expect chain.wes.send(Server.lookup.find(milk)).earlier is none
  })
}

test "a store's reports come in pages, and can be searched" {
  play(() => {
    ann = new_chain().ann
    for number in 1..=12 {
      send_report(ann, (number * 1_000).zero_pad(8), "Item {number}")
    }

    (tab, titles) = (ann.open_tab("/desk?page=2"), css(".reports h3"))
    expect tab.texts(titles) == ["Item 2", "Item 1"]
    tab.type("Search reports", "item 7000")
    wait(1s)
    expect tab.texts(titles) == ["Item 7"]
  })
}

test "a cashier can see just what's waiting, or the latest answers first" {
  play(() => {
    chain = new_chain()
    for (code, words) in [(milk, "Milk"), (pens, "Pens"), (gum, "Gum")] {
      send_report(chain.ann, code, words)
    }

    chain.cleo.send(Server.products.add(gum, "Mint gum", 0.89))
    wait(1h)
    chain.cleo.send(Server.products.add(milk, "Oat milk", 1.29))

    (tab, titles) = (chain.al.open_tab("/"), css(".reports h3"))
    expect tab.texts(titles) == ["Gum", "Pens", "Milk"]
    tab.click("Still waiting")
    expect tab.texts(titles) == ["Pens"]
    tab.click("Latest answers")
    expect tab.texts(titles) == ["Milk", "Gum"]
    expect chain.cleo.open_tab("/cases?queue=answered").texts(css("tbody a")) == ["Milk", "Gum"]
  })
}

test "a newcomer can look nothing up, and gets the form once they're put in a store" {
  play(() => {
    (chain, (di, di_id)) = (new_chain(), invited("di"))
    tab = di.open_tab("/")
    expect tab.is_visible("You're not in a store yet")
    expect di.send(Server.lookup.find(milk)) fails e and e.kind is :forbidden
    chain.cleo.send(Server.people.set_store(di_id, chain.south_id))
    expect becomes_true(15s, () => tab.is_visible("Reports from Southbank"))
  })
}

test "a code can be searched for as it was typed, and pasted with no-break spaces" {
  play(() => {
    ann = new_chain().ann
    typed = each("5-012345-678900", "5\u{a0}012345\u{a0}678900")
    send_report(ann, typed, "Oat milk")
    tab = ann.open_tab("/desk")
    tab.type("Search reports", typed)
    wait(1s)
    expect tab.texts(css(".reports h3")) == ["Oat milk"]
  })
}
