// What the desk says as a code is typed. close_matches.tests and notice.tests have the rest.
import test_tabs { css }
import server/scenarios { becomes_true, wait }
import ./chain { gum, milk, new_chain, send_report }
import ./main { play }
import ./people { invited }

with scenarios, test_tabs

const digits_field = "Digits under the bars"

test "a cashier is told whether a code is mistyped, missing or listed" {
  play(() => {
    chain = new_chain()
    chain.cleo.send(Server.products.add(milk, "Oat milk", 1.29))
    (tab, verdict) = (chain.ann.open_tab("/"), css(".findings .alert strong"))
    tab.type(digits_field, "50123 456")
    expect tab.count(verdict) == 0
    wait(1s)
    expect tab.texts(verdict) == ["These digits don't add up"]
    tab.type(digits_field, "50123 4567")
    expect tab.is_visible("That's 9 digits. A barcode has 8, 12 or 13.")
    tab.type(digits_field, "50123 456l")
    expect tab.is_visible("A barcode has only digits.")
    tab.type(digits_field, gum)
    wait(1s)
    expect tab.texts(verdict) == ["This isn't on the price list"]
    tab.type(digits_field, milk)
    expect tab.texts(verdict) == ["This is on the price list"]
    expect tab.is_visible("Oat milk") and tab.is_visible("$1.29")

    // The guards have 6 black stripes, the left half 21, and the right half 20.
    expect tab.count(css(".bars rect")) == 47
  })
}

test "a cashier hears of a colleague's report of the code, but not another store's" {
  play(() => {
    chain = new_chain()
    send_report(chain.al, milk, "Oat milk")
    send_report(chain.bo, milk, "Blue carton")
    tab = chain.ann.open_tab("/")
    tab.type(digits_field, milk)
    expect tab.is_visible("al reported this code as “Oat milk”.")
    expect chain.wes.send(Server.lookup.find(milk)).earlier is none
  })
}

test "a newcomer can look nothing up, and gets the form once they're put in a store" {
  play(() => {
    (chain, (di, di_id)) = (new_chain(), invited("di"))
    tab = di.open_tab("/")
    expect tab.is_visible("You're not in a store yet")
    expect di.send(Server.lookup.find(milk)) fails e and e.kind is :forbidden
    chain.cleo.send(Server.people.set_store(di_id, chain.south_id))
    expect becomes_true(15s, () => tab.is_visible("Reports from Southbank"))
  })
}
