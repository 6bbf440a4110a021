import test_tabs { css }
import server/scenarios
import ./account { signed_in }
import ./chain { gum, milk, mistyped_milk, new_chain, send_report }
import ./main { play }
import ./people { invited }
import ./products

with scenarios

test "an admin adds and renames stores, and no two get the same name" with test_tabs {
  play(() => {
    tab = signed_in("admin").open_tab("/stores")
    for name in ["Riverside", "Northgate", "RIVERSIDE"] {
      tab.type("New store", name)
      tab.click("Add store")
    }

    expect tab.is_visible("There's already a store called Riverside.")
    tab.click("Rename Riverside")
    tab.type("Store name", "northgate")
    tab.click("Save")
    expect tab.is_visible("There's already a store called Northgate.")
    tab.type("Store name", "Harbor")
    tab.click("Save")
    expect tab.texts(css("tbody td:first-child")) == ["Harbor", "Northgate"]
  })
}

test "a name that only looks different by its spaces is refused, in adding and in renaming" {
  play(() => {
    admin = signed_in("admin")
    _ = admin.send(Server.stores.add("North Gate"))
    other_id = admin.send(Server.stores.add("Harbor"))
    taken = "There's already a store called North Gate."
    for name in ["North  Gate", "North\u{a0}Gate", "North\u{200b} Gate"] {
      expect admin.send(Server.stores.add(name)) fails e and e.message == taken
      expect admin.send(Server.stores.rename(other_id, Edit.of("Harbor", name))) fails e
        and e.message == taken
    }

    _ = admin.send(Server.stores.add("Northgate"))
    _ = admin.send(Server.stores.rename(other_id, Edit.of("Harbor", "Harbor\u{200b}")))
  })
}

test "a clerk can't add or rename a store" with test_tabs {
  play(() => {
    (cleo, _) = invited("cleo", :clerk)
    id = signed_in("admin").send(Server.stores.add("Riverside"))
    tab = cleo.open_tab("/stores")
    expect not tab.is_visible("Add store") and not tab.is_visible("Rename Riverside")
    expect cleo.send(Server.stores.add("Harbor")) fails e
      and e.message == "Only admins can do that."
    expect cleo.send(Server.stores.rename(id, Edit.of("Riverside", "Harbor"))) fails e
      and e.kind is :forbidden
  })
}

test "each store's figures count just its own reports" with test_tabs {
  play(() => {
    chain = new_chain()
    for code in [milk, gum, mistyped_milk] { send_report(chain.ann, code) }
    send_report(chain.bo, milk)
    chain.cleo.send(Server.products.add(milk, "Milk", 1.29))
    cells = chain.cleo.open_tab("/stores").texts(css("tbody td"))
    expect cells.filter(cell => cell != "").join(" ")
      == "Northgate 3 2 1 Southbank 1 0 0 Westfield 0 0 0"
  })
}
