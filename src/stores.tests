import test_tabs { css }
import server/scenarios { wait }
import ./account { joined, signed_in }
import ./chain { gum, milk, mistyped_milk, new_chain, send_report }
import ./main { play }
import ./people { invited }
import ./products
import ./reports

with scenarios

test "an admin adds and renames stores, and no two get the same name" with test_tabs {
  play(() => {
    tab = signed_in("admin").open_tab("/stores")
    for name in ["Riverside", "Northgate", "RIVERSIDE"] {
      tab.type("New store", name)
      tab.click("Add store")
    }

    expect tab.is_visible("There's already a store called Riverside.")
    tab.click("Rename Riverside")
    tab.type("Store name", "northgate")
    tab.click("Save")
    expect tab.is_visible("There's already a store called Northgate.")
    tab.type("Store name", "Harbor")
    tab.click("Save")
    expect tab.texts(css("tbody td:first-child")) == ["Harbor", "Northgate"]
  })
}

test "a name that only looks different by its spaces is refused, in adding and in renaming" {
  play(() => {
    admin = signed_in("admin")
    _ = admin.send(Server.stores.add("North Gate"))
    other_id = admin.send(Server.stores.add("Harbor"))
    taken = "There's already a store called North Gate."
    for name in ["North  Gate", "North\u{a0}Gate", "North\u{200b} Gate"] {
      expect admin.send(Server.stores.add(name)) fails e and e.message == taken
      expect admin.send(Server.stores.rename(other_id, Edit.of("Harbor", name))) fails e
        and e.message == taken
    }

    _ = admin.send(Server.stores.add("Northgate"))
    _ = admin.send(Server.stores.rename(other_id, Edit.of("Harbor", "Harbor\u{200b}")))
  })
}

test "a clerk can't add or rename a store" with test_tabs {
  play(() => {
    (cleo, _) = invited("cleo", :clerk)
    id = signed_in("admin").send(Server.stores.add("Riverside"))
    tab = cleo.open_tab("/stores")
    expect not tab.is_visible("Add store") and not tab.is_visible("Rename Riverside")
    expect cleo.send(Server.stores.add("Harbor")) fails e
      and e.message == "Only admins can do that."
    expect cleo.send(Server.stores.rename(id, Edit.of("Riverside", "Harbor"))) fails e
      and e.kind is :forbidden
  })
}

test "a clerk puts a newcomer in a store, and takes them out again" with test_tabs {
  play(() => {
    _ = signed_in("admin").send(Server.stores.add("Riverside"))
    (ann, tab) = (joined("ann"), invited("cleo", :clerk).0.open_tab("/people"))
    tab.type("Store of ann@example.com", "Riverside")
    tab.click("Move ann@example.com")
    expect ann.send(Server.account.me()).store == "Riverside"
    tab.type("Store of ann@example.com", "No store yet")
    tab.click("Move ann@example.com")
    expect ann.send(Server.account.me()).store is none
  })
}

test "a cashier isn't shown the stores that a clerk's arrow keys pass over" with test_tabs {
  play(() => {
    chain = new_chain()
    send_report(chain.bo, milk, "Southbank's milk")
    (desk, office) = (chain.ann.open_tab("/desk"), chain.cleo.open_tab("/people"))
    for _ in ["Southbank", "Westfield"] {
      office.press_in("Store of ann@example.com", "arrowdown")
      wait(5s)
      expect not desk.is_visible("Southbank's milk")
    }

    office.press("tab")
    office.press("enter")
    wait(5s)
    expect desk.is_visible("Reports from Westfield")
    expect not office.is_visible("Move ann@example.com")
    expect office.is_focused("Store of ann@example.com")
  })
}

test "a store that's picked stays with its row, even in a search that the move takes it out of"
    with test_tabs {
  play(() => {
    chain = new_chain()
    (tab, search) = (chain.cleo.open_tab("/people"), css("input[type=search]"))
    tab.type("Store of al@example.com", "Southbank")
    tab.type(search, "Westfield")
    wait(1s)
    expect tab.count(css("tbody form button")) == 0
    tab.type("Store of wes@example.com", "Southbank")
    tab.click("Move wes@example.com")
    expect chain.wes.send(Server.account.me()).store == "Southbank"
    expect chain.al.send(Server.account.me()).store == "Northgate"
  })
}

test "a cashier can't choose their own store, and nobody is put in one that doesn't exist" {
  play(() => {
    (admin, (ann, ann_id)) = (signed_in("admin"), invited("ann"))
    store_id = admin.send(Server.stores.add("Riverside"))
    expect ann.send(Server.people.set_store(ann_id, store_id)) fails e and e.kind is :forbidden
    expect admin.send(Server.people.set_store(ann_id, "nowhere")) fails e and e.kind is :invalid
    expect admin.send(Server.people.set_store("nobody", store_id)) fails e and e.kind is :not_found
  })
}

test "each store's figures count just its own reports" with test_tabs {
  play(() => {
    chain = new_chain()
    for code in [milk, gum, mistyped_milk] { send_report(chain.ann, code) }
    send_report(chain.bo, milk)
    chain.cleo.send(Server.products.add(milk, "Milk", 1.29))
    cells = chain.cleo.open_tab("/stores").texts(css("tbody td"))
    expect cells.filter(cell => cell != "").join(" ")
      == "Northgate 3 2 1 Southbank 1 0 0 Westfield 0 0 0"
  })
}

test "an invitation can name a store, which a promotion takes away" with test_tabs {
  play(() => {
    admin = signed_in("admin")
    store_id = admin.send(Server.stores.add("Riverside"))
    tab = admin.open_tab("/people")
    tab.click("Invite someone")
    tab.type("Their name", "Ann")
    tab.type("Their email", "ann@example.com")
    tab.type("Their store", "Riverside")
    tab.click("Invite")
    expect tab.value("Store of ann@example.com") == store_id
    for role in ["clerk", "cashier"] {
      tab.click("Change ann@example.com")
      tab.click("Make {role}")
    }

    expect tab.value("Store of ann@example.com") == ""
  })
}

test "a cashier who is invited again as a clerk doesn't get their store back when demoted" {
  play(() => {
    chain = new_chain()
    send_report(chain.ann, milk)
    admin = signed_in("admin")
    admin.send(Server.people.invite("di", "di@example.com", :cashier, store_id: chain.north_id))
    wait(1m)
    (di, di_id) = invited("di", :clerk)
    admin.send(Server.people.set_role(di_id, :cashier))
    expect di.send(Server.reports.list()) fails e and e.kind is :forbidden
  })
}

test "making a cashier a cashier leaves their store, and a clerk can't be put in one" {
  play(() => {
    admin = signed_in("admin")
    store_id = admin.send(Server.stores.add("Riverside"))
    (di, di_id) = invited("di", store_id: store_id)
    admin.send(Server.people.set_role(di_id, :cashier))
    expect di.send(Server.account.me()).store == "Riverside"
    admin.send(Server.people.set_role(di_id, :clerk))
    expect admin.send(Server.people.set_store(di_id, store_id)) fails e and e.kind is :invalid
  })
}
