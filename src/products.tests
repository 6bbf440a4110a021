import test_tabs { css }
import server/scenarios { anonymous, wait }
import ./account { joined, signed_in }
import ./chain { listed, milk, pens, soap }
import ./main { play }

with scenarios

test "the list starts empty, and only head office can read it" with test_tabs {
  play(() => {
    expect signed_in("admin").open_tab("/products").is_visible("No products are listed yet.")
    expect joined("ann").send(Server.products.list(Query {})) fails e and e.kind is :forbidden
    expect anonymous().send(Server.products.list(Query {})) fails e and e.kind is :signed_out
  })
}

test "a clerk adds, edits and removes a product" with test_tabs {
  play(() => {
    tab = signed_in("admin").open_tab("/products")
    tab.click("Add a product")
    tab.type("Barcode digits", "0 36000 29145 3")
    tab.type("Product name", "Soap")
    tab.type("Shelf price", "0")
    tab.click("Add to the list")
    expect tab.is_visible("Enter a price from 0.01 to 99,999.99.")
    tab.type("Shelf price", "2.5")
    tab.click("Add to the list")
    expect tab.is_visible("That code fails its check digit, so it can't be a product.")
    tab.type("Barcode digits", "0 36000 29145 2")
    tab.click("Add to the list")
    expect tab.texts(css("tbody td")) == ["Soap", soap, "$2.50", ""]

    tab.click("Edit Soap")
    tab.type("Shelf price", "2.75")
    tab.click("Save")
    expect tab.texts(css("tbody td")) == ["Soap", soap, "$2.75", ""]

    tab.click("Edit Soap")
    tab.click("Remove")
    tab.click("Remove it")
    expect tab.is_visible("No products are listed yet.")
  })
}

test "a code is listed once, however it's spelled" {
  play(() => {
    admin = signed_in("admin")
    admin.send(Server.products.add("036000291452", "Soap", 2.50))
    expect admin.send(Server.products.add(soap, "Tissues", 1.00)) fails e
      and e.message == "That code is already listed, as Soap."
  })
}

test "the list can be sorted and searched" with test_tabs {
  play(() => {
    admin = signed_in("admin")
    admin.send(Server.products.add(pens, "gel pens", 10.00))
    admin.send(Server.products.add(soap, "Crème soap", 2.50))
    admin.send(Server.products.add(milk, "Milk", 1.29))
    (tab, names) = (admin.open_tab("/products"), css("tbody td:first-child"))
    expect tab.texts(names) == ["Crème soap", "gel pens", "Milk"]
    tab.visit("/products?sort=-price")
    expect tab.texts(names) == ["gel pens", "Crème soap", "Milk"]
    tab.visit("/products?search={each("creme", "36000")}")
    expect tab.texts(names) == ["Crème soap"]
  })
}

test "the list is sorted by barcode digit by digit, as the codes are shown" with test_tabs {
  play(() => {
    admin = signed_in("admin")
    for code in ["96385074", "5012345678900", "4006381333931", "036000291452", "212345007495"] {
      admin.send(Server.products.add(code, "An item", 1.00))
    }

    in_order: List<Text> = [
      "0036000291452", "0212345000007", "4006381333931", "5012345678900", "96385074",
    ]
    codes = css("tbody .digits")
    expect admin.open_tab("/products?sort=code").texts(codes) == in_order
    expect admin.open_tab("/products?sort=-code").texts(codes) == in_order.reversed()
  })
}

test "a screen that's out of date can't overwrite or remove a new price" {
  play(() => {
    admin = signed_in("admin")
    admin.send(Server.products.add(milk, "Milk", 1.29))
    (seen, first) = (copy listed(admin)[0], Details { name: "Milk", price: 1.29 })
    _ = admin.send(Server.products.update(milk, Edit.of(first, Details { ..first, price: 1.39 })))

    late_edit = Server.products.update(milk, Edit.of(first, Details { ..first, price: 0.99 }))
    expect admin.send(late_edit) fails e and e.code == "changed_elsewhere"
    expect admin.send(Server.products.remove(Seen.of(seen))) fails e
      and e.code == "changed_elsewhere"
    expect listed(admin)[0].price == 1.39
  })
}

test "a product can still be repriced after a colleague renames it out of the search"
    with test_tabs {
  play(() => {
    admin = signed_in("admin")
    admin.send(Server.products.add(milk, "Oat mlik", 1.29))
    tab = admin.open_tab("/products?search=mlik")
    tab.click("Edit Oat mlik")
    first = Details { name: "Oat mlik", price: 1.29 }
    _ = admin.send(Server.products.update(milk, Edit.of(first, Details {
      ..first,
      name: "Oat milk",
    })))

    wait(5s)
    tab.type("Shelf price", "1.39")
    tab.click("Save")
    if tab.is_visible("Save") { tab.click("Save") }
    expect listed(admin).map(it => "{it.name} {it.price}") == ["Oat milk 1.39"]
  })
}

test "an open editor follows its product, wherever the product's row goes" with test_tabs {
  play(() => {
    admin = signed_in("admin")
    admin.send(Server.products.add(milk, "Milk", 1.29))
    admin.send(Server.products.add(pens, "Pens", 4.00))
    listing = each("", "search=milk", "page_size=1", "page_size=1&sort=price")
    tab = admin.open_tab("/products?{listing}")
    tab.click("Edit Milk")

    (first, changed) = (Details { name: "Milk", price: 1.29 }, Details { name: "Soy", price: 5.25 })
    _ = admin.send(Server.products.update(milk, Edit.of(first, changed)))
    wait(5s)
    expect tab.value("Product name") == "Soy" and tab.value("Shelf price") == "5.25"

    // The first try is stopped, so that the clerk notices the change.
    for still_listed in [2, 1] {
      tab.click("Remove")
      tab.click("Remove it")
      expect listed(admin).size == still_listed
    }

    expect tab.count(css("dialog")) == 0
  })
}
