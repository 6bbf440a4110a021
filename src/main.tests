// Scenes run the real main on a simulated network, disk and clock. chain.tests sets the stage.
// This imports `joined` and `invited` so that stet eval has them.
import test_tabs { css, open_tab }
import server/scenarios { TestClient, becomes_true, checkpoint }
import ./account { joined, mailed_code, sign_in_by_form, signed_in }
import ./chain { cases_in, listed, milk, mistyped_milk, new_chain, send_report }
import ./people { Person, invited }
import ./products { Product }
import ./queues
import ./stores { Store }

// Starts the server and runs a scene. Put any settings that the server needs here, as in "LIMIT=5".
pub fn play(scene: fn()) {
  settings: [Str] = [
    "ADMIN_EMAIL=admin@example.com",
    "ADMIN_PASSWORD=a-password",
    "SMTP={scenarios.mail_relay_address("smtp")}",
    "MAIL_FROM=app@example.com",
    "SITE_URL=https://app.example",
  ]

  scenarios.run(main, settings: settings, scene)
}

test "README.md's example goes from an empty server to a cashier's answer"
    with scenarios, test_tabs {
  play(() => {
    (office, since) = (open_tab("/"), checkpoint())
    sign_in_by_form(office, "admin", "a-password")
    office.click("Stores")
    office.type("New store", "Northgate")
    office.click("Add store")
    office.click("People")
    office.click("Invite someone")
    office.type("Their name", "Ann")
    office.type("Their email", "ann@example.com")
    office.type("Their store", "Northgate")
    office.click("Invite")

    desk = open_tab("/reset#{mailed_code("ann", since)}", browser: "private")
    desk.type("Password", "another-password")
    desk.click("Set password")
    desk.click("Sign in with it")
    sign_in_by_form(desk, "ann", "another-password")
    desk.type("Digits under the bars", "5012345678900")
    expect desk.is_visible("This isn't on the price list")
    desk.type("What is it?", "Oat milk")
    desk.click("Send to head office")

    office.click("Cases")
    office.click("Oat milk")
    office.click("Add it to the price list")
    office.type("Product name", "Oat milk")
    office.type("Shelf price", "1.29")
    office.click("Answer 1 report")
    expect becomes_true(15s, () => desk.is_visible("Added to the list"))
    expect desk.texts(css(".tag-words > *")) == ["Oat milk", "$1.29"]
    expect desk.count(css(".bars")) == 1
  })
}

// The arrow keys change a select or a radio group at each option that they pass.
test "looking over a screen's choices by keyboard saves nothing" with scenarios, test_tabs {
  play(() => {
    (chain, admin) = (new_chain(), signed_in("admin"))
    admin.send(Server.products.add(milk, "Milk", 1.29))
    send_report(chain.ann, mistyped_milk)
    case_address = "/cases/{cases_in(admin, :slips)[0].id}"
    tab = admin.open_tab(each("/people", "/stores", "/products", "/cases", case_address))

    before = office_records(admin)
    for _ in 0..30 {
      tab.press("tab")
      tab.press("arrowdown")
    }

    expect office_records(admin) == before
  })
}

fn office_records(admin: TestClient) -> (List<Person>, List<Store>, List<Product>, List<Int>) {
  (
    admin.send(Server.people.list()),
    admin.send(Server.stores.list()),
    listed(admin),
    admin.send(Server.queues.counts()),
  )
}
