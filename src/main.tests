// Scenes run the real main on a simulated network, disk and clock. chain.tests sets the stage.
import test_tabs
import server/scenarios { TestClient }
import ./account { joined, signed_in }  // so that stet eval has them
import ./chain { cases_in, listed, milk, mistyped_milk, new_chain, send_report }
import ./people { Person, invited }  // so that stet eval has `invited`
import ./products { Product }
import ./queues
import ./stores { Store }

// Starts the server and runs a scene. Put any settings that the server needs here, as in "LIMIT=5".
pub fn play(scene: fn()) {
  settings: [Str] = [
    "ADMIN_EMAIL=admin@example.com",
    "ADMIN_PASSWORD=a-password",
    "SMTP={scenarios.mail_relay_address("smtp")}",
    "MAIL_FROM=app@example.com",
    "SITE_URL=https://app.example",
  ]

  scenarios.run(main, settings: settings, scene)
}

// The arrow keys change a select or a radio group at each option that they pass.
test "looking over a screen's choices by keyboard saves nothing" with scenarios, test_tabs {
  play(() => {
    (chain, admin) = (new_chain(), signed_in("admin"))
    admin.send(Server.products.add(milk, "Milk", 1.29))
    send_report(chain.ann, mistyped_milk)
    case_address = "/cases/{cases_in(admin, :slips)[0].id}"
    tab = admin.open_tab(each("/people", "/stores", "/products", "/cases", case_address))

    before = office_records(admin)
    for _ in 0..30 {
      tab.press("tab")
      tab.press("arrowdown")
    }

    expect office_records(admin) == before
  })
}

fn office_records(admin: TestClient) -> (List<Person>, List<Store>, List<Product>, List<Int>) {
  (
    admin.send(Server.people.list()),
    admin.send(Server.stores.list()),
    listed(admin),
    admin.send(Server.queues.counts()),
  )
}
