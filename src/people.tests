import test_tabs { css }
import server/scenarios { TestClient, anonymous, checkpoint, wait }
import ./account { joined, mailed_code, signed_in }
import ./chain { milk, new_chain, reports_of, send_report }
import ./main { play }
import ./people
import ./reports
import ./reset
import ./roles { Role }

with scenarios

// Returns someone whom the admin has invited, and their account's id.
pub fn invited(name: Str, role: Role = :cashier, store_id: Text? = none) -> (TestClient, Text) {
  (admin, since) = (signed_in("admin"), checkpoint())
  admin.send(Server.people.invite(name, "{name}@example.com", role, store_id: store_id))
  anonymous().send(Server.reset.set_password(mailed_code(name, since), "a-password"))
  (signed_in(name), id_of(admin, name))
}

fn id_of(staff: TestClient, name: Str) -> Text {
  everyone = staff.send(Server.people.list())
  copy (everyone.first_where(it => it.email == "{name}@example.com") else panic("not listed")).id
}

test "an admin invites someone as a clerk, demotes them, and disables them" with test_tabs {
  play(() => {
    (office, since) = (signed_in("admin").open_tab("/account"), checkpoint())
    office.click("People")
    office.click("Invite someone")
    office.type("Their name", "ann")
    office.type("Their email", "ann@example.com")
    office.type("Their role", "clerk")
    office.click("Invite")
    anonymous().send(Server.reset.set_password(mailed_code("ann", since), "a-password"))

    ann = signed_in("ann")
    expect ann.send(Server.people.list()).size == 2
    office.click("Change ann@example.com")
    office.click("Make cashier")
    expect ann.send(Server.people.list()) fails e and e.kind is :forbidden
    office.click("Change ann@example.com")
    office.click("Disable")
    expect ann.send(Server.people.list()) fails e and e.kind is :signed_out
  })
}

test "clerks can't give a role, or change their equals or an admin" {
  play(() => {
    ((ann, _), _) = (invited("ann", :clerk), invited("bo", :clerk))
    inviting = Server.people.invite("cy", "cy@example.com", :clerk)
    expect ann.send(inviting) fails e and e.kind is :forbidden
    for person in ann.send(Server.people.list()) {
      expect ann.send(Server.people.set_disabled(person.id, true)) fails e and e.kind is :forbidden
    }
  })
}

test "an admin can disable another, even the first, but not themselves" {
  play(() => {
    ((ann, ann_id), first) = (invited("ann", :admin), signed_in("admin"))
    ann.send(Server.people.set_disabled(id_of(ann, "admin"), true))
    expect first.send(Server.people.list()) fails e and e.kind is :signed_out
    expect ann.send(Server.people.set_disabled(ann_id, true)) fails e and e.kind is :forbidden
  })
}

test "a cashier who is disabled can't sign in, and is still at their store once enabled" {
  play(() => {
    chain = new_chain()
    send_report(chain.ann, milk, "Milk")
    al_id = id_of(chain.cleo, "al")
    chain.cleo.send(Server.people.set_disabled(al_id, true))
    expect reports_of(chain.al) fails e and e.kind is :signed_out
    expect anonymous().send(Server.account.sign_in("al@example.com", "a-password")) fails e
      and e.message == "That account has been disabled."

    chain.cleo.send(Server.people.set_disabled(al_id, false))
    al = signed_in("al")
    expect al.send(Server.account.me()).store == "Northgate"
    expect reports_of(al).map(it => it.entry.words) == ["Milk"]
  })
}

test "a clerk puts a newcomer in a store, and takes them out again" with test_tabs {
  play(() => {
    _ = signed_in("admin").send(Server.stores.add("Riverside"))
    (ann, tab) = (joined("ann"), invited("cleo", :clerk).0.open_tab("/people"))
    tab.type("Store of ann@example.com", "Riverside")
    tab.click("Move ann@example.com")
    expect ann.send(Server.account.me()).store == "Riverside"
    tab.type("Store of ann@example.com", "No store yet")
    tab.click("Move ann@example.com")
    expect ann.send(Server.account.me()).store is none
  })
}

test "a cashier isn't shown the stores that a clerk's arrow keys pass over" with test_tabs {
  play(() => {
    chain = new_chain()
    send_report(chain.bo, milk, "Southbank's milk")
    (desk, office) = (chain.ann.open_tab("/desk"), chain.cleo.open_tab("/people"))
    for _ in ["Southbank", "Westfield"] {
      office.press_in("Store of ann@example.com", "arrowdown")
      wait(5s)
      expect not desk.is_visible("Southbank's milk")
    }

    office.press("tab")
    office.press("enter")
    wait(5s)
    expect desk.is_visible("Reports from Westfield")
    expect not office.is_visible("Move ann@example.com")
    expect office.is_focused("Store of ann@example.com")
  })
}

test "a store that's picked stays with its row, even in a search that the move takes it out of"
    with test_tabs {
  play(() => {
    chain = new_chain()
    (tab, search) = (chain.cleo.open_tab("/people"), css("input[type=search]"))
    tab.type("Store of al@example.com", "Southbank")
    tab.type(search, "Westfield")
    wait(1s)
    expect tab.count(css("tbody form button")) == 0
    tab.type("Store of wes@example.com", "Southbank")
    tab.click("Move wes@example.com")
    expect chain.wes.send(Server.account.me()).store == "Southbank"
    expect chain.al.send(Server.account.me()).store == "Northgate"
  })
}

test "a cashier can't choose their own store, and nobody is put in one that doesn't exist" {
  play(() => {
    (admin, (ann, ann_id)) = (signed_in("admin"), invited("ann"))
    store_id = admin.send(Server.stores.add("Riverside"))
    expect ann.send(Server.people.set_store(ann_id, store_id)) fails e and e.kind is :forbidden
    expect admin.send(Server.people.set_store(ann_id, "nowhere")) fails e and e.kind is :invalid
    expect admin.send(Server.people.set_store("nobody", store_id)) fails e and e.kind is :not_found
  })
}

test "an invitation can name a store, which a promotion takes away" with test_tabs {
  play(() => {
    admin = signed_in("admin")
    store_id = admin.send(Server.stores.add("Riverside"))
    tab = admin.open_tab("/people")
    tab.click("Invite someone")
    tab.type("Their name", "Ann")
    tab.type("Their email", "ann@example.com")
    tab.type("Their store", "Riverside")
    tab.click("Invite")
    expect tab.value("Store of ann@example.com") == store_id
    for role in ["clerk", "cashier"] {
      tab.click("Change ann@example.com")
      tab.click("Make {role}")
    }

    expect tab.value("Store of ann@example.com") == ""
  })
}

test "a cashier who is invited again as a clerk doesn't get their store back when demoted" {
  play(() => {
    chain = new_chain()
    send_report(chain.ann, milk)
    admin = signed_in("admin")
    admin.send(Server.people.invite("di", "di@example.com", :cashier, store_id: chain.north_id))
    wait(1m)
    (di, di_id) = invited("di", :clerk)
    admin.send(Server.people.set_role(di_id, :cashier))
    expect di.send(Server.reports.list()) fails e and e.kind is :forbidden
  })
}

test "making a cashier a cashier leaves their store, and a clerk can't be put in one" {
  play(() => {
    admin = signed_in("admin")
    store_id = admin.send(Server.stores.add("Riverside"))
    (di, di_id) = invited("di", store_id: store_id)
    admin.send(Server.people.set_role(di_id, :cashier))
    expect di.send(Server.account.me()).store == "Riverside"
    admin.send(Server.people.set_role(di_id, :clerk))
    expect admin.send(Server.people.set_store(di_id, store_id)) fails e and e.kind is :invalid
  })
}
