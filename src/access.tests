import calls { Seen }
import server/access_test { Customer }
import server/scenarios { TestClient, anonymous }
import server/two_worlds
import ../share/barcode { Code }
import ./account { joined, signed_in }
import ./chain {
  Chain, answer_first, cases_in, gum, ham, ham_1205, ham_310, ham_749, milk, mistyped_milk,
  new_chain, pens, reports_of, seen_case, send_report, soap, withdraw_newest,
}
import ./products
import ./reports
import ./stores
import ./lookup
import ./main { play }
import ./people { invited }
import ./answers
import ./cases

// This fails if a cashier can see or change what's another store's, or use what's only for head
// office. It finds each export by itself.
test "each route keeps users apart" with scenarios {
  set_time_limit(5m)
  access_test.run(play, set_up_users, [
    :shared("/_calls/account/join"),
    :shared("/_calls/reset/*"),
  ])
}

// Each of these plays a scene twice, changing only a secret, and fails if any route then sends an
// outsider something different.
test "a cashier can't tell whether another store has reported a code" with scenarios {
  set_time_limit(5m)
  two_worlds.run(play, worlds => {
    chain = new_chain()
    outsiders = [copy chain.bo, joined("mal"), anonymous()]
    _ = worlds.secretly(
      owner: chain.ann,
      outsiders: outsiders,
      () => chain.ann.post_call(Server.reports.add(milk, "Oat milk")),
    )
    for outsider in outsiders { try_code(outsider, milk) }

    for showing in reports.Showing.all {
      for search in ["", "oat", milk] {
        _ = chain.bo.post_call(Server.reports.list(showing: showing, search: search))
      }
    }

    // Bo's reports leave and join Ann's case in one world, and have their own cases in the other.
    withdraw_newest(chain.bo)
    send_report(chain.bo, milk)
    chain.cleo.send(Server.products.add(milk, "Milk", 1.29))
    try_code(chain.bo, milk)
  })
}

test "a cashier can't tell that another store has pages of reports, of every kind" with scenarios {
  set_time_limit(5m)
  two_worlds.run(play, worlds => {
    chain = new_chain()
    chain.cleo.send(Server.products.add(milk, "Milk", 1.29))
    send_report(chain.bo, gum, "Gum")
    _ = worlds.secretly(owner: chain.ann, outsiders: [copy chain.bo], () => {
      make_history_at_northgate(chain)
      chain.ann.post_call(Server.reports.add(gum, "Gum"))
    })

    for code in [milk, mistyped_milk, pens, soap, gum] {
      try_code(chain.bo, Code.of(code) else panic("it has 8 or 13 digits"))
    }

    for showing in reports.Showing.all {
      for search in ["", "item", "gum", mistyped_milk] {
        for page in [1, 2, 99] {
          _ = chain.bo.post_call(Server.reports.list(showing: showing, search: search, page: page))
        }
      }
    }

    // Only Northgate has a report with this number.
    guess = reports.Entry { number: 15, code: gum, words: "Gum" }
    _ = chain.bo.post_call(Server.reports.withdraw(Seen.of(guess)))
    for own in reports_of(chain.bo) { chain.bo.send(Server.reports.withdraw(Seen.of(own.entry))) }
  })
}

test "a cashier can't tell which label another store has in their case" with scenarios {
  set_time_limit(5m)
  two_worlds.run(play, worlds => {
    chain = new_chain()
    _ = worlds.secretly_either(
      owner: chain.ann,
      outsiders: [copy chain.bo],
      () => chain.ann.post_call(Server.reports.add(ham_749, "Ham")),
      () => chain.ann.post_call(Server.reports.add(ham_310, "Ham")),
    )
    for label in [ham_1205, ham_749] {
      try_code(chain.bo, Code.of(label) else panic("it's a code"))
    }

    chain.cleo.send(Server.products.add(ham, "Ham", 8.99))
    for search in ["", ham_749, "00749"] {
      _ = chain.bo.post_call(Server.reports.list(search: search))
    }

    try_code(chain.bo, ham_310)
  })
}

test "a cashier can't tell what another store was told about a code" with scenarios {
  set_time_limit(5m)
  two_worlds.run(play, worlds => {
    chain = new_chain()
    send_report(chain.bo, pens)
    answer_first(chain.cleo, :missing, :not_sold)
    _ = worlds.secretly(owner: chain.ann, outsiders: [copy chain.bo], () => {
      send_report(chain.ann, gum)
      answer_first(chain.cleo, :missing, :not_sold)
      send_report(chain.ann, pens)
      chain.cleo.post_call(Server.answers.give(seen_case(chain.cleo, :missing), :check_again))
    })

    // Neither of those answers may start or end a notice at Southbank.
    try_code(chain.bo, gum)
    try_code(chain.bo, pens)
  })
}

// Makes 14 reports: a confirmed slip, one that's not sold, one that's withdrawn, a listed code, and
// a page of others.
fn make_history_at_northgate(chain: Chain) {
  for code in [mistyped_milk, pens, soap] { send_report(chain.ann, code) }
  withdraw_newest(chain.ann)
  answer_first(chain.cleo, :slips, :matched(milk), note: "Only for Northgate")
  pens_row = cases_in(chain.cleo, :missing).filter(row => row.code == pens)[0]
  missing = Seen.of(chain.cleo.send(Server.cases.get(pens_row.id)).evidence)
  chain.cleo.send(Server.answers.give(missing, :not_sold))
  send_report(chain.ann, milk)
  for number in 1..=10 { send_report(chain.al, number.zero_pad(8), "Item {number}") }
}

test "only head office can tell what a cashier's email address is" with scenarios {
  set_time_limit(5m)
  two_worlds.run(play, worlds => {
    (admin, (bo, _)) = (signed_in("admin"), invited("bo"))
    _ = worlds.secretly_either(
      owner: admin,
      outsiders: [bo, anonymous()],
      () => admin.post_call(Server.people.invite("Ann", "ann@example.com", :cashier)),
      () => admin.post_call(Server.people.invite("Ann", "amy@example.com", :cashier)),
    )
    for outsider in [bo, anonymous()] { try_code(outsider, milk) }
  })
}

// These calls need a real code, which two_worlds can't make up. It compares their replies.
fn try_code(outsider: TestClient, code: Code) {
  _ = outsider.post_call(Server.lookup.find(code))
  _ = outsider.post_call(Server.reports.add(code, "An item"))
  _ = outsider.post_call(Server.products.add(code, "An item", 1.00))
}

// List what a lower role may use after `except`, so that a route that's added later is refused too.
const only_for_head_office = """
  /_calls/* except /_calls/account/* /_calls/reset/* /_calls/sign_out /_calls/live /_calls/lookup/*
  /_calls/reports/* /_calls/session
  """

const only_for_admins = """
  /_calls/people/* /_calls/stores/* except /_calls/people/list /_calls/people/invite
  /_calls/people/withdraw /_calls/people/set_disabled /_calls/people/set_store /_calls/stores/list
  /_calls/stores/count /_calls/stores/figures
  """

// This is called for each of two users, on one server. If the test can't make an export work, it
// prints a line to add here, and a release waits for that.
fn set_up_users(name: Str) -> Customer {
  (signed_out, admin) = (joined("old-{name}"), signed_in("admin"))
  (user, _) = invited(name, store_id: admin.send(Server.stores.add("{name} street")))
  send_report(user, pens, "{name}'s pens")
  withdraw_newest(user)
  send_report(user, gum, "{name}'s gum")
  expect signed_out.post("/_calls/sign_out", "").status() == 204
  ((clerk, _), (leaver, leaver_id)) =
    (invited("clerk-{name}", :clerk), invited("left-{name}", :clerk))
  clerk.send(
    Server.products.add(if name == access_test.names[0] { milk } else { soap }, "Tea", 1.29)
  )
  Customer {
    people: [user],
    staff: [copy admin, copy clerk],  // They may see every user's data.
    staff_only: [only_for_head_office],
    refused: [(signed_out, "/_calls/account/me"), (clerk, only_for_admins)],
    leavers: [(leaver, admin.new_call(Server.people.set_disabled(leaver_id, true)))],
  }
}
