// A case's screen, and what cashiers see of its answer.
import calls
import test_tabs { css }
import server/scenarios { becomes_true, wait }
import ./account { signed_in }
import ./chain {
  answer_first, answers_to, cases_in, first_case, gum, milk, mistyped_milk, new_chain, pens,
  remove_first_product, seen_case, send_report,
}
import ./main { play }
import ./product_import
import ./products

with scenarios, test_tabs

test "a clerk adds a missing product, and each store that met it is told" {
  play(() => {
    chain = new_chain()
    send_report(chain.bo, milk, "Blue carton")
    send_report(chain.ann, milk, "Oat drink")
    send_report(chain.al, milk, "Oat milk 1 L")
    (desk, office) = (chain.bo.open_tab("/"), chain.cleo.open_tab("/"))
    office.click("Blue carton")
    expect office.is_visible("3 reports from 2 stores")
    expect office.has_text(css(".diagnosis"), "the code isn't on the price list")
    expect office.texts(css(".list small"))
      == ["Southbank · bo · No. 1", "Northgate · ann · No. 1", "Northgate · al · No. 2"]
    expect desk.texts(css(".reports .outcome")) == ["Waiting"]

    office.click("Add it to the price list")
    office.type("Product name", "Oat milk")
    office.type("Shelf price", "1.29")
    expect office.is_visible("Every store in this case will read your note.")
    office.type("Note for the cashiers", "New this week")
    office.set_network(each(:ok, :lost_reply(1)))
    office.click("Answer 3 reports")
    wait(45s)
    expect office.is_visible("There are no cases here.")
    office.click("Answered 1")
    expect office.texts(css("tbody .outcome")) == ["Added to the list"]
    expect desk.texts(css(".reports .outcome")) == ["Added to the list"]
    expect desk.is_visible("$1.29") and desk.is_visible("“New this week”")
    expect desk.is_visible("It was missing, and is now on the price list.")
    expect not desk.is_visible("Withdraw report 1")
  })
}

test "a clerk confirms one of two matches, and the cashier gets that product" {
  play(() => {
    chain = new_chain()
    chain.cleo.send(Server.products.add(milk, "Oat milk", 1.29))
    chain.cleo.send(Server.products.add("5012345687902", "Rice milk", 1.49))
    send_report(chain.ann, mistyped_milk, "Rice drink")
    office = chain.cleo.open_tab("/cases?queue=slips")
    office.click("Rice drink")
    expect office.has_text(css(".diagnosis"), "the other digits call for 2.")
    expect office.texts(css(".comparison .digits"))
      == [mistyped_milk, milk, mistyped_milk, "5012345687902"]
    expect office.texts(css(".comparison .marked")) == ["8", "7", "7", "8", "0", "2"]
    expect office.texts(css(".choice strong")) == [
      "It's a slip for Oat milk, $1.29",
      "It's a slip for Rice milk, $1.49",
      "Ask them to check the digits",
      "We don't sell this",
    ]

    office.click("Answer 1 report")
    expect office.is_visible("Choose an answer first.")
    office.click("We don't sell this")
    office.click(css(".choice:nth-child(2) input"))
    expect not office.is_checked("We don't sell this")
    office.click("Answer 1 report")
    desk = chain.ann.open_tab("/")
    expect desk.texts(css(".reports .digits")) == [mistyped_milk, "5012345687902"]
    expect desk.texts(css(".price")) == ["$1.49"]
    expect desk.is_visible("The digits were mistyped. This is the product.")
  })
}

test "a clerk tells a store that a code is listed correctly" {
  play(() => {
    chain = new_chain()
    chain.cleo.send(Server.products.add(gum, "Mint gum", 0.89))
    send_report(chain.ann, gum, "Gum")
    office = chain.cleo.open_tab("/cases?queue=listed")
    office.click("Gum")
    expect office.has_text(css(".diagnosis"), "the code is on the price list")
    expect office.texts(css(".price")) == ["$0.89"]

    expect answer_first(chain.cleo, :listed, :not_sold) fails e
      and e.message == "That code is on the list. Remove its product first."
    office.click("It's listed correctly")
    office.click("Answer 1 report")
    desk = chain.ann.open_tab("/")
    expect desk.texts(css(".outcome")) == ["Already listed"] and desk.is_visible("$0.89")
    expect desk.is_visible("The code is right. Ring it up at this price.")
  })
}

test "a swap that passes the check digit can be confirmed as a slip" {
  play(() => {
    chain = new_chain()
    chain.cleo.send(Server.products.add(pens, "Gel pens", 4.00))
    send_report(chain.ann, "4006831333931")
    send_report(chain.ann, pens)
    expect first_case(chain.cleo, :missing).choices
      == [:added, :matched(pens), :check_again, :not_sold]
    expect first_case(chain.cleo, :listed).choices == [:already_listed, :check_again]
    answer_first(chain.cleo, :missing, :matched(pens))
    expect answers_to(chain.ann) == ["waiting", "Gel pens"]
  })
}

test "a clerk is stopped once if a report arrives while they decide" {
  play(() => {
    chain = new_chain()
    send_report(chain.ann, gum, "Gum")
    office = chain.cleo.open_tab("/")
    office.click("Gum")
    office.click("We don't sell this")
    send_report(chain.bo, gum, "It's on our shelf")
    expect becomes_true(15s, () => office.is_visible("Answer 2 reports"))
    office.click("Answer 2 reports")
    expect office.has_text(css("body"), "changed") and answers_to(chain.bo) == ["waiting"]
    office.click("Answer 2 reports")
    expect answers_to(chain.bo) == ["no product"]
  })
}

test "a clerk whose answer is overtaken is told who answered, and how" {
  play(() => {
    (chain, admin) = (new_chain(), signed_in("admin"))
    send_report(chain.ann, gum, "Gum")
    office = chain.cleo.open_tab("/")
    office.click("Gum")
    office.click("We don't sell this")
    office.set_network(:late_request(5s))
    office.click("Answer 1 report")
    admin.send(Server.products.add(gum, "Mint gum", 0.89))
    wait(15s)
    expect office.has_text(css("body"), "Admin has already answered this case.")
    expect office.texts(css(".outcome")) == ["Added to the list"]
  })
}

test "a report that wasn't sold gets its product's price tag for as long as that's listed" {
  play(() => {
    chain = new_chain()
    send_report(chain.ann, pens, "Gel pens")
    answer_first(chain.cleo, :missing, :not_sold)
    (desk, advice) = (chain.ann.open_tab("/"), css(".answer p"))
    at_first = desk.texts(css(".reports li"))
    expect desk.texts(advice) == ["This isn't one of our products, so don't ring it up."]

    chain.cleo.send(Server.products.add(pens, "Pens", 2.50))
    wait(5s)
    expect desk.texts(advice) == ["This product has since been listed."]
    expect desk.texts(css(".reports .badge")) == ["Not sold here", "Since listed"]
    expect desk.texts(css(".answer .tag-words > *")) == ["Pens", "$2.50"]

    remove_first_product(chain.cleo)
    wait(5s)
    expect desk.texts(css(".reports li")) == at_first
  })
}

test "every screen that says a code isn't sold also says if it's listed, however that came about" {
  play(() => {
    chain = new_chain()
    send_report(chain.ann, gum)
    seen = seen_case(chain.cleo, :missing)
    chain.cleo.send(Server.answers.give(seen, :not_sold))
    send_report(chain.bo, gum)
    later = seen_case(chain.cleo, :missing)

    tabs = [
      chain.ann.open_tab("/desk"),
      chain.cleo.open_tab("/cases?queue=answered"),
      chain.cleo.open_tab("/cases/{seen.value.case_id}"),
      chain.cleo.open_tab("/cases/{later.value.case_id}"),
    ]
    tabs[0].type("Digits under the bars", gum)
    wait(5s)
    for tab in tabs { expect not tab.is_visible("Since listed") }

    match each(0, 1, 2) {
      0 => chain.cleo.send(Server.products.add(gum, "Gum", 0.89))
      1 => chain.cleo.send(Server.answers.add_product(later, "Gum", 0.89))
      else => _ = chain.cleo.send(Server.product_import.add_all("00000{gum},Gum,0.89"))
    }

    wait(5s)
    for i, tab in tabs {
      // The desk has the answer in its list, and under the code that's typed.
      places = if i == 0 { 2 } else { 1 }
      expect tab.count(css(".badge", text: "Not sold here")) == places
      expect tab.count(css(".badge", text: "Since listed")) == places
      expect not tab.screen().contains("don't ring it up")
    }
  })
}

test "a card whose product has left the list says so, and has no price or bars" {
  play(() => {
    chain = new_chain()
    send_report(chain.ann, milk)
    chain.cleo.send(Server.products.add(milk, "Milk", 1.29))
    remove_first_product(chain.cleo)
    desk = chain.ann.open_tab("/desk")
    expect desk.texts(css(".reports .badge")) == ["Added to the list"]
    expect desk.texts(css(".answer p")) == ["This product has since been taken off the list."]
    expect not desk.screen().contains("$") and desk.count(css(".bars")) == 0
  })
}

test "a request to check the digits reaches the cashier, and is shown with the code's next case" {
  play(() => {
    chain = new_chain()
    send_report(chain.ann, pens, "Pens")
    office = chain.cleo.open_tab("/cases")
    office.click("Pens")
    office.click("Ask them to check the digits")
    office.type("Note for the cashiers", "Which pack?")
    office.click("Answer 1 report")

    card: List<Text> = ["Compare the digits with the pack, and send a new report.", "“Which pack?”"]
    desk = chain.ann.open_tab("/desk")
    expect desk.texts(css(".reports .badge")) == ["Check the digits"]
    expect desk.texts(css(".answer p")) == card

    send_report(chain.ann, pens)
    office.visit("/cases/{cases_in(chain.cleo, :missing)[0].id}")
    expect office.texts(css(".case h3, .case h3 + .badges"))
      == ["Another case for this code", "Check the digits"]
    expect office.texts(css(".row + .answer p")) == card
  })
}
