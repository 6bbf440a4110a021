// Weighed items, whose labels each have a pack's price in them.
import calls { Edit, Seen }
import test_tabs { BrowserTab, css }
import server/scenarios { wait }
import ../share/barcode { Barcode }
import ../share/bars
import ./answers
import ./chain {
  Chain, answer_first, answers_to, cases_in, first_case, ham, ham_1205, ham_310, ham_749, listed,
  milk, new_chain, remove_first_product, reports_of, seen_case, send_report, type_at_desk,
  withdraw_newest,
}
import ./main { play }
import ./product_import
import ./products { Details }
import ./queues { Queue }

with scenarios, test_tabs

fn chain_that_met_ham() -> Chain {
  chain = new_chain()
  send_report(chain.ann, "212345007495", "Sliced ham")
  send_report(chain.bo, "212345012055", "Big ham")
  send_report(chain.ann, "212345003107", "Small ham")
  chain
}

// Returns the name, the price and the digits of each price tag in that part of the screen.
fn tags_on(tab: BrowserTab, part: Str) -> List<Text> {
  tab.texts(css("{part} .tag-words > *, {part} .tag-code .digits"))
}

// Whether these are just the bars of this code. bars.tests scans those back to their digits.
fn has_bars(tab: BrowserTab, part: Str, code: Barcode) -> Bool {
  stripes = bars.stripes(code)
  drawn = List.filled_by(stripes.size, i => tab.count(css("{part} rect[x='{11 + i}']")) == 1)
  drawn == stripes and tab.count(css("{part} .bars")) == 1
}

const compare = "Compare this price with the one printed on the pack."

test "an item's labels share a case, and a cashier can report each of them once" {
  play(() => {
    chain = chain_that_met_ham()
    expect cases_in(chain.cleo, :missing).map(it => (it.code, it.stores, it.reports))
      == [(ham, 2, 3)]
    expect reports_of(chain.ann).map(it => it.entry.code) == [ham_310, ham_749]
    expect send_report(chain.ann, "0212345007495") fails e and e.message.contains("still waiting")

    // The case is ranked like any other.
    for cashier in [copy chain.ann, copy chain.bo, copy chain.wes] { send_report(cashier, milk) }
    expect cases_in(chain.cleo, :missing).map(it => it.code) == [milk, ham]
    send_report(chain.wes, ham_749)
    expect cases_in(chain.cleo, :missing).map(it => it.code) == [ham, milk]
  })
}

test "however an item is added, it's one product, and answers the reports of all its labels" {
  play(() => {
    chain = chain_that_met_ham()
    seen = seen_case(chain.cleo, :missing)
    match each(0, 1, 2) {
      0 => chain.cleo.send(Server.answers.add_product(seen, "Ham", 8.99))
      1 => chain.cleo.send(Server.products.add("212345016206", "Ham", 8.99))
      else => _ = chain.cleo.send(Server.product_import.add_all("0212345016206,Ham,8.99"))
    }

    expect listed(chain.cleo).map(it => "{it.code} {it.name} {it.price}") == ["{ham} Ham 8.99"]
    expect answers_to(chain.ann) == ["Ham", "Ham"] and answers_to(chain.bo) == ["Ham"]
    expect chain.cleo.send(Server.products.add("212345012055", "Gammon", 1.00)) fails e
      and e.message == "That code is already listed, as Ham."
    expect chain.cleo.send(Server.product_import.add_all("{ham_749},Gammon,1")).already_listed == 1

    send_report(chain.ann, ham_749)
    send_report(chain.bo, ham_1205)
    expect cases_in(chain.cleo, :listed).map(it => (it.code, it.reports)) == [(ham, 2)]
  })
}

test "two labels of an item in an import are a repeated code, and one answers its case" {
  play(() => {
    chain = new_chain()
    send_report(chain.ann, "254321004258")
    twice = "254321008805,Brie,12.99\n254321009994,Brie,12.99"
    expect chain.cleo.send(Server.product_import.add_all(twice)) fails e
      and e.message == "Line 2: That code is on an earlier line too. Nothing was added."
    expect chain.cleo.send(Server.product_import.add_all("254321008805,Brie,12.99")).added == 1
    expect tags_on(chain.ann.open_tab("/desk"), ".reports") == ["Brie", "$4.25", "0254321004258"]
  })
}

test "a clerk sees each report's label and pack, and lists the item by the pound" {
  play(() => {
    chain = chain_that_met_ham()
    send_report(chain.al, ham, "Ham from the shelf")
    office = chain.cleo.open_tab("/cases")
    expect office.texts(css("tbody .digits")) == ["Item 12345"]
    office.click("Sliced ham")
    expect office.texts(css("h1")) == ["Item 12345"]
    expect office.has_text(css(".diagnosis"), "a weighed item that isn't on the price list")
    expect office.texts(css(".pack > *"))
      == [ham_749, "$7.49", ham_1205, "$12.05", ham_310, "$3.10", ham, "No pack price"]

    office.click("Add it to the price list")
    office.type("Product name", "Ham")
    office.type("Price per pound", "8.99")
    office.click("Answer 4 reports")
    office.visit("/products")
    expect office.texts(css("tbody td")) == ["Ham", ham, "$8.99 per pound", ""]
    office.click("Edit Ham")
    office.type("Price per pound", "9.49")
    office.click("Save")

    // A new case shows the listed item, and the earlier answer.
    send_report(chain.bo, ham_310)
    for (queue, tags) in [(Queue.answered, 1), (Queue.listed, 2)] {
      office.visit("/cases/{cases_in(chain.cleo, queue)[0].id}")
      expect office.has_text(css(".diagnosis"), "a weighed item that is on the price list")
      expect office.texts(css(".price")) == List.filled(tags, Text("$9.49 per pound"))
      expect office.count(css(".bars")) == 0
    }
  })
}

test "the form for a new product asks for a price per pound once it has a label" {
  play(() => {
    office = new_chain().cleo.open_tab("/products")
    office.click("Add a product")
    for ordinary in ["2123456007497", "212345007995"] {
      office.type("Barcode digits", ordinary)
      expect office.is_visible("Shelf price")
    }

    office.type("Barcode digits", "2 12345 00749 5")
    office.type("Product name", "Ham")
    office.type("Price per pound", "8.99")
    office.click("Add to the list")
    expect office.texts(css("tbody td")) == ["Ham", ham, "$8.99 per pound", ""]
  })
}

test "each report gets its own pack's price and bars, whatever the price per pound" {
  play(() => {
    chain = chain_that_met_ham()
    seen = seen_case(chain.cleo, :missing)
    chain.cleo.send(Server.answers.add_product(seen, "Ham", 8.99))
    if each(false, true) {
      change = Edit.of(Details { name: "Ham", price: 8.99 }, Details { name: "Ham", price: 9.49 })
      _ = chain.cleo.send(Server.products.update(ham, change))
    }

    (north, south) = (chain.ann.open_tab("/desk"), chain.bo.open_tab("/desk"))
    expect tags_on(north, ".reports") == ["Ham", "$3.10", ham_310, "Ham", "$7.49", ham_749]
    expect has_bars(north, ".reports li:first-child", ham_310)
    expect has_bars(north, ".reports li:last-child", ham_749)
    expect tags_on(south, ".reports") == ["Ham", "$12.05", ham_1205]
    expect has_bars(south, ".reports", ham_1205)

    remove_first_product(chain.cleo)
    expect reports_of(chain.bo)[0].pack is none
  })
}

test "the desk gives a listed item's label its own price and bars, and 00000 neither" {
  play(() => {
    chain = chain_that_met_ham()
    expect tags_on(type_at_desk(chain.bo, ham_749), ".findings").is_empty()
    chain.cleo.send(Server.products.add(ham, "Ham", 8.99))
    packs: [(Barcode, Str)] = [("0212345016206", "$16.20"), ("0212345061206", "$61.20")]
    for (label, price) in packs {
      tab = type_at_desk(chain.bo, label[1..])
      expect tags_on(tab, ".findings") == ["Ham", price, label]
      expect has_bars(tab, ".findings", label) and tab.texts(css(".findings .compare")) == [compare]
      expect tab.is_visible("bo reported this item as “Big ham”.")
    }

    no_pack = type_at_desk(chain.wes, "212345000007")
    expect tags_on(no_pack, ".findings") == ["Ham", "Item 12345"]
    expect no_pack.count(css(".bars")) == 0 and not no_pack.screen().contains("$")
    expect not no_pack.screen().contains("reported this")
    expect type_at_desk(chain.al, ham_749).is_visible("ann reported this item as “Small ham”.")
    expect type_at_desk(chain.bo, "2123456007497").texts(css(".findings strong"))
      == ["This isn't on the price list"]
  })
}

test "an item that's already listed is rung up at its pack's price, if the report has one" {
  play(() => {
    chain = new_chain()
    chain.cleo.send(Server.products.add(ham, "Ham", 8.99))
    send_report(chain.ann, ham_749)
    send_report(chain.bo, ham)
    answer_first(chain.cleo, :listed, :already_listed)
    expect tags_on(chain.ann.open_tab("/desk"), ".reports") == ["Ham", "$7.49", ham_749]

    south = chain.bo.open_tab("/desk")
    expect tags_on(south, ".reports") == ["Ham", "Item 12345"] and south.count(css(".bars")) == 0
    expect not south.screen().contains("$") and not south.screen().contains("at this price")
  })
}

test "a card says that each pack has its own price, and why a label with 00000 has none" {
  play(() => {
    chain = new_chain()
    chain.cleo.send(Server.products.add("212345007495", "Ham", 8.99))
    send_report(chain.ann, "212345016206")
    send_report(chain.ann, "212345000007")
    answer_first(chain.cleo, :listed, :already_listed)

    (desk, advice) =
      (chain.ann.open_tab("/desk"), "The item is on the list. Each pack has its own price.")
    (pack, no_pack) = (".reports li:last-child", ".reports li:first-child")
    expect desk.texts(css("{pack} .answer p")) == [advice, compare]
    expect tags_on(desk, pack) == ["Ham", "$16.20", "0212345016206"]
    expect has_bars(desk, pack, "0212345016206")
    expect desk.texts(css("{no_pack} .answer p"))
      == [advice, "It's sold by weight, so only a pack's own label gives a price."]
    expect tags_on(desk, no_pack) == ["Ham", "Item 12345"]
    expect desk.count(css("{no_pack} .bars")) == 0
  })
}

test "reports of an item that wasn't sold each get their own pack once it's listed" {
  play(() => {
    chain = new_chain()
    send_report(chain.ann, "233333006153")
    send_report(chain.bo, "233333002407")
    seen = seen_case(chain.cleo, :missing)
    chain.cleo.send(Server.answers.give(seen, :not_sold))
    expect reports_of(chain.ann)[0].pack is none
    chain.cleo.send(Server.products.add("233333006153", "Olives", 6.00))

    (north, south) = (chain.ann.open_tab("/desk"), chain.bo.open_tab("/desk"))
    for desk in [copy north, copy south] {
      expect desk.texts(css(".reports .badge")) == ["Not sold here", "Since listed"]
    }

    expect tags_on(north, ".reports") == ["Olives", "$6.15", "0233333006153"]
    expect tags_on(south, ".reports") == ["Olives", "$2.40", "0233333002407"]
    expect has_bars(north, ".reports", "0233333006153")
      and has_bars(south, ".reports", "0233333002407")
    office = chain.cleo.open_tab("/cases/{seen.value.case_id}")
    expect tags_on(office, ".answer") == ["Olives", "$6.00 per pound", "Item 33333"]
  })
}

test "a mistyped label suggests items by name and number, and once confirmed is asked for again" {
  play(() => {
    chain = new_chain()
    chain.cleo.send(Server.products.add("212845007995", "Turkey", 7.25))
    chain.cleo.send(Server.products.add(ham, "Ham", 8.99))
    desk = type_at_desk(chain.ann, "212345007995")
    expect desk.texts(css(".hints li > *"))
      == ["Ham Sold by weight", "Item 12345", "Turkey Sold by weight", "Item 12845"]
    expect not desk.screen().contains("$")

    send_report(chain.ann, "212345007995", "Sliced ham")
    send_report(chain.bo, "212345007995")
    expect cases_in(chain.cleo, :slips).map(it => it.suggested.join(", "))
      == List.filled(2, Text("Ham (item 12345), Turkey (item 12845)"))
    seen = seen_case(chain.cleo, :slips)
    expect chain.cleo.send(Server.answers.give(seen, :matched(ham_749))) fails e
      and e.kind is :invalid

    office = chain.cleo.open_tab("/cases/{seen.value.case_id}")
    expect office.texts(css(".choice .digits")) == ["Item 12345", "Item 12845"]
    expect office.is_visible("It's a slip for Ham, $8.99 per pound")
      and office.count(css(".pack")) == 0
    office.click(css(".choice:first-child input"))
    office.click("Answer 1 report")
    wait(5s)
    expect desk.is_visible("The digits were mistyped. This is the item, so type its label again.")
    expect tags_on(desk, ".reports") == ["Ham", "Item 12345"]
    expect desk.count(css(".bars")) == 0 and not desk.screen().contains("$")
  })
}

test "a valid label that's confirmed as a slip for another item gets no pack's price" {
  play(() => {
    chain = new_chain()
    chain.cleo.send(Server.products.add("216345000005", "Salami", 11.00))
    send_report(chain.ann, "261345007493")
    answer_first(chain.cleo, :missing, :matched("0216345000005"))
    desk = chain.ann.open_tab("/desk")
    expect tags_on(desk, ".reports") == ["Salami", "Item 16345"] and desk.count(css(".bars")) == 0
  })
}

test "a case offers and accepts only a match that's suggested for all of its reports" {
  play(() => {
    (chain, tea) = (new_chain(), "0720001004509")
    chain.cleo.send(Server.products.add(tea, "Tea", 3.25))
    send_report(chain.ann, "270001004509")
    alone = first_case(chain.cleo, :missing)
    expect alone.choices == [:added, :matched(tea), :check_again, :not_sold]

    send_report(chain.bo, "270001009757")
    shared = first_case(chain.cleo, :missing)
    expect shared.choices == [:added, :check_again, :not_sold]
    expect cases_in(chain.cleo, :missing).map(it => (it.reports, it.suggested.size)) == [(2, 0)]
    expect chain.cleo.send(Server.answers.give(Seen.of(shared.evidence), :matched(tea))) fails e
      and e.message == "That isn't one of the suggested products."
    expect chain.cleo.send(Server.answers.give(Seen.of(alone.evidence), :matched(tea))) fails e
      and e.code == "changed_elsewhere"

    withdraw_newest(chain.bo)
    expect cases_in(chain.cleo, :missing)[0].suggested == ["Tea"]
    office = chain.cleo.open_tab("/cases/{alone.evidence.case_id}")
    expect office.texts(css(".comparison .digits")) == ["0270001004509", tea]
    office.click(css(".choice:nth-child(2) input"))
    office.click("Answer 1 report")
    expect tags_on(chain.ann.open_tab("/desk"), ".reports") == ["Tea", "$3.25", tea]
  })
}

test "a product that's only close to an item's own code isn't offered for its packs" {
  play(() => {
    chain = new_chain()
    chain.cleo.send(Server.products.add("720001000006", "Tea", 3.25))
    send_report(chain.ann, "270001004509")
    expect first_case(chain.cleo, :missing).code == "0270001000006"
    expect first_case(chain.cleo, :missing).choices == [:added, :check_again, :not_sold]
  })
}
