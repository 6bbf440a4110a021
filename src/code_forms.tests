// A product's code can be written in several forms, and they all have to behave as one code.
import calls
import random
import test_tabs { css }
import extra/data_table { Query }
import server/scenarios
import ../share/barcode { Code }
import ./chain {
  Chain, answers_to, cases_in, listed, long_cola, new_chain, remove_first_product, send_report,
  short_cola, type_at_desk,
}
import ./drawn_codes { draw_forms }
import ./lookup
import ./main { play }
import ./product_import
import ./products
import ./queues
import ./reports

with scenarios, test_tabs

test "a short code and its long form are one case and one product" {
  play(() => {
    chain = new_chain()
    send_report(chain.ann, short_cola)
    send_report(chain.bo, long_cola)
    expect cases_in(chain.cleo, :missing).map(it => it.stores) == [2]
    expect cases_in(chain.cleo, :slips).is_empty()

    expect chain.cleo.send(Server.product_import.add_all("{short_cola},Cola,1.50")).added == 1
    expect answers_to(chain.ann) == ["Cola"] and answers_to(chain.bo) == ["Cola"]
    expect chain.cleo.send(Server.products.add(long_cola, "Soda", 1.00)) fails e
      and e.message == "That code is already listed, as Cola."
    for search in [short_cola, long_cola] {
      tab = chain.cleo.open_tab("/products?search={search}")
      expect tab.texts(css("tbody td")) == ["Cola", "0049000006346", "$1.50", ""]
    }
  })
}

test "the desk finds a product by each kind of short code, and an import can't have both forms" {
  play(() => {
    chain = new_chain()
    pairs = [
      ("04252614", "042100005264"),
      ("01234531", "012300000451"),
      ("01234543", "012340000053"),
      ("01234572", "012345000072"),
    ]
    rows = "04252614,Tea,1.00\n042100005264,Tea,1.00"
    expect chain.cleo.send(Server.product_import.add_all(rows)) fails e
      and e.message == "Line 2: That code is on an earlier line too. Nothing was added."

    for (_, long) in pairs {
      chain.cleo.send(Server.products.add(long, "Item {long}", 1.00))
    }

    for (short, long) in pairs {
      expect type_at_desk(chain.ann, short).texts(css(".findings strong"))
        == ["This is on the price list", "Item {long}"]
    }
  })
}

test "eight digits that begin with 0 can't pass as an EAN-8" {
  play(() => {
    chain = new_chain()
    expect type_at_desk(chain.ann, "04963400").texts(css(".findings strong"))
      == ["These digits don't add up"]
    expect chain.cleo.send(Server.products.add("04963400", "Cola", 1.50)) fails e
      and e.message == products.failed_check
    expect listed(chain.cleo).is_empty()

    send_report(chain.ann, "04963400", "A can")
    office = chain.cleo.open_tab("/cases?queue=slips")
    office.click("A can")
    expect office.texts(css("h1 .digits")) == ["04963400"]
    expect office.has_text(css(".diagnosis"), "the other digits call for 6.")
  })
}

test "an EAN-8 that was imported with zeros in front is found by each of its forms" {
  play(() => {
    chain = new_chain()
    expect chain.cleo.send(Server.product_import.add_all("0000096385074,Gum,0.99")).added == 1
    for typed in ["96385074", "000096385074", "0000096385074"] {
      desk = type_at_desk(chain.ann, typed)
      expect desk.texts(css(".findings strong")) == ["This is on the price list", "Gum"]
      expect desk.texts(css(".findings .digits")) == ["96385074"]
    }

    expect chain.cleo.send(Server.products.add("96385074", "Mints", 1.00)) fails e
      and e.message == "That code is already listed, as Gum."
    expect type_at_desk(chain.ann, "0000096385075").texts(css(".findings li > *"))
      == ["Gum Digit 13 differs", "0000096385074"]
  })
}

// Sets the digits apart, as a label does.
fn spaced(form: Str) -> Text {
  "{form[..1]} {form[1..form.size - 1]} {form[form.size - 1..]}"
}

test "however a valid code is written, it has one case and one product" (seed: u64) {
  set_time_limit(5m)
  play(() => {
    chain = new_chain()
    var rng = random.new(seed)
    for _ in 0..10 {
      var forms = draw_forms(edit rng)
      rng.shuffle(edit forms)
      check_one_case(chain, forms)
      rng.shuffle(edit forms)
      check_one_product(chain, forms)
    }
  })
}

fn check_one_case(chain: Chain, forms: [Text]) {
  send_report(chain.ann, forms[0])
  send_report(chain.bo, forms[1])
  send_report(chain.wes, forms[2])
  expect cases_in(chain.cleo, :missing).map(it => it.stores) == [3]
  for form in forms {
    expect send_report(chain.ann, form) fails e and e.message.contains("already reported")
    for search in [Text(form), spaced(form)] {
      expect chain.cleo.send(Server.queues.list(:missing, Query { search })).total == 1
      waiting = chain.bo.send(Server.reports.list(showing: :waiting, search: search))
      expect waiting.reports.size == 1
    }
  }
}

fn check_one_product(chain: Chain, forms: [Text]) {
  twice = "{forms[1]},Item,1.00\n{forms[2]},Item,1.00"
  expect chain.cleo.send(Server.product_import.add_all(twice)) fails e
    and e.message.contains("on an earlier line")
  chain.cleo.send(Server.products.add(forms[0], "Item", 1.00))
  expect cases_in(chain.cleo, :missing).is_empty()
  for form in forms {
    expect chain.cleo.send(Server.products.add(form, "Other", 2.00)) fails e
      and e.message.contains("already listed")
    expect chain.cleo.send(Server.product_import.add_all("{form},Other,2.00")).already_listed == 1
    expect chain.cleo.send(Server.products.list(Query { search: spaced(form) })).total == 1

    // The page puts a 0 in front of 12 digits.
    typed = Code.of(if form.size == 12 { "0{form}" } else { form }) else panic("it's a code")
    found = chain.ann.send(Server.lookup.find(typed))
    expect found.product?.name == "Item" and found.earlier?.answer?.product?.name == "Item"
  }

  remove_first_product(chain.cleo)
}
