// A product's code can be written in several forms, and they all have to behave as one code.
import calls
import random
import test_tabs { css }
import extra/data_table { Query }
import server/scenarios
import ../share/barcode { Code }
import ../share/slips
import ./chain {
  Chain, answers_to, cases_in, listed, new_chain, remove_first_product, send_report, type_at_desk,
}
import ./lookup
import ./main { play }
import ./product_import
import ./products
import ./queues
import ./reports
import ./state { State }
import ./suggestions

with scenarios, test_tabs

const short_cola = "04963406"
const long_cola = "049000006346"

test "a short code and its long form are one case and one product" {
  play(() => {
    chain = new_chain()
    send_report(chain.ann, short_cola)
    send_report(chain.bo, long_cola)
    expect cases_in(chain.cleo, :missing).map(it => it.stores) == [2]
    expect cases_in(chain.cleo, :slips).is_empty()

    expect chain.cleo.send(Server.product_import.add_all("{short_cola},Cola,1.50")).added == 1
    expect answers_to(chain.ann) == ["Cola"] and answers_to(chain.bo) == ["Cola"]
    expect chain.cleo.send(Server.products.add(long_cola, "Soda", 1.00)) fails e
      and e.message == "That code is already listed, as Cola."
    for search in [short_cola, long_cola] {
      tab = chain.cleo.open_tab("/products?search={search}")
      expect tab.texts(css("tbody td")) == ["Cola", "0049000006346", "$1.50", ""]
    }
  })
}

test "the desk finds a product by each kind of short code, and an import can't have both forms" {
  play(() => {
    chain = new_chain()
    pairs = [
      ("04252614", "042100005264"),
      ("01234531", "012300000451"),
      ("01234543", "012340000053"),
      ("01234572", "012345000072"),
    ]
    rows = "04252614,Tea,1.00\n042100005264,Tea,1.00"
    expect chain.cleo.send(Server.product_import.add_all(rows)) fails e
      and e.message == "Line 2: That code is on an earlier line too. Nothing was added."

    for (_, long) in pairs {
      chain.cleo.send(Server.products.add(long, "Item {long}", 1.00))
    }

    for (short, long) in pairs {
      expect type_at_desk(chain.ann, short).texts(css(".findings strong"))
        == ["This is on the price list", "Item {long}"]
    }
  })
}

test "eight digits that begin with 0 can't pass as an EAN-8" {
  play(() => {
    chain = new_chain()
    expect type_at_desk(chain.ann, "04963400").texts(css(".findings strong"))
      == ["These digits don't add up"]
    expect chain.cleo.send(Server.products.add("04963400", "Cola", 1.50)) fails e
      and e.message == products.failed_check
    expect listed(chain.cleo).is_empty()

    send_report(chain.ann, "04963400", "A can")
    office = chain.cleo.open_tab("/cases?queue=slips")
    office.click("A can")
    expect office.texts(css("h1 .digits")) == ["04963400"]
    expect office.has_text(css(".diagnosis"), "the other digits call for 6.")
  })
}

test "a mistyped short code suggests its product's short form, which a clerk can confirm" {
  play(() => {
    chain = new_chain()
    chain.cleo.send(Server.products.add(long_cola, "Cola", 1.50))
    desk = type_at_desk(chain.ann, "04963436")
    expect desk.texts(css(".findings strong")) == ["These digits don't add up"]
    expect desk.texts(css(".findings li > *")) == ["Cola Digit 7 differs", short_cola]
    expect type_at_desk(chain.ann, "04963046").texts(css(".findings li > *"))
      == ["Cola Digits 6 and 7 are swapped", short_cola]

    send_report(chain.ann, "04963436", "A can")
    office = chain.cleo.open_tab("/cases?queue=slips")
    office.click("A can")
    expect office.texts(css(".comparison .digits")) == ["04963436", short_cola]
    expect office.texts(css(".comparison .marked")) == ["3", "0"]
    expect answers_to(chain.ann) == ["waiting"]
    office.click(css(".choice:first-child input"))
    office.click("Answer 1 report")
    expect answers_to(chain.ann) == ["Cola"]
  })
}

test "a valid code has a suggestion if its short form is one slip away" {
  play(() => {
    chain = new_chain()
    chain.cleo.send(Server.products.add(long_cola, "Cola", 1.50))
    typed = each("04963486", "049634000086")
    desk = type_at_desk(chain.ann, typed)
    expect desk.texts(css(".findings strong")) == ["This isn't on the price list"]
    expect desk.texts(css(".findings li > *")) == ["Cola Digit 7 differs", short_cola]

    send_report(chain.ann, typed, "A can")
    expect cases_in(chain.cleo, :missing).map(it => "{it.code} {it.suggested.join(", ")}")
      == ["0049634000086 Cola"]
    office = chain.cleo.open_tab("/cases")
    office.click("A can")
    expect office.texts(css(".comparison .digits")) == ["04963486", short_cola]
    expect office.texts(css(".comparison .marked")) == ["8", "0"]
  })
}

test "a slip that both forms explain is suggested once, in the form that was typed" {
  play(() => {
    chain = new_chain()
    chain.cleo.send(Server.products.add("01634570", "Tea", 1.00))
    expect type_at_desk(chain.ann, "06134570").texts(css(".findings li > *"))
      == ["Tea Digits 2 and 3 are swapped", "01634570"]
    expect type_at_desk(chain.ann, "061345000070").texts(css(".findings li > *"))
      == ["Tea Digits 2 and 3 are swapped", "016345000070"]
  })
}

test "an EAN-8 that was imported with zeros in front is found by each of its forms" {
  play(() => {
    chain = new_chain()
    expect chain.cleo.send(Server.product_import.add_all("0000096385074,Gum,0.99")).added == 1
    for typed in ["96385074", "000096385074", "0000096385074"] {
      desk = type_at_desk(chain.ann, typed)
      expect desk.texts(css(".findings strong")) == ["This is on the price list", "Gum"]
      expect desk.texts(css(".findings .digits")) == ["96385074"]
    }

    expect chain.cleo.send(Server.products.add("96385074", "Mints", 1.00)) fails e
      and e.message == "That code is already listed, as Gum."
    expect type_at_desk(chain.ann, "0000096385075").texts(css(".findings li > *"))
      == ["Gum Digit 13 differs", "0000096385074"]
  })
}

// What the short code 0abcdefk stands for, up to its check digit.
table long_pattern(f: u8) -> Str {
  '0'..='2' => "0abf0000cde"
  '3'       => "0abc00000de"
  '4'       => "0abcd00000e"
  else      => "0abcde0000f"
}

fn check_digit(digits: Str) -> Int {
  var total = 0
  for i, digit in digits.bytes.reversed() { total += (Int(digit) - '0') * [3, 1][i % 2] }
  (10 - total % 10) % 10
}

// Half of the digits are 0, since that's where one form can be mistaken for another.
fn draw_digits(edit rng: random.Rng, count: Int) -> Text {
  var digits = ""
  for _ in 0..count { digits.add("{rng.below(2) * rng.below(10)}") }
  digits
}

// Draws a valid code, and returns ways to write it. This uses none of the program's code.
fn draw_forms(edit rng: random.Rng) -> List<Text> {
  six = "{draw_digits(edit rng, 5)}{rng.below(10)}"
  is_upc_e = rng.below(3) > 0
  long = if is_upc_e {
    long_pattern(six[5]).bytes.map(it => if it == '0' { it } else { six[it - 'a'] }).utf8_lossy()
  } else {
    "0000{1 + rng.below(9)}{six}"
  }

  // A UPC-E's long form may be a padded EAN-8 too.
  var forms: List<Text> = [long, "0{long}"]
  if is_upc_e { forms.push("0{six}") }
  if long.starts_with("0000") and long[4] != '0' { forms.push(long[4..]) }
  forms.map(form => "{form}{check_digit(long)}")
}

// Sets the digits apart, as a label does.
fn spaced(form: Str) -> Text {
  "{form[..1]} {form[1..form.size - 1]} {form[form.size - 1..]}"
}

test "however a valid code is written, it has one case and one product" (seed: u64) {
  set_time_limit(5m)
  play(() => {
    chain = new_chain()
    var rng = random.new(seed)
    for _ in 0..10 {
      var forms = draw_forms(edit rng)
      rng.shuffle(edit forms)
      check_one_case(chain, forms)
      rng.shuffle(edit forms)
      check_one_product(chain, forms)
    }
  })
}

fn check_one_case(chain: Chain, forms: [Text]) {
  send_report(chain.ann, forms[0])
  send_report(chain.bo, forms[1])
  send_report(chain.wes, forms[2])
  expect cases_in(chain.cleo, :missing).map(it => it.stores) == [3]
  for form in forms {
    expect send_report(chain.ann, form) fails e and e.message.contains("already reported")
    for search in [Text(form), spaced(form)] {
      expect chain.cleo.send(Server.queues.list(:missing, Query { search })).total == 1
      waiting = chain.bo.send(Server.reports.list(showing: :waiting, search: search))
      expect waiting.reports.size == 1
    }
  }
}

fn check_one_product(chain: Chain, forms: [Text]) {
  twice = "{forms[1]},Item,1.00\n{forms[2]},Item,1.00"
  expect chain.cleo.send(Server.product_import.add_all(twice)) fails e
    and e.message.contains("on an earlier line")
  chain.cleo.send(Server.products.add(forms[0], "Item", 1.00))
  expect cases_in(chain.cleo, :missing).is_empty()
  for form in forms {
    expect chain.cleo.send(Server.products.add(form, "Other", 2.00)) fails e
      and e.message.contains("already listed")
    expect chain.cleo.send(Server.product_import.add_all("{form},Other,2.00")).already_listed == 1
    expect chain.cleo.send(Server.products.list(Query { search: spaced(form) })).total == 1

    // The page puts a 0 in front of 12 digits.
    typed = Code.of(if form.size == 12 { "0{form}" } else { form }) else panic("it's a code")
    found = chain.ann.send(Server.lookup.find(typed))
    expect found.product?.name == "Item" and found.earlier?.answer?.product?.name == "Item"
  }

  remove_first_product(chain.cleo)
}

test "any slip in any form suggests its product once, unless it's still that product" (seed: u64) {
  var rng = random.new(seed), db = State {}
  forms = draw_forms(edit rng)
  code = barcode.read(forms[0]) else panic("it's a code")
  db.products.insert(code, state.Product { name: "Item", price: 1.00 })
  for form in forms {
    for slipped in slips.neighbors(form) {
      // A report saves what's read, and the desk asks about what was typed.
      saved = barcode.read(slipped.utf8_lossy()) else panic("it's a code")
      typed = barcode.read_as_typed(slipped.utf8_lossy()) else panic("it's a code")
      expected: List<Text> = if saved == code { [] } else { [code] }
      expect suggestions.for_code(db, saved).map(it => it.product.code) == expected
      expect suggestions.for_code(db, typed).map(it => it.product.code) == expected
    }
  }
}

fn draw_label(edit rng: random.Rng, number: Str) -> Text {
  digits = "02{number}{draw_digits(edit rng, 5)}"
  "{digits}{check_digit(digits)}"
}

// The code that a product with these 13 digits is listed under, if they're valid.
fn listed_under(digits: Str) -> Text? {
  if digits[12..] != "{check_digit(digits[..12])}" { return none }
  start = if digits.starts_with("02") { "{digits[..7]}00000" } else { Text(digits[..12]) }
  "{start}{check_digit(start)}"
}

test "near a label, just the other products are suggested, with no guess at a label" (seed: u64) {
  var rng = random.new(seed)
  label = draw_label(edit rng, draw_digits(edit rng, 5))
  near = slips.neighbors(label).map(it => it.utf8_lossy())
  for digits in [label] + near {
    // An earlier test has the codes that have short forms.
    if digits.starts_with("00") { continue }
    meant = slips.neighbors(digits).filter_map(it => listed_under(it.utf8_lossy()))
    expected = meant.filter(code => not code.starts_with("00") and code != listed_under(digits))

    typed = Code.of(digits) else panic("it's a code")
    found =
      slips.likenesses(typed).filter(it => it.code.size == 13 and not it.code.starts_with("00"))
    expect Set.of(found.map(it => it.code)) == Set.of(expected)
      and found.size == Set.of(expected).size
    for place, it in found {
      is_weighed = it.code.starts_with("02")
      expect (it.comparison is none) == is_weighed
      if is_weighed and it.code[2..7] == digits[2..7] { expect place == 0 }
    }
  }
}
