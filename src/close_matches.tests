// Which products are suggested for a code, and where the screens say that the slip is.
import calls
import random
import test_tabs { BrowserTab, css }
import server/scenarios { wait }
import ../share/barcode { Code }
import ../share/likenesses
import ../share/neighbors
import ../share/scale
import ./chain {
  answers_to, cases_in, gum, long_cola, milk, new_chain, pens, remove_first_product, send_report,
  short_cola, soap, type_at_desk,
}
import ./drawn_codes { draw_digits, draw_forms, draw_label, listed_under }
import ./main { play }
import ./products
import ./state { State }
import ./suggestions

with scenarios, test_tabs

test "close matches show where they differ, and have no price" {
  play(() => {
    chain = new_chain()
    chain.cleo.send(Server.products.add(milk, "Oat milk", 1.29))
    chain.cleo.send(Server.products.add("5012345687902", "Rice milk", 1.49))
    chain.cleo.send(Server.products.add("5012345678917", "Soy milk", 1.19))
    chain.cleo.send(Server.products.add(pens, "Gel pens", 4.00))
    tab = chain.ann.open_tab("/")
    tab.type("Digits under the bars", "5012345687900")
    expect tab.texts(css(".hints li > div"))
      == ["Oat milk Digits 9 and 10 are swapped", "Rice milk Digit 13 differs"]
    expect tab.texts(css(".hints .marked")) == ["7", "8", "2"]
    expect not tab.screen().contains("$")

    // This swap passes the check digit.
    tab.type("Digits under the bars", "4006831333931")
    expect tab.texts(css(".hints li > div")) == ["Gel pens Digits 5 and 6 are swapped"]
  })
}

test "a mistyped short code suggests its product's short form, which a clerk can confirm" {
  play(() => {
    chain = new_chain()
    chain.cleo.send(Server.products.add(long_cola, "Cola", 1.50))
    desk = type_at_desk(chain.ann, "04963436")
    expect desk.texts(css(".findings strong")) == ["These digits don't add up"]
    expect desk.texts(css(".findings li > *")) == ["Cola Digit 7 differs", short_cola]
    expect type_at_desk(chain.ann, "04963046").texts(css(".findings li > *"))
      == ["Cola Digits 6 and 7 are swapped", short_cola]

    send_report(chain.ann, "04963436", "A can")
    office = chain.cleo.open_tab("/cases?queue=slips")
    office.click("A can")
    expect office.texts(css(".comparison .digits")) == ["04963436", short_cola]
    expect office.texts(css(".comparison .marked")) == ["3", "0"]
    expect answers_to(chain.ann) == ["waiting"]
    office.click(css(".choice:first-child input"))
    office.click("Answer 1 report")
    expect answers_to(chain.ann) == ["Cola"]
  })
}

test "a valid code has a suggestion if its short form is one slip away" {
  play(() => {
    chain = new_chain()
    chain.cleo.send(Server.products.add(long_cola, "Cola", 1.50))
    typed = each("04963486", "049634000086")
    desk = type_at_desk(chain.ann, typed)
    expect desk.texts(css(".findings strong")) == ["This isn't on the price list"]
    expect desk.texts(css(".findings li > *")) == ["Cola Digit 7 differs", short_cola]

    send_report(chain.ann, typed, "A can")
    expect cases_in(chain.cleo, :missing).map(it => "{it.code} {it.suggested.join(", ")}")
      == ["0049634000086 Cola"]
    office = chain.cleo.open_tab("/cases")
    office.click("A can")
    expect office.texts(css(".comparison .digits")) == ["04963486", short_cola]
    expect office.texts(css(".comparison .marked")) == ["8", "0"]
  })
}

test "a slip that both forms explain is suggested once, in the form that was typed" {
  play(() => {
    chain = new_chain()
    chain.cleo.send(Server.products.add("01634570", "Tea", 1.00))
    expect type_at_desk(chain.ann, "06134570").texts(css(".findings li > *"))
      == ["Tea Digits 2 and 3 are swapped", "01634570"]
    expect type_at_desk(chain.ann, "061345000070").texts(css(".findings li > *"))
      == ["Tea Digits 2 and 3 are swapped", "016345000070"]
  })
}

test "any slip in any form suggests its product once, unless it's still that product" (seed: u64) {
  var rng = random.new(seed), db = State {}
  forms = draw_forms(edit rng)
  code = barcode.read(forms[0]) else panic("it's a code")
  db.products.insert(code, state.Product { name: "Item", price: 1.00 })
  for form in forms {
    for slipped in neighbors.of(form) {
      // A report saves what's read, and the desk asks about what was typed.
      saved = barcode.read(slipped.utf8_lossy()) else panic("it's a code")
      typed = barcode.read_as_typed(slipped.utf8_lossy()) else panic("it's a code")
      expected: List<Text> = if saved == code { [] } else { [code] }
      expect suggestions.for_code(db, saved).map(it => it.product.code) == expected
      expect suggestions.for_code(db, typed).map(it => it.product.code) == expected
    }
  }
}

test "near a label, just the other products are suggested, with no guess at a label" (seed: u64) {
  var rng = random.new(seed)
  label = draw_label(edit rng, draw_digits(edit rng, 5))
  near = neighbors.of(label).map(it => it.utf8_lossy())
  for digits in [label] + near {
    // An earlier test has the codes that have short forms.
    if digits.starts_with("00") { continue }
    meant = neighbors.of(digits).filter_map(it => listed_under(it.utf8_lossy()))
    expected = meant.filter(code => not code.starts_with("00") and code != listed_under(digits))

    typed = Code.of(digits) else panic("it's a code")
    found =
      likenesses.for_code(typed).filter(it => it.code.size == 13 and not it.code.starts_with("00"))
    expect Set.of(found.map(it => it.code)) == Set.of(expected)
      and found.size == Set.of(expected).size
    for place, it in found {
      is_weighed = it.code.starts_with("02")
      expect (it.comparison is none) == is_weighed
      if is_weighed and it.code[2..7] == digits[2..7] { expect place == 0 }
    }
  }
}

fn is_marked(tab: BrowserTab, place: Int) -> Bool {
  tab.count(css(".hints .marked:nth-child({place + 1})")) == 1
}

// Gives the digits of the only close match, with each marked one in brackets.
fn marked_digits(tab: BrowserTab) -> Text {
  var shown = ""
  for place, digit in tab.texts(css(".hints .digits > span")) {
    shown.add(if is_marked(tab, place) { "[{digit}]" } else { digit })
  }

  shown
}

test "a slip in 12 typed digits is counted in those 12" {
  play(() => {
    chain = new_chain()
    for code in [soap, "720001004509", gum, milk] {
      chain.cleo.send(Server.products.add(code, "Item", 1.00))
    }

    cases = [
      ("036000291453", "Digit 12 differs", "03600029145[2]"),
      ("136000291452", "Digit 1 differs", "[0]36000291452"),
      ("0036000291453", "Digit 13 differs", "003600029145[2]"),
      ("270001004509", "Digits 1 and 2 are swapped", "[7][2]0001004509"),
      ("000096385075", "Digit 12 differs", "00009638507[4]"),
      ("96385075", "Digit 8 differs", "9638507[4]"),
      ("012345678900", "It has 13 digits, and you typed 12", "[5]012345678900"),
      ("512345678900", "It has 13 digits, and you typed 12", "[5][0]12345678900"),
      ("5012345687900", "Digits 9 and 10 are swapped", "50123456[7][8]900"),
    ]
    for (typed, description, digits) in cases {
      tab = type_at_desk(chain.ann, typed)
      expect tab.texts(css(".hints small")) == [description] and marked_digits(tab) == digits
      tab.close()
    }
  })
}

test "the count follows the field when a 0 is put in front or taken away" {
  play(() => {
    chain = new_chain()
    chain.cleo.send(Server.products.add(soap, "Tissues", 1.00))
    tab = chain.ann.open_tab("/desk")
    for (typed, last) in [("0036000291453", 13), ("0 36000 29145 3", 12), ("0036000291453", 13)] {
      tab.type("Digits under the bars", typed)
      wait(1s)
      expect tab.texts(css(".hints small")) == ["Digit {last} differs"]
    }
  })
}

test "12 typed digits leave a match that's shown as 8 as it is, even if it begins with 0" {
  play(() => {
    chain = new_chain()
    chain.cleo.send(Server.products.add("04963406", "Cola", 1.00))
    tab = type_at_desk(chain.ann, "049634000086")
    expect tab.texts(css(".hints small")) == ["Digit 7 differs"]
      and marked_digits(tab) == "049634[0]6"
  })
}

test "a clerk's screen counts a slip in the 13 digits that it shows" {
  play(() => {
    chain = new_chain()
    chain.cleo.send(Server.products.add(soap, "Tissues", 1.00))
    send_report(chain.ann, "036000291453", "A box")
    office = chain.cleo.open_tab("/cases?queue=slips")
    office.click("A box")
    expect office.is_visible("Digit 13 differs")
    expect office.texts(css(".comparison .digits")) == ["0036000291453", soap]
  })
}

// Draws a valid code as it's printed on a pack that isn't weighed. Half of its digits are 0, since
// that's where one form can be mistaken for another.
fn draw_printed(edit rng: random.Rng, size: Size) -> Text {
  loop {
    printed = List.filled_by(size, _ => "{rng.below(2) * rng.below(10)}").join("")
    code = barcode.read(printed) else panic("it has 8, 12 or 13 digits")
    if barcode.passes_check(code) and not scale.is_label(code) { return printed }
  }
}

fn check_place(tab: BrowserTab, printed: Str, typed: Str) {
  shown = tab.texts(css(".hints .digits"))[0]
  expect barcode.read(shown) == barcode.read(printed) and shown.size == typed.size

  named = tab.texts(css(".hints small"))[0].words().list().filter_map(word => word.to_int())
  for place in 0..shown.size {
    expect named.has(place + 1) == (shown[place] != typed[place])
    expect named.has(place + 1) == is_marked(tab, place)
  }
}

test "the place that's named is the marked one, and is where the typing went wrong" {
  set_time_limit(5m)
  play(() => {
    (chain, size) = (new_chain(), each(8, 12, 13))
    var rng = random.new(1)
    for _ in 0..12 {
      printed = draw_printed(edit rng, size)
      chain.cleo.send(Server.products.add(printed, "Item", 1.00))
      var slipped = neighbors.of(printed).map(it => it.utf8_lossy())
      slipped.retain(it => barcode.read(it) != barcode.read(printed))
      rng.shuffle(edit slipped)
      for typed in slipped[..5] {
        tab = type_at_desk(chain.ann, typed)
        check_place(tab, printed, typed)
        tab.close()
      }

      remove_first_product(chain.cleo)
    }
  })
}
