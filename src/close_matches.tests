// Where the desk says that a slip is, which a cashier counts along the digits on the pack.
import calls
import random
import test_tabs { BrowserTab, css }
import server/scenarios { wait }
import ../share/barcode
import ../share/scale
import ../share/slips
import ./chain { gum, milk, new_chain, remove_first_product, send_report, soap, type_at_desk }
import ./main { play }
import ./products

with scenarios, test_tabs

fn is_marked(tab: BrowserTab, place: Int) -> Bool {
  tab.count(css(".hints .marked:nth-child({place + 1})")) == 1
}

// Gives the digits of the only close match, with each marked one in brackets.
fn marked_digits(tab: BrowserTab) -> Text {
  var shown = ""
  for place, digit in tab.texts(css(".hints .digits > span")) {
    shown.add(if is_marked(tab, place) { "[{digit}]" } else { digit })
  }

  shown
}

test "a slip in 12 typed digits is counted in those 12" {
  play(() => {
    chain = new_chain()
    for code in [soap, "720001004509", gum, milk] {
      chain.cleo.send(Server.products.add(code, "Item", 1.00))
    }

    cases = [
      ("036000291453", "Digit 12 differs", "03600029145[2]"),
      ("136000291452", "Digit 1 differs", "[0]36000291452"),
      ("0036000291453", "Digit 13 differs", "003600029145[2]"),
      ("270001004509", "Digits 1 and 2 are swapped", "[7][2]0001004509"),
      ("000096385075", "Digit 12 differs", "00009638507[4]"),
      ("96385075", "Digit 8 differs", "9638507[4]"),
      ("012345678900", "It has 13 digits, and you typed 12", "[5]012345678900"),
      ("512345678900", "It has 13 digits, and you typed 12", "[5][0]12345678900"),
      ("5012345687900", "Digits 9 and 10 are swapped", "50123456[7][8]900"),
    ]
    for (typed, description, digits) in cases {
      tab = type_at_desk(chain.ann, typed)
      expect tab.texts(css(".hints small")) == [description] and marked_digits(tab) == digits
      tab.close()
    }
  })
}

test "the count follows the field when a 0 is put in front or taken away" {
  play(() => {
    chain = new_chain()
    chain.cleo.send(Server.products.add(soap, "Tissues", 1.00))
    tab = chain.ann.open_tab("/desk")
    for (typed, last) in [("0036000291453", 13), ("0 36000 29145 3", 12), ("0036000291453", 13)] {
      tab.type("Digits under the bars", typed)
      wait(1s)
      expect tab.texts(css(".hints small")) == ["Digit {last} differs"]
    }
  })
}

test "12 typed digits leave a match that's shown as 8 as it is, even if it begins with 0" {
  play(() => {
    chain = new_chain()
    chain.cleo.send(Server.products.add("04963406", "Cola", 1.00))
    tab = type_at_desk(chain.ann, "049634000086")
    expect tab.texts(css(".hints small")) == ["Digit 7 differs"]
      and marked_digits(tab) == "049634[0]6"
  })
}

test "a clerk's screen counts a slip in the 13 digits that it shows" {
  play(() => {
    chain = new_chain()
    chain.cleo.send(Server.products.add(soap, "Tissues", 1.00))
    send_report(chain.ann, "036000291453", "A box")
    office = chain.cleo.open_tab("/cases?queue=slips")
    office.click("A box")
    expect office.is_visible("Digit 13 differs")
    expect office.texts(css(".comparison .digits")) == ["0036000291453", soap]
  })
}

// Draws a valid code as it's printed on a pack that isn't weighed. Half of its digits are 0, since
// that's where one form can be mistaken for another.
fn draw_printed(edit rng: random.Rng, size: Size) -> Text {
  loop {
    printed = List.filled_by(size, _ => "{rng.below(2) * rng.below(10)}").join("")
    code = barcode.read(printed) else panic("it has 8, 12 or 13 digits")
    if barcode.passes_check(code) and not scale.is_label(code) { return printed }
  }
}

fn check_place(tab: BrowserTab, printed: Str, typed: Str) {
  shown = tab.texts(css(".hints .digits"))[0]
  expect barcode.read(shown) == barcode.read(printed) and shown.size == typed.size

  named = tab.texts(css(".hints small"))[0].words().list().filter_map(word => word.to_int())
  for place in 0..shown.size {
    expect named.has(place + 1) == (shown[place] != typed[place])
    expect named.has(place + 1) == is_marked(tab, place)
  }
}

test "the place that's named is the marked one, and is where the typing went wrong" {
  set_time_limit(5m)
  play(() => {
    (chain, size) = (new_chain(), each(8, 12, 13))
    var rng = random.new(1)
    for _ in 0..12 {
      printed = draw_printed(edit rng, size)
      chain.cleo.send(Server.products.add(printed, "Item", 1.00))
      var slipped = slips.neighbors(printed).map(it => it.utf8_lossy())
      slipped.retain(it => barcode.read(it) != barcode.read(printed))
      rng.shuffle(edit slipped)
      for typed in slipped[..5] {
        tab = type_at_desk(chain.ann, typed)
        check_place(tab, printed, typed)
        tab.close()
      }

      remove_first_product(chain.cleo)
    }
  })
}
