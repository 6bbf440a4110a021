// Where the desk says that a slip is, which a cashier counts along the digits on the pack.
import test_tabs { BrowserTab, css }
import server/scenarios
import ./chain { gum, milk, new_chain, send_report, soap, type_at_desk }
import ./main { play }
import ./products

with scenarios, test_tabs

// Gives the digits of the only close match, with each marked one in brackets.
fn marked_digits(tab: BrowserTab) -> Text {
  digits = tab.texts(css(".hints .digits > span"))
  List
    .filled_by(digits.size, place => {
      is_marked = tab.count(css(".hints .marked:nth-child({place + 1})")) == 1
      if is_marked { "[{digits[place]}]" } else { digits[place] }
    })
    .join("")
}

test "a slip in 12 typed digits is counted in those 12" {
  play(() => {
    chain = new_chain()
    for code in [soap, "720001004509", gum, milk] {
      chain.cleo.send(Server.products.add(code, "Item", 1.00))
    }

    cases = [
      ("036000291453", "Digit 12 differs", "03600029145[2]"),
      ("136000291452", "Digit 1 differs", "[0]36000291452"),
      ("0036000291453", "Digit 13 differs", "003600029145[2]"),
      ("270001004509", "Digits 1 and 2 are swapped", "[7][2]0001004509"),
      ("000096385075", "Digit 12 differs", "00009638507[4]"),
      ("96385075", "Digit 8 differs", "9638507[4]"),
      ("012345678900", "It has 13 digits, and you typed 12", "[5]012345678900"),
      ("512345678900", "It has 13 digits, and you typed 12", "[5][0]12345678900"),
      ("5012345687900", "Digits 9 and 10 are swapped", "50123456[7][8]900"),
    ]
    for (typed, description, digits) in cases {
      tab = type_at_desk(chain.ann, typed)
      expect tab.texts(css(".hints small")) == [description] and marked_digits(tab) == digits
      tab.close()
    }
  })
}

test "a clerk's screen counts a slip in the 13 digits that it shows" {
  play(() => {
    chain = new_chain()
    chain.cleo.send(Server.products.add(soap, "Tissues", 1.00))
    send_report(chain.ann, "036000291453", "A box")
    office = chain.cleo.open_tab("/cases?queue=slips")
    office.click("A box")
    expect office.is_visible("Digit 13 differs")
    expect office.texts(css(".comparison .digits")) == ["0036000291453", soap]
  })
}
