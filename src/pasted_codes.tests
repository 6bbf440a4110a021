// A code that's pasted from a web page or a document can have other things between its digits.
import test_tabs { css }
import unicode
import extra/data_table { Query }
import server/scenarios
import ../share/barcode
import ./chain { cases_in, ham, listed, milk, new_chain, send_report, type_at_desk }
import ./main { play }
import ./product_import
import ./products
import ./queues
import ./reports
import ./unicode_chars { chars_with }

with scenarios, test_tabs

test "a code with an unusual hyphen or an invisible character is that code" {
  play(() => {
    chain = new_chain()
    gap = each("\u{ad}\u{200b}\u{ff0d}\u{fe63}\u{2212}\u{2060}\u{feff}\u{200e}".chars.list())
    pasted = "5012345{gap}678900"
    send_report(chain.ann, milk)
    send_report(chain.bo, pasted)
    expect cases_in(chain.cleo, :missing).map(it => (it.code, it.reports)) == [(milk, 2)]

    if each(false, true) {
      chain.cleo.send(Server.products.add(pasted, "Milk", 1.29))
    } else {
      _ = chain.cleo.send(Server.product_import.add_all("{pasted},Milk,1.29"))
    }

    expect listed(chain.cleo).map(it => it.code) == [milk]
    expect type_at_desk(chain.wes, pasted).texts(css(".tag-words strong")) == ["Milk"]
    expect chain.cleo.send(Server.products.list(Query { search: pasted })).total == 1
  })
}

test "a code with a letter or another mark in it is refused, and finds nothing" {
  play(() => {
    (chain, pasted) = (new_chain(), each("5012345x678900", "5012345.678900"))
    expect send_report(chain.ann, pasted) fails e and e.kind is :invalid
    expect chain.cleo.send(Server.products.add(pasted, "Milk", 1.29)) fails e and e.kind is :invalid
    expect chain.cleo.send(Server.product_import.add_all("{pasted},Milk,1.29")) fails e
      and e.kind is :invalid

    chain.cleo.send(Server.products.add(milk, "Milk", 1.29))
    expect type_at_desk(chain.ann, pasted).is_visible("A barcode has only digits.")
    expect chain.cleo.send(Server.products.list(Query { search: pasted })).total == 0
  })
}

// Unicode's dashes leave out the hyphen bullet, and take in the raised and lowered minus signs. Its
// invisible characters include four letters.
fn ignored_chars() -> List<Char> {
  dashes = chars_with("Dash").filter(it => it is not '⁻' | '₋') + ['⁃']
  invisible = chars_with("Default_Ignorable_Code_Point").filter(it => not unicode.is_letter(it))
  chars_with("White_Space") + dashes + invisible
}

test "of all Unicode's characters, just the spaces, dashes and invisible ones are ignored" {
  set_time_limit(5m)
  ignored = Set.of(ignored_chars())
  for point in 0..=0x10ffff {
    c = Char.of(point) else continue
    read = barcode.read("5012345{c}678900")
    expect (c, read) == (c, if ignored.has(c) { barcode.read(milk) } else { none })
  }
}

test "no ignored character changes which code is read, wherever the code is entered" {
  set_time_limit(5m)
  play(() => {
    chain = new_chain()
    (code, product) = each((milk, milk), ("212345016206", ham), ("04963406", "0049000006346"))
    chain.cleo.send(Server.products.add(code, "Thing", 1.00))
    send_report(chain.ann, code)
    for gap in ignored_chars() {
      if unicode.category(gap) is :unassigned { continue }
      pasted = "{gap}{code[..1]}{gap}{code[1..7]}{gap}{gap}{code[7..]}{gap}"
      expect send_report(chain.ann, pasted) fails e and e.message.contains("already reported")
      expect chain.cleo.send(Server.products.add(pasted, "Other", 1.00)) fails e
        and e.message.contains("already listed")

      // In an import, a tab ends a cell and a line break ends a row.
      for row in ["{pasted},Other,1", "{pasted}\tOther\t1"] {
        if gap is '\t' | '\n' | '\r' { continue }
        expect chain.cleo.send(Server.product_import.add_all(row)).already_listed == 1
      }

      query = Query { search: pasted }
      expect chain.cleo.send(Server.products.list(query)).rows.map(it => it.code) == [product]
      expect chain.cleo.send(Server.queues.list(:listed, query)).total == 1
      expect chain.ann.send(Server.reports.list(search: pasted)).reports.size == 1
    }
  })
}

test "only a space splits a search's code into pieces that can be found apart" {
  play(() => {
    cleo = new_chain().cleo
    cleo.send(Server.products.add(milk, "Milk", 1.29))
    for gap in ignored_chars() {
      if gap.is_space() or unicode.category(gap) is :unassigned { continue }
      found = cleo.send(Server.products.list(Query { search: "678900{gap}5012345" }))
      expect (gap, found.total) == (gap, 0)
    }
  })
}
