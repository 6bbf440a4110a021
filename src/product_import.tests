import test_tabs { css }
import server/scenarios
import ./account { signed_in }
import ./chain { answers_to, gum, listed, milk, mistyped_milk, new_chain, pens, send_report, soap }
import ./main { play }

test "rows may have commas or tabs, a heading, quotes and blank lines" {
  text = each(
    "Barcode,Name,Price\r\n036000291452,\"Soap, 2 bars\", 2.5\r\n\r\n,,\r\n",
    "0 36000 29145 2\tSoap, 2 bars\t2.50",
    "036000291452\u{a0}\t\u{a0}Soap, 2 bars\t2.50\u{a0}",
  )
  expect read_rows(text).keys() == [soap]
  expect read_rows(text).values() == [Product { name: "Soap, 2 bars", price: 2.50 }]
}

test "a heading may have digits, but a first row with a letter in its code is refused" {
  expect read_rows("EAN13,Name,Price\n{milk},Oat milk,1.29").keys() == [milk]
  expect read_rows("5O12345678900,Oat milk,1.29") fails BadLine { line: 1, .. }
}

test "a heading is skipped however it's laid out, but only on the first line" {
  first = each("EAN13", "GTIN-13", " upc 12", "\u{feff}EAN13", `"Code 1"`, "Штрихкод 13")
  last = each("Price", "Price 2027", "\u{a0}Цена")
  heading = each([first, "Name", last], [first, "1st name", last]).join(each(",", "\t"))
  expect read_rows("{heading}\n{milk},Milk,1.29").keys() == [milk]
  expect read_rows("{milk},Milk,1.29\n{heading}") fails BadLine { line: 2, .. }
}

test "a first row with a letter in any one place is never dropped as a heading" {
  row = "{milk},Oat milk,1.29"
  for place in 0..row.size {
    found = read_rows("{row[..place]}O{row[place + 1..]}") catch problem {
      expect problem.line == 1
      continue
    }

    expect found.keys() == [milk]
  }
}

test "a name that's pasted from a spreadsheet may have a lone quote" {
  expect read_rows("{gum}\t12\" pizza\t5").values() == [Product { name: "12\" pizza", price: 5.00 }]
}

test "a name that a spreadsheet has quoted between tabs loses those quotes" {
  (cell, name) = each(
    (`"Soap, 2 bars"`, "Soap, 2 bars"),
    (`"12"" pizza"`, `12" pizza`),
    (`"Big" pizza`, `"Big" pizza`),
  )
  expect read_rows("{gum}\t{cell}\t5").values().map(it => Text(it.name)) == [name]
}

test "a bad row is refused by its line" {
  row = each(
    "{mistyped_milk},Milk,1.29",
    "5.01235E+12,Milk,1.29",
    "{milk}, ,1.29",
    "{milk},Milk,0",
    "{milk},Milk,1.299",
    "{milk},Milk,1,29",
    "{milk},\"Milk,1.29",
    "{gum},Gum again,0.99",
  )
  expect read_rows("{gum},Gum,0.89\n{row}") fails BadLine { line: 2, .. }
}

test "a refused import gives the line and the reason, and adds nothing" with scenarios {
  play(() => {
    admin = signed_in("admin")
    refusals = [
      (
        "36000291452,Soap,2.50",
        "A barcode has 8, 12 or 13 digits. Has a 0 been dropped from the front?",
      ),
      ("036000291452,Soap", "A row needs just a barcode, a name and a price."),
      ("036000291452,Soap,$2.50", "Write the price as in 1.29."),
      ("036000291452,\"Soap,2.50", "A quotation mark is out of place."),
    ]
    for (row, reason) in refusals {
      expect admin.send(Server.product_import.add_all("96385074,Gum,0.89\n{row}")) fails e
        and e.message == "Line 2: {reason} Nothing was added."
      expect listed(admin).is_empty()
    }
  })
}

test "an import adds all of its new products or none, and answers their cases"
    with scenarios, test_tabs {
  play(() => {
    chain = new_chain()
    chain.cleo.send(Server.products.add(pens, "Pens", 4.00))
    send_report(chain.ann, gum)
    tab = chain.cleo.open_tab("/products")
    tab.click("Import")
    tab.type("Rows", "{gum},Gum,0.89\n{mistyped_milk},Milk,1.29")
    tab.click("Import these")
    expect tab.has_text(css("dialog"), "Line 2: That code fails its check digit")
    expect listed(chain.cleo).size == 1 and answers_to(chain.ann) == ["waiting"]

    tab.type("Rows", "{gum},Gum,0.89\n{milk},Milk,1.29\n{pens},Other pens,9.99")
    tab.click("Import these")
    expect tab.has_text(css("body"), "Added 2 products, and left 1 that the list already had.")
    expect listed(chain.cleo).map(it => "{it.name} {it.price}")
      == ["Gum 0.89", "Milk 1.29", "Pens 4.00"]
    expect answers_to(chain.ann) == ["Gum"]
  })
}
