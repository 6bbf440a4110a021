// Adds many products at once, from rows that a clerk pastes from a spreadsheet or a CSV file.
import calls
import csv
import unicode
import extra/data_table/clipboard_text
import server/backend { Staff, Tx }
import ../share/barcode
import ../share/scale { ProductCode }
import ./case_rules
import ./consistency
import ./products
import ./state { Amount, Price, Product, ProductName, State }

// An import is one change, and cashiers' reports wait for it. This many rows fit in a request's
// 2 MB, unless they average over 200 bytes.
const max_rows = 10_000

pub data Summary { added: Int, already_listed: Int }

export mutation add_all(_: Staff, edit db: State, edit tx: Tx, rows: Text) -> Summary {
  pasted = read_rows(rows) catch problem {
    fail calls.invalid("Line {problem.line}: {problem.reason} Nothing was added.", field: "rows")
  }

  spec original = db
  var added = 0
  for code, product in pasted {
    invariant every id: Text { is_unchanged_or_added(original, db, id) }
    invariant if consistency.holds(original) {
      every id: Text { case_rules.is_answered_if_added(original, db, id) }
    }

    if db.products.has(code) { continue }
    products.add_and_answer(edit db, tx, code, product)
    added += 1
  }

  Summary { added, already_listed: pasted.size - added }
}

// All that an import does to a case is answer that its product has been added.
spec fn is_unchanged_or_added(before: State, after: State, case_id: Str) -> Bool {
  case = after.cases.row(case_id) else return before.cases.row(case_id) is none
  earlier = before.cases.row(case_id) else return false
  identical(case, earlier)
    or (case.code == earlier.code
      and case.answer?.outcome is some(:added)
      and after.products.has(case.code))
}

data BadLine { line: Int, reason: Text }

fn read_rows(text: Str) -> Map<ProductCode, Product> {
  var found = Map<ProductCode, Product>()
  for index, row in text.lines() {
    line = index + 1
    cells = cells_in(row, line)
    if (line == 1 and is_heading(row, cells)) or cells.all(cell => cell.is_blank()) { continue }

    (code, product) = read_row(cells, line)
    if found.has(code) {
      fail BadLine { line, reason: "That code is on an earlier line too." }
    }

    if found.size == max_rows {
      fail BadLine { line, reason: "Import at most {max_rows.with_commas()} products at a time." }
    }

    found[code] = product
  }

  found
}

// A row with one mistyped cell still has a digit at the start of its code or its price.
fn is_heading(row: Str, cells: [Text]) -> Bool {
  not row.bytes.any(byte => byte.is_digit())
    or (begins_with_letter(cells.first() else "") and begins_with_letter(cells.last() else ""))
}

fn begins_with_letter(cell: Str) -> Bool {
  unicode.trim(cell).first_chars(1).chars.any(first => unicode.is_letter(first))
}

// A spreadsheet pastes its cells between tabs, and may not escape the quote in a 12" pizza.
fn cells_in(row: Str, line: Int) -> List<Text> {
  if row.has('\t') { return clipboard_text.read(row).first() else [] }
  parsed = csv.rows(row, ',') catch _ {
    fail BadLine { line, reason: "A quotation mark is out of place." }
  }

  parsed.first() else []
}

fn read_row(cells: [Text], line: Int) -> (ProductCode, Product) {
  [digits, name_cell, price_cell] = cells
    else fail BadLine { line, reason: "A row needs just a barcode, a name and a price." }
  main_form = barcode.read(digits) else fail BadLine {
    line,
    reason: "A barcode has 8, 12 or 13 digits. Has a 0 been dropped from the front?",
  }

  code = ProductCode.of(scale.product_code(main_form))
    else fail BadLine { line, reason: products.failed_check }
  name = ProductName.of(unicode.trim(name_cell))
    else fail BadLine { line, reason: "Name the product, in up to 100 characters." }
  price = read_price(price_cell) else fail BadLine { line, reason: "Write the price as in 1.29." }
  (code, Product { name, price })
}

fn read_price(cell: Str) -> Price? { Price.of(try Amount.read(unicode.trim(cell))) }
