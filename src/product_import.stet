// Adds many products at once, from rows that a clerk pastes from a spreadsheet or a CSV file.
import calls
import csv
import server/backend { Staff, Tx }
import ../share/barcode { Barcode }
import ./products
import ./state { Amount, Price, Product, ProductName, State }

pub data Summary { added: Int, already_listed: Int }

export mutation add_all(_: Staff, edit db: State, edit tx: Tx, rows: Text) -> Summary {
  pasted = read_rows(rows) catch problem {
    fail calls.invalid("Line {problem.line}: {problem.reason} Nothing was added.", field: "rows")
  }

  spec original = db
  var added = 0
  for code, product in pasted {
    invariant every id: Text { is_unchanged_or_added(original, db, id) }

    if db.products.has(code) { continue }
    products.add_and_answer(edit db, tx, code, product)
    added += 1
  }

  Summary { added, already_listed: pasted.size - added }
}

// All that an import does to a case is answer that its product has been added.
spec fn is_unchanged_or_added(before: State, after: State, case_id: Str) -> Bool {
  case = after.cases.row(case_id) else return before.cases.row(case_id) is none
  earlier = before.cases.row(case_id) else return false
  identical(case, earlier)
    or (case.code == earlier.code
      and case.answer?.outcome is some(:added)
      and after.products.has(case.code))
}

data BadLine { line: Int, reason: Text }

fn read_rows(text: Str) -> Map<Barcode, Product> {
  var reader = csv.reader(text, if text.has('\t') { '\t' } else { ',' })
  var found = Map<Barcode, Product>()
  while next_row(edit reader) {
    if reader.row.all(cell => cell.is_blank()) or is_heading(reader) { continue }
    (code, product) = read_row(reader.row, reader.line)
    if found.has(code) {
      fail BadLine { line: reader.line, reason: "That code is on an earlier line too." }
    }

    found[code] = product
  }

  found
}

fn next_row(edit reader: csv.Reader) -> Bool {
  reader.next() catch error {
    fail BadLine {
      line: error.line,
      reason: "That can't be read as a row. Check its quotes and columns.",
    }
  }
}

fn is_heading(reader: csv.Reader) -> Bool {
  reader.line == 1 and not reader.row.any(cell => cell.bytes.any(byte => byte.is_digit()))
}

fn read_row(cells: [Text], line: Int) -> (Barcode, Product) {
  [digits, name_cell, price_cell] = cells
    else fail BadLine { line, reason: "A row needs just a barcode, a name and a price." }
  typed = barcode.read(digits) else fail BadLine {
    line,
    reason: "A barcode has 8, 12 or 13 digits. Has a 0 been dropped from the front?",
  }

  code = Barcode.of(typed) else fail BadLine { line, reason: products.failed_check }
  name = ProductName.of(name_cell.trim())
    else fail BadLine { line, reason: "Name the product, in up to 100 characters." }
  price = read_price(price_cell) else fail BadLine { line, reason: "Write the price as in 1.29." }
  (code, Product { name, price })
}

fn read_price(cell: Str) -> Price? { Price.of(try Amount.read(cell.trim())) }
