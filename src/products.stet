// The product list, which clerks keep.
import calls { Edit, Seen }
import fields
import text_search
import extra/data_table { Query, ServerPage }
import server/backend { Staff, Tx }
import ../share/barcode { Code }
import ../share/scale { ProductCode }
import ./answers
import ./search
import ./state { State }

pub type ProductName = state.ProductName
pub type Price = state.Price

// What a clerk can change about a product. Its code is fixed.
pub data Details { name: ProductName, price: Price }

// A weighed item's price is per pound.
pub data Product { key code: Text, name: ProductName, price: Price }

pub Product is fields.Fields

// What a cashier is sent of a product. A price per pound could pass for a pack's, and an open desk
// may be from any release, so that price stays on the server.
pub data DeskProduct { code: Text, name: ProductName, price: Price? }
  where (price is none) == scale.is_weighed(code)

pub fn Product.for_desk(self) -> DeskProduct {
  claim result.code == @code and result.name == @name
  claim if scale.is_weighed(@code) { result.price is none } else { result.price == @price }

  price = if scale.is_weighed(@code) { none } else { @price }
  DeskProduct { code: @code, name: @name, price }
}

fn shown(code: Str, saved: state.Product) -> Product {
  Product { code, name: saved.name, price: saved.price }
}

pub fn find(db: State, product_code: Str) -> Product? {
  shown(product_code, try db.products.get(product_code))
}

export query get(_: Staff, db: State, code: Text) -> Product? { find(db, code) }

export query list(_: Staff, db: State, query: Query) -> ServerPage<Product> {
  terms = search.terms_in(query)
  var found = db.products.all().map(row => shown(row.key(), row.value()))
  found.retain(it => search.has_all(terms, it.code, it.name))

  order = query.order("name")
  match order.field {
    "code" => found.sort_by(product => product.code[..])
    "price" => found.sort_by(product => product.price)
    else => found.sort_by(product => text_search.fold(product.name))
  }

  if order.is_descending { found.reverse() }
  query.page_of(found)
}

export mutation add(
  _: Staff,
  edit db: State,
  edit tx: Tx,
  code: Text,
  name: ProductName,
  price: Price,
) {
  main_form = barcode.read(code) else fail calls.invalid(barcode.wrong_length, field: "code")
  new_code = unlisted_product_code(db, scale.product_code(main_form))
  add_and_answer(edit db, tx, new_code, state.Product { name, price })
}

// Stores may be waiting for this very product, so this answers their case too.
pub fn add_and_answer(edit db: State, tx: Tx, code: ProductCode, product: state.Product) {
  db.products.insert(code, product)
  if db.open_case_id(code) is some(case_id) { answers.record(edit db, tx, case_id, :added, "") }
}

export mutation update(_: Staff, edit db: State, code: Text, change: Edit<Details>) -> Details {
  saved = db.products.get(code) else fail calls.not_found("That product has been removed.")
  details = change.over(Details { name: saved.name, price: saved.price })
  db.products.put(code, state.Product { name: details.name, price: details.price })
  details
}

export mutation remove(_: Staff, edit db: State, seen: Seen<Product>) {
  product = find(db, seen.value.code) else return
  seen.check_unchanged(product)
  db.products.remove(product.code)
}

// Takes a product code, and refuses it if it's listed or fails its check.
pub fn unlisted_product_code(db: State, code: Code) -> ProductCode {
  if db.products.get(code) is some(listed) {
    fail calls.invalid("That code is already listed, as {listed.name}.", field: "code")
  }

  ProductCode.of(code) else fail calls.invalid(failed_check, field: "code")
}

pub const failed_check = "That code fails its check digit, so it can't be a product."
