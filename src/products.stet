// The product list, which clerks keep.
import fields
import text_search
import extra/data_table { Query, ServerPage }
import server/backend { Staff }
import ./state { State }

pub type ProductName = state.ProductName
pub type Price = state.Price

pub data Product { key code: Text, name: ProductName, price: Price }

pub Product is fields.Fields

fn shown(code: Str, saved: state.Product) -> Product {
  Product { code, name: saved.name, price: saved.price }
}

export query list(_: Staff, db: State, query: Query) -> ServerPage<Product> {
  words = query.search_words()
  var found = db.products.all().map(row => shown(row.key(), row.value()))
  found.retain(it => words.all(word => text_search.contains("{it.code} {it.name}", word)))

  order = query.order("name")
  match order.field {
    "code" => found.sort_by(product => product.code[..])
    "price" => found.sort_by(product => product.price)
    else => found.sort_by(product => text_search.fold(product.name))
  }

  if order.is_descending { found.reverse() }
  query.page_of(found)
}
