// The clerks' product list.
import extra/data_table { Query }
import ../../src/products
import ./layout { Shell }
import ./parts { Digits, money }

view ProductsScreen(
  edit search: Text = "",
  edit filter: Text = "",
  edit sort: Text = "",
  edit page: Int = 1,
  edit page_size: Int = 25,
) at "/products" in Shell {
  live found = await Server.products.list(Query {
    search: @search,
    filter: @filter,
    sort: @sort,
    page: @page,
    page_size: @page_size,
  })

  live query = Query {
    search: @search,
    filter: @filter,
    sort: @sort,
    page: @page,
    page_size: @page_size,
  }

  live columns = [
    data_table.column("name", "Product", cell_class: "wrap"),
    data_table.column("code", "Barcode"),
    data_table.column("price", "Price", numeric: true),
  ]
  live table = data_table.table(
    @found.rows,
    product => product.code,
    @columns,
    @query,
    default_sort: "name",
    server_total: @found.total,
    is_loading: @found.query != @query,
    on.query: (@search, @filter, @sort, @page, @page_size) = value.parts(),
  )

  <title>"Products"</title>
  <header>
    <hgroup>
      <h1>"Products"</h1><p>"The price list that every report is checked against."</p>
    </hgroup>
  </header>
  <data_table.Search table={@table} label="Search by name or barcode"/>
  <data_table.Table table={@table} label="Products" empty="No products are listed yet.">
    view cell(product, field) {
      match field {
        "code" => <Digits code={product.code}/>
        "price" => "{money(product.price)}"
        else => "{product.name}"
      }
    }
  </data_table.Table>
  <data_table.Footer table={@table}/>
}
