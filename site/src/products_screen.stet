// The clerks' product list.
import icons { Icon }
import extra/data_table { Query }
import ../../share/searching { max_search }
import ../../src/products { Product }
import ./layout { Shell }
import ./parts { Digits, listed_price }
import ./product_forms { ImportDialog, NewProductDialog, ProductEditor }

view ProductsScreen(
  edit search: Text = "",
  edit filter: Text = "",
  edit sort: Text = "",
  edit page: Int = 1,
  edit page_size: Int = 25,
) at "/products" in Shell {
  live found = await Server.products.list(Query {
    search: @search,
    filter: @filter,
    sort: @sort,
    page: @page,
    page_size: @page_size,
  })

  live query = Query {
    search: @search,
    filter: @filter,
    sort: @sort,
    page: @page,
    page_size: @page_size,
  }

  live columns = [
    data_table.column("name", "Product", cell_class: "wrap"),
    data_table.column("code", "Barcode"),
    data_table.column("price", "Price", numeric: true),
    data_table.actions_column("Edit"),
  ]
  live table = data_table.table(
    @found.rows,
    product => product.code,
    @columns,
    @query,
    default_sort: "name",
    server_total: @found.total,
    is_loading: @found.query != @query,
    on.query: (@search, @filter, @sort, @page, @page_size) = value.parts(),
  )
  var is_adding = false
  var is_importing = false
  var opened: Product? = none

  <title>"Products"</title>
  <header>
    <hgroup>
      <h1>"Products"</h1><p>"The price list that every report is checked against."</p>
    </hgroup>
    <button on.click={@is_importing = true}><Icon name={icons.clipboard_paste}/>"Import"</button>
    <button class="primary" on.click={@is_adding = true}>
      <Icon name={icons.plus}/>"Add a product"
    </button>
  </header>
  <div class="table-search">
    <data_table.Search table={@table} label="Search by name or barcode" maxlength={max_search}/>
  </div>
  <data_table.Table table={@table} label="Products" empty="No products are listed yet.">
    view cell(product, field) {
      match field {
        "code" => <Digits code={product.code}/>
        "price" => "{listed_price(product)}"
        "actions" => <button
          class="ghost icon small"
          aria-label="Edit {product.name}"
          on.click={@opened = product}
        >
          <Icon name={icons.pencil}/>
        </button>
        else => "{product.name}"
      }
    }
  </data_table.Table>
  <data_table.Footer table={@table}/>
  if @is_adding { <NewProductDialog on.close={@is_adding = false}/> }
  if @is_importing { <ImportDialog on.close={@is_importing = false}/> }
  if @opened is some(opened) {
    <OpenedProduct opened={opened} on.close={@opened = none}/>
  }
}

// This has a query of its own, since someone else's change can move the product off the page.
view OpenedProduct(opened: Product, on.close) {
  live latest = Server.products.get(opened.code)

  <ProductEditor product={(@latest else none) else opened} on.close={on.close()}/>
}
