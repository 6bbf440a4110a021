// The clerks' first screen, with a tab for each queue of cases.
import extra/data_table { Query }
import widgets/relative_time { RelativeTime }
import widgets/tabs
import ../../share/searching { max_search }
import ../../src/queues { CaseRow, Queue }
import ../../src/stores
import ./answer_card { OutcomeBadge }
import ./layout { Shell }
import ./parts { ProductDigits }
import ./wording { queue_summary, queue_title }

view QueuesScreen(
  edit queue: Queue = :missing,
  edit search: Text = "",
  edit page: Int = 1,
  edit page_size: Int = 25,
) at "/cases" in Shell {
  live found =
    await Server.queues.list(@queue, Query { search: @search, page: @page, page_size: @page_size })
  live counts = await Server.queues.counts()
  live store_count = await Server.stores.count()
  live query = Query { search: @search, page: @page, page_size: @page_size }
  live columns = columns_for(@queue)
  live table = data_table.table(
    @found.rows,
    row => row.id,
    @columns,
    @query,
    server_total: @found.total,
    is_loading: @found.query != @query,
    on.query: (@search, @page, @page_size) = (value.search, value.page, value.page_size),
  )

  <title>"Cases"</title>
  <header>
    <h1>"Cases"</h1>
    <div class="table-search">
      <data_table.Search table={@table} label="Search by words or digits" maxlength={max_search}/>
    </div>
  </header>
  if @store_count == 0 { <FirstSteps/> }
  <tabs.Tabs
    id="queues"
    aria-label="Queues"
    items={Queue.all}
    selected={@queue}
    on.select={(@queue, @page) = (value, 1)}
  >
    view label(tab) {
      "{queue_title(tab)} "
      <span class="badge" class.primary={tab == @queue}>
        {(@counts.get(Int(tab)) else 0).with_commas()}
      </span>
    }
  </tabs.Tabs>
  <tabs.Panel id="queues" class="stack">
    <p class="muted">{queue_summary(@queue)}</p>
    <data_table.Table table={@table} label="Cases in this queue" empty="There are no cases here.">
      view cell(row, field) {
        <CaseCell row={row} field={field} store_count={@store_count}/>
      }
    </data_table.Table>
    <data_table.Footer table={@table}/>
  </tabs.Panel>
}

view FirstSteps() {
  <div class="alert primary">
    <p>
      "To get started, add your " <a href="/stores">"stores"</a> ", import your "
      <a href="/products">"products"</a> " and invite your " <a href="/people">"cashiers"</a> "."
    </p>
  </div>
}

// The order is the point of a queue, so no column sorts.
fn columns_for(queue: Queue) -> List<data_table.Column> {
  var columns: List<data_table.Column> = [
    data_table.column("words", "Reported as", sortable: false, cell_class: "wrap"),
    data_table.column("code", "Code", sortable: false),
  ]
  if queue is not :slips {
    columns.push(data_table.column("stores", "Stores", sortable: false))
    columns.push(data_table.column("reports", "Reports", sortable: false))
  }

  if queue is :answered {
    columns.push(data_table.column("outcome", "Answer", has_data: false))
  } else {
    columns.push(
      data_table.column("suggested", "Close matches", sortable: false, cell_class: "wrap")
    )
  }

  columns.push(data_table.column("opened_at", "First reported", sortable: false))
  columns
}

view CaseCell(row: CaseRow, field: Str, store_count: Int) {
  match field {
    "words" => <a class="row-link" href="/cases/{row.id}">{row.words}</a>
    "code" => <ProductDigits code={row.code}/>
    "stores" => <Reach met={row.stores} total={store_count}/>
    "reports" => "{row.reports}"
    "outcome" => <OutcomeBadge answer={row.answer}/>
    "suggested" => if row.suggested.is_empty() {
      <span class="muted">"None"</span>
    } else {
      "{row.suggested.join(", ")}"
    }
    else => <RelativeTime at={row.opened_at} is_past={true} class="muted"/>
  }
}

// How much of the chain has met a code.
view Reach(met: Int, total: Int) {
  <span class="reach">
    <span class="track"><span class="fill" style.width="{met * 100 / max(total, 1)}%"></span></span>
    <span><strong>{met}</strong><span class="muted">" of {total}"</span></span>
  </span>
}
