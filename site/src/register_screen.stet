// Every exception that was ever requested. The address keeps the search, so it can be shared.
import locale
import extra/data_table { FilterOption, Query, column }
import ../../share/status { Status, label }
import ../../share/stock { Mark }
import ../../src/account
import ../../src/counts
import ../../src/listings { ListedException }
import ./labels { MarkBadge, StatusBadge }
import ./layout { Shell }

view RegisterScreen(
  edit search: Text = "",
  edit filter: Text = "",
  edit sort: Text = "",
  edit page: Int = 1,
  edit page_size: Int = 25,
) at "/exceptions" in Shell {
  live me = await Server.account.me()
  live marks = await Server.counts.marks()
  live found = await Server.listings.search(Query {
    search: @search,
    filter: @filter,
    sort: @sort,
    page: @page,
    page_size: @page_size,
  })

  live query = Query {
    search: @search,
    filter: @filter,
    sort: @sort,
    page: @page,
    page_size: @page_size,
  }

  live statuses = Status.all.map(it => FilterOption { value: it.name, label: it.title })
  live columns = [
    column("label", "Exception"),
    column("status", "Status", options: @statuses, cell_class: "card-top"),
    column("part", "Part", cell_class: "wrap"),
    column("measured", "Measured", sortable: false),
    column("batch", "Batch", sortable: false, cell_class: "wrap"),
    column("asked_by", "Requested by", sortable: false, cell_class: "wrap"),
  ]
  live table = data_table.table(
    @found.rows,
    row => "{row.number}",
    @columns,
    @query,
    default_sort: "-label",
    server_total: @found.total,
    is_loading: @found.query != @query,
    on.query: (@search, @filter, @sort, @page, @page_size) = value.parts(),
  )

  <title>"Exceptions"</title>
  <header>
    <hgroup><h1>"Exceptions"</h1><p>"Every request, and what became of it."</p></hgroup>
    if @me.duties.has(:request) {
      <a class="button primary" href="/exceptions/new">"Request an exception"</a>
    }
  </header>
  <data_table.DataTable
    table={@table}
    label="Exceptions"
    empty="Nobody has asked for an exception yet."
  >
    view cell(row, field) {
      <Cell row={row} field={field} mark={@marks.get(row.number)}/>
    }
  </data_table.DataTable>
}

view Cell(row: ListedException, field: Text, mark: Mark?) {
  match field {
    "label" => <a class="row-link" href="/exceptions/{row.number}">{label(row.number)}</a>
    "status" => <span class="badges">
      <StatusBadge status={row.status}/><MarkBadge mark={mark}/>
    </span>
    "part" => <div class="titled">{row.part}<small>{row.part_detail}</small></div>
    "measured" => <div class="titled">"{row.measured} mm"<small>{row.miss}</small></div>
    "batch" => "{row.batch}"
    else => <div class="titled">{row.asked_by}<small>{locale.date_time(row.asked_at)}</small></div>
  }
}
