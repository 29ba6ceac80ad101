// Every change to the parts and the gaps, or with `of`, to one of them.
import locale
import extra/data_table { Query, column }
import ../../src/changes { Deed, Difference, ListedChange }
import ./layout { Shell }

view HistoryScreen(
  of: Text? = none,
  edit search: Text = "",
  edit page: Int = 1,
  edit page_size: Int = 25,
) at "/history" in Shell {
  live history =
    await Server.changes.search(of, Query { search: @search, page: @page, page_size: @page_size })
  live query = Query { search: @search, page: @page, page_size: @page_size }
  live columns = [
    column("title", "Part or gap", sortable: false, cell_class: "wrap"),
    column("deed", "Change", sortable: false, cell_class: "wrap"),
    column("differences", "Values", sortable: false, cell_class: "wrap"),
  ]
  live table = data_table.table(
    @history.page.rows,
    row => "{row.number}",
    @columns,
    @query,
    server_total: @history.page.total,
    is_loading: @history.page.query != @query,
    on.query: (@search, @page, @page_size) = (value.search, value.page, value.page_size),
  )

  <title>"History"</title>
  <header>
    if of is none {
      <hgroup><h1>"History"</h1><p>"Every change to a part or a gap, newest first."</p></hgroup>
    } else {
      <hgroup><h1>"History"</h1><p>{@history.only else "A deleted part or gap"}</p></hgroup>
      <a class="button" href="/history">"All parts and gaps"</a>
    }
  </header>
  <data_table.DataTable table={@table} label="History" empty="No changes have been recorded yet.">
    view cell(row, field) { <Cell row={row} field={field}/> }
  </data_table.DataTable>
}

table verb(deed: Deed) -> Str {
  :added   => "Added"
  :changed => "Changed"
  :deleted => "Deleted"
}

view Cell(row: ListedChange, field: Text) {
  match field {
    "title" => <div class="titled"><Subject row={row}/></div>
    "deed" => <div class="titled deed">
      <span>"{verb(row.deed)} by {row.who}"</span><small>{locale.date_time(row.at)}</small>
    </div>
    else => <dl class="differences">
      for difference in row.differences { <Values difference={difference}/> }
    </dl>
  }
}

// What has been deleted has no screen, so it leads to its own history.
view Subject(row: ListedChange) {
  live kind = if row.subject is :part { "Part" } else { "Gap" }

  if not row.exists {
    <a href="/history?of={row.id}">{row.title}</a><small>"{@kind}, now deleted"</small>
  } else if row.subject is :part {
    <a href="/parts/{row.id}">{row.title}</a><small>{@kind}</small>
  } else {
    <a href="/gaps/{row.id}">{row.title}</a><small>{@kind}</small>
  }
}

view Values(difference: Difference) {
  live is_in_lines = difference.before.size > 1 or difference.after.size > 1

  <div class.in-lines={@is_in_lines}>
    <dt>{difference.label}</dt>
    <dd>
      <Lines lines={difference.before}/>
      if not difference.before.is_empty() and not difference.after.is_empty() {
        <span class="muted">
          {if @is_in_lines { "↓ became" } else { " → " }}
        </span>
      }
      <Lines lines={difference.after}/>
    </dd>
  </div>
}

view Lines(lines: List<Text>) {
  for i, line in lines key i {
    if line.is_empty() { <span class="muted">"(blank)"</span> } else { <span>{line}</span> }
  }
}
