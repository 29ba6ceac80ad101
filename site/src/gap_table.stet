// A table of gaps, each with its worst case against its limits.
import extra/data_table { column }
import ../../share/status { label }
import ../../src/gaps { ListedGap }
import ./gauge { Gauge, Legend, SpareBadge }

pub view GapTable(rows: List<ListedGap>, empty: Str = "", has_search: Bool = false) {
  live columns = [
    column("name", "Gap", cell_class: "wrap"),
    column("gauge", "Against its limits", cell_class: "gauge-cell", has_data: false),
    column("worst.low", "Worst case"),
    column("spare", "Margin"),
  ]
  live table = data_table.table(rows, gap => gap.id, @columns)

  if not rows.is_empty() {
    <div class="row spread">
      if has_search { <data_table.Search table={@table}/> }
      <Legend/>
    </div>
  }
  <data_table.Table table={@table} label="Gaps" empty={empty}>
    view cell(gap, field) {
      match field {
        "name" => <div class="titled">
          <a class="row-link" href="/gaps/{gap.id}">{gap.name}</a>
          counted = gap.open.map(label) + gap.earlier.map(range => range.text())
          if not counted.is_empty() { <small>{counted.join(", ")}</small> }
        </div>
        "gauge" => <Gauge limits={gap.limits} drawn={gap.drawn} open={gap.worst}/>
        "spare" => <SpareBadge spare={gap.spare}/>
        else => "{gap.worst.text()}"
      }
    }
  </data_table.Table>
  if @table.page_count > 1 { <data_table.Footer table={@table}/> }
}
