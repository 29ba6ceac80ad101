// A chain as a diagram, and as a sum.
import fields
import extra/data_table { column }
import ../../share/earlier { EarlierRange }
import ../../share/part_text { part_detail }
import ../../share/sizes { Mm }
import ../../src/chains { Line, Sum }
import ./gauge { Scale }
import ./labels { ExceptionLinks }

// Each part's arrow starts where the last one ended, and what's left over is the gap. They're to
// scale, at the sizes that make the gap narrowest.
pub view ChainDiagram(lines: List<Line>) {
  live stops = List.filled_by(lines.size + 1, count => lines[..count].sum(line => line.effect.low))
  live scale = Scale { low: @stops.min() else 0, high: @stops.max() else 0, margin: 2.0 }
  live places = @stops.map(stop => @scale.percent(stop))

  <figure class="chain" aria-label="The chain, to scale">
    for i, line in lines {
      <span>{line.part.name}<small>{line.part.feature}</small></span>
      <Arrow kind={line.sign.name} from={@places[i]} to={@places[i + 1]}/>
    }
    <strong>"The gap"</strong>
    <Arrow kind="result" from={@places[0]} to={@places[lines.size]}/>
  </figure>
}

view Arrow(kind: Literal, from: F64, to: F64) {
  live start = "{from.to_fixed(2)}%"
  live end = "{to.to_fixed(2)}%"

  <svg class="arrow {kind}" aria-hidden="true">
    <line class="guide" x1={@start} x2={@start} y1="0" y2="50%"/>
    <line
      class="guide"
      x1={@end}
      x2={@end}
      y1="50%"
      y2={if kind == "result" { "0" } else { "100%" }}
    />
    <line class="shaft" x1={@start} x2={@end} y1="50%" y2="50%"/>
    <svg x={@end} y="50%">
      <path d={if to >= from { "M1 0 L-8 -4.5 V4.5 Z" } else { "M-1 0 L8 -4.5 V4.5 Z" }}/>
    </svg>
  </svg>
}

// The last row is the total, and has no `part_id`.
data SumRow {
  id: Text,
  part_id: Text?,
  name: Text,
  detail: Text = "",
  allowed: Text = "",
  open: List<Int> = [],
  earlier: List<EarlierRange> = [],
  low: Text,
  high: Text,
}

SumRow is fields.Fields

fn signed(size: Mm) -> Text {
  if size < 0 { "−{-size}" } else { "+{size}" }
}

fn sum_rows(sum: Sum) -> List<SumRow> {
  rows = sum.lines.map(line => SumRow {
    id: "{line.id}",
    part_id: line.part_id,
    name: line.part.name,
    detail: part_detail(line.part.number, line.part.feature),
    allowed: "{line.part.smallest} to {line.part.largest}",
    open: line.open,
    earlier: line.earlier,
    low: signed(line.effect.low),
    high: signed(line.effect.high),
  })

  rows + [
    SumRow {
      id: "total",
      part_id: none,
      name: "Worst case",
      low: "{sum.worst.low}",
      high: "{sum.worst.high}",
    },
  ]
}

pub view SumTable(sum: Sum) {
  live columns = [
    column("name", "Part", sortable: false, cell_class: "wrap"),
    column("allowed", "Drawing, mm", sortable: false),
    column("exceptions", "Also counted", cell_class: "wrap", has_data: false),
    column("low", "Narrowest, mm", sortable: false, numeric: true),
    column("high", "Widest, mm", sortable: false, numeric: true),
  ]

  // One page holds the longest chain.
  live table =
    data_table.table(sum_rows(sum), row => row.id, @columns, data_table.Query { page_size: 100 })

  <data_table.Table table={@table} label="The sum">
    view cell(row, field) {
      match (field, row.part_id) {
        ("name", some(id)) => <div class="titled">
          <a href="/parts/{id}">{row.name}</a><small>{row.detail}</small>
        </div>
        ("name", none) => <span class="total">{row.name}</span>
        ("exceptions", _) => {
          if not row.open.is_empty() { <ExceptionLinks numbers={row.open}/> }
          for range in row.earlier { <div>{range.capitalized()}</div> }
        }
        else => "{@table.cell_text(row, field)}"
      }
    }
  </data_table.Table>
}
