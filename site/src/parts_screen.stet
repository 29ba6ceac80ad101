// The list of parts.
import extra/data_table { DataTable, column }
import ../../src/account
import ../../src/parts
import ../../src/sample
import ./layout { Shell }
import ./part_dialogs { NewPartDialog }

view PartsScreen() at "/parts" in Shell {
  live me = await Server.account.me()
  live rows = await Server.parts.list()
  live columns = [
    column("number", "Number", cell_class: "wrap"),
    column("name", "Part", cell_class: "wrap"),
    column("feature", "Measured", cell_class: "wrap"),
    column("smallest", "Smallest, mm"),
    column("largest", "Largest, mm"),
    column("gap_count", "Gaps"),
  ]
  live table = data_table.table(@rows, part => part.id, @columns)
  var is_adding = false

  <title>"Parts"</title>
  <header>
    <hgroup><h1>"Parts"</h1><p>"The sizes that each drawing allows."</p></hgroup>
    if @me.duties.has(:draw) {
      if @rows.is_empty() {
        <button on.click={await Server.sample.load()}>"Load a sample wiper system"</button>
      }
      <button class="primary" on.click={@is_adding = true}>"New part"</button>
    }
  </header>
  <DataTable table={@table} label="Parts" empty="No parts have been recorded yet.">
    view cell(part, field) {
      match field {
        "number" => <a class="row-link" href="/parts/{part.id}">{part.number}</a>
        else => "{@table.cell_text(part, field)}"
      }
    }
  </DataTable>
  if @is_adding { <NewPartDialog on.close={@is_adding = false}/> }
}
