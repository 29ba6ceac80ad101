// The list of parts.
import extra/data_table { DataTable, column }
import ../../src/account
import ../../src/parts
import ../../src/sample
import ./layout { Shell }

view PartsScreen() at "/parts" in Shell {
  live me = await Server.account.me()
  live rows = await Server.parts.list()
  live columns = [
    column("number", "Number"),
    column("name", "Part"),
    column("feature", "Size measured"),
    column("smallest", "Smallest, mm"),
    column("largest", "Largest, mm"),
  ]
  live table = data_table.table(@rows, part => part.id, @columns)

  <title>"Parts"</title>
  <header>
    <h1>"Parts"</h1>
    if @me.duties.has(:draw) and @rows.is_empty() {
      <button on.click={await Server.sample.load()}>"Load a sample wiper system"</button>
    }
  </header>
  <DataTable table={@table} label="Parts" empty="No parts have been recorded yet."/>
}
