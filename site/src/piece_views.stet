// An exception's pieces: how many are left, the form that records them, and the entries so far.
import drafts
import editing { Draft }
import locale
import extra/data_table { Query, ServerPage, column }
import widgets/dialog
import widgets/toasts
import ../../share/status { pieces_text }
import ../../share/stock { Stock }
import ../../src/counts { ListedEntry }
import ../../src/drawings { Note }
import ../../src/register { Fate, Quantity }
import ./layout { Field }

pub view Counts(stock: Stock, is_closed: Bool) {
  <dl class="figures counts">
    <div><dt>"Granted"</dt><dd>{stock.granted.with_commas()}</dd></div>
    <div><dt>"Used"</dt><dd>{stock.used.with_commas()}</dd></div>
    <div><dt>"Scrapped"</dt><dd>{stock.scrapped.with_commas()}</dd></div>
    <div class="main">
      <dt>
        {if is_closed { "Left at closing" } else { "Left" }}
      </dt>
      <dd>{stock.left().with_commas()}</dd>
    </div>
    <div>
      <dt>"Use by"</dt>
      <dd>{stock.use_by.map(time => locale.date_time(time)) else "No time set"}</dd>
    </div>
  </dl>
}

data Taken { count: Quantity, note: Note }

fn record(number: Int, taken: Taken, fate: Fate) {
  Taken { count, note } = taken
  await Server.counts.record(number, fate, count, note)
  toasts.show("Recorded {pieces_text(count)} as {fate.name}.", kind: :success)
}

// With Autosave, an entry whose reply was lost is still saved only once after a reload.
pub view RecordForm(number: Int, is_overdue: Bool) {
  var draft = Draft<Taken>.blank()

  <form
    class="card record"
    aria-label="Record pieces"
    edits={edit @draft}
    key={number}
    on.submit={
      await record(number, form)
      form.reset()
    }
  >
    <drafts.Autosave name="pieces {number}"/>
    <div class="pair">
      <Field
        label="Pieces taken"
        value={edit @draft.count}
        inputmode="numeric"
        autocomplete="off"
        required
      />
      <Field label="Note (optional)" value={edit @draft.note} autocomplete="off"/>
    </div>
    <div class="pair">
      <button class="primary" name="fate" value="used" disabled={is_overdue}>
        "Record as used"
      </button>
      <button name="fate" value="scrapped">"Record as scrapped"</button>
    </div>
    if is_overdue {
      <small class="muted">
        "It's overdue, so its pieces can only be scrapped until a reviewer moves its time."
      </small>
    }
  </form>
}

pub view EntryTable(found: ServerPage<ListedEntry>, query: Query, on.query: Query) {
  live columns = [
    column("count", "Pieces", sortable: false),
    column("who", "Recorded by", sortable: false, cell_class: "wrap"),
    column("note", "Note", sortable: false, cell_class: "wrap"),
    column("voided", "Voiding", sortable: false, cell_class: "wrap"),
  ]
  live table = data_table.table(
    found.rows,
    row => "{row.id}",
    @columns,
    query,
    server_total: found.total,
    is_loading: found.query != query,
    on.query: on.query(value),
  )

  // The dialog isn't in the entry's row, which newer entries may push off the page.
  var voiding: ListedEntry? = none

  <data_table.Table table={@table} label="Entries" empty="No pieces have been recorded.">
    view cell(row, field) {
      <Cell row={row} field={field} on.void={@voiding = row}/>
    }
  </data_table.Table>
  if found.total > 0 { <data_table.Footer table={@table}/> }
  if @voiding is some(entry) { <VoidDialog entry={entry} on.close={@voiding = none}/> }
}

fn summary(entry: ListedEntry) -> Text { "{entry.count.with_commas()} {entry.fate.name}" }

view Cell(row: ListedEntry, field: Text, on.void) {
  match field {
    "count" => if row.voided is none { "{summary(row)}" } else { <del>{summary(row)}</del> }
    "who" => <div class="titled author">{row.who}<small>{locale.date_time(row.at)}</small></div>
    "note" => "{row.note}"
    else => if row.voided is some(voided) {
      <div class="titled">
        {voided.reason}<small>"Voided by {voided.who} on {locale.date_time(voided.at)}"</small>
      </div>
    } else if row.may_void {
      <button class="small" aria-label="Void {summary(row)}" on.click={on.void()}>"Void"</button>
    }
  }
}

view VoidDialog(entry: ListedEntry, on.close) {
  <dialog.Dialog aria-label="Void an entry" on.close={on.close()}>
    <form
      key={entry.id}
      on.submit={
        await Server.counts.void(entry.id, form)
        toasts.show("The entry is voided.", kind: :success)
        on.close()
      }
    >
      <h2>"Void this entry?"</h2>
      <p>"{summary(entry)}, recorded by {entry.who} on {locale.date_time(entry.at)}."</p>
      <p class="muted">
        "Its pieces will be left again. It stays on record, and can't be restored."
      </p>
      <label>"Reason" <textarea name="reason" required></textarea></label>
      <footer>
        <button type="button" on.click={on.close()}>"Cancel"</button>
        <button class="primary">"Void entry"</button>
      </footer>
    </form>
  </dialog.Dialog>
}
