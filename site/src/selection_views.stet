// The confirmation for granting several requests at once, and what came of it.
import extra/data_table { column }
import widgets/dialog
import ../../share/status { in_a_sentence, label }
import ../../src/selections { Confirmation, Outcome, Proposal }
import ./effect_views { ShutOutWarning }
import ./gauge { SpareBadge }
import ./layout { Field }

// `shown` doesn't follow other people's changes, so the server is told just what was seen.
pub view GrantDialog(shown: Confirmation, on.done: List<Outcome>, on.cancel) {
  live proposals = shown.proposals
  live seen = Map.of(@proposals, it => (it.exception.number, it.fingerprint))
  live columns = [
    column("exception.part", "Request", sortable: false, cell_class: "wrap"),
    column("exception.measured", "Measured", sortable: false),
    column("exception.batch", "Batch", sortable: false, cell_class: "wrap"),
    column("pieces", "Pieces", sortable: false, numeric: true),
    column("spare", "Tightest gap", sortable: false, cell_class: "wrap margin"),
  ]
  live table = data_table.table(
    @proposals,
    row => "{row.exception.number}",
    @columns,
    data_table.Query { page_size: @proposals.size },
  )

  <dialog.Dialog class="selection" aria-label="Grant selected" on.close={on.cancel()}>
    // allow(unchecked-edit): its fields start blank, and the fingerprints catch others' changes.
    <form on.submit={await on.done(await Server.selections.grant(@seen, form))}>
      // The focus starts here, so that a long list opens at its top.
      <h2 tabindex="-1" autofocus>"Grant {@proposals.size.with_noun("request", "requests")}?"</h2>
      <p class="muted">"They're granted oldest first, each for all the pieces asked for."</p>
      <data_table.Table table={@table} label="Ticked requests">
        view cell(row, field) {
          <Cell row={row} field={field}/>
        }
      </data_table.Table>
      <ShutOutWarning numbers={shown.shuts_out} is_for_several={@proposals.size != 1}/>
      <Field label="Use by (optional)" name="use_by" type="datetime-local"/>
      <label>
        "Note (optional)" <textarea name="note" placeholder="For all of them"></textarea>
      </label>
      <footer>
        <button type="button" on.click={on.cancel()}>"Cancel"</button>
        <button class="primary">"Grant"</button>
      </footer>
    </form>
  </dialog.Dialog>
}

view Cell(row: Proposal, field: Text) {
  live exception = row.exception

  match field {
    "exception.part" => <div class="titled">
      "{label(@exception.number)} · {@exception.part}"<small>{@exception.part_detail}</small>
    </div>
    "exception.measured" => "{@exception.measured} mm"
    "exception.batch" => "{@exception.batch}"
    "pieces" => "{row.pieces.with_commas()}"
    else => <div class="titled">
      if row.spare is some(spare) { <SpareBadge spare={spare}/> }
      if row.refusal is some(reason) {
        <small><strong class="danger">"It will be left out. "</strong>{reason}</small>
      } else if not row.follows.is_empty() {
        <small>"After {in_a_sentence(row.follows.map(label))}"</small>
      }
    </div>
  }
}

pub view Outcomes(outcomes: List<Outcome>) {
  live granted = outcomes.filter(it => it.refusal is none).map(it => label(it.number))

  <div class="alert verdict {if @granted.size == outcomes.size { "success" } else { "warning" }}">
    <strong>
      match @granted.size {
        0 => "Nothing was granted."
        1 => "{@granted[0]} was granted."
        else => "{in_a_sentence(@granted)} were granted."
      }
    </strong>
    for outcome in outcomes {
      reason = outcome.refusal else continue
      <p>
        <a class="exception-link" href="/exceptions/{outcome.number}">{label(outcome.number)}</a>
        " was left out. {reason}"
      </p>
    }
  </div>
}
