// Earlier drawings, and where a reviewer closes one.
import locale
import widgets/dialog
import widgets/toasts
import ../../src/listings { ListedEarlier }
import ../../src/reviews

pub view EarlierList(rows: List<ListedEarlier>, may_close: Bool) {
  <p class="muted">
    "Pieces made to an earlier drawing count in every worst case, until a reviewer closes it."
  </p>
  <ul class="list">
    for row in rows { <EarlierRow row={row} may_close={may_close}/> }
  </ul>
}

view EarlierRow(row: ListedEarlier, may_close: Bool) {
  live title = "{row.part}, {row.allowed.text()}"
  var is_closing = false

  <li class="earlier-row">
    <div>
      <a href="/parts/{row.part_id}">{@title}</a>
      <small>
        "{row.part_detail} · Changed by {row.changed_by} on {locale.date_time(row.changed_at)}"
      </small>
      if row.today is some(today) { <small>"The part is now {today}."</small> }
      if row.closed is some(closed) {
        <small>"Closed by {closed.who} on {locale.date_time(closed.at)}"</small>
        if not closed.note.is_blank() { <p>{closed.note}</p> }
      }
    </div>
    if row.closed is not none {
      <span class="badge">"Closed"</span>
    } else if may_close {
      <button aria-label="Close {@title}" on.click={@is_closing = true}>"Close"</button>
      if @is_closing {
        <ClosingDialog row={row} on.close={@is_closing = false}/>
      }
    } else {
      <span class="badge warning">"Open"</span>
    }
  </li>
}

view ClosingDialog(row: ListedEarlier, on.close) {
  <dialog.Dialog aria-label="Close an earlier drawing" on.close={on.close()}>
    <form
      key={row.number}
      on.submit={
        await Server.reviews.close_earlier(row.number, form)
        toasts.show("The earlier drawing is closed.", kind: :success)
        on.close()
      }
    >
      <h2>"Have all of its pieces left the line?"</h2>
      <p>"{row.part} ({row.part_detail}), made to {row.allowed.text()}."</p>
      if row.today is some(today) { <p>"The part is now {today}."</p> }
      <p class="muted">
        "Its room goes to exceptions and other changes, and it can't be reopened."
      </p>
      <label>
        "Note" <textarea name="note" placeholder="What became of the pieces"></textarea>
      </label>
      <footer>
        <button type="button" on.click={on.close()}>"Cancel"</button>
        <button class="primary">"Yes, close it"</button>
      </footer>
    </form>
  </dialog.Dialog>
}
