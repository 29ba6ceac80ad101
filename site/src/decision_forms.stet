// What the person who is looking at an exception can do with it.
import calls
import locale
import widgets/dialog
import widgets/toasts
import ../../share/status { label, pieces_text }
import ../../share/stock
import ../../src/drawings { Note }
import ../../src/exceptions { Case, ExceptionDetail }
import ../../src/register { Reason }
import ../../src/requests
import ../../src/reviews
import ./layout { Field }

pub view DecisionForms(detail: ExceptionDetail) {
  live number = detail.case.number

  if detail.steps.has(:grant) {
    <RulingForm case={detail.case} asked={detail.request.quantity}/>
  }
  if detail.steps.has(:move) {
    <MoveButton number={@number} use_by={detail.stock?.use_by}/>
  }
  if detail.steps.has(:close) and detail.stock is some(counted) {
    <ClosingForm number={@number} left={counted.left()}/>
  }
  if detail.steps.has(:withdraw) { <WithdrawButton number={@number}/> }
}

type Choice = grant | refuse

view RulingForm(case: Case, asked: Int) {
  live decision = calls.deciding_on(case)
  live fits = case.effects.all(effect => effect.fits())

  action decide(choice: Choice, note: Note, pieces: Int?, use_by: Moment?) {
    skip if running

    number = case.number
    if choice is :grant {
      await Server.reviews.grant(@decision.seen, note, pieces, use_by)
      toasts.show("{label(number)} is granted.", kind: :success)
    } else {
      reason = Reason.of(note)
        else fail calls.invalid("Tell production why you're refusing.", field: "note")
      await Server.reviews.refuse(@decision.seen, reason)
      toasts.show("{label(number)} is refused.")
    }
  }

  <form class="card" key={case.number} on.submit={decide(form)}>
    <h2>"Your decision"</h2>
    <Field
      label="Pieces to grant"
      name="pieces"
      value="{asked}"
      placeholder="All that were asked for"
      inputmode="numeric"
      autocomplete="off"
    />
    <Field label="Use by (optional)" name="use_by" type="datetime-local"/>
    <label>
      "Note" <textarea name="note" placeholder="Conditions, or why you're refusing"></textarea>
    </label>
    <div class="pair">
      <button class="primary" name="choice" value="grant" disabled={not @fits}>"Grant"</button>
      <button name="choice" value="refuse">"Refuse"</button>
    </div>
    if not @fits {
      <small class="muted">"It can't be granted while it doesn't fit."</small>
    }
  </form>
}

view MoveButton(number: Int, use_by: Moment?) {
  live title = if use_by is none { "Set a use-by time" } else { "Move the use-by time" }
  var is_moving = false

  <button on.click={@is_moving = true}>{@title}</button>
  if @is_moving {
    <dialog.Dialog aria-label="Use-by time" on.close={@is_moving = false}>
      <form
        key={number}
        on.submit={
          await Server.reviews.move_use_by(number, form)
          @is_moving = false
        }
      >
        <h2>{@title}</h2>
        <p class="muted">
          if use_by is some(time) { "It's now {locale.date_time(time)}. " }
          "A use-by time can be moved, but not removed."
        </p>
        <Field label="Use by" name="use_by" type="datetime-local" required/>
        <label>"Reason" <textarea name="reason" required></textarea></label>
        <footer>
          <button type="button" on.click={@is_moving = false}>"Cancel"</button>
          <button class="primary">"Save time"</button>
        </footer>
      </form>
    </dialog.Dialog>
  }
}

view ClosingForm(number: Int, left: Int) {
  live decision = calls.deciding_on(left)

  action close(note: Note) {
    skip if running

    stock.check_explained(left, note)
    detail = "It has {pieces_text(left)} left. Its room goes to other exceptions, and it can't be reopened."
    if await dialog.confirm(
      "Has the whole batch left the line?",
      detail: detail,
      accept: "Yes, close it",
    ) {
      await Server.reviews.close(number, @decision.seen, note)
    }
  }

  <form class="card" key={number} on.submit={close(form)}>
    <h2>"Close it"</h2>
    <p class="muted">
      "Do this once the batch is used up, reworked or scrapped."
      if left > 0 { " It has {pieces_text(left)} left, so it needs a note." }
    </p>
    <label>"Note" <textarea name="note" placeholder="What became of the batch"></textarea></label>
    <button>"Close exception"</button>
  </form>
}

view WithdrawButton(number: Int) {
  <button
    on.click={
      if await dialog.confirm(
        "Withdraw {label(number)}?",
        accept: "Withdraw",
        is_destructive: true,
      ) {
        await Server.requests.withdraw(number)
      }
    }
  >
    "Withdraw request"
  </button>
}
