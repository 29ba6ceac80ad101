// Where production asks for an exception, and sees how it would fare before they send it.
import calls
import drafts
import editing { Draft }
import router
import widgets/combobox
import ../../share/sizes { Length, Span }
import ../../src/account
import ../../src/drawings { Name }
import ../../src/parts { ListedPart }
import ../../src/register { Quantity, Reason, Request }
import ../../src/requests
import ./effect_views { EffectList, Verdict }
import ./layout { CancelButton, Field, Shell, SizeField }
import ./part_picker

// A Request, but for its part, which the picker needs to be optional.
data TypedRequest {
  part_id: Text?,
  measured: Length,
  batch: Name,
  quantity: Quantity,
  reason: Reason,
}

fn send(typed: TypedRequest) -> Int {
  TypedRequest { measured, batch, quantity, reason, .. } = typed
  part_id = typed.part_id else fail calls.invalid("Choose a part.")
  await Server.requests.add(Request { part_id, measured, batch, quantity, reason })
}

// A link from a part's screen gives its id as `part`.
view RequestScreen(part: Text = "") at "/exceptions/new" in Shell {
  live _permit = await Server.account.check_duty(:request)
  live all_parts = await Server.parts.list()
  live linked = @all_parts.first_where(it => it.id == part).map(part_picker.option)
  var draft = Draft<TypedRequest>.blank().preset((edit new) => new.part_id.set(@linked?.value))
  var search = ""
  live chosen = @all_parts.first_where(it => it.id == @draft.part_id.value())

  <title>"Request an exception"</title>
  <h1>"Request an exception"</h1>
  <div class="with-preview">
    <form
      edits={edit @draft}
      key={part}
      on.submit={
        number = await send(form)
        form.reset()
        router.push("/exceptions/{number}")
      }
    >
      <drafts.Autosave name="request {part}"/>
      <div>
        <label>
          "Part"
          <combobox.SelectField
            value={edit @draft.part_id}
            placeholder="Its number or name"
            options={part_picker.matches(@all_parts, @search)}
            saved={@linked}
            mode={:auto_highlight}
            required
            on.search={@search = value}
          />
        </label>
      </div>
      <SizeField label="Measured size" value={edit @draft.measured} inputmode="decimal" required/>
      <small class="muted">
        "Give the piece that's furthest out. A batch that's both over and under needs two requests."
      </small>
      <div class="pair">
        <Field label="Batch" value={edit @draft.batch} required autocomplete="off"/>
        <Field label="Pieces" value={edit @draft.quantity} inputmode="numeric" required/>
      </div>
      <label>"Why use it anyway?" <textarea value={edit @draft.reason} required></textarea></label>
      <div class="row">
        <button class="primary">"Send request"</button>
        <CancelButton on.cancel={router.push("/")}/>
      </div>
    </form>
    <aside class="stack" aria-label="Preview">
      if @chosen is some(listed) {
        <Preview part={listed} measured={@draft.measured.value()}/>
      } else {
        <p class="empty">
          "Choose a part and enter its size, to see what it would do to each gap."
        </p>
      }
    </aside>
  </div>
}

view Preview(part: ListedPart, measured: Length?) {
  live allowed = Span { low: part.smallest, high: part.largest }

  <dl class="figures facts">
    <div><dt>"Drawing"</dt><dd>{@allowed.text()}</dd></div>
    if measured is some(size) {
      <div class="main"><dt>"This batch is"</dt><dd>{@allowed.miss(size)}</dd></div>
    }
  </dl>
  if measured is some(size) and not @allowed.has(size) {
    <Outlook part_id={part.id} measured={size}/>
  }
}

view Outlook(part_id: Text, measured: Length) {
  live found = Server.requests.preview(part_id, measured)

  if @found is some(forecast) {
    <Verdict effects={forecast.effects} earlier={forecast.earlier}/>
    <EffectList effects={forecast.effects} earlier={forecast.earlier}/>
  }
}
