// One part: its drawing, the room that's left around it, its gaps and its exceptions.
import calls
import router
import widgets/dialog
import ../../share/part_text { part_detail }
import ../../share/sizes { Span }
import ../../src/account
import ../../src/drawings { Part }
import ../../src/parts
import ./earlier_views { EarlierList }
import ./exception_row { ExceptionRow }
import ./gap_table { GapTable }
import ./labels { LastChanged, StatusBadge }
import ./layout { Shell }
import ./part_dialogs { EditPartDialog }

view PartScreen(id: Text) at "/parts/{id}" in Shell {
  live me = await Server.account.me()
  live detail = await Server.parts.one(id)
  live part = @detail.part
  live allowed = Span { low: @part.smallest, high: @part.largest }

  <title>"{@part.number} {@part.name}"</title>
  <header>
    <hgroup><h1>{@part.name}</h1><p>{part_detail(@part.number, @part.feature)}</p></hgroup>
    if @me.duties.has(:draw) { <PartButtons id={id} part={@part}/> }
    if @me.duties.has(:request) {
      <a class="button primary" href="/exceptions/new?part={id}">"Request an exception"</a>
    }
  </header>
  <dl class="figures facts">
    <div class="main"><dt>"The drawing allows"</dt><dd>{@allowed.text()}</dd></div>
    if not @detail.gaps.is_empty() {
      <div><dt>"An exception would fit today"</dt><dd>{@detail.room.text()}</dd></div>
    }
  </dl>
  <section>
    <h2>"Gaps that it's in"</h2>
    <GapTable rows={@detail.gaps} empty="It isn't in any gap's chain yet."/>
  </section>
  <section>
    <header>
      <h2>"Waiting and open exceptions"</h2>
      <a href="/exceptions?search={@part.number}">"See past ones too"</a>
    </header>
    if @detail.exceptions.is_empty() { <p class="empty">"There are none for this part."</p> }
    <ul class="list">
      for exception in @detail.exceptions {
        <ExceptionRow exception={exception}><StatusBadge status={exception.status}/></ExceptionRow>
      }
    </ul>
  </section>
  if not @detail.earlier.is_empty() {
    <section id="earlier">
      <h2>"Earlier drawings"</h2>
      <EarlierList rows={@detail.earlier} may_close={@me.duties.has(:close_earlier)}/>
    </section>
  }
  <LastChanged id={id} who={@detail.changed_by} at={@detail.changed_at}/>
}

view PartButtons(id: Text, part: Part) {
  live decision = calls.deciding_on(part)
  var is_editing = false

  <button
    class="ghost"
    on.click={
      if await dialog.confirm(
        "Delete “{part.name}”?",
        accept: "Delete part",
        is_destructive: true,
      ) {
        await Server.parts.delete(id, @decision.seen)
        router.push("/parts")
      }
    }
  >
    "Delete"
  </button>
  <button on.click={@is_editing = true}>"Edit"</button>
  if @is_editing {
    <EditPartDialog id={id} part={part} on.close={@is_editing = false}/>
  }
}
