// Where an engineer records a gap, or changes one.
import calls
import drafts
import editing { Draft }
import router
import ../../share/sizes { Limits }
import ../../src/drawings { Gap, Link }
import ../../src/gaps
import ../../src/parts { ListedPart }
import ./chain_fields { ChainFields }
import ./chain_views { ChainDiagram }
import ./gauge { Gauge, Legend, SpareBadge }
import ./layout { CancelButton, Field, Shell, SizeField }
import ../../src/account

view NewGapScreen() at "/gaps/new" in Shell {
  live _permit = await Server.account.check_duty(:draw)
  live all_parts = await Server.parts.list()
  var draft = Draft<Gap>.blank()

  <title>"New gap"</title>
  <h1>"New gap"</h1>
  <form
    edits={edit @draft}
    key={1}
    on.submit={
      id = await Server.gaps.add(form)
      router.push("/gaps/{id}")
    }
  >
    <drafts.Autosave name="gap"/>
    <GapFields gap={edit @draft} all_parts={@all_parts} on.cancel={router.push("/gaps")}/>
  </form>
}

view EditGapScreen(id: Text) at "/gaps/{id}/edit" in Shell {
  live _permit = await Server.account.check_duty(:draw)
  live all_parts = await Server.parts.list()
  live detail = await Server.gaps.one(id)
  var draft = Draft.of(@detail.gap)

  <title>"Edit gap"</title>
  <h1>"Edit gap"</h1>
  <form
    edits={edit @draft}
    key={id}
    on.submit={
      await Server.gaps.update(id, form)
      router.push("/gaps/{id}")
    }
  >
    <drafts.Autosave name="gap"/>
    <GapFields gap={edit @draft} all_parts={@all_parts} on.cancel={router.push("/gaps/{id}")}/>
  </form>
}

view GapFields(edit gap: Draft<Gap>, all_parts: List<ListedPart>, on.cancel) {
  var next_part = ""

  // A gap that was saved without a part would go unchecked for it.
  live is_unfinished = not @next_part.is_blank()

  <div class="with-preview">
    <div class="stack">
      <Field label="Name" value={edit @gap.name} required/>
      <label>"Why it matters" <textarea value={edit @gap.purpose}></textarea></label>
      <div class="pair">
        <SizeField label="At least" value={edit @gap.limits.least} required/>
        <SizeField label="At most" value={edit @gap.limits.most} placeholder="No limit"/>
      </div>
      <h2>"The chain"</h2>
      <ChainFields gap={edit @gap} typed={edit @next_part} all_parts={all_parts}/>
      if @is_unfinished {
        <small class="muted">
          "Pick this part from the list, or clear the field, before you save."
        </small>
      }
      <div class="row">
        <button class="primary" disabled={@is_unfinished}>"Save gap"</button>
        <CancelButton on.cancel={on.cancel()}/>
      </div>
    </div>
    <Preview chain={@gap.chain.filter_map(link => link.value())} limits={@gap.limits.value()}/>
  </div>
}

view Preview(chain: List<Link>, limits: Limits?) {
  live found = Server.gaps.preview(chain)

  <aside class="card stack" aria-label="Preview">
    <h2>"Worst case"</h2>
    if @found is some(sum) and not sum.lines.is_empty() {
      <div class="row spread">
        <output>{sum.worst.text()}</output>
        if limits is some(typed) { <SpareBadge spare={typed.spare(sum.worst)}/> }
      </div>
      if limits is some(typed) {
        <Gauge limits={typed} drawn={sum.drawn} open={sum.worst}/>
        <Legend/>
      }
      <ChainDiagram lines={sum.lines}/>
    } else {
      <p class="muted">
        {@found.failure?.message else "Add parts to the chain to see how they add up."}
      </p>
    }
  </aside>
}
