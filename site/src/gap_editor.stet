// Where an engineer records a gap, or changes one.
import calls
import editing { Draft }
import icons { Icon }
import router
import widgets/combobox
import ../../share/sizes { Limits }
import ../../src/drawings { Gap, Link }
import ../../src/gaps
import ../../src/parts { ListedPart }
import ./chain_views { ChainDiagram }
import ./gauge { Gauge, Legend, SpareBadge }
import ./layout { Field, Shell, SizeField }
import ./part_picker
import ../../src/account

view NewGapScreen() at "/gaps/new" in Shell {
  live _permit = await Server.account.check_duty(:draw)
  live all_parts = await Server.parts.list()
  var draft = Draft<Gap>.blank()

  <title>"New gap"</title>
  <h1>"New gap"</h1>
  <form
    edits={edit @draft}
    key={1}
    on.submit={
      id = await Server.gaps.add(form)
      router.push("/gaps/{id}")
    }
  >
    <GapFields gap={edit @draft} all_parts={@all_parts} on.cancel={router.push("/gaps")}/>
  </form>
}

view EditGapScreen(id: Text) at "/gaps/{id}/edit" in Shell {
  live _permit = await Server.account.check_duty(:draw)
  live all_parts = await Server.parts.list()
  live detail = await Server.gaps.one(id)
  var draft = Draft.of(@detail.gap)

  <title>"Edit gap"</title>
  <h1>"Edit gap"</h1>
  <form
    edits={edit @draft}
    key={id}
    on.submit={
      await Server.gaps.update(id, form)
      router.push("/gaps/{id}")
    }
  >
    <GapFields gap={edit @draft} all_parts={@all_parts} on.cancel={router.push("/gaps/{id}")}/>
  </form>
}

view GapFields(edit gap: Draft<Gap>, all_parts: List<ListedPart>, on.cancel) {
  <div class="with-preview">
    <div class="stack">
      <Field label="Name" value={edit @gap.name} required/>
      <label>"Why it matters" <textarea value={edit @gap.purpose}></textarea></label>
      <div class="pair">
        <SizeField label="At least" value={edit @gap.limits.least} required/>
        <SizeField label="At most" value={edit @gap.limits.most} placeholder="No limit"/>
      </div>
      <h2>"The chain"</h2>
      <ChainFields gap={edit @gap} all_parts={all_parts}/>
      <div class="row">
        <button class="primary">"Save gap"</button>
        <button type="button" class="ghost" on.click={on.cancel()}>"Cancel"</button>
      </div>
    </div>
    <Preview chain={@gap.chain.filter_map(link => link.value())} limits={@gap.limits.value()}/>
  </div>
}

view ChainFields(edit gap: Draft<Gap>, all_parts: List<ListedPart>) {
  var typed = ""
  live names = Map.of(all_parts, part => (part.id, part_picker.option(part).label))

  fn add_link(part_id: Text) {
    @gap.chain.add().set(Link { id: Random.below(1 << 50), part_id, sign: :adds })
    @typed = ""
  }

  <ul class="list chain-fields">
    for i, link in @gap.chain {
      name = @names.get(link.part_id.text()) else "A deleted part"
      <li>
        <select aria-label="Effect of {name}" value={edit @gap.chain[i].sign}>
          <option value="adds">"+ Adds"</option>
          <option value="subtracts">"− Subtracts"</option>
        </select>
        <div>{name}</div>
        <button
          type="button"
          class="ghost icon"
          aria-label="Remove {name}"
          on.click={_ = @gap.chain.remove(i)}
        >
          <Icon name={icons.x}/>
        </button>
      </li>
    }
  </ul>
  <combobox.Combobox
    aria-label="Add a part"
    placeholder="Add a part, by its number or name"
    text={@typed}
    options={part_picker.matches(all_parts, @typed)}
    mode={:auto_highlight}
    on.input={@typed = value}
    on.pick={add_link(value.value)}
  >
    view row(option) { {option.label} }
  </combobox.Combobox>
}

view Preview(chain: List<Link>, limits: Limits?) {
  live found = Server.gaps.preview(chain)

  <aside class="card stack" aria-label="Preview">
    <h2>"Worst case"</h2>
    if @found is some(sum) and not sum.lines.is_empty() {
      <div class="row spread">
        <output>{sum.worst.text()}</output>
        if limits is some(typed) { <SpareBadge spare={typed.spare(sum.worst)}/> }
      </div>
      if limits is some(typed) {
        <Gauge limits={typed} drawn={sum.drawn} open={sum.worst}/>
        <Legend/>
      }
      <ChainDiagram lines={sum.lines}/>
    } else {
      <p class="muted">
        {@found.failure?.message else "Add parts to the chain to see how they add up."}
      </p>
    }
  </aside>
}
