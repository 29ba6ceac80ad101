// Where an engineer records a part, or changes one.
import editing { Draft }
import widgets/dialog
import widgets/toasts
import ../../src/drawings { Part }
import ../../src/parts
import ./layout { Field, SizeField }

pub view NewPartDialog(on.close) {
  var draft = Draft<Part>.blank()

  <dialog.Dialog aria-label="New part" on.close={on.close()}>
    <form
      edits={edit @draft}
      key={1}
      on.submit={
        _ = await Server.parts.add(form)
        toasts.show("The part has been added.", kind: :success)
        on.close()
      }
    >
      <h2>"New part"</h2>
      <PartFields part={edit @draft} on.cancel={on.close()}/>
    </form>
  </dialog.Dialog>
}

pub view EditPartDialog(id: Text, part: Part, on.close) {
  var draft = Draft.of(part)

  <dialog.Dialog aria-label="Edit part" on.close={on.close()}>
    <form
      edits={edit @draft}
      key={id}
      on.submit={
        await Server.parts.update(id, form)
        on.close()
      }
    >
      <h2>"Edit part"</h2>
      <PartFields part={edit @draft} on.cancel={on.close()}/>
    </form>
  </dialog.Dialog>
}

view PartFields(edit part: Draft<Part>, on.cancel) {
  <div class="pair">
    <Field label="Part number" value={edit @part.number} placeholder="WA-210" required/>
    <Field label="Name" value={edit @part.name} placeholder="Driver arm" required/>
  </div>
  <Field label="What's measured" value={edit @part.feature} placeholder="Length" required/>
  <div class="pair">
    <SizeField label="Smallest allowed" value={edit @part.smallest} inputmode="decimal" required/>
    <SizeField label="Largest allowed" value={edit @part.largest} inputmode="decimal" required/>
  </div>
  <footer>
    <button type="button" on.click={on.cancel()}>"Cancel"</button>
    <button class="primary">"Save part"</button>
  </footer>
}
