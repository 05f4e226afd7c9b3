// The forms for a block's field record.
import editing { Draft }
import widgets/dialog
import widgets/toasts
import ../../share/inputs { FieldRecord, Line }
import ../../src/field_records { Source }
import ./forms { Buttons, Field, LongField }
import ../../src/blocks

pub view RegisterDialog(on.close) {
  var draft = Draft<FieldRecord>.blank()

  <dialog.Dialog aria-label="Register a block" on.close={on.close()}>
    <h2>"Register a block"</h2>
    <form
      edits={edit @draft}
      key={0}
      on.submit={
        _ = await Server.blocks.register(form)
        toasts.show("The block has been registered.", kind: :success)
        await on.close()
      }
    >
      <RecordFields record={edit @draft}/>
      <Buttons accept="Register" on.cancel={on.close()}/>
    </form>
  </dialog.Dialog>
}

pub view CorrectDialog(source: Source, on.close) {
  var draft = Draft.of(source.record)

  <dialog.Dialog aria-label="Field record" on.close={on.close()}>
    <h2>"Field record of {source.record.number}"</h2>
    <form
      edits={edit @draft}
      key={source.id}
      on.submit={
        await Server.field_records.correct(source.id, form)
        await on.close()
      }
    >
      <RecordFields record={edit @draft}/>
      <Buttons accept="Save" on.cancel={on.close()}/>
    </form>
  </dialog.Dialog>
}

pub view FindSpotDialog(source: Source, on.close) {
  var draft = Draft<Line>.of(source.find_spot else "")

  <dialog.Dialog aria-label="Find spot" on.close={on.close()}>
    <h2>"Find spot of {source.record.number}"</h2>
    <form
      edits={edit @draft}
      key={source.id}
      data-never-store=""
      on.submit={
        await Server.field_records.set_find_spot(source.id, form)
        await on.close()
      }
    >
      <Field
        label="Where exactly"
        value={edit @draft}
        placeholder="Coordinates, or directions"
        autocomplete="off"
        autofocus
      />
      <p class="muted">
        "To protect the site, only {source.brought_by} and the curators can see this."
      </p>
      <Buttons accept="Save" on.cancel={on.close()}/>
    </form>
  </dialog.Dialog>
}

view RecordFields(edit record: Draft<FieldRecord>) {
  <div class="field-pairs">
    <Field
      label="Field number"
      value={edit @record.number}
      placeholder="WH-114"
      required
      autofocus
    />
    <Field label="Collected on (optional)" type="date" value={edit @record.collected_on}/>
    <Field label="Contents" value={edit @record.contents} placeholder="Skull and jaws" required/>
    <Field label="Taxon (optional)" value={edit @record.taxon} placeholder="Dorudon atrox"/>
    <Field label="Locality" value={edit @record.locality} placeholder="Wadi Al-Hitan" required/>
    <Field label="Formation (optional)" value={edit @record.formation} placeholder="Birket Qarun"/>
  </div>
  <LongField label="Field notes (optional)" value={edit @record.notes}/>
}
