// The forms for a block's field record.
import editing { Draft }
import widgets/dialog
import widgets/toasts
import ../../share/inputs { FieldRecord }
import ./forms { Buttons, Field, LongField }
import ../../src/blocks

pub view RegisterDialog(on.close) {
  var draft = Draft<FieldRecord>.blank()

  <dialog.Dialog aria-label="Register a block" on.close={on.close()}>
    <h2>"Register a block"</h2>
    <form
      edits={edit @draft}
      key={0}
      on.submit={
        _ = await Server.blocks.register(form)
        toasts.show("The block has been registered.", kind: :success)
        await on.close()
      }
    >
      <RecordFields record={edit @draft}/>
      <Buttons accept="Register" on.cancel={on.close()}/>
    </form>
  </dialog.Dialog>
}

view RecordFields(edit record: Draft<FieldRecord>) {
  <div class="field-pairs">
    <Field
      label="Field number"
      value={edit @record.number}
      placeholder="WH-114"
      required
      autofocus
    />
    <Field label="Collected on" type="date" value={edit @record.collected_on}/>
    <Field label="Contents" value={edit @record.contents} placeholder="Skull and jaws" required/>
    <Field label="Taxon" value={edit @record.taxon} placeholder="Dorudon atrox"/>
    <Field label="Locality" value={edit @record.locality} placeholder="Wadi Al-Hitan" required/>
    <Field label="Formation" value={edit @record.formation} placeholder="Birket Qarun"/>
  </div>
  <LongField label="Field notes" value={edit @record.notes}/>
}
