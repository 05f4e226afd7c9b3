// The forms for a piece on someone's bench.
import editing { Draft }
import widgets/dialog
import ../../src/bench
import ../../src/pieces { Summary }
import ./forms { Buttons, Field }

pub view RenameDialog(piece: Summary, on.close) {
  var draft = Draft.of(piece.name)

  <dialog.Dialog aria-label="Rename {piece.label}" on.close={on.close()}>
    <h2>"Rename {piece.label}"</h2>
    <form
      edits={edit @draft}
      key={piece.id}
      on.submit={
        await Server.bench.rename(piece.id, form)
        await on.close()
      }
    >
      <Field label="What it is" value={edit @draft} required autofocus/>
      <Buttons accept="Save" on.cancel={on.close()}/>
    </form>
  </dialog.Dialog>
}
