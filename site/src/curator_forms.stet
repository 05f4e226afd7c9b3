// The forms with which a curator finishes a piece, or puts it back to work.
import calls { Seen }
import widgets/dialog
import ../../src/curation
import ../../src/pieces { Summary }
import ./forms { Buttons, Field, LongField }

pub view FinishDialog(piece: Summary, seen: Seen<Summary>, on.close) {
  <dialog.Dialog aria-label="Finish {piece.label}" on.close={on.close()}>
    <h2>"Finish {piece.label}"</h2>
    <form
      key={piece.id}
      on.submit={
        await Server.curation.finish(seen, form)
        await on.close()
      }
    >
      <fieldset>
        <legend>"What came of it"</legend>
        <label><input type="radio" name="outcome" value="bone" checked/> "A finished bone"</label>
        <label>
          <input type="radio" name="outcome" value="matrix"/> "Only matrix, with no fossil to keep"
        </label>
      </fieldset>
      <Field
        label="Catalog number"
        name="catalog_number"
        placeholder="Optional"
        autocomplete="off"
      />
      <Buttons accept="Mark as finished" on.cancel={on.close()}/>
    </form>
  </dialog.Dialog>
}

pub view ReopenDialog(piece: Summary, seen: Seen<Summary>, on.close) {
  <dialog.Dialog aria-label="More work on {piece.label}" on.close={on.close()}>
    <h2>"More work on {piece.label}"</h2>
    <form
      key={piece.id}
      on.submit={
        await Server.curation.reopen(seen, form)
        await on.close()
      }
    >
      <LongField label="What's left to do" name="reason" required autofocus/>
      <Buttons accept="Put back on the bench" on.cancel={on.close()}/>
    </form>
  </dialog.Dialog>
}
