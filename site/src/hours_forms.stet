// The forms for logging hours, and for correcting an entry.
import locale
import widgets/dialog
import widgets/toasts
import ../../share/work { Method, in_hours }
import ../../src/hours
import ../../src/ledger { Line }
import ../../src/pieces { Summary }
import ./forms { Buttons, Field, LongField }

pub view LogDialog(piece: Summary, on.close) {
  var today = locale.local_date(Clock.now())

  <dialog.Dialog aria-label="Hours on {piece.label}" on.close={on.close()}>
    <h2>"Log hours on {piece.label}"</h2>
    // allow(unchecked-edit): This adds an entry, and only suggests today's date.
    <form
      key={piece.id}
      on.submit={
        await Server.hours.log(piece.id, form)
        toasts.show("Your hours on {piece.label} have been logged.", kind: :success)
        await on.close()
      }
    >
      <div class="field-pairs">
        <Field
          label="Hours spent"
          name="hours"
          inputmode="decimal"
          placeholder="1.5"
          autocomplete="off"
          required
          autofocus
        />
        <Field label="Day" name="day" type="date" value={@today} max={@today} required/>
      </div>
      <label>
        "Method"
        <select name="method">
          for method in Method.all key method { <option value={method}>{method.label}</option> }
        </select>
      </label>
      <Field label="What you did" name="note" placeholder="Optional" autocomplete="off"/>
      <Buttons accept="Save hours" on.cancel={on.close()}/>
    </form>
  </dialog.Dialog>
}

pub view LowerDialog(line: Line, on.close) {
  <dialog.Dialog aria-label="Lower an entry" on.close={on.close()}>
    <h2>"Lower {in_hours(line.counted)} on {line.label}"</h2>
    <form
      key={(line.piece_id, line.number)}
      on.submit={
        await Server.hours.lower(line.piece_id, line.number, line.counted, form)
        await on.close()
      }
    >
      <p class="muted">
        "{line.who}'s entry for {locale.date(line.day)} will go on showing what was first logged. It can't be raised again."
      </p>
      <Field
        label="Hours that should count"
        name="hours"
        inputmode="decimal"
        autocomplete="off"
        required
        autofocus
      />
      <LongField label="What's wrong with it" name="reason" required/>
      <Buttons accept="Lower it" on.cancel={on.close()}/>
    </form>
  </dialog.Dialog>
}

pub view StrikeDialog(line: Line, on.close) {
  <dialog.Dialog aria-label="Strike out an entry" on.close={on.close()}>
    <h2>"Strike out {in_hours(line.counted)} on {line.label}"</h2>
    <form
      key={(line.piece_id, line.number)}
      on.submit={
        await Server.hours.strike(line.piece_id, line.number, line.counted, form)
        await on.close()
      }
    >
      <p class="muted">
        "{line.who}'s entry for {locale.date(line.day)} will stay on show, but won't count toward any total."
      </p>
      <LongField label="What's wrong with it" name="reason" required autofocus/>
      <Buttons accept="Strike it out" on.cancel={on.close()}/>
    </form>
  </dialog.Dialog>
}
