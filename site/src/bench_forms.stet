// The forms for a piece on someone's bench.
import editing { Draft }
import icons { Icon }
import widgets/dialog
import ../../share/inputs { max_parts }
import ../../src/bench
import ../../src/pieces { Summary }
import ./forms { Buttons, Field }

pub view RenameDialog(piece: Summary, on.close) {
  var draft = Draft.of(piece.name)

  <dialog.Dialog aria-label="Rename {piece.label}" on.close={on.close()}>
    <h2>"Rename {piece.label}"</h2>
    <form
      edits={edit @draft}
      key={piece.id}
      on.submit={
        await Server.bench.rename(piece.id, form)
        await on.close()
      }
    >
      <Field label="What it is" value={edit @draft} required autofocus/>
      <Buttons accept="Save" on.cancel={on.close()}/>
    </form>
  </dialog.Dialog>
}

pub view SplitDialog(piece: Summary, on.close) {
  // Each row keeps its number when another is removed, so that it keeps what was typed too. Its
  // field's name has that number, since a form leaves out the blanks among fields that share a
  // name.
  var rows: List<Int> = [0, 1]
  var next_row = 2

  fn add_row() {
    @rows.push(@next_row)
    @next_row += 1
  }

  <dialog.Dialog aria-label="Split {piece.label}" on.close={on.close()}>
    <h2>"Split {piece.label}"</h2>
    <form
      key={piece.id}
      on.submit={
        _ = await Server.bench.split(piece.id, form)
        await on.close()
      }
    >
      <p class="muted">
        "Name every piece that you now have, including whatever is left of this one."
      </p>
      for i, row in @rows key row {
        <div class="part-row">
          <Field
            label="Piece {i + 1}"
            name="names[{row}]"
            required
            autocomplete="off"
            autofocus={row != 1}
          />
          <button
            type="button"
            class="ghost icon"
            aria-label="Remove piece {i + 1}"
            disabled={@rows.size <= 2}
            on.click={@rows.retain(other => other != row)}
          >
            <Icon name={icons.x}/>
          </button>
        </div>
      }
      <div>
        <button type="button" class="small" disabled={@rows.size >= max_parts} on.click={add_row()}>
          <Icon name={icons.plus}/>
          "Add a piece"
        </button>
      </div>
      <p class="alert warning">
        "This can't be undone. Log and check your hours on it first. Once it's split it takes no more, and only a curator can correct them."
      </p>
      <Buttons accept="Split into {@rows.size} pieces" on.cancel={on.close()}/>
    </form>
  </dialog.Dialog>
}
