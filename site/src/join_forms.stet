// The forms for proposing a join, and for declining one.
import text_search
import widgets/combobox { MultiSelect }
import widgets/dialog
import ../../share/search
import ../../src/joins
import ../../src/pieces { Summary }
import ../../src/review { Waiting }
import ./forms { Buttons, Field, LongField }

pub view ProposeDialog(piece: Summary, on.close) {
  <dialog.Dialog aria-label="Propose a join with {piece.label}" on.close={on.close()}>
    <h2>"Propose a join with {piece.label}"</h2>
    // allow(unchecked-edit): This adds a proposal, and only suggests the piece's name for it.
    <form
      key={piece.id}
      on.submit={
        _ = await Server.joins.propose(piece.id, form)
        await on.close()
      }
    >
      <PiecePicker except={piece.id}/>
      <Field
        label="What they make together"
        name="name"
        value={piece.name}
        required
        autocomplete="off"
      />
      <LongField
        label="How they fit"
        name="reason"
        placeholder="The breaks, the color, the grain…"
      />
      <p class="muted">"Work on the pieces can go on until the curator approves."</p>
      <Buttons accept="Send to the curator" on.cancel={on.close()}/>
    </form>
  </dialog.Dialog>
}

// The list draws every option that it's given, so a long one is left to be narrowed by typing.
const most_offered = 50

view PiecePicker(except: Int) {
  var chosen = List<combobox.Option>()
  var typed = ""
  live open_pieces = Server.pieces.open_ones()
  live options = @open_pieces.map(all => matching(all.filter(it => it.id != except), @typed))

  <fieldset name="others" class="picker">
    <label for="others">"Pieces that fit it"</label>
    <MultiSelect
      id="others"
      name="others"
      placeholder="Type a label or a name"
      chosen={@chosen}
      options={@options}
      on.search={@typed = value}
      on.change={@chosen = value}
    />
    // MultiSelect gives the form only what has been picked, so this stops it if there's more.
    if not @typed.is_blank() {
      <input
        type="hidden"
        name="others"
        form-problem="Pick a piece from the list, or clear this text."
      />
    }
  </fieldset>
}

fn matching(candidates: [Summary], typed: Str) -> List<combobox.Option> {
  claim every piece in candidates {
    if text_search.fold(piece.label) == text_search.fold(typed.trim()) {
      any option in result { option.value == "{piece.id}" }
    }
  }

  offered = search.best_matches(candidates, typed, most_offered, it => search.Target {
    tags: [it.label],
    text: "{it.label} {it.name}",
  })

  offered.map(it => combobox.Option { value: "{it.id}", label: "{it.label} {it.name}" })
}

pub view DeclineDialog(join: Waiting, on.close) {
  <dialog.Dialog aria-label="Declining {join.label}" on.close={on.close()}>
    <h2>"Decline {join.label}"</h2>
    <form
      key={join.id}
      on.submit={
        await Server.joins.decline(join.id, form)
        await on.close()
      }
    >
      <LongField label="Why not" name="reason" required autofocus/>
      <Buttons accept="Decline the join" on.cancel={on.close()}/>
    </form>
  </dialog.Dialog>
}
