// The form with which a curator puts blocks in a specimen, moves them or takes them out.
import calls
import icons { Icon }
import widgets/dialog
import widgets/toasts
import ../../share/specimen { SpecimenId }
import ../../src/moves { Placed }
import ../../src/specimens { Named }
import ./forms { Buttons }

// `ticked` has the blocks that are selected in a table, and `into` is a specimen to suggest.
pub view MoveButton(ticked: List<Int>, into: SpecimenId? = none, on.moved: SpecimenId) {
  var chosen: List<Int>? = none

  <button disabled={ticked.is_empty()} on.click={@chosen = ticked}>
    <Icon name={icons.arrow_right_left}/>
    "Move ticked blocks"
  </button>
  if @chosen is some(blocks) {
    <MoveDialog
      chosen={blocks}
      into={into}
      on.close={@chosen = none}
      on.moved={await on.moved(value)}
    />
  }
}

view MoveDialog(chosen: List<Int>, into: SpecimenId?, on.close, on.moved: SpecimenId) {
  live plan = Server.moves.plan(chosen)
  live choices = Server.specimens.names()

  <dialog.Dialog aria-label="Move blocks" on.close={on.close()}>
    <h2>"Move blocks"</h2>
    if @plan is some(plan) and @choices is some(choices) {
      <MoveForm
        chosen={chosen}
        plan={plan}
        choices={choices}
        into={into}
        on.cancel={on.close()}
        on.moved={
          await on.moved(value)
          await on.close()
        }
      />
    }
  </dialog.Dialog>
}

view MoveForm(
  chosen: [Int],
  plan: List<Placed>,
  choices: [Named],
  into: SpecimenId?,
  on.cancel,
  on.moved: SpecimenId,
) {
  live decision = calls.deciding_on(plan)
  live ticked = Set.of(chosen)
  live names = Map.of(choices, choice => (choice.id, copy choice.name))

  fn send(to: SpecimenId) {
    await Server.moves.move(@decision.seen, to)
    toasts.show("The blocks have been moved.", kind: :success)
    await on.moved(to)
  }

  // allow(unchecked-edit): This only suggests a specimen, and the blocks go as a decision.
  <form data-never-store="" on.submit={await send(form)}>
    <p class="muted">
      "Blocks that joins have tied together move together, with all their pieces and hours."
    </p>
    <ul class="moving">
      for block in plan {
        <li>
          <span class="tag">{block.number}</span>
          " "
          <small class="muted">
            if not @ticked.has(block.id) { "Tied by a join. " }
            if @names.get(block.now_in) is some(name) { "Now under {name}" }
          </small>
        </li>
      }
    </ul>
    <div>
      <label>
        "Move to"
        <select name="to" value={into} required>
          <option value="">"Choose a specimen"</option>
          for choice in choices { <option value={choice.id}>{choice.name}</option> }
        </select>
      </label>
    </div>
    <Buttons accept="Move {plan.size.with_noun("block", "blocks")}" on.cancel={on.cancel()}/>
  </form>
}
