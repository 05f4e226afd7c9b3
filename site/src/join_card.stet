// A proposed join that waits for the curator.
import calls
import icons { Icon }
import locale
import widgets/dialog
import widgets/relative_time { RelativeTime }
import widgets/toasts
import ../../src/joins { Fit }
import ../../src/review { Waiting }
import ./badges { PieceLink }
import ./join_forms { DeclineDialog }

pub view JoinCard(join: Waiting) {
  var is_declining = false
  live decision =
    calls.deciding_on(Fit { join_id: join.id, parts: join.parts, intake: join.intake })

  fn approve() {
    is_sure = await dialog.confirm(
      "Join {locale.list(join.parts.map(piece => piece.label))}?",
      detail: "This can't be undone. They'll take no more hours, and only a curator can correct those that they have. Work goes on under {join.label}.",
      accept: "Join them",
    )

    if not is_sure { return }
    _ = await Server.joins.approve(@decision.seen)
    toasts.show("{join.label} has been approved.", kind: :success)
  }

  <article class="card join" aria-label={join.label}>
    <h3><Icon name={icons.merge}/> "{join.label}: {join.name}"</h3>
    <ul>
      for piece in join.parts {
        <li>
          <PieceLink piece={piece}/>
          <small class="muted">{piece.holder else "Unassigned"}</small>
        </li>
      }
    </ul>
    if not join.reason.is_blank() { <p class="reason">{join.reason}</p> }
    if join.specimens.size > 1 {
      <p class="alert warning">
        "These pieces are in different specimens, {locale.list(join.specimens)}. This can't be approved until a curator moves their blocks into one."
      </p>
    }
    if join.intake is some(intake) {
      <p class="alert">"If this is approved, {intake.blocks} will go into {intake.into.name}."</p>
    }
    <footer>
      <small class="muted">
        "Proposed by {join.proposer}, " <RelativeTime at={join.at} is_past={true}/>
      </small>
      if join.may_withdraw {
        <button
          class="small ghost"
          aria-label="Withdraw {join.label}"
          on.click={await Server.joins.withdraw(join.id)}
        >
          "Withdraw"
        </button>
      }
      if join.may_rule {
        <span class="row">
          <button class="small" aria-label="Decline {join.label}" on.click={@is_declining = true}>
            "Decline"
          </button>
          <button
            class="small primary"
            aria-label="Approve {join.label}"
            on.click={await approve()}
          >
            "Approve"
          </button>
        </span>
      }
    </footer>
    if @is_declining {
      <DeclineDialog join={join} on.close={@is_declining = false}/>
    }
  </article>
}
