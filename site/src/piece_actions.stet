// The buttons at the top of a piece's screen.
import calls
import icons { Icon }
import ../../src/pieces { Allowed, Summary }
import ./assign_menu { AssignMenu }
import ./bench_forms { RenameDialog, SplitDialog }
import ./curator_forms { FinishDialog, ReopenDialog }
import ./hours_forms { LogDialog }
import ./join_forms { ProposeDialog }
import ../../src/bench

type Form = rename | log | split | propose | finish | reopen

// A dialog stays open even if its button goes, so that the person is told why it can't be saved.
pub view PieceActions(piece: Summary, allowed: Allowed, may_log: Bool) {
  var open: Form? = none
  live decision = calls.deciding_on(piece)

  <div class="row piece-actions">
    if allowed.describe {
      <button class="ghost" on.click={@open = :rename}><Icon name={icons.pencil}/>"Rename"</button>
    }
    if allowed.work {
      <button on.click={@open = :split}><Icon name={icons.split}/>"Split"</button>
      <button on.click={@open = :propose}><Icon name={icons.merge}/>"Propose a join"</button>
    }
    if allowed.work and piece.status is :on_bench {
      <button on.click={await Server.bench.hand_in(@decision.seen)}>
        <Icon name={icons.inbox}/>"Hand in"
      </button>
    }
    if allowed.decide { <AssignMenu piece={piece}/> }
    if allowed.reopen {
      <button on.click={@open = :reopen}>
        <Icon name={icons.undo_2}/>
        if piece.status is :handed_in { "Send back" } else { "Reopen" }
      </button>
    }
    if allowed.decide {
      <button class.primary={piece.status is :handed_in} on.click={@open = :finish}>
        <Icon name={icons.check}/>"Finish"
      </button>
    }
    if may_log {
      <button class="primary" on.click={@open = :log}><Icon name={icons.clock}/>"Log hours"</button>
    }
  </div>
  if @open is some(open) {
    match open {
      :rename => <RenameDialog piece={piece} on.close={@open = none}/>
      :split => <SplitDialog piece={piece} on.close={@open = none}/>
      :propose => <ProposeDialog piece={piece} on.close={@open = none}/>
      :log => <LogDialog piece={piece} on.close={@open = none}/>
      :finish => <FinishDialog piece={piece} seen={@decision.seen} on.close={@open = none}/>
      :reopen => <ReopenDialog piece={piece} seen={@decision.seen} on.close={@open = none}/>
    }
  }
}
