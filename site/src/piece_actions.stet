// The buttons at the top of a piece's screen.
import icons { Icon }
import ../../src/pieces { Allowed, Summary }
import ./assign_menu { AssignMenu }
import ./bench_forms { RenameDialog }

type Form = rename

// A dialog stays open even if its button goes, so that the person is told why it can't be saved.
pub view PieceActions(piece: Summary, allowed: Allowed) {
  var open: Form? = none

  <div class="row piece-actions">
    if allowed.describe {
      <button class="ghost" on.click={@open = :rename}><Icon name={icons.pencil}/>"Rename"</button>
    }
    if allowed.assign { <AssignMenu piece={piece}/> }
  </div>
  if @open is some(open) {
    match open {
      :rename => <RenameDialog piece={piece} on.close={@open = none}/>
    }
  }
}
