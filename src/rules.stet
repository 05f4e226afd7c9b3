// What every change to the saved data has to follow, whichever mutation makes it. NOTES.md has
// these rules in the lab's words, and rules.tests breaks each one.
import server/saved_state { Tx }
import ./roles
import ./state { State }

pub fn for_people(before: State, after: State, edit tx: Tx) {
  own_name = after.names.all_changes(before.names, (id, _, _) => id == tx.user_id)
  tx.guard_rule("only a curator sets someone else's name", own_name or roles.is_curator(tx.role))
}

pub fn for_blocks(before: State, after: State, edit tx: Tx) {
  in_own_name =
    after.blocks.all_new_values(before.blocks, block => block.brought_by, id => id == tx.user_id)
  tx.guard_rule("nobody registers a block in someone else's name", in_own_name)
}

pub fn for_pieces(before: State, after: State, edit tx: Tx) {
  all_kept = after.pieces.all_changes(before.pieces, (_, _, piece) => piece is not none)
  tx.guard_rule("no piece is ever deleted", all_kept)

  same_holders = after.pieces.all_changes(before.pieces, (_, old_piece, new_piece) => {
    new_piece?.holder == old_piece?.holder
  })

  tx.guard_rule("only a curator assigns a piece", same_holders or roles.is_curator(tx.role))

  none_finished = after.pieces.all_changes(before.pieces, (_, old_piece, new_piece) => {
    old_piece?.stage is not some(:finished(_)) and new_piece?.stage is not some(:finished(_))
  })

  tx.guard_rule(
    "only a curator finishes or reopens a piece",
    none_finished or roles.is_curator(tx.role),
  )
}

pub fn for_history(before: State, after: State, edit tx: Tx) {
  only_added = after.history.all_changes(before.history, (_, old_event, new_event) => {
    old_event is none and new_event?.by == tx.user_id
  })

  tx.guard_rule("history is only added to, in one's own name", only_added)
}
