// What every change to the saved data has to follow, whichever mutation makes it. NOTES.md has
// these rules in the lab's words, and rules.tests breaks each one.
import server/saved_state { Tx }
import ./records { Decision, Entry, Join }
import ./roles
import ./state { State }

pub fn for_people(before: State, after: State, edit tx: Tx) {
  own_name = after.names.all_changes(before.names, (id, _, _) => id == tx.user_id)
  tx.guard_rule("only a curator sets someone else's name", own_name or roles.is_curator(tx.role))
}

pub fn for_blocks(before: State, after: State, edit tx: Tx) {
  by_owner = after.blocks.all_changes(before.blocks, (_, old_block, new_block) => {
    block = new_block else return false
    was = old_block else return block.brought_by == tx.user_id
    block.brought_by == was.brought_by
      and (was.brought_by == tx.user_id or roles.is_curator(tx.role))
  })

  tx.guard_rule("a field record is written by its owner or a curator", by_owner)

  spots_by_owner = after.find_spots.all_changes(before.find_spots, (id, _, new_spot) => {
    block = before.blocks.get(id) else return false
    new_spot?.owner == block.brought_by
      and (block.brought_by == tx.user_id or roles.is_curator(tx.role))
  })

  tx.guard_rule("a find spot belongs to whoever registered the block", spots_by_owner)
}

pub fn for_pieces(before: State, after: State, edit tx: Tx) {
  gone_are_fixed = after.pieces.all_old_rows(before.pieces, piece => not piece.is_gone())
  tx.guard_rule("a piece that was split or joined never changes", gone_are_fixed)

  same_holders = after.pieces.all_changes(before.pieces, (_, old_piece, new_piece) => {
    holder = new_piece?.holder
    if old_piece is none {
      holder is none or holder == tx.user_id
    } else {
      holder == old_piece?.holder
    }
  })

  tx.guard_rule("only a curator assigns a piece", same_holders or roles.is_curator(tx.role))

  none_finished = after.pieces.all_changes(before.pieces, (_, old_piece, new_piece) => {
    old_piece?.stage is not some(:finished(_)) and new_piece?.stage is not some(:finished(_))
  })

  tx.guard_rule(
    "only a curator finishes or reopens a piece",
    none_finished or roles.is_curator(tx.role),
  )
}

pub fn for_lineage(before: State, after: State, edit tx: Tx) {
  origins_kept = after.pieces.all_changes(before.pieces, (_, old_piece, new_piece) => {
    old_piece is none or new_piece?.parents == old_piece?.parents
  })

  tx.guard_rule("no piece is deleted, or changes what it came from", origins_kept)

  leads_back = after.pieces.all_changes(before.pieces, (id, old_piece, new_piece) => {
    (none, some(piece)) = (old_piece, new_piece) else return true
    if piece.parents.is_empty() { return after.blocks.has(id) }
    piece.parents.all(parent => {
      before.pieces.get(parent) is some(was)
        and was.is_open()
        and after.pieces.get(parent) is some(now)
        and now.children().has(id)
    })
  })

  tx.guard_rule("a new piece is a block, or takes the place of open pieces", leads_back)

  leads_on = after.pieces.all_changes(before.pieces, (id, _, new_piece) => {
    piece = new_piece else return true
    if not piece.is_gone() { return true }
    not piece.children().is_empty()
      and piece.children().all(child => after.pieces.get(child) is some(it) and it.parents.has(id))
  })

  tx.guard_rule("a piece that's split or joined leads to what it became", leads_on)

  split_by_holder = after.pieces.all_changes(before.pieces, (_, old_piece, new_piece) => {
    new_piece?.stage is not some(:split(_)) or old_piece?.holder == tx.user_id
  })

  tx.guard_rule("only the person who has a piece splits it", split_by_holder)
}

pub fn for_joins(before: State, after: State, edit tx: Tx) {
  only_ruled_on = after.joins.all_changes(before.joins, (_, old_join, new_join) => {
    join = new_join else return false
    was = old_join else return join.ruling is none and join.proposed_by == tx.user_id
    was.ruling is none and join == Join { ..was, ruling: join.ruling }
  })

  tx.guard_rule("a proposal is never reworded or deleted, and is decided once", only_ruled_on)

  by_right_person = after.joins.all_changes(before.joins, (_, _, new_join) => {
    join = new_join else return true
    ruling = join.ruling else return true
    ruling.by == tx.user_id
      and if ruling.decision is :withdrawn {
        join.proposed_by == tx.user_id
      } else {
        roles.is_curator(tx.role)
      }
  })

  tx.guard_rule("a curator rules on a proposal, or its proposer withdraws it", by_right_person)

  as_approved = after.pieces.all_changes(before.pieces, (id, _, new_piece) => {
    some(:joined(into, join_id)) = new_piece?.stage else return true
    join = after.joins.get(join_id) else return false
    join.ruling?.decision == Decision.approved(into)
      and join.parts.has(id)
      and after.pieces.get(into)?.parents == join.parts
  })

  tx.guard_rule("pieces are joined only as a curator has approved", as_approved)
}

pub fn for_hours(before: State, after: State, edit tx: Tx) {
  on_open_pieces = after.entries.all_changes(before.entries, ((id, _), _, _) => before.is_open(id))
  tx.guard_rule("hours are logged or struck out only on an open piece", on_open_pieces)

  by_holder = after.entries.all_changes(before.entries, ((id, _), old_entry, new_entry) => {
    old_entry is not none
      or (new_entry?.by == tx.user_id and before.pieces.get(id)?.holder == tx.user_id)
  })

  tx.guard_rule("hours are logged by the person who has the piece, in their own name", by_holder)

  only_struck = after.entries.all_changes(before.entries, (_, old_entry, new_entry) => {
    was = old_entry else return true
    entry = new_entry else return false
    was.strike is none
      and entry == Entry { ..was, strike: entry.strike }
      and (was.by == tx.user_id or roles.is_curator(tx.role))
  })

  tx.guard_rule("an entry is only ever struck out, by its author or a curator", only_struck)

  within_a_day = after.entries.all_new_values(
    before.entries,
    entry => (entry.by, entry.day),
    ((by, day)) => after.hours_worked(by, day) <= 24,
  )
  tx.guard_rule("nobody logs more than 24 hours for one day", within_a_day)
}

pub fn for_history(before: State, after: State, edit tx: Tx) {
  only_added = after.history.all_changes(before.history, (_, old_event, new_event) => {
    old_event is none and new_event?.by == tx.user_id
  })

  tx.guard_rule("history is only added to, in one's own name", only_added)

  none_on_gone = after.history.all_changes(before.history, ((id, _), _, _) => {
    piece = before.pieces.get(id) else return true
    not piece.is_gone()
  })

  tx.guard_rule("a piece's history ends when it's split or joined", none_on_gone)
}
