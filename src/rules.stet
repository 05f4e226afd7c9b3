// What every change to the saved data has to follow, whichever mutation makes it. Each function
// says whether a change keeps one rule. `State.rules` has their wording, and rules.tests breaks
// each one, both in this order and under these headings. They're inline so that the prover can
// follow each row through a mutation's loops.
import time
import server/saved_state { Tx }
import ../share/specimen { no_specimen }
import ./names
import ./recording
import ./records { Decision, Entry, Join, PieceId, Stage }
import ./roles { Role }
import ./state { State }
import ./workday

fn is_by_or_curator(tx: Tx, person_id: Str) -> Bool {
  person_id == tx.user_id or roles.is_curator(tx.role)
}

// Someone who has been made a researcher is still named on the pieces that they'd handed in.
inline fn is_on_own_bench(db: State, tx: Tx, id: PieceId) -> Bool {
  db.is_open(id) and db.pieces.get(id)?.holder == tx.user_id and tx.role >= Role.preparator.rank()
}

// ## Names

// A void invitation may be withdrawn in the background, and its name goes with it.
pub inline fn names_are_own(before: State, after: State, tx: Tx) -> Bool {
  after.names.all_changes(before.names, (id, _, new_name) => {
    is_by_or_curator(tx, id) or (new_name is none and before.has_void_invitation(id))
  })
}

pub inline fn new_names_are_plain(before: State, after: State) -> Bool {
  after.names.all_new_values(before.names, name => name, name => names.flaw_in(name) is none)
    and after.specimens.all_new_values(
      before.specimens,
      it => it.name,
      name => names.flaw_in(name) is none,
    )
}

// ## Invitations

pub inline fn curator_invites(before: State, after: State, tx: Tx) -> Bool {
  after.invitations.all_changes(before.invitations, (_, _, new_invitation) => {
    invitation = new_invitation else return true
    roles.is_curator(tx.role)
      and invitation.by == tx.user_id
      and invitation.term == before.term_of(invitation.by)
  })
}

pub inline fn invitations_are_kept(before: State, after: State, tx: Tx) -> Bool {
  after.invitations.all_changes(before.invitations, (id, _, _) => {
    is_by_or_curator(tx, id) or before.has_void_invitation(id)
  })
}

pub inline fn terms_move_on(before: State, after: State, tx: Tx) -> Bool {
  after.terms.all_changes(before.terms, (id, _, _) => {
    (was, now) = (before.term_of(id), after.term_of(id))
    now == was or (now > was and roles.is_curator(tx.role))
  })
}

// ## Field records

pub inline fn records_are_own(before: State, after: State, tx: Tx) -> Bool {
  after.blocks.all_changes(before.blocks, (_, old_block, new_block) => {
    block = new_block else return false
    was = old_block else return block.brought_by == tx.user_id
    block.brought_by == was.brought_by and is_by_or_curator(tx, was.brought_by)
  })
}

pub inline fn find_spots_are_own(before: State, after: State, tx: Tx) -> Bool {
  after.find_spots.all_changes(before.find_spots, (id, _, new_spot) => {
    block = before.blocks.get(id) else return false
    new_spot?.owner == block.brought_by and is_by_or_curator(tx, block.brought_by)
  })
}

// ## Pieces

pub inline fn gone_pieces_are_fixed(before: State, after: State) -> Bool {
  after.pieces.all_old_rows(before.pieces, piece => not piece.is_gone())
}

// A preparator's split leaves the parts on their own bench, which isn't an assignment.
pub inline fn curator_assigns(before: State, after: State, tx: Tx) -> Bool {
  roles.is_curator(tx.role)
    or after.pieces.all_changes(before.pieces, (_, old_piece, new_piece) => {
      piece = new_piece else return true
      if old_piece is some(was) { return piece.holder == was.holder }
      piece.holder is none or (piece.holder == tx.user_id and not piece.parents.is_empty())
    })
}

pub inline fn curator_finishes(before: State, after: State, tx: Tx) -> Bool {
  roles.is_curator(tx.role)
    or after.pieces.all_changes(before.pieces, (_, old_piece, new_piece) => {
      old_piece?.stage is not some(:finished(_)) and new_piece?.stage is not some(:finished(_))
    })
}

// ## Lineage

pub inline fn origins_are_kept(before: State, after: State) -> Bool {
  after.pieces.all_changes(before.pieces, (_, old_piece, new_piece) => {
    old_piece is none or new_piece?.parents == old_piece?.parents
  })
}

// Only a join makes a piece with several parents, or else two splits could get round the curator.
pub inline fn new_pieces_lead_back(before: State, after: State) -> Bool {
  after.pieces.all_changes(before.pieces, (id, old_piece, new_piece) => {
    (none, some(piece)) = (old_piece, new_piece) else return true
    if piece.parents.is_empty() { return after.blocks.has(id) }
    piece.parents.all(parent => {
      before.is_open(parent)
        and after.pieces.get(parent) is some(now)
        and now.children().has(id)
        and (piece.parents.size == 1 or now.stage is :joined(_, _))
    })
  })
}

pub inline fn gone_pieces_lead_on(before: State, after: State) -> Bool {
  after.pieces.all_changes(before.pieces, (id, _, new_piece) => {
    piece = new_piece else return true
    if not piece.is_gone() { return true }
    not piece.children().is_empty()
      and piece.children().all(child => after.pieces.get(child) is some(it) and it.parents.has(id))
  })
}

pub inline fn holder_splits(before: State, after: State, tx: Tx) -> Bool {
  after.pieces.all_changes(before.pieces, (id, _, new_piece) => {
    new_piece?.stage is not some(:split(_)) or is_on_own_bench(before, tx, id)
  })
}

// ## Stages and labels

pub inline fn finished_pieces_are_fixed(before: State, after: State) -> Bool {
  after.pieces.all_changes(before.pieces, (_, old_piece, new_piece) => {
    old_piece?.stage is not some(:finished(_)) or new_piece?.stage is some(:working)
  })
}

pub inline fn holder_hands_in(before: State, after: State, tx: Tx) -> Bool {
  after.pieces.all_changes(before.pieces, (id, old_piece, new_piece) => {
    match (old_piece?.stage, new_piece?.stage) {
      (some(:handed_in), some(:handed_in)) => true
      (_, some(:handed_in)) => is_on_own_bench(before, tx, id)
      (some(:handed_in), some(:working)) => roles.is_curator(tx.role)
      else => true
    }
  })
}

pub inline fn holder_renames(before: State, after: State, tx: Tx) -> Bool {
  after.pieces.all_changes(before.pieces, (id, old_piece, new_piece) => {
    (some(was), some(piece)) = (old_piece, new_piece) else return true
    piece.name == was.name
      or is_on_own_bench(before, tx, id)
      or (before.is_open(id) and roles.is_curator(tx.role))
  })
}

pub inline fn owner_relabels(before: State, after: State, tx: Tx) -> Bool {
  after.pieces.all_changes(before.pieces, (id, old_piece, new_piece) => {
    (some(was), some(piece)) = (old_piece, new_piece) else return true
    piece.label == was.label
      or (before.is_open(id)
        and after.blocks.get(id) is some(block)
        and block.record.number == piece.label
        and is_by_or_curator(tx, block.brought_by))
  })
}

// ## Joins

pub inline fn proposals_are_kept(before: State, after: State, tx: Tx) -> Bool {
  after.joins.all_changes(before.joins, (_, old_join, new_join) => {
    join = new_join else return false
    was = old_join else return join.ruling is none and join.proposed_by == tx.user_id
    was.ruling is none and join == Join { ..was, ruling: join.ruling }
  })
}

// Naming one piece twice would make a join of one.
pub inline fn proposer_has_a_part(before: State, after: State, tx: Tx) -> Bool {
  after.joins.all_changes(before.joins, (_, old_join, new_join) => {
    (none, some(join)) = (old_join, new_join) else return true
    join.parts[0] != join.parts[1]
      and join.parts.all(id => before.is_open(id))
      and join.parts.any(id => is_on_own_bench(before, tx, id))
  })
}

pub inline fn curator_rules(before: State, after: State, tx: Tx) -> Bool {
  after.joins.all_changes(before.joins, (_, _, new_join) => {
    join = new_join else return true
    ruling = join.ruling else return true
    if ruling.by != tx.user_id { return false }
    if ruling.decision is :withdrawn {
      join.proposed_by == tx.user_id and tx.role >= Role.preparator.rank()
    } else {
      roles.is_curator(tx.role)
    }
  })
}

pub inline fn joins_are_approved(before: State, after: State) -> Bool {
  after.pieces.all_changes(before.pieces, (id, _, new_piece) => {
    some(:joined(into, join_id)) = new_piece?.stage else return true
    join = after.joins.get(join_id) else return false
    join.ruling?.decision == Decision.approved(into)
      and join.parts.has(id)
      and after.pieces.get(into)?.parents == join.parts
  })
}

pub inline fn approvals_join(before: State, after: State) -> Bool {
  after.joins.all_changes(before.joins, (join_id, _, new_join) => {
    join = new_join else return true
    some(:approved(into)) = join.ruling?.decision else return true
    not before.pieces.has(into)
      and join.parts.all(id => after.pieces.get(id)?.stage == Stage.joined(into, join_id))
  })
}

// ## Leaving a bench

// Whether the change took the piece off that person's bench, other than by a split or a join.
inline fn has_left(before: State, after: State, person_id: Str, id: PieceId) -> Bool {
  (some(was), some(piece)) = (before.pieces.get(id), after.pieces.get(id)) else return false
  was.is_open()
    and was.holder == person_id
    and (piece.stage is :finished(_) or (piece.is_open() and piece.holder != person_id))
}

pub inline fn departures_are_recorded(before: State, after: State, tx: Tx) -> Bool {
  after.pieces.all_changes(before.pieces, (id, old_piece, _) => {
    holder = old_piece?.holder else return true
    not has_left(before, after, holder, id) or after.departures.get((holder, id))?.at == tx.now
  })
}

pub inline fn departures_are_true(before: State, after: State, tx: Tx) -> Bool {
  after.departures.all_changes(before.departures, ((person_id, id), _, new_departure) => {
    new_departure?.at == tx.now and has_left(before, after, person_id, id)
  })
}

// ## Hours

pub inline fn gone_pieces_gain_no_hours(before: State, after: State) -> Bool {
  after.entries.all_changes(before.entries, ((id, _), old_entry, _) => {
    old_entry is not none or before.pieces.get(id)?.is_gone() == false
  })
}

pub inline fn holder_logs(before: State, after: State, tx: Tx) -> Bool {
  after.entries.all_changes(before.entries, ((id, _), old_entry, new_entry) => {
    (none, some(entry)) = (old_entry, new_entry) else return true
    entry.by == tx.user_id
      and entry.strike is none
      and entry.lowerings.is_empty()
      and (is_on_own_bench(before, tx, id) or is_in_time(before, tx, id, entry.day))
  })
}

// For a late entry. A day begins first in the zone that's 14 hours ahead of UTC.
inline fn is_in_time(db: State, tx: Tx, id: PieceId, day: time.Date) -> Bool {
  left = db.departures.get((tx.user_id, id)) else return false
  tx.role >= Role.preparator.rank() and left.at > tx.now - 168h and day <= time.date(left.at + 14h)
}

pub inline fn entries_are_kept(before: State, after: State, tx: Tx) -> Bool {
  after.entries.all_changes(before.entries, ((id, _), old_entry, new_entry) => {
    was = old_entry else return true
    entry = new_entry else return false
    was.strike is none
      and entry == Entry { ..was, lowerings: entry.lowerings, strike: entry.strike }
      and (roles.is_curator(tx.role) or (was.by == tx.user_id and is_on_own_bench(before, tx, id)))
  })
}

pub inline fn hours_never_rise(before: State, after: State) -> Bool {
  after.entries.all_changes(before.entries, (_, old_entry, new_entry) => {
    (some(was), some(entry)) = (old_entry, new_entry) else return true
    entry.counted() <= was.counted()
  })
}

pub inline fn curator_lowers(before: State, after: State, tx: Tx) -> Bool {
  after.entries.all_changes(before.entries, (_, old_entry, new_entry) => {
    (some(was), some(entry)) = (old_entry, new_entry) else return true
    if entry.lowerings == was.lowerings { return true }
    latest = entry.lowerings.last() else return false
    entry.lowerings[..entry.lowerings.size - 1] == was.lowerings
      and latest.hours < was.counted()
      and latest.by == tx.user_id
      and roles.is_curator(tx.role)
  })
}

pub inline fn strikes_are_signed(before: State, after: State, tx: Tx) -> Bool {
  after.entries.all_changes(before.entries, (_, _, new_entry) => {
    strike = new_entry?.strike else return true
    strike.by == tx.user_id
  })
}

pub inline fn days_have_24_hours(before: State, after: State) -> Bool {
  after.entries.all_changes(before.entries, (_, old_entry, new_entry) => {
    entry = new_entry else return true
    is_correction = entry.counted() <= (old_entry?.counted() else 0)
    is_correction or workday.recount(after, entry.by, entry.day) <= 24
  })
}

// ## History

pub inline fn history_is_kept(before: State, after: State, tx: Tx) -> Bool {
  after.history.all_changes(before.history, (_, old_event, new_event) => {
    old_event is none and new_event?.by == tx.user_id
  })
}

pub inline fn history_ends(before: State, after: State) -> Bool {
  after.history.all_changes(before.history, ((id, _), _, _) => {
    piece = before.pieces.get(id) else return after.pieces.has(id)
    not piece.is_gone()
  })
}

pub inline fn finished_history_rests(before: State, after: State) -> Bool {
  after.history.all_changes(before.history, ((id, _), _, new_event) => {
    before.pieces.get(id)?.stage is not some(:finished(_))
      or (new_event?.change is some(:reopened(_)) and after.is_open(id))
  })
}

pub inline fn changes_are_recorded(before: State, after: State) -> Bool {
  after.pieces.all_changes(before.pieces, (id, _, _) => recording.is_recorded(before, after, id))
}

// ## Specimens

pub inline fn curator_names_specimens(before: State, after: State, tx: Tx) -> Bool {
  after.specimens.all_changes(before.specimens, (id, _, new_specimen) => {
    id != no_specimen and new_specimen is not none and roles.is_curator(tx.role)
  })
}

// A new piece isn't moved, but starts out with its parents, as `State.invariants` has it.
pub inline fn curator_moves(before: State, after: State, tx: Tx) -> Bool {
  after.placements.all_changes(before.placements, (id, _, _) => {
    if not before.pieces.has(id) and after.pieces.get(id)?.parents.is_empty() == false {
      return true
    }

    to = after.specimen_of(id)
    roles.is_curator(tx.role) and (to == no_specimen or after.specimens.has(to))
  })
}

pub inline fn moves_are_recorded(before: State, after: State) -> Bool {
  after.placements.all_changes(before.placements, (id, _, _) => {
    key = (before.moves.size() + 1, id)
    is_block = before.blocks.has(id) and before.pieces.has(id)
    not is_block or (after.moves.has(key) and not before.moves.has(key))
  })
}

pub inline fn moves_are_kept(before: State, after: State, tx: Tx) -> Bool {
  after.moves.all_changes(before.moves, ((_, block), old_move, new_move) => {
    (none, some(move)) = (old_move, new_move) else return false
    move.by == tx.user_id
      and move.from == before.specimen_of(block)
      and move.to == after.specimen_of(block)
      and move.from != move.to
  })
}
