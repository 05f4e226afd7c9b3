// Why tied blocks stay in one specimen. Nothing here runs.
part of ties

// Every change is proved to keep this (`State.invariants`).
pub spec fn hold(db: State) -> Bool {
  opaque
  every id: PieceId {
    if db.pieces.row(id) is some(piece) {
      every parent in piece.parents { db.specimen_of(parent) == db.specimen_of(id) }
    }
  }
}

pub proof fn hold_in_a_new_lab() { claim hold(State {}) }

pub spec fn is_with_parents(db: State, id: PieceId) -> Bool {
  opaque
  piece = db.pieces.row(id) else return true
  every parent in piece.parents { db.specimen_of(parent) == db.specimen_of(id) }
}

pub spec fn is_with_kin(db: State, id: PieceId) -> Bool {
  opaque
  every next: PieceId {
    if lineage.are_kin(db, id, next) { db.specimen_of(next) == db.specimen_of(id) }
  }
}

pub spec fn are_with_kin_if_moved(before: State, after: State) -> Bool {
  every id: PieceId {
    identical(after.placements.row(id), before.placements.row(id)) or is_with_kin(after, id)
  }
}

// So a change only has to answer for the pieces that it adds or moves.
pub proof fn go_on_holding(before: State, after: State) {
  about hold(before), hold(after)

  require hold(before) and integrity.is_whole(after) and are_with_kin_if_moved(before, after)
  require every id: PieceId {
    after.pieces.row(id)?.parents == before.pieces.row(id)?.parents or is_with_parents(after, id)
  }

  claim hold(after)

  unfold hold(before)
  prove every id: PieceId {
    every parent: PieceId {
      if after.pieces.row(id) is some(piece) and piece.parents.has(parent) {
        after.specimen_of(parent) == after.specimen_of(id)
      }
    }
  } by {
    prove integrity.is_linked_up(after, id)
    prove lineage.are_kin(after, id, parent) and lineage.are_kin(after, parent, id)
    cases is_with_parents(after, id), is_with_kin(after, id), is_with_kin(after, parent)
  }
}

// A piece is in the same specimen as each block that it came from. So two blocks that went into one
// join are in the same one, and so is any block that's tied to either.
pub proof fn pieces_follow_blocks(db: State, id: PieceId) {
  require hold(db)
  claim every block in lineage.source_blocks(db, id) { db.specimen_of(block) == db.specimen_of(id) }

  line = lineage.ancestry(db, id)
  first_are_together(db, line, id, line.size)
}

proof fn first_are_together(db: State, line: [PieceId], id: PieceId, count: Int) {
  require hold(db) and lineage.is_line(db, line, id, :back) and 1 <= count <= line.size
  claim every i in 0..count { db.specimen_of(line[i]) == db.specimen_of(id) }
  decreases count

  unfold hold(db)
  if count > 1 { first_are_together(db, line, id, count - 1) }
}

// Whether just those pieces have gone to that specimen, and the history has just the blocks that
// did.
spec fn has_moved(before: State, after: State, ids: [PieceId], by: Str, to: SpecimenId) -> Bool {
  are_placed = every id: PieceId {
    if ids.has(id) and before.specimen_of(id) != to {
      after.placements.row(id) == to
    } else {
      identical(after.placements.row(id), before.placements.row(id))
    }
  }

  are_placed and every key: MoveKey {
    (number, id) = key
    from = before.specimen_of(id)
    if number == before.moves.size() + 1
        and ids.has(id)
        and from != to
        and before.blocks.row(id) is not none {
      before.moves.row(key) is none
        and after.moves.row(key) is some(it)
        and it.by == by
        and it.from == from
        and it.to == to
    } else {
      identical(after.moves.row(key), before.moves.row(key))
    }
  }
}
