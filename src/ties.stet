// Fragments that fit are one animal. Each piece is kept in the same specimen as its parents, so
// blocks that joins have tied together are in the same one too.
import server/backend { Tx }
import ../share/specimen { SpecimenId, no_specimen }
import ./integrity
import ./lineage
import ./records { JoinId, Move, MoveKey, PieceId }
import ./state { State }

pub spec fn hold(db: State) -> Bool {
  opaque
  every id: PieceId {
    if db.pieces.row(id) is some(piece) {
      every parent in piece.parents { db.specimen_of(parent) == db.specimen_of(id) }
    }
  }
}

pub proof fn hold_in_a_new_lab() { claim hold(State {}) }

// Tests every row, for a start on rows that another version saved.
pub fn pass_audit(db: State) -> Bool {
  claim result == hold(db)

  db.pieces.all().keys().all(id => is_with_parents(db, id))
}

pub fn is_with_parents(db: State, id: PieceId) -> Bool {
  piece = db.pieces.get(id) else return true
  piece.parents.all(parent => db.specimen_of(parent) == db.specimen_of(id))
}

// `State.invariants` asks these two of every change.
pub inline fn new_pieces_follow(before: State, after: State) -> Bool {
  after.pieces.all_changes(before.pieces, (id, old_piece, new_piece) => {
    old_piece?.parents == new_piece?.parents or is_with_parents(after, id)
  })
}

pub inline fn move_together(before: State, after: State) -> Bool {
  after.placements.all_changes(before.placements, (id, _, _) => has_kin_beside_it(after, id))
}

fn has_kin_beside_it(db: State, id: PieceId) -> Bool {
  claim result == is_with_kin(db, id)

  lineage.next_of_kin(db, id).all(next => db.specimen_of(next) == db.specimen_of(id))
}

pub spec fn is_with_kin(db: State, id: PieceId) -> Bool {
  opaque
  every next: PieceId {
    if lineage.are_kin(db, id, next) { db.specimen_of(next) == db.specimen_of(id) }
  }
}

pub spec fn are_with_kin_if_moved(before: State, after: State) -> Bool {
  every id: PieceId {
    identical(after.placements.row(id), before.placements.row(id)) or is_with_kin(after, id)
  }
}

pub proof fn go_on_holding(before: State, after: State) {
  about hold(before), hold(after)

  require hold(before) and integrity.is_whole(after) and are_with_kin_if_moved(before, after)
  require every id: PieceId {
    after.pieces.row(id)?.parents == before.pieces.row(id)?.parents or is_with_parents(after, id)
  }

  claim hold(after)

  unfold hold(before)
  prove every id: PieceId {
    every parent: PieceId {
      if after.pieces.row(id) is some(piece) and piece.parents.has(parent) {
        after.specimen_of(parent) == after.specimen_of(id)
      }
    }
  } by {
    prove integrity.is_linked_up(after, id)
    prove lineage.are_kin(after, id, parent) and lineage.are_kin(after, parent, id)
    cases is_with_kin(after, id), is_with_kin(after, parent)
  }
}

// A piece is in the same specimen as each block that it came from. So two blocks that went into one
// join are in the same one, and so is any block that's tied to either.
pub proof fn pieces_follow_blocks(db: State, id: PieceId) {
  require hold(db)
  claim every block in lineage.source_blocks(db, id) { db.specimen_of(block) == db.specimen_of(id) }

  line = lineage.ancestry(db, id)
  first_are_together(db, line, id, line.size)
}

proof fn first_are_together(db: State, line: [PieceId], id: PieceId, count: Int) {
  require hold(db) and lineage.is_line(db, line, id, :back) and 1 <= count <= line.size
  claim every i in 0..count { db.specimen_of(line[i]) == db.specimen_of(id) }
  decreases count

  unfold hold(db)
  if count > 1 { first_are_together(db, line, id, count - 1) }
}

// The blocks in those pieces' families, oldest first.
pub fn tied_blocks(db: State, ids: [PieceId]) -> List<PieceId> {
  lineage.families(db, ids).filter(id => db.blocks.has(id))
}

// Finds the same for many proposals in turn, and walks each family only once.
pub type Finder { family_of: Map<PieceId, Size> = Map(), blocks: List<List<PieceId>> = [] }

pub fn Finder.new() -> Finder { Finder {} }

pub fn Finder.tied_blocks(edit self, db: State, ids: [PieceId]) -> List<PieceId> {
  var families = Set<Size>()
  for id in ids { families.add(@family_of.get(id) else @walk_from(db, id)) }
  families.keys().flat_map(family => @blocks[family]).sorted()
}

fn Finder.walk_from(edit self, db: State, id: PieceId) -> Size {
  family = lineage.families(db, [id])
  for piece in family { @family_of[piece] = @blocks.size }
  @blocks.push(family.filter(piece => db.blocks.has(piece)))
  @blocks.size - 1
}

// Puts the piece that a join has made in `home`. If any of its parts are in no specimen, they come
// too, with all that's tied to them.
pub fn take_in(edit db: State, tx: Tx, whole: PieceId, home: SpecimenId, join: JoinId) {
  claim identical(db, State { ..old db, placements: db.placements, moves: db.moves })
  claim if succeeds { db.specimen_of(whole) == home }
  claim if succeeds { is_with_kin(db, whole) and are_with_kin_if_moved(old db, db) }

  if lineage.next_of_kin(db, whole).all(part => db.specimen_of(part) == home) {
    db.place(whole, home)
  } else {
    move_families(edit db, tx, [whole], home, join)
  }
}

// Moves those pieces and all that's tied to them, and records each block that this moves.
pub fn move_families(edit db: State, tx: Tx, ids: [PieceId], to: SpecimenId, join: JoinId?) {
  claim identical(db, State { ..old db, placements: db.placements, moves: db.moves })
  claim if succeeds { to == no_specimen or db.specimens.row(to) is not none }
  claim if succeeds {
    has_moved(old db, db, lineage.families(old db, ids), tx.user_id, to)
  }

  db.check_specimen(to)
  (number, family) = (db.moves.size() + 1, lineage.families(db, ids))
  for done, id in family {
    invariant identical(db, State { ..old db, placements: db.placements, moves: db.moves })
    invariant has_moved(old db, db, family[..done], tx.user_id, to)

    from = db.specimen_of(id)
    if from != to and db.blocks.has(id) {
      db.moves.insert((number, id), Move { by: tx.user_id, at: tx.now, from, to, join })
    }

    db.place(id, to)
  }
}

// Whether just those pieces have gone to that specimen, and the history has just the blocks that
// did.
spec fn has_moved(before: State, after: State, ids: [PieceId], by: Str, to: SpecimenId) -> Bool {
  are_placed = every id: PieceId {
    if ids.has(id) and before.specimen_of(id) != to {
      after.placements.row(id) == to
    } else {
      identical(after.placements.row(id), before.placements.row(id))
    }
  }

  are_placed and every key: MoveKey {
    (number, id) = key
    from = before.specimen_of(id)
    if number == before.moves.size() + 1
        and ids.has(id)
        and from != to
        and before.blocks.row(id) is not none {
      before.moves.row(key) is none
        and after.moves.row(key) is some(it)
        and it.by == by
        and it.from == from
        and it.to == to
    } else {
      identical(after.moves.row(key), before.moves.row(key))
    }
  }
}
