// Fragments that fit are one animal. Each piece is kept in the same specimen as its parents, so
// blocks that joins have tied together are in the same one too.
part ties_proofs

import server/backend { Tx }
import ../share/specimen { SpecimenId, no_specimen }
import ./integrity
import ./lineage
import ./records { JoinId, Move, MoveKey, PieceId }
import ./state { State }

// Tests every row, for a start on rows that another version saved.
pub fn pass_audit(db: State) -> Bool {
  claim result == hold(db)

  db.pieces.all().keys().all(id => has_parents_beside_it(db, id))
}

fn has_parents_beside_it(db: State, id: PieceId) -> Bool {
  claim result == is_with_parents(db, id)

  piece = db.pieces.get(id) else return true
  piece.parents.all(parent => db.specimen_of(parent) == db.specimen_of(id))
}

// `State.invariants` asks these two of every change.
pub inline fn new_pieces_follow(before: State, after: State) -> Bool {
  after.pieces.all_changes(before.pieces, (id, old_piece, new_piece) => {
    old_piece?.parents == new_piece?.parents or has_parents_beside_it(after, id)
  })
}

pub inline fn move_together(before: State, after: State) -> Bool {
  after.placements.all_changes(before.placements, (id, _, _) => has_kin_beside_it(after, id))
}

fn has_kin_beside_it(db: State, id: PieceId) -> Bool {
  claim result == is_with_kin(db, id)

  lineage.next_of_kin(db, id).all(next => db.specimen_of(next) == db.specimen_of(id))
}

// The blocks in those pieces' families, oldest first.
pub fn tied_blocks(db: State, ids: [PieceId]) -> List<PieceId> {
  lineage.families(db, ids).filter(id => db.blocks.has(id))
}

// Finds the same for many proposals in turn, and walks each family only once.
pub type Finder { family_of: Map<PieceId, Size> = Map(), blocks: List<List<PieceId>> = [] }

pub fn Finder.new() -> Finder { Finder {} }

pub fn Finder.tied_blocks(edit self, db: State, ids: [PieceId]) -> List<PieceId> {
  var families = Set<Size>()
  for id in ids { families.add(@family_of.get(id) else @walk_from(db, id)) }
  families.keys().flat_map(family => @blocks[family]).sorted()
}

fn Finder.walk_from(edit self, db: State, id: PieceId) -> Size {
  family = lineage.families(db, [id])
  for piece in family { @family_of[piece] = @blocks.size }
  @blocks.push(family.filter(piece => db.blocks.has(piece)))
  @blocks.size - 1
}

// Puts the piece that a join has made in `home`. If any of its parts are in no specimen, they come
// too, with all that's tied to them.
pub fn take_in(edit db: State, tx: Tx, whole: PieceId, home: SpecimenId, join: JoinId) {
  claim identical(db, State { ..old db, placements: db.placements, moves: db.moves })
  claim if succeeds { db.specimen_of(whole) == home and is_with_parents(db, whole) }
  claim if succeeds { is_with_kin(db, whole) and are_with_kin_if_moved(old db, db) }

  if lineage.next_of_kin(db, whole).all(part => db.specimen_of(part) == home) {
    db.place(whole, home)
  } else {
    move_families(edit db, tx, [whole], home, join)
  }
}

// Moves those pieces and all that's tied to them, and records each block that this moves.
pub fn move_families(edit db: State, tx: Tx, ids: [PieceId], to: SpecimenId, join: JoinId?) {
  claim identical(db, State { ..old db, placements: db.placements, moves: db.moves })
  claim if succeeds { to == no_specimen or db.specimens.row(to) is not none }
  claim if succeeds {
    has_moved(old db, db, lineage.families(old db, ids), tx.user_id, to)
  }

  db.check_specimen(to)
  (number, family) = (db.moves.size() + 1, lineage.families(db, ids))
  for done, id in family {
    invariant identical(db, State { ..old db, placements: db.placements, moves: db.moves })
    invariant has_moved(old db, db, family[..done], tx.user_id, to)

    from = db.specimen_of(id)
    if from != to and db.blocks.has(id) {
      db.moves.insert((number, id), Move { by: tx.user_id, at: tx.now, from, to, join })
    }

    db.place(id, to)
  }
}
