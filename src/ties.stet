// Fragments that fit are one animal. Each piece is kept in the same specimen as its parents, so
// blocks that joins have tied together are in the same one too.
import server/backend { Tx }
import ../share/specimen { SpecimenId }
import ./lineage
import ./records { JoinId, Move, PieceId }
import ./state { State }

// `State.invariants` asks these two of every change.
pub inline fn new_pieces_follow(before: State, after: State) -> Bool {
  after.pieces.all_changes(before.pieces, (id, old_piece, new_piece) => {
    piece = new_piece else return true
    old_piece?.parents == piece.parents
      or piece.parents.all(parent => after.specimen_of(parent) == after.specimen_of(id))
  })
}

pub inline fn move_together(before: State, after: State) -> Bool {
  after.placements.all_changes(before.placements, (id, _, _) => {
    lineage.next_of_kin(after, id).all(next => after.specimen_of(next) == after.specimen_of(id))
  })
}

// The blocks in those pieces' families, oldest first.
pub fn tied_blocks(db: State, ids: [PieceId]) -> List<PieceId> {
  lineage.families(db, ids).filter(id => db.blocks.has(id))
}

// Finds the same for many proposals in turn, and walks each family only once.
pub type Finder { family_of: Map<PieceId, Size> = Map(), blocks: List<List<PieceId>> = [] }

pub fn Finder.new() -> Finder { Finder {} }

pub fn Finder.tied_blocks(edit self, db: State, ids: [PieceId]) -> List<PieceId> {
  var families = Set<Size>()
  for id in ids { families.add(@family_of.get(id) else @walk_from(db, id)) }
  families.keys().flat_map(family => @blocks[family]).sorted()
}

fn Finder.walk_from(edit self, db: State, id: PieceId) -> Size {
  family = lineage.families(db, [id])
  for piece in family { @family_of[piece] = @blocks.size }
  @blocks.push(family.filter(piece => db.blocks.has(piece)))
  @blocks.size - 1
}

// Moves those pieces and all that's tied to them, and records each block that this moves.
pub fn move_families(edit db: State, tx: Tx, ids: [PieceId], to: SpecimenId, join: JoinId?) {
  number = db.moves.size() + 1
  for id in lineage.families(db, ids) {
    from = db.specimen_of(id)
    if from != to and db.blocks.has(id) {
      db.moves.insert((number, id), Move { by: tx.user_id, at: tx.now, from, to, join })
    }

    db.place(id, to)
  }
}
