// What's true of the record as a whole: the links between pieces agree, and lead back to blocks.
// Every mutation is proved to keep that so (`State.invariants`), and lineage.stet relies on it.
import ./records { Piece, PieceId }
import ./state { State }

pub spec fn is_whole(db: State) -> Bool {
  opaque
  every id: PieceId { is_linked_up(db, id) and is_numbered_if_block(db, id) }
}

// Parents have lower ids than their children, so nothing can come from itself.
pub spec fn is_linked_up(db: State, id: PieceId) -> Bool {
  piece = db.pieces.row(id) else return true
  leads_back = every parent in piece.parents {
    parent < id and db.pieces.row(parent) is some(it) and leads_to(it, id)
  }

  leads_on = every child: PieceId {
    if leads_to(piece, child) { db.pieces.row(child) is some(it) and it.parents.has(id) }
  }

  is_lost = piece.stage is :split(parts) and parts.is_empty()
  1 <= id <= db.pieces.size() and leads_back and leads_on and not is_lost
}

pub spec fn leads_to(piece: Piece, child: PieceId) -> Bool {
  match piece.stage {
    :split(parts) => parts.has(child)
    :joined(whole, _) => whole == child
    else => false
  }
}

// The pieces that have no parents are just the blocks, and each is labeled with its field number.
pub spec fn is_numbered_if_block(db: State, id: PieceId) -> Bool {
  piece = db.pieces.row(id) else return db.blocks.row(id) is none
  block = db.blocks.row(id) else return not piece.parents.is_empty()
  piece.parents.is_empty() and piece.label == block.record.number
}

pub proof fn new_lab_is_whole() { claim is_whole(State {}) }

// Tests every row, for a start on rows that another version saved.
pub fn passes_audit(db: State) -> Bool {
  claim result == is_whole(db)

  db.pieces.all().keys().all(id => has_good_links(db, id) and matches_block(db, id))
    and db.blocks.all().keys().all(id => db.pieces.has(id))
}

fn has_good_links(db: State, id: PieceId) -> Bool {
  claim result == is_linked_up(db, id)

  piece = db.pieces.get(id) else return true
  1 <= id <= db.pieces.size()
    and piece.is_gone() != piece.children().is_empty()
    and piece.parents.all(
      parent => parent < id and db.pieces.get(parent) is some(it) and it.children().has(id)
    )
    and piece.children().all(child => db.pieces.get(child) is some(it) and it.parents.has(id))
}

fn matches_block(db: State, id: PieceId) -> Bool {
  claim result == is_numbered_if_block(db, id)

  piece = db.pieces.get(id) else return not db.blocks.has(id)
  db.blocks.get(id)?.record.number
    == if piece.parents.is_empty() { some(piece.label) } else { none }
}

// ## Why each kind of change keeps it whole

// Whether no piece has been added, split, joined or relabeled.
spec fn has_same_shape(before: State, after: State) -> Bool {
  identical(after.blocks, before.blocks)
    and after.pieces.size() == before.pieces.size()
    and every id: PieceId {
      identical(after.pieces.row(id), before.pieces.row(id))
        or (before.pieces.row(id) is some(was)
          and after.pieces.row(id) is some(now)
          and not was.is_gone()
          and not now.is_gone()
          and now.parents == was.parents
          and now.label == was.label)
    }
}

pub proof fn shape_is_enough(before: State, after: State) {
  about is_whole(before), is_whole(after)

  require is_whole(before) and has_same_shape(before, after)

  claim is_whole(after)
}

// In a split or a join, the pieces that are `made` take the place of those that are `gone`.
pub proof fn replacing_keeps_it_whole(
  before: State,
  after: State,
  gone: [PieceId],
  made: [PieceId],
) {
  require is_whole(before) and identical(after.blocks, before.blocks)
  require not gone.is_empty() and not made.is_empty()
  require before.pieces.size() <= after.pieces.size()
  require every id in gone {
    before.pieces.row(id) is some(was)
      and after.pieces.row(id) is some(now)
      and not was.is_gone()
      and now.parents == was.parents
      and now.label == was.label
      and every child: PieceId { leads_to(now, child) == made.has(child) }
  }

  require every id in made {
    before.pieces.size() < id <= after.pieces.size()
      and after.pieces.row(id) is some(new)
      and new.stage is :working
      and new.parents == gone
  }

  require every id: PieceId {
    gone.has(id) or made.has(id) or identical(after.pieces.row(id), before.pieces.row(id))
  }

  claim is_whole(after)
}
