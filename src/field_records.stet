// Where blocks came from: the field record that everyone sees, and the find spot that few do.
import calls { Edit }
import server/backend { Tx, User }
import server/private_rows { Private }
import ../share/inputs { FieldRecord, Line }
import ./access
import ./account
import ./blocks
import ./lineage
import ./records { Block, Piece, PieceId }
import ./roles { Role }
import ./state { State }

// `find_spot` is none for someone who may not see it, and blank if it hasn't been recorded.
pub data Source {
  key id: PieceId,
  record: FieldRecord,
  brought_by: Text,
  may_correct: Bool,
  find_spot: Line?,
}

// The blocks that a piece came from.
export query of_piece(user: User, db: State, id: PieceId) -> List<Source> {
  claim succeeds and every source in result {
    source.find_spot is none
      or db.blocks.row(source.id)?.brought_by == user.id
      or user.role >= Role.curator.rank()
  }

  lineage.source_blocks(db, id).map(block_id => {
    block = db.blocks.get(block_id) else panic("it was just found")
    Source {
      id: block_id,
      record: block.record,
      brought_by: account.name_of(db, block.brought_by),
      may_correct: access.may_correct(user, block),
      find_spot: if access.may_correct(user, block) { find_spot(db, user, block_id) } else { none },
    }
  })
}

export mutation correct(
  user: User,
  edit db: State,
  edit tx: Tx,
  id: PieceId,
  change: Edit<FieldRecord>,
) -> FieldRecord {
  block = access.block_to_correct(db, user, id)
  record = blocks.tidied(change.over(block.record))
  if record.number != block.record.number { renumber(edit db, tx, id, record.number) }
  db.blocks.put(id, Block { ..block, record })
  record
}

fn renumber(edit db: State, tx: Tx, id: PieceId, number: Str) {
  piece = db.piece(id)
  if not piece.is_open() {
    fail calls.invalid(
      "The number is fixed once a block is split, joined or finished.",
      field: "number",
    )
  }

  blocks.check_number_is_free(db, number)
  db.change_piece(tx, id, Piece { ..piece, label: number }, :renamed(piece.label, number))
}

export mutation set_find_spot(user: User, edit db: State, id: PieceId, change: Edit<Line>) -> Line {
  block = access.block_to_correct(db, user, id)
  spot = change.over(find_spot(db, user, id))
  db.find_spots.put(id, Private(block.brought_by, spot))
  spot
}

fn find_spot(db: State, user: User, id: PieceId) -> Line {
  stored = db.find_spots.get(id) else return ""
  access.find_spot(user, stored) else panic("whoever may correct a block may see its find spot")
}
