// The numbered blocks that researchers bring in from the desert.
import calls
import fields
import server/backend { Tx, User }
import ../share/inputs { FieldRecord }
import ../share/work { Hours }
import ./account
import ./labor
import ./lineage
import ./pieces { Summary }
import ./records { Block, Piece, PieceId }
import ./state { State }

pub type Progress = unfinished | complete

// `hours` has each entry on the block or on anything that came from it, once.
pub data BlockRow {
  key id: PieceId,
  number: Text,
  contents: Text,
  locality: Text,
  brought_by: Text,
  progress: Progress,
  unfinished: List<Summary>,
  finished_count: Int,
  hours: Hours,
}

pub BlockRow is fields.Fields

// Gives the newest first.
export query list(_: User, db: State) -> List<BlockRow> {
  db.blocks.all().reversed().to_list().map(((id, block)) => {
    (descent, unfinished) = (lineage.descent(db, id), lineage.unfinished(db, id))
    BlockRow {
      id,
      number: block.record.number,
      contents: block.record.contents,
      locality: block.record.locality,
      brought_by: account.name_of(db, block.brought_by),
      progress: if unfinished.is_empty() { :complete } else { :unfinished },
      unfinished: pieces.summaries(db, unfinished.sorted()),
      finished_count: descent.count(it => db.piece(it).stage is :finished(_)),
      hours: labor.hours_on(db, Set.of(descent)),
    }
  })
}

export mutation register(user: User, edit db: State, edit tx: Tx, typed: FieldRecord) -> PieceId {
  record = tidied(typed)
  check_number_is_free(db, record.number)
  id = db.add_piece(tx, Piece { label: record.number, name: record.contents }, :registered)
  db.blocks.insert(id, Block { record, brought_by: user.id })
  id
}

// Numbers are kept in capitals, so that wh-114 and WH-114 can't be two blocks.
pub fn tidied(record: FieldRecord) -> FieldRecord {
  FieldRecord { ..record, number: record.number.trim().upper_ascii() }
}

pub fn check_number_is_free(db: State, number: Str) {
  if db.pieces.find(it => it.label, number) is not none {
    fail calls.invalid("There's already a block {number}.", field: "number")
  }
}
