// The numbered blocks that researchers bring in from the desert.
import calls
import fields
import server/backend { Tx, User }
import ../share/inputs { FieldRecord }
import ./account
import ./records { Block, Piece, PieceId }
import ./state { State }

pub data BlockRow {
  key id: PieceId,
  number: Text,
  contents: Text,
  locality: Text,
  brought_by: Text,
}

pub BlockRow is fields.Fields

export query list(_: User, db: State) -> List<BlockRow> {
  db.blocks.all().reversed().map(row => {
    block = row.value()
    BlockRow {
      id: row.key(),
      number: block.record.number,
      contents: block.record.contents,
      locality: block.record.locality,
      brought_by: account.name_of(db, block.brought_by),
    }
  })
}

export mutation register(user: User, edit db: State, edit tx: Tx, typed: FieldRecord) -> PieceId {
  record = tidied(typed)
  check_number_is_free(db, record.number)
  id = db.add_piece(tx, Piece { label: record.number, name: record.contents }, :registered)
  db.blocks.insert(id, Block { record, brought_by: user.id })
  id
}

// Numbers are kept in capitals, so that wh-114 and WH-114 can't be two blocks.
fn tidied(record: FieldRecord) -> FieldRecord {
  FieldRecord { ..record, number: record.number.trim().upper_ascii() }
}

fn check_number_is_free(db: State, number: Str) {
  if db.pieces.find(it => it.label, number) is not none {
    fail calls.invalid("There's already a block {number}.", field: "number")
  }
}
