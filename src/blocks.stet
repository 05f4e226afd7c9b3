// The numbered blocks that researchers bring in from the desert.
import calls
import fields
import server/backend { Tx, User }
import ../share/inputs { FieldRecord }
import ../share/work { Hours }
import ./account
import ./integrity
import ./labor
import ./lineage
import ./pieces { Summary }
import ./records { Block, Piece, PieceId }
import ./specimens { Named }
import ./state { State }

pub type Progress = unfinished | complete

// `hours` has each entry on the block or on anything that came from it, once.
pub data BlockRow {
  key id: PieceId,
  number: Text,
  contents: Text,
  locality: Text,
  brought_by: Text,
  animal: Named,
  progress: Progress,
  unfinished: List<Summary>,
  finished_count: Int,
  hours: Hours,
}

pub BlockRow is fields.Fields

// Gives the newest first.
export query list(_: User, db: State) -> List<BlockRow> {
  claim if succeeds {
    result.all_distinct(row => row.id) and every id: PieceId {
      (any row in result { row.id == id }) == (db.blocks.row(id) is not none)
    }
  }

  claim if succeeds {
    every row in result { tells_the_truth(db, row, lineage.descent(db, row.id)) }
  }

  db.blocks.all().reversed().to_list().map(((id, block)) => row_of(db, id, block))
}

fn row_of(db: State, id: PieceId, block: Block) -> BlockRow {
  claim if succeeds {
    result.id == id and tells_the_truth(db, result, lineage.descent(db, id))
  }

  (descent, unfinished) = (lineage.descent(db, id), lineage.unfinished(db, id))
  prove if unfinished.first() is some(first) { descent.has(first) and db.is_open(first) }
  in_order = unfinished.sorted()
  prove every open: PieceId {
    in_order.has(open) == (descent.has(open) and db.is_open(open))
  }

  BlockRow {
    id,
    number: block.record.number,
    contents: block.record.contents,
    locality: block.record.locality,
    brought_by: account.name_of(db, block.brought_by),
    animal: specimens.named(db, db.specimen_of(id)),
    progress: if unfinished.is_empty() { :complete } else { :unfinished },
    unfinished: pieces.summaries(db, in_order),
    finished_count: descent.count(it => db.piece(it).stage is :finished(_)),
    hours: labor.to_date(db, id),
  }
}

// Whether a block's open pieces, its progress and its hours are those of its descent.
spec fn tells_the_truth(db: State, row: BlockRow, descent: [PieceId]) -> Bool {
  lists_open_ones = every id: PieceId {
    (any piece in row.unfinished { piece.id == id }) == (descent.has(id) and db.is_open(id))
  }

  is_done = every id in descent { not db.is_open(id) }
  lists_open_ones
    and (row.progress is :complete) == is_done
    and row.hours.units == labor.logged_on(db, descent)
}

// Nobody is told that a block is complete while an open piece has it in its ancestry.
pub proof fn complete_leaves_nothing_open(db: State, row: BlockRow, id: PieceId) {
  require integrity.is_whole(db) and row.progress is :complete and db.is_open(id)

  claim if tells_the_truth(db, row, lineage.descent(db, row.id)) {
    not lineage.ancestry(db, id).has(row.id)
  }

  lineage.walks_agree(db, row.id, id)
}

export mutation register(user: User, edit db: State, edit tx: Tx, typed: FieldRecord) -> PieceId {
  record = tidied(typed)
  check_number_is_free(db, record.number)
  id = db.add_piece(tx, Piece { label: record.number, name: record.contents }, :registered)
  db.blocks.insert(id, Block { record, brought_by: user.id })
  id
}

// Numbers are kept in capitals, so that wh-114 and WH-114 can't be two blocks.
pub fn tidied(record: FieldRecord) -> FieldRecord {
  FieldRecord { ..record, number: record.number.trim().upper_ascii() }
}

pub fn check_number_is_free(db: State, number: Str) {
  if db.pieces.find(it => it.label, number) is not none {
    fail calls.invalid("There's already a block {number}.", field: "number")
  }
}
