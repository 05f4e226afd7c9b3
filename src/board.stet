// The board, which has a card for each open piece.
import server/backend { User }
import ../share/work { Hours }
import ./joins
import ./labor
import ./pieces { Allowed, Summary }
import ./records { Piece, PieceId }
import ./state { State }

// `joins` has the labels of the proposals that wait for it.
pub data Card { piece: Summary, holder_id: Text, labor: Hours, joins: List<Text>, allowed: Allowed }

pub data Board { open: List<Card>, finished_lately: List<Card> }

const finished_shown = 6

export query cards(user: User, db: State) -> Board {
  claim succeeds and every id: PieceId {
    (any it in result.open { it.piece.id == id }) == db.is_open(id)
  }

  claim succeeds and every it in result.open { it.labor == labor.total(db, it.piece.id) }
  claim succeeds and every it in result.finished_lately { it.labor == labor.total(db, it.piece.id) }

  open = db.pieces.all_with_key(it => it.is_open, true).to_list()
  finished = db.pieces.all_by(it => it.bone_finished).reversed().limit(finished_shown).to_list()
  Board {
    open: open.map(((id, piece)) => card(user, db, id, piece)),
    finished_lately: finished.map(((id, piece)) => card(user, db, id, piece)),
  }
}

fn card(user: User, db: State, id: PieceId, piece: Piece) -> Card {
  Card {
    piece: pieces.summary(db, id, piece),
    holder_id: piece.holder else "",
    labor: labor.total(db, id),
    joins: joins.waiting_for(db, id).map(((join_id, _)) => joins.label(join_id)),
    allowed: pieces.allowed(user, piece),
  }
}
