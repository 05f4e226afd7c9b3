// One piece, as the screens show it.
import server/backend { User }
import ../share/inputs { Name }
import ../share/status { Status }
import ./access
import ./account
import ./records { Piece, PieceId }
import ./state { State }

// What a card or a heading shows. A decision passes this back, so that it's refused if the piece
// has changed since.
pub data Summary {
  key id: PieceId,
  revision: Int,
  label: Text,
  name: Name,
  status: Status,
  holder: Text?,
}

// What the person who is looking may do with a piece.
pub data Allowed { annotate: Bool, describe: Bool, assign: Bool }

pub data Detail { piece: Summary, allowed: Allowed }

export query detail(user: User, db: State, id: PieceId) -> Detail {
  piece = db.piece(id)
  Detail { piece: summary(db, id, piece), allowed: allowed(user, piece) }
}

pub fn summary(db: State, id: PieceId, piece: Piece) -> Summary {
  Summary {
    id,
    revision: piece.revision,
    label: piece.label,
    name: piece.name,
    status: status_of(piece),
    holder: piece.holder.map(holder => account.name_of(db, holder)),
  }
}

pub fn allowed(user: User, piece: Piece) -> Allowed {
  Allowed {
    annotate: access.may(user, piece, :annotate),
    describe: access.may(user, piece, :describe),
    assign: access.may_decide(user),
  }
}

fn status_of(piece: Piece) -> Status {
  if piece.holder is none { :unassigned } else { :on_bench }
}
