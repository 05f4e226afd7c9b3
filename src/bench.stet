// What a preparator does to a piece on their bench.
import calls { Edit, Seen }
import server/backend { Tx, User }
import ../share/inputs { Name }
import ./access
import ./pieces { Summary }
import ./records { Piece, PieceId }
import ./state { State }

// What a piece is often becomes clear only as the rock comes off.
export mutation rename(
  user: User,
  edit db: State,
  edit tx: Tx,
  id: PieceId,
  change: Edit<Name>,
) -> Name {
  piece = access.piece(db, user, id, :describe)
  name = change.over(piece.name)
  if name != piece.name {
    db.change_piece(tx, id, Piece { ..piece, name }, :renamed(piece.name, name))
  }

  name
}

// Asks the curator to look at the piece. Until they have, it stays on the bench and takes hours.
export mutation hand_in(user: User, edit db: State, edit tx: Tx, seen: Seen<Summary>) {
  id = seen.value.id
  piece = access.piece(db, user, id, :work)
  if piece.stage is :handed_in { return }
  pieces.check_seen(db, seen)
  db.change_piece(tx, id, Piece { ..piece, stage: :handed_in }, :handed_in)
}
