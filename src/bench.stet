// What a preparator does to a piece on their bench.
import calls { Edit }
import server/backend { Tx, User }
import ../share/inputs { Name }
import ./access
import ./records { Piece, PieceId }
import ./state { State }

// What a piece is often becomes clear only as the rock comes off.
export mutation rename(
  user: User,
  edit db: State,
  edit tx: Tx,
  id: PieceId,
  change: Edit<Name>,
) -> Name {
  piece = access.piece(db, user, id, :describe)
  name = change.over(piece.name)
  if name != piece.name {
    db.change_piece(tx, id, Piece { ..piece, name }, :renamed(piece.name, name))
  }

  name
}
