// What a preparator does to a piece on their bench.
import calls { Edit, Seen }
import server/backend { Tx, User }
import ../share/inputs { Name, Parts }
import ./access
import ./integrity
import ./pieces { Summary }
import ./recording
import ./records { Piece, PieceId, Stage }
import ./state { State }

// What a piece is often becomes clear only as the rock comes off.
export mutation rename(
  user: User,
  edit db: State,
  edit tx: Tx,
  id: PieceId,
  change: Edit<Name>,
) -> Name {
  piece = access.piece(db, user, id, :describe)
  name = change.over(piece.name)
  if name != piece.name {
    db.change_piece(tx, id, Piece { ..piece, name }, :renamed(piece.name, name))
  }

  name
}

// Asks the curator to look at the piece. Until they have, it stays on the bench and takes hours.
export mutation hand_in(user: User, edit db: State, edit tx: Tx, seen: Seen<Summary>) {
  id = seen.value.id
  piece = access.piece(db, user, id, :work)
  if piece.stage is :handed_in { return }
  pieces.check_seen(db, seen)
  db.change_piece(tx, id, Piece { ..piece, stage: :handed_in }, :handed_in)
}

// The parts stay on the same bench, and in the same specimen. They're numbered on from any others
// that have the same stem, so a label stays short enough for a tag however often its piece is
// split.
export mutation split(
  user: User,
  edit db: State,
  edit tx: Tx,
  id: PieceId,
  names: Parts,
) -> List<PieceId> {
  claim succeeds == access.has_on_bench(old db, user, id)
  claim if succeeds {
    result.size == names.size and db.pieces.row(id)?.stage == Stage.split(result)
  }

  claim if succeeds and integrity.is_whole(old db) { integrity.is_whole(db) }

  piece = access.piece(db, user, id, :work)
  first_number = db.pieces.count_by(it => it.stem, piece.stem())
  var parts = List<PieceId>()

  // The invariants tell the prover that the loop adds the parts, and touches nothing else.
  spec start = db
  for i, name in names {
    invariant parts.size == i and recording.all_recorded(start, db)
    invariant db.pieces.size() == start.pieces.size() + i and identical(db.blocks, start.blocks)
    invariant every part in parts {
      start.pieces.row(part) is none
        and start.pieces.size() < part <= db.pieces.size()
        and db.pieces.row(part) is some(new)
        and new.stage is :working
        and new.parents == [id]
        and new.holder == piece.holder
    }

    invariant every other: PieceId {
      parts.has(other) or identical(db.pieces.row(other), start.pieces.row(other))
    }

    invariant every key: (PieceId, Int) {
      identical(db.history.row(key), start.history.row(key))
        or (start.history.row(key) is none
          and parts.has(key.0)
          and db.history.row(key)?.by == tx.user_id)
    }

    invariant every other: PieceId {
      if parts.has(other) {
        db.specimen_of(other) == start.specimen_of(id)
      } else {
        identical(db.placements.row(other), start.placements.row(other))
      }
    }

    label = "{piece.stem()}/{first_number + i}"
    part = Piece { label, name, parents: [id], holder: piece.holder }
    parts.push(db.add_piece(tx, part, :split_off(id)))
    db.place(parts[i], db.specimen_of(id))
  }

  db.change_piece(tx, id, Piece { ..piece, stage: :split(parts) }, :split(parts))
  prove if integrity.is_whole(start) { integrity.is_whole(db) } by {
    integrity.replacing_keeps_it_whole(start, db, [id], parts)
  }

  parts
}
