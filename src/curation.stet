// What a curator decides about a piece.
import calls { Seen }
import server/backend { Staff, Tx }
import server/members { Member }
import ./account
import ./pieces { Summary }
import ./records { Piece, PieceId }
import ./roles { Role }
import ./state { database, State }

pub data Bench { key holder_id: Text, name: Text, piece_count: Int }

// The people who can be given a piece, with how many each has now.
export query benches(_: Staff) -> List<Bench> {
  db = database.state()
  database.members().list().items.filter(can_work).map(member => Bench {
    holder_id: member.id,
    name: account.name_of(db, member.id),
    piece_count: db.pieces.count_by(it => it.bench, member.id),
  })
}

// With no `holder`, the piece goes back to wait for one.
export mutation assign(_: Staff, edit db: State, edit tx: Tx, seen: Seen<Summary>, holder: Text?) {
  id = seen.value.id
  piece = db.piece(id)
  seen.check_unchanged(pieces.summary(db, id, piece))
  if holder is some(holder_id) and not has_bench(tx, holder_id) {
    fail calls.invalid("That person can't be given pieces. Choose one of the preparators.")
  }

  if holder != piece.holder { hand_over(edit db, tx, id, piece, holder) }
}

// Otherwise the pieces of someone who has left would seem to be in hand.
pub fn clear_bench(edit db: State, tx: Tx, holder_id: Str) {
  for id in db.pieces.all_with_key(it => it.bench, holder_id).keys() {
    hand_over(edit db, tx, id, db.piece(id), none)
  }
}

fn hand_over(edit db: State, tx: Tx, id: PieceId, piece: Piece, holder: Text?) {
  change: records.Change = if holder is some(holder_id) {
    :assigned(holder_id)
  } else {
    :unassigned
  }

  db.change_piece(tx, id, Piece { ..piece, holder }, change)
}

pub fn has_bench(tx: Tx, person_id: Str) -> Bool {
  tx.members.get(person_id) is some(member) and can_work(member)
}

fn can_work(member: Member) -> Bool {
  member.role >= Role.preparator.rank() and not member.disabled and not member.invited
}
