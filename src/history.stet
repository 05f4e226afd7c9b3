// What has happened to each piece, and the notes that people have left on it.
import server/backend { Tx, User }
import ../share/inputs { Remark }
import ./access
import ./account
import ./joins
import ./records { Change, Join, JoinId, PieceId }
import ./state { State }

// `deed` follows the person's name, and `words` are their own.
pub data Item { key number: Int, who: Text, at: Moment, deed: Text, words: Text }

// Gives the newest first.
export query of_piece(_: User, db: State, id: PieceId) -> List<Item> {
  db.history.all().under(id).reversed().map(row => {
    event = row.value()
    (deed, words) = told(db, event.change)
    Item { number: row.key().1, who: account.name_of(db, event.by), at: event.at, deed, words }
  })
}

export mutation add_note(user: User, edit db: State, edit tx: Tx, id: PieceId, note: Remark) {
  _ = access.piece(db, user, id, :annotate)
  db.record(tx, id, :noted(note))
}

fn told(db: State, change: Change) -> (Text, Text) {
  match change {
    :registered => ("registered the block", "")
    :assigned(holder) => ("assigned it to {account.name_of(db, holder)}", "")
    :unassigned => ("took it off the bench", "")
    :renamed(from, to) => ("renamed it from “{from}” to “{to}”", "")
    :noted(note) => ("left a note", note)
    :handed_in => ("handed it in", "")
    :finished(:bone, number) if not number.is_blank() => ("marked it finished as {number}", "")
    :finished(:bone, _) => ("marked it finished", "")
    :finished(:matrix, _) => ("set it aside as matrix", "")
    :sent_back(reason) => ("sent it back", reason)
    :reopened(reason) => ("reopened it", reason)
    :split(into) => ("split it into {db.labels(into)}", "")
    :split_off(from) => ("split it from {db.labels([from])}", "")
    :proposed(join_id) => ("proposed it for {joins.label(join_id)}", proposal(db, join_id).reason)
    :declined(join_id, reason) => ("declined {joins.label(join_id)}", reason)
    :withdrew(join_id) => ("withdrew {joins.label(join_id)}", "")
    :joined(into) => ("approved joining it into {db.labels([into])}", "")
    :made_by(join_id) => {
      Join { parts, proposed_by, reason, .. } = proposal(db, join_id)
      ("approved {account.name_of(db, proposed_by)}'s join of {db.labels(parts)}", reason)
    }
  }
}

fn proposal(db: State, join_id: JoinId) -> Join {
  db.joins.get(join_id) else panic("no proposal is ever deleted")
}
