// What a curator decides about a piece.
import calls { Seen }
import server/backend { Staff, Tx }
import server/members { Member }
import ../share/inputs { Line, Remark }
import ../share/status { Outcome }
import ./account
import ./integrity
import ./joins
import ./pieces { Summary }
import ./recording
import ./records { Change, DepartureKey, Finish, Piece, PieceId, Stage }
import ./roles
import ./state { database, State }

pub data Bench { key holder_id: Text, name: Text, piece_count: Int }

// The people who can be given a piece, with how many each has now.
export query benches(_: Staff) -> List<Bench> {
  db = database.state()
  database.members().list().items.filter(can_work).map(member => Bench {
    holder_id: member.id,
    name: account.name_of(db, member.id),
    piece_count: db.pieces.count_by(it => it.bench, member.id),
  })
}

// With no `holder`, the piece goes back to wait for one.
export mutation assign(_: Staff, edit db: State, edit tx: Tx, seen: Seen<Summary>, holder: Text?) {
  id = seen.value.id
  piece = db.open_piece(id)
  pieces.check_seen(db, seen)
  if holder is some(holder_id) and bench_of(tx, holder_id) is none {
    fail calls.invalid("That person can't be given pieces. Choose one of the preparators.")
  }

  if holder != piece.holder { hand_over(edit db, tx, id, piece, holder) }
}

pub data Verdict { outcome: Outcome, catalog_number: Line }

export mutation finish(
  _: Staff,
  edit db: State,
  edit tx: Tx,
  seen: Seen<Summary>,
  verdict: Verdict,
) {
  id = seen.value.id
  piece = db.open_piece(id)
  pieces.check_seen(db, seen)
  if joins.waiting_for(db, id).first() is some((join_id, _)) {
    fail calls.invalid(
      "Approve or decline {joins.label(join_id)} first, since it includes {piece.label}."
    )
  }

  Verdict { outcome, catalog_number } = verdict
  stage = Stage.finished(Finish { outcome, catalog_number, at: tx.now })
  db.change_piece(tx, id, Piece { ..piece, stage }, :finished(outcome, catalog_number))
}

// Puts a piece that was handed in or finished back on its last bench, if that's still there.
export mutation reopen(_: Staff, edit db: State, edit tx: Tx, seen: Seen<Summary>, reason: Remark) {
  id = seen.value.id
  piece = db.piece(id)
  change: Change = match piece.stage {
    :handed_in => :sent_back(reason)
    :finished(_) => :reopened(reason)
    :working => fail calls.invalid("{piece.label} is already being worked on.")
    :split(_) | :joined(_, _) => fail db.no_more_work(piece)
  }

  pieces.check_seen(db, seen)
  holder = bench_of(tx, piece.holder else "")
  db.change_piece(tx, id, Piece { ..piece, stage: :working, holder }, change)
}

// That many pieces come to a small part of what the store can save in one change.
const most_cleared = 10_000

// Otherwise the pieces of someone who has left would seem to be in hand. Any that they've handed
// in go on waiting for the curator.
pub fn clear_bench(edit db: State, tx: Tx, holder_id: Str) {
  // This is saved along with the loss of their access, so it must never be too large to save.
  claim db.history.size() <= (old db).history.size() + most_cleared

  // The proofs of the rules rely on these, in place of following the loop.
  claim recording.all_recorded(old db, db)
  claim if integrity.is_whole(old db) { integrity.is_whole(db) }
  claim only_clears(old db, db, tx, holder_id)

  var cleared = 0
  for id in db.pieces.all_with_key(it => it.bench, holder_id).keys() {
    invariant cleared <= most_cleared and db.history.size() == (old db).history.size() + cleared
    invariant recording.all_recorded(old db, db)
    invariant if integrity.is_whole(old db) { integrity.is_whole(db) }
    invariant only_clears(old db, db, tx, holder_id)

    if cleared == most_cleared { break }
    piece = db.open_piece(id)
    if piece.stage is :working {
      hand_over(edit db, tx, id, piece, none)
      cleared += 1
    }
  }
}

// Whether a change does no more to the pieces and their records than take some off that bench.
spec fn only_clears(before: State, after: State, tx: Tx, holder_id: Str) -> Bool {
  of_pieces = every id: PieceId {
    identical(after.pieces.row(id), before.pieces.row(id))
      or (before.pieces.row(id) is some(was)
        and was.stage is :working
        and was.holder == holder_id
        and after.pieces.row(id) is some(now)
        and now == Piece { ..was, holder: none, revision: now.revision }
        and after.departures.row((holder_id, id))?.at == tx.now)
  }

  of_history = every key: (PieceId, Int) {
    identical(after.history.row(key), before.history.row(key))
      or (before.is_open(key.0)
        and before.history.row(key) is none
        and after.history.row(key)?.by == tx.user_id)
  }

  of_departures = every key: DepartureKey {
    identical(after.departures.row(key), before.departures.row(key))
      or (key.0 == holder_id
        and after.departures.row(key)?.at == tx.now
        and not identical(after.pieces.row(key.1), before.pieces.row(key.1)))
  }

  of_pieces and of_history and of_departures
}

fn hand_over(edit db: State, tx: Tx, id: PieceId, piece: Piece, holder: Text?) {
  change: Change = if holder is some(holder_id) { :assigned(holder_id) } else { :unassigned }

  db.change_piece(tx, id, Piece { ..piece, stage: :working, holder }, change)
}

// Returns the same id, or none if that person can't be given pieces.
pub fn bench_of(tx: Tx, person_id: Str) -> Text? {
  if tx.members.get(person_id) is some(member) and can_work(member) { person_id } else { none }
}

fn can_work(member: Member) -> Bool {
  roles.is_at_least_preparator(member.role) and not member.disabled and not member.invited
}
