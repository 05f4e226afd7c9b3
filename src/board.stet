// The board, which has a card for each open piece.
import server/backend { Now, User }
import ../share/work { Hours }
import ./access
import ./joins
import ./labor
import ./pieces { Allowed, Summary }
import ./records { Piece, PieceId }
import ./state { State }

// `joins` has the labels of the proposals that wait for it.
pub data Card { piece: Summary, holder_id: Text, labor: Hours, joins: List<Text>, allowed: Allowed }

// A piece that has left the bench of the person who is looking. They can log on it `until` then.
pub data Recent { piece: Summary, until: Moment }

pub data Board { open: List<Card>, finished_lately: List<Card>, recent: List<Recent> }

const finished_shown = 6

export query cards(user: User, now: Now, db: State) -> Board {
  claim succeeds and every id: PieceId {
    (any it in result.open { it.piece.id == id }) == db.is_open(id)
  }

  claim succeeds and every it in result.open { it.labor == labor.total(db, it.piece.id) }
  claim succeeds and every it in result.finished_lately { it.labor == labor.total(db, it.piece.id) }
  claim succeeds and every id: PieceId {
    (any it in result.recent { it.piece.id == id }) == access.may_log_late(db, user, now, id)
  }

  open = db.pieces.all_with_key(it => it.is_open, true).to_list()
  finished = db.pieces.all_by(it => it.bone_finished).reversed().limit(finished_shown).to_list()
  proposed = waiting_joins_by_piece(db)
  Board {
    open: open.map(((id, piece)) => card(user, db, id, piece, proposed)),
    finished_lately: finished.map(((id, piece)) => card(user, db, id, piece, proposed)),
    recent: recently_on_bench(db, user, now),
  }
}

// Gives the latest first.
fn recently_on_bench(db: State, user: User, now: Now) -> List<Recent> {
  claim every id: PieceId {
    (any it in result { it.piece.id == id }) == access.may_log_late(db, user, now, id)
  }

  since = (copy user.id, now - access.grace)
  departures =
    db.departures.all_by(it => it.person_time).after(since).through(user.id).reversed().keys()
  prove every id: PieceId {
    if access.may_log_late(db, user, now, id) { departures.has((user.id, id)) }
  }

  departures.filter_map(((_, id)) => {
    left_at = try access.left_lately(db, user, now, id)
    Recent { piece: pieces.summary(db, id, try db.pieces.get(id)), until: left_at + access.grace }
  })
}

// Asking for each card in turn would check a proposal's pieces once for each of them.
fn waiting_joins_by_piece(db: State) -> Map<PieceId, List<Text>> {
  var labels = Map<PieceId, List<Text>>()
  for (join_id, join) in joins.all_waiting(db) {
    for id in join.parts { labels.get_or_insert(id, []).push(joins.label(join_id)) }
  }

  labels
}

fn card(
  user: User,
  db: State,
  id: PieceId,
  piece: Piece,
  proposed: Map<PieceId, List<Text>>,
) -> Card {
  Card {
    piece: pieces.summary(db, id, piece),
    holder_id: piece.holder else "",
    labor: labor.total(db, id),
    joins: proposed.get(id) else [],
    allowed: pieces.allowed(user, piece),
  }
}
