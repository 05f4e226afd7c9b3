// One piece, as the screens show it.
import calls { Seen }
import fields
import text_search
import server/backend { Now, User }
import ../share/inputs { Name }
import ../share/search
import ../share/status { Status }
import ../share/work { Hours }
import ./access
import ./account
import ./labor
import ./records { Piece, PieceId }
import ./state { State }

// What a card or a heading shows. A decision passes this back, so that it's refused if the piece
// has changed since.
pub data Summary {
  key id: PieceId,
  revision: Int,
  label: Text,
  name: Name,
  status: Status,
  holder: Text?,
  catalog_number: Text,
}

pub Summary is fields.Fields

// What the person who is looking may do with a piece.
pub data Allowed { annotate: Bool, describe: Bool, work: Bool, decide: Bool, reopen: Bool }

// `own` was logged on the piece itself, and `shared` counts toward other pieces too.
pub data Labor { total: Hours, own: Hours, shared: Hours }

// `may_log` covers late hours too.
pub data Detail {
  piece: Summary,
  became: List<Summary>,
  labor: Labor,
  allowed: Allowed,
  may_log: Bool,
}

export query detail(user: User, now: Now, db: State, id: PieceId) -> Detail {
  claim if succeeds {
    result.piece.id == id
      and result.labor.total == labor.total(db, id)
      and result.labor.own.units == labor.logged_on(db, [id])
      and result.labor.shared == labor.shared(db, id)
      and result.may_log
        == (access.has_on_bench(db, user, id) or access.may_log_late(db, user, now, id))
  }

  piece = db.piece(id)
  Detail {
    piece: summary(db, id, piece),
    became: summaries(db, piece.children()),
    labor: Labor {
      total: labor.total(db, id),
      own: labor.hours_on(db, Set.of([id])),
      shared: labor.shared(db, id),
    },
    allowed: allowed(user, piece),
    may_log: access.may_log(db, user, now, id),
  }
}

export query open_ones(_: User, db: State) -> List<Summary> {
  db.pieces.all_with_key(it => it.is_open, true).map(row => summary(db, row.key(), row.value()))
}

const most_found = 30

// Finds pieces that are no longer open, as from the label on an old tag. After any that has
// just that label or catalog number, the newest come first.
export query search_closed(_: User, db: State, words: Text) -> List<Summary> {
  // The list is cut short, but never so as to lose the piece whose tag someone is holding.
  claim succeeds and every id: PieceId {
    if db.pieces.row(id) is some(piece)
        and not piece.is_open()
        and not words.is_blank()
        and text_search.fold(piece.label) == text_search.fold(words.trim()) {
      any it in result { it.id == id }
    }
  }

  if words.is_blank() { return [] }
  closed = db.pieces.all_with_key(it => it.is_open, false).reversed().to_list()
  candidates = closed.map(((id, piece)) => summary(db, id, piece))
  prove every id: PieceId {
    if db.pieces.row(id) is some(piece) and not piece.is_open() {
      any it in candidates { it.id == id and it.label == piece.label }
    }
  }

  search.best_matches(candidates, words, most_found, target_of)
}

fn target_of(piece: Summary) -> search.Target {
  claim result.tags.has(piece.label)

  var tags: List<Text> = [piece.label]
  if not piece.catalog_number.is_blank() { tags.push(piece.catalog_number) }
  search.Target { tags, text: "{piece.label} {piece.name} {piece.catalog_number}" }
}

pub fn summary(db: State, id: PieceId, piece: Piece) -> Summary {
  Summary {
    id,
    revision: piece.revision,
    label: piece.label,
    name: piece.name,
    status: status_of(piece),
    holder: piece.holder.map(holder => account.name_of(db, holder)),
    catalog_number: if piece.stage is :finished(finish) { finish.catalog_number } else { "" },
  }
}

pub fn summaries(db: State, ids: [PieceId]) -> List<Summary> {
  claim if succeeds {
    every id: PieceId {
      (any piece in result { piece.id == id }) == ids.has(id)
    }
  }

  ids.map(id => summary(db, id, db.piece(id)))
}

pub fn allowed(user: User, piece: Piece) -> Allowed {
  Allowed {
    annotate: access.may(user, piece, :annotate),
    describe: access.may(user, piece, :describe),
    work: access.may(user, piece, :work),
    decide: access.may_decide(user) and piece.is_open(),
    reopen: access.may_decide(user) and piece.stage is :handed_in | :finished(_),
  }
}

fn status_of(piece: Piece) -> Status {
  match piece.stage {
    :working => if piece.holder is none { :unassigned } else { :on_bench }
    :handed_in => :handed_in
    :finished(finish) => if finish.outcome is :bone { :bone } else { :matrix }
    :split(_) => :split
    :joined(_, _) => :joined
  }
}

// Refuses a decision that was made on a screen that's out of date.
pub fn check_seen(db: State, seen: Seen<Summary>) {
  id = seen.value.id
  seen.check_unchanged(summary(db, id, db.piece(id)))
}
