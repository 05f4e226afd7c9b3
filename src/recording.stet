// What it takes for a change to a piece to be on record. rules.stet asks that of every change.
import ./records { Change, Piece, PieceId, Stage }
import ./state { State }

// An old screen is known by its revision, so it could undo a change that kept the same one.
pub fn is_recorded(before: State, after: State, id: PieceId) -> Bool {
  claim result == has_new_line(before, after, id)

  piece = after.pieces.get(id) else return false
  if piece.revision <= (before.pieces.get(id)?.revision else 0) { return false }
  for row in after.history.all().under(id).reversed() {
    if not before.history.has(row.key()) and tells_of(row.value().change, piece) { return true }
  }

  false
}

// Whether that line of history would leave a piece as it is.
pub fn tells_of(change: Change, piece: Piece) -> Bool {
  match change {
    :registered => piece.parents.is_empty()
    :assigned(holder) => piece.holder == holder and piece.stage is :working
    :unassigned => piece.holder is none and piece.stage is :working
    :renamed(_, to) => piece.name == to or piece.label == to
    :handed_in => piece.stage is :handed_in
    :finished(outcome, _) => piece.stage is :finished(finish) and finish.outcome == outcome
    :sent_back(_) | :reopened(_) => piece.stage is :working
    :split(into) => piece.stage == Stage.split(into)
    :split_off(from) => piece.parents == [from]
    :joined(into) => piece.stage is :joined(whole, _) and whole == into
    :made_by(_) => piece.parents.size > 1
    :noted(_) | :proposed(_) | :declined(_, _) | :withdrew(_) => false
  }
}

// Whether the piece has a later revision, and a new line of history that fits it.
pub spec fn has_new_line(before: State, after: State, id: PieceId) -> Bool {
  piece = after.pieces.row(id) else return false
  piece.revision > (before.pieces.row(id)?.revision else 0) and any line: (PieceId, Int) {
    line.0 == id
      and before.history.row(line) is none
      and after.history.row(line) is some(event)
      and tells_of(event.change, piece)
  }
}

// Whether every change between two states is on record. It suits the invariant of a loop.
pub spec fn all_recorded(before: State, after: State) -> Bool {
  opaque
  keeps_lines = every line: (PieceId, Int) {
    before.history.row(line) is none or identical(after.history.row(line), before.history.row(line))
  }

  keeps_lines and every id: PieceId {
    identical(after.pieces.row(id), before.pieces.row(id)) or has_new_line(before, after, id)
  }
}

pub proof fn adds_up(first: State, second: State, third: State) {
  about all_recorded(first, second), all_recorded(second, third)

  require all_recorded(first, second) and all_recorded(second, third)

  claim all_recorded(first, third)
}
