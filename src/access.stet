// Who may do what. Every member sees everything but the find spots, so most of this is about
// changes. What only a curator may do is in the exports that take `Staff`.
import calls
import server/backend { Now, User }
import server/private_rows { Private }
import ../share/inputs { Line }
import ./records { Block, Entry, Join, Piece, PieceId }
import ./roles { Role }
import ./state { State }

pub type Action = annotate | describe | work

// The first row that matches wins.
table piece_rules(action: Action, is_holder: Bool, is_curator: Bool) -> Str? {
  :annotate          | _    | _    => none
  :describe or :work | true | _    => none
  :describe          | _    | true => none
  _                  | _    | _    => "isn't on your bench. Ask the curator to assign it to you."
}

fn piece_refusal(user: User, piece: Piece, action: Action) -> Str? {
  is_holder = piece.holder == user.id and user.role >= Role.preparator.rank()
  piece_rules(action, is_holder, is_curator: roles.is_curator(user.role))
}

// The page asks this, so that it offers only what the server would allow.
pub fn may(user: User, piece: Piece, action: Action) -> Bool {
  piece.is_open() and piece_refusal(user, piece, action) is none
}

// Returns the piece if it's open, and `user` may do `action` to it.
pub fn piece(db: State, user: User, id: PieceId, action: Action) -> Piece {
  // The rules would all hold if nobody could work, so this claims just when someone can.
  claim if action is :work { succeeds == has_on_bench(db, user, id) }

  found = db.open_piece(id)
  if piece_refusal(user, found, action) is some(reason) {
    fail calls.forbidden("{found.label} {reason}")
  }

  found
}

pub spec fn has_on_bench(db: State, user: User, id: PieceId) -> Bool {
  db.is_open(id) and db.pieces.row(id)?.holder == user.id and user.role >= Role.preparator.rank()
}

// How long someone can go on logging hours on a piece, once it has left their bench.
pub const grace = 168h

// Returns when the piece left their bench, if they may now log late hours on it.
pub fn left_lately(db: State, user: User, now: Now, id: PieceId) -> Moment? {
  claim (result is not none) == may_log_late(db, user, now, id)
  claim result is none or result == db.departures.row((user.id, id))?.at

  found = try db.pieces.get(id)
  if user.role < Role.preparator.rank() or found.is_gone() or found.bench() == user.id {
    return none
  }

  departure = try db.departures.get((user.id, id))
  if departure.at > now - grace { departure.at } else { none }
}

pub fn may_log(db: State, user: User, now: Now, id: PieceId) -> Bool {
  may(user, db.piece(id), :work) or left_lately(db, user, now, id) is not none
}

pub fn check_may_log(db: State, user: User, now: Now, id: PieceId) {
  if may_log(db, user, now, id) { return }
  found = db.piece(id)
  if user.role >= Role.preparator.rank()
      and not found.is_gone()
      and db.departures.has((user.id, id)) {
    fail calls.forbidden(
      "{found.label} left your bench over seven days ago, so it's too late to log hours on it."
    )
  }

  _ = piece(db, user, id, :work)  // This refuses them, and says why.
}

pub spec fn may_log_late(db: State, user: User, now: Now, id: PieceId) -> Bool {
  user.role >= Role.preparator.rank()
    and db.pieces.row(id)?.stage is some(:working | :handed_in | :finished(_))
    and not has_on_bench(db, user, id)
    and db.departures.row((user.id, id)) is some(left)
    and left.at > now - 168h
}

pub fn may_decide(user: User) -> Bool { roles.is_curator(user.role) }

pub fn may_correct(user: User, block: Block) -> Bool {
  block.brought_by == user.id or roles.is_curator(user.role)
}

pub fn block_to_correct(db: State, user: User, id: PieceId) -> Block {
  block = db.blocks.get(id) else fail calls.not_found("There's no such block.")
  if not may_correct(user, block) {
    fail calls.forbidden(
      "Only a curator, or the person who registered this block, can change its record."
    )
  }

  block
}

// This is the only way to look inside a saved find spot, as main.stet claims.
pub fn find_spot(user: User, stored: Private<Line>) -> Line? {
  claim (result is not none) == (stored.owner == user.id or user.role >= Role.curator.rank())

  if stored.owner != user.id and not roles.is_curator(user.role) { return none }
  stored.read(private_rows.read_as(stored.owner))
}

pub fn may_lower(user: User) -> Bool { roles.is_curator(user.role) }

// `logged_on` is the entry's piece. A curator may put the record right on one that's closed too.
pub fn may_strike(user: User, logged_on: Piece, entry: Entry) -> Bool {
  roles.is_curator(user.role) or (entry.by == user.id and may(user, logged_on, :work))
}

pub fn entry_to_strike(db: State, user: User, id: PieceId, number: Int) -> Entry {
  logged_on = if roles.is_curator(user.role) { db.piece(id) } else { db.open_piece(id) }
  entry = db.entry(id, number)
  if may_strike(user, logged_on, entry) { return entry }
  if entry.by != user.id {
    fail calls.forbidden("Only a curator can strike out someone else's hours.")
  }

  fail calls.forbidden("{logged_on.label} has left your bench. Ask the curator to strike it out.")
}

pub fn may_withdraw(user: User, join: Join) -> Bool {
  join.proposed_by == user.id and user.role >= Role.preparator.rank()
}

pub fn check_may_withdraw(user: User, join: Join) {
  if may_withdraw(user, join) { return }
  if join.proposed_by != user.id {
    fail calls.forbidden("Only the person who proposed a join can withdraw it.")
  }

  fail calls.forbidden("You're no longer a preparator. Ask the curator to decline it.")
}
