// Who may do what. Every member sees everything but the find spots, so most of this is about
// changes. What only a curator may do is in the exports that take `Staff`.
import calls
import server/backend { Now, User }
import server/private_rows { Private }
import ../share/inputs { Line }
import ./records { Block, Entry, Join, Piece, PieceId }
import ./roles { Role }
import ./state { State }

// Whether they may do what only a curator may. Those exports take `Staff`, so this just tells the
// page what to offer.
pub fn may_decide(user: User) -> Bool { roles.is_curator(user.role) }

// ## Pieces

pub type Action = annotate | describe | work

// The first row that matches wins.
table is_allowed(action: Action, is_holder: Bool, is_curator: Bool) -> Bool {
  :annotate          | _    | _    => true
  :describe or :work | true | _    => true
  :describe          | _    | true => true
  _                  | _    | _    => false
}

// The server enforces this, in `piece` and for logging and striking out hours. The page is sent its
// answers too, so that it offers only what would be allowed.
pub fn may(user: User, piece: Piece, action: Action) -> Bool {
  is_holder = piece.holder == user.id and roles.is_at_least_preparator(user.role)
  piece.is_open() and is_allowed(action, is_holder, is_curator: roles.is_curator(user.role))
}

// Says why `may` was false.
fn refusal(db: State, piece: Piece) -> calls.CallError {
  if not piece.is_open() { return db.no_more_work(piece) }
  calls.forbidden("{piece.label} isn't on your bench. Ask the curator to assign it to you.")
}

// Returns the piece if it's open, and `user` may do `action` to it.
pub fn piece(db: State, user: User, id: PieceId, action: Action) -> Piece {
  // The rules would all hold if nobody could work, so this claims just when someone can.
  claim if action is :work { succeeds == has_on_bench(db, user, id) }

  found = db.piece(id)
  if not may(user, found, action) { fail refusal(db, found) }
  found
}

pub spec fn has_on_bench(db: State, user: User, id: PieceId) -> Bool {
  db.is_open(id) and db.pieces.row(id)?.holder == user.id and user.role >= Role.preparator.rank()
}

// ## Logging hours

// How long someone can go on logging hours on a piece, once it has left their bench.
pub const grace = 168h

// How a piece stands for someone who wants to log hours on it.
type Logging = on_bench | late(left_at: Moment) | too_late | refused

fn logging(db: State, user: User, now: Now, id: PieceId, piece: Piece) -> Logging {
  if may(user, piece, :work) { return :on_bench }
  if piece.is_gone() or not roles.is_at_least_preparator(user.role) { return :refused }
  departure = db.departures.get((user.id, id)) else return :refused
  if departure.at > now - grace { :late(departure.at) } else { :too_late }
}

pub fn may_log(db: State, user: User, now: Now, id: PieceId) -> Bool {
  logging(db, user, now, id, db.piece(id)) is :on_bench | :late(_)
}

// If the hours would be late, returns when the piece left their bench.
pub fn check_may_log(db: State, user: User, now: Now, id: PieceId) -> Moment? {
  found = db.piece(id)
  match logging(db, user, now, id, found) {
    :on_bench => none
    :late(left_at) => left_at
    :too_late => fail calls.forbidden(
      "{found.label} left your bench over seven days ago, so it's too late to log hours on it."
    )
    :refused => fail refusal(db, found)
  }
}

// Returns when the piece left their bench, if they may now log late hours on it.
pub fn left_lately(db: State, user: User, now: Now, id: PieceId) -> Moment? {
  claim (result is not none) == may_log_late(db, user, now, id)
  claim result is none or result == db.departures.row((user.id, id))?.at

  found = try db.pieces.get(id)
  if logging(db, user, now, id, found) is :late(left_at) { left_at } else { none }
}

pub spec fn may_log_late(db: State, user: User, now: Now, id: PieceId) -> Bool {
  user.role >= Role.preparator.rank()
    and db.pieces.row(id)?.stage is some(:working | :handed_in | :finished(_))
    and not has_on_bench(db, user, id)
    and db.departures.row((user.id, id)) is some(left)
    and left.at > now - 168h
}

// ## Striking out hours

// `logged_on` is the entry's piece. A curator may put the record right on one that's closed too.
pub fn may_strike(user: User, logged_on: Piece, entry: Entry) -> Bool {
  roles.is_curator(user.role) or (entry.by == user.id and may(user, logged_on, :work))
}

pub fn entry_to_strike(db: State, user: User, id: PieceId, number: Int) -> Entry {
  logged_on = if roles.is_curator(user.role) { db.piece(id) } else { db.open_piece(id) }
  entry = db.entry(id, number)
  if may_strike(user, logged_on, entry) { return entry }
  if entry.by != user.id {
    fail calls.forbidden("Only a curator can strike out someone else's hours.")
  }

  fail calls.forbidden("{logged_on.label} has left your bench. Ask the curator to strike it out.")
}

// ## Field records

pub fn may_correct(user: User, block: Block) -> Bool {
  block.brought_by == user.id or roles.is_curator(user.role)
}

pub fn block_to_correct(db: State, user: User, id: PieceId) -> Block {
  block = db.blocks.get(id) else fail calls.not_found("There's no such block.")
  if not may_correct(user, block) {
    fail calls.forbidden(
      "Only a curator, or the person who registered this block, can change its record."
    )
  }

  block
}

// This is the only way to look inside a saved find spot, as main.stet claims.
pub fn find_spot(user: User, stored: Private<Line>) -> Line? {
  claim (result is not none) == (stored.owner == user.id or user.role >= Role.curator.rank())

  if stored.owner != user.id and not roles.is_curator(user.role) { return none }
  stored.read(private_rows.read_as(stored.owner))
}

// ## Proposals

pub fn may_withdraw(user: User, join: Join) -> Bool {
  join.proposed_by == user.id and roles.is_at_least_preparator(user.role)
}

pub fn check_may_withdraw(user: User, join: Join) {
  if may_withdraw(user, join) { return }
  if join.proposed_by != user.id {
    fail calls.forbidden("Only the person who proposed a join can withdraw it.")
  }

  fail calls.forbidden("You're no longer a preparator. Ask the curator to decline it.")
}
