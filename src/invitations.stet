// An invitation belongs to the curator who sent it last, and is void once they stop being a
// curator. They may have sent too many to withdraw in that one change, so it takes two steps:
// 1. Each invitation is saved with the number of its sender's term. Starting a new term voids them
//    all, by writing one row.
// 2. The void invitations are then withdrawn, a batch at a time, which frees each name and address.
import error
import server/backend { Tx }
import server/jobs
import server/members { Permission }
import ./records { Invitation, Term }
import ./state { database, State }

pub fn record(edit db: State, tx: Tx, id: Str) {
  db.invitations.put(id, Invitation { by: tx.user_id, term: db.term_of(tx.user_id) })
}

// Call this whenever someone chooses a password by a link. An invitation that's void may still
// be waiting to be withdrawn, and is refused like any other bad link.
pub fn accept(edit db: State, id: Str) {
  claim fails == ((old db).invitations.row(id) is some(it) and it.term != (old db).term_of(it.by))

  if db.has_void_invitation(id) {
    fail error.bad_request("This link has been used or has expired.", code: "bad-link")
  }

  db.invitations.remove(id)
}

pub fn withdraw(edit db: State, edit tx: Tx, id: Str, permission: Permission) {
  members.withdraw_invitation(edit tx, id, permission, database)
  db.names.remove(id)
  db.invitations.remove(id)
}

// For someone who stops being a curator. If they have no invitations out, there's nothing to void,
// so their term goes on.
pub fn void_all_from(edit db: State, edit tx: Tx, sender_id: Str, permission: Permission) {
  if db.invitations.count_by(it => it.by_term, (sender_id, db.term_of(sender_id))) == 0 { return }
  db.terms.put(sender_id, Term { number: db.term_of(sender_id) + 1 })
  withdraw_a_batch(edit db, edit tx, sender_id, permission)
}

// A curator's removal must never be too large to save, so any more are left for
// `withdraw_the_rest`.
const most_withdrawn = 1_000

fn withdraw_a_batch(edit db: State, edit tx: Tx, sender_id: Str, permission: Permission) {
  number = db.term_of(sender_id)
  batch = db.invitations
    .all_by(it => it.by_term)
    .under(sender_id)
    .before((sender_id, number))
    .limit(most_withdrawn)
    .keys()
  for id in batch { withdraw(edit db, edit tx, id, permission) }

  // `jobs.when_due` saves a step only if its row's time changes, and the row may be due just now.
  more_due = if batch.size == most_withdrawn { some(tx.now + 1ms) } else { none }
  db.terms.put(sender_id, Term { number, more_due })
}

// Runs until the server stops.
pub fn withdraw_the_rest() {
  jobs.when_due(
    database,
    db => db.terms.times(it => it.more_due),
    (db, tx, sender_id) => {
      withdraw_a_batch(edit db, edit tx, sender_id, members.allowed_by_app())
    },
  )
}
