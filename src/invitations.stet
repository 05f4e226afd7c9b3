// An invitation belongs to the curator who sent it last. It lapses when their term ends, which is
// when they stop being a curator, and is then withdrawn.
import error
import server/backend { Tx }
import server/jobs
import server/members { Permission }
import ./records { Invited, Term }
import ./state { database, State }

pub fn record(edit db: State, tx: Tx, id: Str) {
  db.invitations.put(id, Invited { by: tx.user_id, term: db.term_of(tx.user_id) })
}

// Call this whenever someone chooses a password by a link. An invitation that has lapsed may still
// be waiting to be withdrawn, and is refused like any other bad link.
pub fn accept(edit db: State, id: Str) {
  claim fails == ((old db).invitations.row(id) is some(it) and it.term != (old db).term_of(it.by))

  if db.has_lapsed(id) {
    fail error.bad_request("This link has been used or has expired.", code: "bad-link")
  }

  db.invitations.remove(id)
}

pub fn withdraw(edit db: State, edit tx: Tx, id: Str, permission: Permission) {
  members.withdraw_invitation(edit tx, id, permission, database)
  db.names.remove(id)
  db.invitations.remove(id)
}

pub fn end_term(edit db: State, edit tx: Tx, sender_id: Str, permission: Permission) {
  if db.invitations.count_by(it => it.by_term, (sender_id, db.term_of(sender_id))) == 0 { return }
  db.terms.put(sender_id, Term { number: db.term_of(sender_id) + 1 })
  withdraw_lapsed(edit db, edit tx, sender_id, permission)
}

// A curator's removal must never be too large to save, so any more are left for
// `withdraw_the_rest`.
const most_withdrawn = 1_000

fn withdraw_lapsed(edit db: State, edit tx: Tx, sender_id: Str, permission: Permission) {
  number = db.term_of(sender_id)
  lapsed = db.invitations
    .all_by(it => it.by_term)
    .under(sender_id)
    .before((sender_id, number))
    .limit(most_withdrawn)
    .keys()
  for id in lapsed { withdraw(edit db, edit tx, id, permission) }
  more_due = if lapsed.size == most_withdrawn { some(tx.now + 1ms) } else { none }
  db.terms.put(sender_id, Term { number, more_due })
}

// Runs until the server stops.
pub fn withdraw_the_rest() {
  jobs.when_due(
    database,
    db => db.terms.times(it => it.more_due),
    (db, tx, sender_id) => {
      withdraw_lapsed(edit db, edit tx, sender_id, members.allowed_by_app())
    },
  )
}
