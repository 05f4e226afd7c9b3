// Logging time on a piece, and correcting an entry that was wrong.
import calls
import time
import server/backend { Now, Staff, Tx, User }
import ../share/inputs { Line, Remark }
import ../share/work { Hours, Method, Stint, in_hours }
import ./access
import ./records { Entry, Lowering, PieceId, Strike }
import ./state { State }
import ./workday

pub data Work { day: time.Date, hours: Stint, method: Method, note: Line }

// The server doesn't know the lab's time zone, so it goes by the one in which a day begins first.
const earliest_zone = 14h

const first_year = 2000  // An earlier one is a slip of the keys.

export mutation log(user: User, now: Now, edit db: State, id: PieceId, done: Work) {
  // The rules would all hold if this refused everyone, or saved some other amount.
  claim succeeds
    == ((access.has_on_bench(old db, user, id)
        or (access.may_log_late(old db, user, now, id)
          and (old db).departures.row((user.id, id)) is some(left)
          and done.day <= time.date(left.at + 14h)))
      and done.day.year >= 2000
      and done.day <= time.date(now + 14h)
      and workday.hundredths_logged(old db, user.id, done.day) + done.hours.units <= 2_400)
  claim identical(db, State { ..old db, entries: db.entries })
  claim if succeeds {
    key = (id, (old db).entries.count_under(id) + 1)
    db.entries.differs_only_at(old db.entries, key)
      and (old db).entries.row(key) is none
      and db.entries.row(key) is some(entry)
      and (entry.by, entry.day, entry.hours) == (user.id, done.day, done.hours)
      and entry.counted() == done.hours
      and entry.strike is none
  }

  left_at = access.check_may_log(db, user, now, id)
  Work { day, hours, method, note } = done
  if day.year < first_year {
    fail calls.invalid("Hours can't be dated before 1 January {first_year}.", field: "day")
  }

  if day > time.date(now + earliest_zone) {
    fail calls.invalid("That day hasn't come yet.", field: "day")
  }

  if left_at is some(at) and day > time.date(at + earliest_zone) {
    fail calls.invalid("{db.piece(id).label} left your bench before that day began.", field: "day")
  }

  so_far = workday.hours_worked(db, user.id, day)
  if so_far + hours > 24 {
    fail calls.invalid(
      "You've already logged {in_hours(so_far)} for that day, which has only 24.",
      field: "hours",
    )
  }

  number = db.entries.count_under(id) + 1
  db.entries.insert((id, number), Entry { by: user.id, day, hours, method, note, logged_at: now })
}

// The entry stays on show, but no longer counts. `shown` is what the form said that it counts.
export mutation strike(
  user: User,
  now: Now,
  edit db: State,
  id: PieceId,
  number: Int,
  shown: Hours,
  reason: Remark,
) {
  claim succeeds
    == ((old db).entries.row((id, number)) is some(was)
      and was.strike is none
      and was.counted() == shown
      and (old db).pieces.row(id) is some(piece)
      and access.may_strike(user, piece, was))
  claim db.entries.differs_only_at(old db.entries, (id, number))
  claim identical(db, State { ..old db, entries: db.entries })

  entry = access.entry_to_strike(db, user, id, number)
  check_shown(entry, shown)
  db.entries.put((id, number), Entry { ..entry, strike: Strike { by: user.id, at: now, reason } })
}

// The entry goes on showing what was first logged. This isn't work, so its piece may be closed.
export mutation lower(
  _: Staff,
  edit db: State,
  edit tx: Tx,
  id: PieceId,
  number: Int,
  shown: Hours,
  hours: Stint,
  reason: Remark,
) {
  claim succeeds
    == ((old db).entries.row((id, number)) is some(was)
      and was.counted() == shown
      and hours < shown)
  claim identical(db, State { ..old db, entries: db.entries })
  claim if succeeds {
    db.entries.differs_only_at(old db.entries, (id, number))
      and db.entries.row((id, number)) is some(lowered)
      and lowered.counted() == hours
      and lowered.lowerings.last()?.reason == reason
  }

  var entry = db.entry(id, number)
  check_shown(entry, shown)
  if hours >= entry.counted() {
    fail calls.invalid(
      "Enter less than the {in_hours(entry.counted())} that it counts now.",
      field: "hours",
    )
  }

  entry.lowerings.push(Lowering { by: tx.user_id, at: tx.now, reason, hours })
  db.entries.put((id, number), entry)
}

// An entry's hours never go back up, so one that counts what was shown hasn't changed since.
fn check_shown(entry: Entry, shown: Hours) {
  if entry.strike is not none {
    fail calls.invalid("That entry has already been struck out. It counts 0 h now.")
  }

  if entry.counted() != shown {
    fail calls.invalid(
      "That entry has been lowered, and counts {in_hours(entry.counted())} now. Open this form again to correct it."
    )
  }
}
