// Lists of logged hours, from which anyone can check a total.
import fields
import time
import server/backend { Now, User }
import ../share/work { Hours }
import ./access
import ./account
import ./labor
import ./records { Entry, EntryKey, PieceId }
import ./state { State }

// `counted` is 0 for an entry that's struck out, and `strike` then says who did that and why.
pub data Line {
  piece_id: PieceId,
  number: Int,
  label: Text,
  day: time.Date,
  who: Text,
  method: Text,
  note: Text,
  hours: Hours,
  counted: Hours,
  strike: Text?,
  may_strike: Bool,
}

pub Line is fields.Fields

// Every entry in a piece's ancestry.
export query of_piece(user: User, db: State, id: PieceId) -> List<Line> {
  claim succeeds and result.sum(line => line.counted) == labor.total(db, id)

  lines(user, db, labor.entries_behind(db, id))
}

pub data Timesheet { month: time.YearMonth, lines: List<Line> }

// Every entry for the days of one month, which is this one unless another is asked for.
export query of_month(user: User, now: Now, db: State, asked: time.YearMonth?) -> Timesheet {
  today = time.date(now)
  month = asked else time.YearMonth { year: today.year, month: today.month }
  found = db.entries.all_by(it => it.day).from(month.first_day()).through(month.last_day())
  Timesheet { month, lines: lines(user, db, found.to_list()) }
}

// Gives the latest first.
fn lines(user: User, db: State, take entries: List<(EntryKey, Entry)>) -> List<Line> {
  entries.sort_by(((_, entry)) => (entry.day, entry.logged_at))
  entries.reversed().map((((piece_id, number), entry)) => Line {
    piece_id,
    number,
    label: db.labels([piece_id]),
    day: entry.day,
    who: account.name_of(db, entry.by),
    method: entry.method.label,
    note: entry.note,
    hours: entry.hours,
    counted: entry.counted(),
    strike: entry.strike.map(it => "Struck out by {account.name_of(db, it.by)}: {it.reason}"),
    may_strike: entry.strike is none
      and db.pieces.read(piece_id, piece => access.may_strike(user, piece, entry)) == true,
  })
}
