// Lists of logged hours, from which anyone can check a total.
import fields
import time
import server/backend { Now, User }
import ../share/work { Hours, in_hours }
import ./access
import ./account
import ./labor
import ./records { Entry, EntryKey, Lowering, PieceId, Strike }
import ./state { State }

// `hours` is what was first logged, and `counted` is what counts now. `lowerings`, and then any
// `strike`, say who made each correction and why.
pub data Line {
  piece_id: PieceId,
  number: Int,
  label: Text,
  day: time.Date,
  who: Text,
  method: Text,
  note: Text,
  hours: Hours,
  counted: Hours,
  lowerings: List<Text>,
  strike: Text?,
  may_lower: Bool,
  may_strike: Bool,
}

pub Line is fields.Fields

// Every entry in a piece's ancestry.
export query of_piece(user: User, db: State, id: PieceId) -> List<Line> {
  claim succeeds and result.sum(line => line.counted) == labor.total(db, id)
  claim succeeds and every line in result { hides_nothing(db, line) }

  lines(user, db, labor.entries_behind(db, id))
}

pub data Timesheet { month: time.YearMonth, lines: List<Line> }

// Every entry for the days of one month, which is this one unless another is asked for.
export query of_month(user: User, now: Now, db: State, asked: time.YearMonth?) -> Timesheet {
  claim succeeds and every line in result.lines { hides_nothing(db, line) }

  today = time.date(now)
  month = asked else time.YearMonth { year: today.year, month: today.month }
  found = db.entries.all_by(it => it.day).from(month.first_day()).through(month.last_day())
  Timesheet { month, lines: lines(user, db, found.to_list()) }
}

// Whether a line has what was first logged, what counts now, and as many corrections as were made.
spec fn hides_nothing(db: State, line: Line) -> Bool {
  entry = db.entries.row((line.piece_id, line.number)) else return false
  line.hours == entry.hours
    and line.counted.units == records.hundredths_now(entry)
    and line.lowerings.size == entry.lowerings.size
    and (line.strike is none) == (entry.strike is none)
}

// Gives the latest first.
fn lines(user: User, db: State, take entries: List<(EntryKey, Entry)>) -> List<Line> {
  entries.sort_by(((_, entry)) => (entry.day, entry.logged_at))
  entries.reversed().map((((piece_id, number), entry)) => Line {
    piece_id,
    number,
    label: db.labels([piece_id]),
    day: entry.day,
    who: account.name_of(db, entry.by),
    method: entry.method.label,
    note: entry.note,
    hours: entry.hours,
    counted: entry.counted(),
    lowerings: entry.lowerings.map(it => told(db, it)),
    strike: entry.strike.map(it => struck(db, it)),
    may_lower: entry.strike is none and access.may_decide(user),
    may_strike: entry.strike is none
      and db.pieces.read(piece_id, piece => access.may_strike(user, piece, entry)) == true,
  })
}

// Who made each of an entry's corrections and why, oldest first.
pub fn corrections(db: State, entry: Entry) -> List<Text> {
  var remarks = entry.lowerings.map(it => told(db, it))
  if entry.strike is some(strike) { remarks.push(struck(db, strike)) }
  remarks
}

fn struck(db: State, strike: Strike) -> Text {
  "Struck out by {account.name_of(db, strike.by)}: {strike.reason}"
}

fn told(db: State, lowering: Lowering) -> Text {
  "Lowered to {in_hours(lowering.hours)} by {account.name_of(db, lowering.by)}: {lowering.reason}"
}
