// A specimen's hours from one day through another, on its screen and as a spreadsheet.
import calls
import csv
import error
import time
import server/backend { Request, User }
import server/http
import server/sheets
import ../share/specimen { SpecimenId }
import ../share/work { Hours, subtotals }
import ./account
import ./ledger
import ./records { Entry, EntryKey }
import ./state { database, State }

// Both days count, and either may be left out.
pub data Period { first: time.Date? = none, last: time.Date? = none }

Period is http.Query

fn Period.has(self, day: time.Date) -> Bool { (@first else day) <= day <= (@last else day) }

pub data Report {
  period: Period,
  hours: Hours,
  by_person: List<(Text, Hours)>,
  by_method: List<(Text, Hours)>,
}

export query of_specimen(_: User, db: State, id: SpecimenId, period: Period) -> Report {
  claim if succeeds {
    result.hours.units == db.entries.entries()
      .sum(row => if belongs(db, row, id, period) { records.hundredths_now(row.1) } else { 0 })
  }

  check(db, id, period)
  entries = entries_in(db, id, period)
  Report {
    period,
    hours: entries.sum(((_, entry)) => entry.counted()),
    by_person: subtotals(entries.map(((_, it)) => (account.name_of(db, it.by), it.counted()))),
    by_method: subtotals(entries.map(((_, it)) => (Text(it.method.label), it.counted()))),
  }
}

spec fn belongs(db: State, row: (EntryKey, Entry), id: SpecimenId, period: Period) -> Bool {
  ((piece, _), entry) = row
  is_too_early = period.first is some(first) and entry.day < first
  is_too_late = period.last is some(last) and entry.day > last
  db.specimen_of(piece) == id and not is_too_early and not is_too_late
}

fn check(db: State, id: SpecimenId, period: Period) {
  db.check_specimen(id)
  if period.first is some(first) and period.last is some(last) and last < first {
    fail calls.invalid("The last day can't be before the first.", field: "last")
  }
}

fn entries_in(db: State, id: SpecimenId, period: Period) -> List<(EntryKey, Entry)> {
  db.entries.all()
    .to_list()
    .filter((((piece, _), entry)) => { db.specimen_of(piece) == id and period.has(entry.day) })
}

// The period's entries, oldest day first. Those that were struck out are there too.
pub fn download(
  _: http.SignedIn<Text>,
  id: SpecimenId,
  period: Period,
  request: Request,
) -> http.Response {
  database.read(request, db => {
    check(db, id, period) catch refusal {
      if refusal.kind is :not_found { fail error.not_found() }
      fail error.bad_request("the last day can't be before the first")
    }

    var sheet = csv.Writer.for_people(',', [:general, :words, :words, :words, :words])
    sheet.write_row(headings)
    entries = entries_in(db, id, period).sorted_by(((_, entry)) => (entry.day, entry.logged_at))
    for (key, entry) in entries { sheet.write_row(cells_of(db, key, entry)) }
    sheets.download("specimen-{id}-hours.csv", sheet)
  })
}

const headings: List<Text> = [
  "Day", "Piece", "Person", "Method", "Note", "Hours first logged", "Hours now", "Corrections",
]

fn cells_of(db: State, key: EntryKey, entry: Entry) -> List<Text> {
  [
    "{entry.day}",
    db.labels([key.0]),
    account.name_of(db, entry.by),
    entry.method.label,
    entry.note,
    entry.hours.text(),
    entry.counted().text(),
    ledger.corrections(db, entry).join("; "),
  ]
}
