// The time that preparators log, and what they spend it on.

pub type Hours = Decimal(2)

// The time in one entry.
pub type Stint = Hours where 0 < it <= 24, "Enter more than 0 hours, and up to 24."

pub table Method | label: Str {
  air_scribe     | "Air scribe"
  hand_tools     | "Hand tools"
  acid           | "Acid bath"
  consolidating  | "Consolidating"
  gluing         | "Fitting and gluing"
  jacket         | "Jacket or cradle"
  other          | "Other"
}

// Adds up the hours under each name that has any. The largest comes first.
pub fn subtotals(items: [(Text, Hours)]) -> List<(Text, Hours)> {
  var totals = Map<Text, Hours>()
  for (name, hours) in items {
    if hours > 0 { totals.get_or_insert(name, 0) += hours }
  }

  totals
    .map((name, hours) => (copy name, hours))
    .sorted_by(((name, hours)) => (-hours.units, copy name))
}

// As in "2 h" or "1.25 h".
pub fn in_hours(hours: Hours) -> Text {
  exact = hours.text()
  "{exact.strip_suffix(".00") else exact.strip_suffix("0") else exact} h"
}

expect (in_hours(0), in_hours(10), in_hours(1.5), in_hours(0.05))
  == ("0 h", "10 h", "1.5 h", "0.05 h")
