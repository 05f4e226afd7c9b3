// How long someone has worked on one day, over all of their pieces. The mutation that logs hours
// and the rule that limits them each add that up in their own way, so that one slip can't blind
// both.
import time
import ../share/work { Hours }
import ./records { Entry }
import ./state { State }
import ./sums

// The mutation's sum, of the entries that an index has for that person and day.
pub fn hours_worked(db: State, person_id: Str, day: time.Date) -> Hours {
  claim result.units == hundredths_logged(db, person_id, day)

  own = db.entries.all_with_key(it => it.worker_day, (person_id, day)).to_list()
  proof sums.same_sum(own, db.entries.entries(), row => share_of(row.1, person_id, day))
  Hours.units(own.sum(((_, entry)) => entry.counted().units))
}

// The rule's sum, which looks at each of the day's entries.
pub fn recount(db: State, person_id: Str, day: time.Date) -> Hours {
  claim result.units == hundredths_logged(db, person_id, day)

  of_day = db.entries.all_with_key(it => it.day, day).to_list()
  proof sums.same_sum(of_day, db.entries.entries(), row => share_of(row.1, person_id, day))
  Hours.units(of_day.sum(((_, entry)) => {
    if entry.by == person_id { entry.counted().units } else { 0 }
  }))
}

// What both have to come to. This goes through the whole table, and uses no index.
pub spec fn hundredths_logged(db: State, person_id: Str, day: time.Date) -> Int {
  db.entries.entries().sum(row => share_of(row.1, person_id, day))
}

spec fn share_of(entry: Entry, person_id: Str, day: time.Date) -> Int {
  if entry.by == person_id and entry.day == day { records.hundredths_now(entry) } else { 0 }
}
