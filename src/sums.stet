// A lemma for adding up some of a table's entries. Nothing here runs.
import ./records { Entry, EntryKey }

pub type Row = (EntryKey, Entry)

// A list that has each row with any `amount`, once, adds up to as much as all of the rows do.
pub proof fn same_sum(listed: [Row], all: [Row], amount: fn(Row) -> Int) {
  require listed.all_distinct(row => row.0) and all.all_distinct(row => row.0)
  require every row in listed {
    any other in all { identical(other, row) }
  }

  require every row in all {
    amount(row) == 0 or any other in listed { other.0 == row.0 }
  }

  claim listed.sum(amount) == all.sum(amount)
  decreases listed.size

  if listed.last() is some(last) and all.find_where(row => row.0 == last.0) is some(at) {
    distinct_without(all, at, row => row.0)
    sum_without(all, at, amount)
    same_sum(listed[..listed.size - 1], all.without(at), amount)
  }
}
