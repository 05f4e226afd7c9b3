// How much work has gone into a piece.
import ../share/work { Hours }
import ./lineage
import ./records { Entry, EntryKey, PieceId }
import ./state { State }
import ./sums

// What a total has to come to, in hundredths of an hour. This goes once through the lab's entries,
// so it can't count one twice, however many routes lead to it.
pub spec fn logged_on(db: State, ids: [PieceId]) -> Int {
  db.entries.entries().sum(row => share_of(row, ids))
}

spec fn share_of(row: (EntryKey, Entry), ids: [PieceId]) -> Int {
  ((piece, _), entry) = row
  if ids.has(piece) { records.hundredths_now(entry) } else { 0 }
}

// A piece's labor total.
pub fn total(db: State, id: PieceId) -> Hours {
  claim result == entries_behind(db, id).sum(((_, entry)) => entry.counted())
  claim result.units == logged_on(db, lineage.ancestry(db, id))

  listed = entries_behind(db, id)
  proof adds_up(db, listed, lineage.ancestry(db, id))
  listed.sum(((_, entry)) => entry.counted())
}

// Every entry in a piece's ancestry, once.
pub fn entries_behind(db: State, id: PieceId) -> List<(EntryKey, Entry)> {
  claim has_each_once(db, result, lineage.ancestry(db, id))

  entries_on(db, lineage.ancestry(db, id))
}

// The part of that total which other pieces' totals count too, since it was logged before they were
// split away. A side branch that has all been finished as matrix shares nothing.
pub fn shared(db: State, id: PieceId) -> Hours {
  earlier = lineage.ancestry(db, id)[1..].sorted()

  // Children have higher ids than their parents, so going backward settles each ancestor's children
  // before it. `ruled_out` has the pieces through which nothing is shared.
  var shared_ones = Set<PieceId>(), ruled_out = Set.of([id])
  for _, ancestor in reverse earlier {
    children = lineage.links(db, ancestor, :onward)
    is_shared = children.any(child => shared_ones.has(child))
      or lineage.leads_to_fossil(db, children, edit ruled_out)
    if is_shared { shared_ones.add(ancestor) } else { ruled_out.add(ancestor) }
  }

  hours_on(db, shared_ones)
}

// The hours that were logged on a block, or on anything that came from it.
pub fn to_date(db: State, block: PieceId) -> Hours {
  claim result.units == logged_on(db, lineage.descent(db, block))

  descent = lineage.descent(db, block)
  listed = entries_on(db, descent)
  proof adds_up(db, listed, descent)
  listed.sum(((_, entry)) => entry.counted())
}

// The hours that were logged on just these pieces.
pub fn hours_on(db: State, ids: Set<PieceId>) -> Hours {
  claim result.units == logged_on(db, ids.keys())

  listed = entries_on(db, ids.keys())
  proof adds_up(db, listed, ids.keys())
  listed.sum(((_, entry)) => entry.counted())
}

proof fn adds_up(db: State, listed: [(EntryKey, Entry)], ids: [PieceId]) {
  require has_each_once(db, listed, ids)
  claim listed.sum(((_, entry)) => entry.counted()).units == logged_on(db, ids)

  sums.same_sum(listed, db.entries.entries(), row => share_of(row, ids))
}

// Whether `listed` has the entries that were logged on those pieces, each once, and no others.
spec fn has_each_once(db: State, listed: [(EntryKey, Entry)], ids: [PieceId]) -> Bool {
  has_no_strangers = every (key, entry) in listed {
    ids.has(key.0) and identical(db.entries.row(key), some(entry))
  }

  misses_none = every key: EntryKey {
    if ids.has(key.0) and db.entries.row(key) is not none {
      any (found, _) in listed { found == key }
    }
  }

  has_no_repeats = every i in 0..listed.size {
    every j in 0..i { listed[i].0 != listed[j].0 }
  }

  has_no_strangers and misses_none and has_no_repeats
}

fn entries_on(db: State, ids: [PieceId]) -> List<(EntryKey, Entry)> {
  proved require every i in 0..ids.size {
    every j in 0..i { ids[i] != ids[j] }
  }

  claim has_each_once(db, result, ids)

  var listed = List<(EntryKey, Entry)>()
  for done, id in ids {
    invariant has_each_once(db, listed, ids[..done])

    listed.append(entries_on_one(db, id))
  }

  listed
}

fn entries_on_one(db: State, id: PieceId) -> List<(EntryKey, Entry)> {
  claim has_each_once(db, result, [id])

  db.entries.all().under(id).to_list()
}

// The part of a piece's total that was logged on the pieces in `ids`.
pub spec fn inherited(db: State, heir: PieceId, ids: [PieceId]) -> Int {
  db.entries.entries()
    .sum(row => if lineage.comes_from(db, heir, row.0.0) { share_of(row, ids) } else { 0 })
}

// Whether an amount is no more than a piece's labor total, and isn't negative.
pub spec fn is_within_total(db: State, id: PieceId, hundredths: Int) -> Bool {
  hundredths >= 0 and every line: List<PieceId> {
    if lineage.is_line(db, line, id, :back) { hundredths <= logged_on(db, line) }
  }
}

pub proof fn inherits_no_more(db: State, heir: PieceId, ids: [PieceId], hundredths: Int) {
  require 0 <= hundredths <= inherited(db, heir, ids)
  claim is_within_total(db, heir, hundredths)

  prove every line: List<PieceId> {
    if lineage.is_line(db, line, heir, :back) { inherited(db, heir, ids) <= logged_on(db, line) }
  } by {
    prove every id: PieceId {
      if lineage.comes_from(db, heir, id) { line.has(id) }
    } by {
      unfold lineage.comes_from(db, heir, id)
    }
  }
}

// These two add up a list of pieces from its end.
pub proof fn one_more(db: State, ids: [PieceId], at: Int) {
  require lineage.is_oldest_first(ids) and 0 <= at < ids.size
  claim logged_on(db, ids[at..]) == logged_on(db, ids[at + 1..]) + logged_on(db, [ids[at]])
}

pub proof fn one_more_inherited(db: State, heir: PieceId, ids: [PieceId], at: Int) {
  require lineage.is_oldest_first(ids) and 0 <= at < ids.size
  claim inherited(db, heir, ids[at + 1..]) >= 0
  claim inherited(db, heir, ids[at..])
    == inherited(db, heir, ids[at + 1..])
      + (if lineage.comes_from(db, heir, ids[at]) { logged_on(db, [ids[at]]) } else { 0 })
}

// No piece is credited with more hours than the whole lab has logged.
pub proof fn makes_up_no_hours(db: State, id: PieceId) {
  claim total(db, id).units <= db.entries.entries().sum(((_, entry)) => entry.hours.units)
}

// A split or a join loses no hours: a piece has at least the labor of each of its parents.
pub proof fn loses_no_hours(db: State, id: PieceId, parent: PieceId) {
  require db.pieces.row(id) is some(piece) and piece.parents.has(parent)

  claim total(db, parent) <= total(db, id)

  lineage.keeps_ancestors(db, id, parent)
  (rows, own, parents) =
    (db.entries.entries(), lineage.ancestry(db, id), lineage.ancestry(db, parent))
  sum_le(rows, row => share_of(row, parents), row => share_of(row, own))
}
