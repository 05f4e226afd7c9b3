// How much work has gone into a piece.
import ../share/work { Hours }
import ./lineage
import ./records { Entry, EntryKey, PieceId }
import ./state { State }

// A piece's labor total.
pub fn total(db: State, id: PieceId) -> Hours {
  claim result == entries_behind(db, id)
    .sum(((_, entry)) => if entry.strike is none { entry.hours } else { 0 })

  entries_behind(db, id).sum(((_, entry)) => entry.counted())
}

// Every entry in a piece's ancestry, once.
pub fn entries_behind(db: State, id: PieceId) -> List<(EntryKey, Entry)> {
  claim has_each_once(db, result, lineage.ancestry(db, id))

  entries_on(db, lineage.ancestry(db, id))
}

// The part of that total which other pieces' totals count too, since it was logged before they were
// split away.
pub fn shared(db: State, id: PieceId) -> Hours {
  ancestry = Set.of(lineage.ancestry(db, id))
  forks = ancestry.keys().filter(ancestor => {
    ancestor != id and lineage.links(db, ancestor, :onward).any(child => not ancestry.has(child))
  })

  hours_on(db, Set.of(forks.flat_map(fork => lineage.ancestry(db, fork))))
}

// The hours that were logged on just these pieces.
pub fn hours_on(db: State, ids: Set<PieceId>) -> Hours {
  entries_on(db, ids.keys()).sum(((_, entry)) => entry.counted())
}

// Whether `listed` has the entries that were logged on those pieces, each once, and no others.
spec fn has_each_once(db: State, listed: [(EntryKey, Entry)], ids: [PieceId]) -> Bool {
  has_no_strangers = every (key, entry) in listed {
    ids.has(key.0) and identical(db.entries.row(key), some(entry))
  }

  misses_none = every key: EntryKey {
    if ids.has(key.0) and db.entries.row(key) is not none {
      any (found, _) in listed { found == key }
    }
  }

  has_no_repeats = every i in 0..listed.size {
    every j in 0..i { listed[i].0 != listed[j].0 }
  }

  has_no_strangers and misses_none and has_no_repeats
}

fn entries_on(db: State, ids: [PieceId]) -> List<(EntryKey, Entry)> {
  proved require every i in 0..ids.size {
    every j in 0..i { ids[i] != ids[j] }
  }

  claim has_each_once(db, result, ids)

  var listed = List<(EntryKey, Entry)>()
  for done, id in ids {
    invariant has_each_once(db, listed, ids[..done])

    listed.append(entries_on_one(db, id))
  }

  listed
}

fn entries_on_one(db: State, id: PieceId) -> List<(EntryKey, Entry)> {
  claim has_each_once(db, result, [id])

  db.entries.all().under(id).to_list()
}
