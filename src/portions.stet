// Divides hours among the bones and open pieces, so that they add up to what was worked. A piece's
// *heirs* are the bones and open pieces that have its hours in their labor totals.
import ../share/work { Hours }
import ./labor
import ./lineage
import ./records { PieceId }
import ./state { State }

// `matrix` has the hours of the pieces that have no heirs.
pub data Division { portions: Map<PieceId, Hours> = Map(), matrix: Hours = 0 }

// The division for those pieces' families.
pub fn around(db: State, ids: [PieceId]) -> Division {
  claim is_within_totals(db, result)
  claim every id in ids { result.portions.has(id) == is_heir(db, id) }

  divide(db, lineage.families(db, ids))
}

// Whether no portion is negative, or more than its piece's labor total.
pub spec fn is_within_totals(db: State, division: Division) -> Bool {
  every id, portion in division.portions { labor.is_within_total(db, id, portion.units) }
}

// The portions and the matrix together, in hundredths of an hour.
pub spec fn handed_out(division: Division) -> Int {
  division.portions.values().sum(portion => portion.units) + division.matrix.units
}

pub spec fn is_heir(db: State, id: PieceId) -> Bool {
  stage = db.pieces.row(id)?.stage
  stage is some(:working | :handed_in)
    or (stage is some(:finished(finish)) and finish.outcome is :bone)
}

// `ids` has to be oldest first, and to have all that came from each of them.
pub fn divide(db: State, ids: [PieceId]) -> Division {
  proved require lineage.is_oldest_first(ids)
  claim handed_out(result) == labor.logged_on(db, ids)
  claim every id: PieceId { result.portions.has(id) == (ids.has(id) and is_heir(db, id)) }
  claim is_within_totals(db, result)

  var division = Division {}

  // Children have higher ids than their parents. So going backward, each piece has been told of its
  // children's heirs by its turn, and no family is walked more than once.
  var told = Map<PieceId, List<PieceId>>()
  for at, id in reverse ids {
    invariant handed_out(division) == labor.logged_on(db, ids[at..])
    invariant every it: PieceId {
      division.portions.has(it) == (ids[at..].has(it) and is_heir(db, it))
    }

    invariant every heir, portion in division.portions {
      0 <= portion.units <= labor.inherited(db, heir, ids[at..])
    }

    invariant every parent, listed in told { all_come_from(db, listed, parent) }

    piece = db.pieces.get(id) else panic("no piece is ever deleted")
    var heirs = Set.of(told.swap_remove(id) else []).keys().sorted()
    if piece.is_heir() {
      heirs = [id]
      division.portions[id] = 0
    }

    prove all_come_from(db, heirs, id) by { lineage.comes_from_itself(db, id) }
    hand_out(edit division, labor.hours_on(db, Set.of([id])), heirs)
    proof labor.one_more(db, ids, at)
    prove every heir, portion in division.portions {
      0 <= portion.units <= labor.inherited(db, heir, ids[at..])
    } by {
      labor.one_more_inherited(db, heir, ids, at)
    }

    for parent in piece.parents {
      invariant every other, listed in told { all_come_from(db, listed, other) }

      prove every heir in heirs { lineage.comes_from(db, heir, parent) } by {
        lineage.comes_from_parent(db, heir, id, parent)
      }

      told.get_or_insert(parent, []).extend(heirs)
    }
  }

  prove every heir, portion in division.portions {
    labor.is_within_total(db, heir, portion.units)
  } by {
    labor.inherits_no_more(db, heir, ids, portion.units)
  }

  division
}

spec fn all_come_from(db: State, heirs: [PieceId], id: PieceId) -> Bool {
  every heir in heirs { lineage.comes_from(db, heir, id) }
}

// `heirs` has the oldest first, and those get the leftover hundredths.
fn hand_out(edit division: Division, hours: Hours, heirs: [PieceId]) {
  proved require lineage.is_oldest_first(heirs) and hours >= 0
  claim handed_out(division) == handed_out(old division) + hours.units
  claim division.matrix == (old division).matrix + (if heirs.is_empty() { hours } else { 0 })
  claim every id: PieceId {
    division.portions.has(id) == (old division).portions.has(id)
      and 0 <= gain(old division, division, id) <= (if heirs.has(id) { hours.units } else { 0 })
  }

  if heirs.is_empty() {
    division.matrix += hours
    return
  }

  (each_one, leftover) = (hours.units / heirs.size, hours.units % heirs.size)
  for rank, heir in heirs {
    invariant division.matrix == (old division).matrix
    invariant handed_out(division)
      == handed_out(old division) + rank * each_one + min(rank, leftover)
    invariant every id: PieceId {
      division.portions.has(id) == (old division).portions.has(id)
        and 0
          <= gain(old division, division, id)
          <= (if heirs[..rank].has(id) { hours.units } else { 0 })
    }

    so_far = division.portions.get(heir) else panic("an heir has its turn before its ancestors")
    division.portions[heir] = so_far + Hours.units(each_one + (if rank < leftover { 1 } else { 0 }))
  }
}

spec fn gain(before: Division, after: Division, id: PieceId) -> Int {
  (after.portions.get(id)?.units else 0) - (before.portions.get(id)?.units else 0)
}
