// Divides hours among the bones and open pieces, so that they add up to what was worked. A piece's
// *heirs* are the bones and open pieces that have its hours in their labor totals.
import ../share/work { Hours }
import ./labor
import ./lineage
import ./records { PieceId }
import ./state { State }

// `matrix` has the hours of the pieces that have no heirs.
pub data Division { portions: Map<PieceId, Hours> = Map(), matrix: Hours = 0 }

// The division for those pieces' families.
pub fn around(db: State, ids: [PieceId]) -> Division { divide(db, lineage.families(db, ids)) }

// `ids` has to be oldest first, and to have all that came from each of them.
pub fn divide(db: State, ids: [PieceId]) -> Division {
  var division = Division {}

  // Children have higher ids than their parents. So going backward, each piece has been told of its
  // children's heirs by its turn, and no family is walked more than once.
  var told = Map<PieceId, List<PieceId>>()
  for _, id in reverse ids {
    piece = db.pieces.get(id) else panic("no piece is ever deleted")
    var heirs = Set.of(told.swap_remove(id) else []).keys().sorted()
    if piece.is_heir() {
      heirs = [id]
      division.portions[id] = 0
    }

    hand_out(edit division, labor.hours_on(db, Set.of([id])), heirs)
    for parent in piece.parents { told.get_or_insert(parent, []).extend(heirs) }
  }

  division
}

// `heirs` has the oldest first, and those get the leftover hundredths.
fn hand_out(edit division: Division, hours: Hours, heirs: [PieceId]) {
  if heirs.is_empty() {
    division.matrix += hours
    return
  }

  (each_one, leftover) = (hours.units / heirs.size, hours.units % heirs.size)
  for rank, heir in heirs {
    so_far = division.portions.get(heir) else panic("an heir has its turn before its ancestors")
    division.portions[heir] = so_far + Hours.units(each_one + (if rank < leftover { 1 } else { 0 }))
  }
}
