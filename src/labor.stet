// How much work has gone into a piece.
import ../share/work { Hours }
import ./lineage
import ./records { PieceId }
import ./state { State }

// A piece's labor total.
pub fn total(db: State, id: PieceId) -> Hours { hours_on(db, lineage.ancestry(db, id)) }

// The part of that total which other pieces' totals count too, since it was logged before they were
// split away.
pub fn shared(db: State, id: PieceId) -> Hours {
  ancestry = Set.of(lineage.ancestry(db, id))
  forks = ancestry.keys().filter(ancestor => {
    ancestor != id and lineage.links(db, ancestor, :onward).any(child => not ancestry.has(child))
  })

  hours_on(db, Set.of(forks.flat_map(fork => lineage.ancestry(db, fork))).keys())
}

// The hours that were logged on just these pieces.
pub fn hours_on(db: State, ids: [PieceId]) -> Hours {
  ids.sum(id => db.entries.all().under(id).values().sum(entry => entry.counted()))
}
