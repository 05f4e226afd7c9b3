// The pieces that a drawing of one piece's ancestry shows.
import server/backend { User }
import ../share/work { Hours }
import ./labor
import ./lineage
import ./pieces { Summary }
import ./records { PieceId }
import ./state { State }

// A side branch is a piece that was split away from an ancestor, or joined to a descendant. It's
// there to show where the rest of the rock went, or came from.
pub type Kinship = ancestor | itself | descendant | side_branch

// `hours` were logged on the piece itself. `parents` leaves out any that the drawing doesn't show.
pub data Relative {
  piece: Summary,
  kinship: Kinship,
  is_block: Bool,
  hours: Hours,
  parents: List<PieceId>,
}

// Every piece comes after its parents.
export query of_piece(_: User, db: State, id: PieceId) -> List<Relative> {
  kinships = kinships_with(db, id)
  kinships.keys().sorted().map(relative => {
    piece = db.piece(relative)
    Relative {
      piece: pieces.summary(db, relative, piece),
      kinship: kinships.get(relative) else panic("that's one of its keys"),
      is_block: piece.parents.is_empty(),
      hours: labor.hours_on(db, Set.of([relative])),
      parents: piece.parents.filter(parent => kinships.has(parent)),
    }
  })
}

fn kinships_with(db: State, id: PieceId) -> Map<PieceId, Kinship> {
  (ancestry, descent) = (lineage.ancestry(db, id), lineage.descent(db, id))
  split_away = ancestry.flat_map(ancestor => db.piece(ancestor).children())
  joined_on = descent.flat_map(descendant => db.piece(descendant).parents)

  var kinships = Map<PieceId, Kinship>()
  for other in split_away + joined_on { kinships[other] = :side_branch }
  for ancestor in ancestry { kinships[ancestor] = :ancestor }
  for descendant in descent { kinships[descendant] = :descendant }
  kinships[id] = :itself
  kinships
}
