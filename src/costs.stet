// What each specimen is made of, and what it has cost.
import fields
import server/backend { User }
import ../share/inputs { FieldRecord }
import ../share/specimen { SpecimenId }
import ./access
import ./records { PieceId }
import ./specimens { Named }
import ./state { State }

pub data Member { key id: PieceId, number: Text, contents: Text, locality: Text }

pub Member is fields.Fields

pub data Statement { animal: Named, blocks: List<Member>, may_change: Bool }

export query of_specimen(user: User, db: State, id: SpecimenId) -> Statement {
  animal = specimens.named(db, id)
  inside = specimens.pieces_in(db, id)
  Statement {
    animal,
    blocks: inside.filter_map(piece => member(db, piece)),
    may_change: access.may_decide(user),
  }
}

// This is none for a piece that isn't a block.
fn member(db: State, id: PieceId) -> Member? {
  FieldRecord { number, contents, locality, .. } = (try db.blocks.get(id)).record
  Member { id, number, contents, locality }
}
