// What each specimen is made of, and what it has cost.
import fields
import server/backend { User }
import ../share/inputs { FieldRecord }
import ../share/specimen { SpecimenId }
import ../share/work { Hours }
import ./access
import ./labor
import ./pieces { Summary }
import ./portions
import ./records { PieceId }
import ./specimens { Named }
import ./state { State }

pub data Member { key id: PieceId, number: Text, contents: Text, locality: Text }

pub Member is fields.Fields

// A bone or an open piece.
pub data Heir { piece: Summary, labor: Hours, portion: Hours }

pub Heir is fields.Fields

pub data Statement {
  animal: Named,
  hours: Hours,
  blocks: List<Member>,
  heirs: List<Heir>,
  matrix: Hours,
  may_change: Bool,
}

export query of_specimen(user: User, db: State, id: SpecimenId) -> Statement {
  db.check_specimen(id)
  inside = specimens.pieces_in(db, id)
  division = portions.divide(db, inside)
  Statement {
    animal: specimens.named(db, id),
    hours: labor.hours_on(db, Set.of(inside)),
    blocks: inside.filter_map(piece => member(db, piece)),
    heirs: division.portions.map((piece, portion) => heir(db, piece, portion)).reversed(),
    matrix: division.matrix,
    may_change: access.may_decide(user),
  }
}

// This is none for a piece that isn't a block.
fn member(db: State, id: PieceId) -> Member? {
  FieldRecord { number, contents, locality, .. } = (try db.blocks.get(id)).record
  Member { id, number, contents, locality }
}

fn heir(db: State, id: PieceId, portion: Hours) -> Heir {
  Heir { piece: pieces.summary(db, id, db.piece(id)), labor: labor.total(db, id), portion }
}

// Only a bone or an open piece has a portion.
pub data Belonging { animal: Named, portion: Hours? }

export query of_piece(_: User, db: State, id: PieceId) -> Belonging {
  Belonging {
    animal: specimens.named(db, db.specimen_of(id)),
    portion: if db.piece(id).is_heir() { portions.around(db, [id]).portions.get(id) } else { none },
  }
}
