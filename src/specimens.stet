// The animals that the blocks belong to.
import calls { Edit }
import fields
import unicode
import server/backend { Staff, User }
import ../share/inputs { Name }
import ../share/specimen { SpecimenId, no_specimen, no_specimen_name }
import ./lineage
import ./names { check_for_specimen }
import ./records { PieceId, Specimen }
import ./state { State }

// A specimen, or "No specimen", as a link or a form shows it.
pub data Named { key id: SpecimenId, name: Text }

pub Named is fields.Fields

pub fn named(db: State, id: SpecimenId) -> Named { Named { id, name: db.specimen_name(id) } }

// Gives the oldest first, and "No specimen" last.
export query names(_: User, db: State) -> List<Named> { all_ids(db).map(id => named(db, id)) }

pub fn all_ids(db: State) -> List<SpecimenId> { db.specimens.all().keys() + [no_specimen] }

// Its blocks and all that came from them, oldest first.
pub fn pieces_in(db: State, id: SpecimenId) -> List<PieceId> {
  claim lineage.is_oldest_first(result)
  claim every piece: PieceId {
    result.has(piece) == (db.pieces.row(piece) is not none and db.specimen_of(piece) == id)
  }

  db.pieces.all().keys().filter(piece => db.specimen_of(piece) == id)
}

export mutation create(_: Staff, edit db: State, name: Name) -> SpecimenId {
  id = db.specimens.size() + 1
  _ = set_name(edit db, id, name)
  id
}

export mutation rename(_: Staff, edit db: State, id: SpecimenId, change: Edit<Name>) -> Name {
  if id == no_specimen { fail calls.invalid("“{no_specimen_name}” can't be renamed.") }
  animal = db.specimens.get(id) else fail calls.not_found("There's no such specimen.")
  set_name(edit db, id, change.over(animal.name))
}

fn set_name(edit db: State, id: SpecimenId, typed: Name) -> Name {
  check_for_specimen(db, id, typed)
  name: Name = unicode.trim(typed)
  db.specimens.put(id, Specimen { name })
  name
}
