// What each specimen is made of, and what it has cost.
import fields
import server/backend { User }
import ../share/inputs { FieldRecord }
import ../share/specimen { SpecimenId }
import ../share/work { Hours }
import ./access
import ./labor
import ./pieces { Summary }
import ./portions
import ./records { PieceId }
import ./specimens { Named }
import ./state { State }

pub data Tally {
  key id: SpecimenId,
  name: Text,
  hours: Hours,
  block_count: Int,
  bone_count: Int,
  open_count: Int,
  is_complete: Bool,
}

pub Tally is fields.Fields

// `total` is all that the lab's entries count now.
pub data Overview { rows: List<Tally>, total: Hours, may_create: Bool }

// Gives the oldest first, and "No specimen" last.
export query list(user: User, db: State) -> Overview {
  var groups = List.filled(db.specimens.size() + 1, List<PieceId>())
  for id in db.pieces.all().keys() { groups[db.specimen_of(id)].push(id) }
  hours = hours_by_specimen(db)
  rows = List.filled_by(hours.size, id => tally(db, id, groups[id], hours[id]))
  Overview {
    rows: rows[1..] + rows[..1],
    total: hours.sum(it => it),
    may_create: access.may_decide(user),
  }
}

// A specimen's id is its place in the list.
fn hours_by_specimen(db: State) -> List<Hours> {
  var hours = List.filled(db.specimens.size() + 1, Hours.units(0))
  for ((piece, _), entry) in db.entries.all().to_list() {
    hours[db.specimen_of(piece)] += entry.counted()
  }

  hours
}

fn tally(db: State, id: SpecimenId, inside: [PieceId], hours: Hours) -> Tally {
  block_count = inside.count(piece => db.blocks.has(piece))
  open_count = inside.count(piece => db.is_open(piece))
  Tally {
    id,
    name: db.specimen_name(id),
    hours,
    block_count,
    bone_count: inside.count(piece => db.pieces.read(piece, it => it.is_bone()) == true),
    open_count,
    is_complete: block_count > 0 and open_count == 0,
  }
}

pub data Member { key id: PieceId, number: Text, contents: Text, locality: Text }

pub Member is fields.Fields

// A bone or an open piece.
pub data Heir { piece: Summary, labor: Hours, portion: Hours }

pub Heir is fields.Fields

pub data Statement {
  animal: Named,
  hours: Hours,
  blocks: List<Member>,
  heirs: List<Heir>,
  matrix: Hours,
  may_change: Bool,
}

export query of_specimen(user: User, db: State, id: SpecimenId) -> Statement {
  db.check_specimen(id)
  inside = specimens.pieces_in(db, id)
  division = portions.divide(db, inside)
  Statement {
    animal: specimens.named(db, id),
    hours: labor.hours_on(db, Set.of(inside)),
    blocks: inside.filter_map(piece => member(db, piece)),
    heirs: division.portions.map((piece, portion) => heir(db, piece, portion)).reversed(),
    matrix: division.matrix,
    may_change: access.may_decide(user),
  }
}

// This is none for a piece that isn't a block.
fn member(db: State, id: PieceId) -> Member? {
  FieldRecord { number, contents, locality, .. } = (try db.blocks.get(id)).record
  Member { id, number, contents, locality }
}

fn heir(db: State, id: PieceId, portion: Hours) -> Heir {
  Heir { piece: pieces.summary(db, id, db.piece(id)), labor: labor.total(db, id), portion }
}

// Only a bone or an open piece has a portion.
pub data Belonging { animal: Named, portion: Hours? }

export query of_piece(_: User, db: State, id: PieceId) -> Belonging {
  Belonging {
    animal: specimens.named(db, db.specimen_of(id)),
    portion: if db.piece(id).is_heir() { portions.around(db, [id]).portions.get(id) } else { none },
  }
}
