// What each specimen is made of, and what it has cost.
import fields
import server/backend { User }
import ../share/inputs { FieldRecord }
import ../share/specimen { SpecimenId }
import ../share/work { Hours }
import ./access
import ./labor
import ./pieces { Summary }
import ./portions { Division }
import ./records { Entry, EntryKey, PieceId }
import ./specimens { Named }
import ./state { State }

pub data Tally {
  key id: SpecimenId,
  name: Text,
  hours: Hours,
  block_count: Int,
  bone_count: Int,
  open_count: Int,
  is_complete: Bool,
}

pub Tally is fields.Fields

// `total` is all that the lab's entries count now.
pub data Overview { rows: List<Tally>, total: Hours, may_create: Bool }

// Gives the oldest first, and "No specimen" last.
export query list(user: User, db: State) -> Overview {
  claim succeeds
    and result.total.units == db.entries.entries().sum(row => records.hundredths_now(row.1))
  claim succeeds and result.rows.sum(row => row.hours.units) == result.total.units
  claim succeeds and every row in result.rows {
    row.hours.units == logged_in(db, row.id, db.entries.entries())
  }

  var groups = List.filled(db.specimens.size() + 1, List<PieceId>())
  for id in db.pieces.all().keys() { groups[db.specimen_of(id)].push(id) }
  hours = hours_by_specimen(db)
  rows = List.filled_by(hours.size, id => tally(db, id, groups[id], hours[id]))
  prove rows.map(row => row.hours.units) == hours.map(it => it.units)
  proof sum_join(rows[1..], rows[..1], row => row.hours.units)
  proof sum_join(rows[..1], rows[1..], row => row.hours.units)
  Overview {
    rows: rows[1..] + rows[..1],
    total: Hours.units(hours.sum(it => it.units)),
    may_create: access.may_decide(user),
  }
}

// A specimen's id is its place in the list.
fn hours_by_specimen(db: State) -> List<Hours> {
  claim result.size == db.specimens.size() + 1
  claim result.sum(it => it.units) == db.entries.entries().sum(row => records.hundredths_now(row.1))
  claim every id, it in result { it.units == logged_in(db, id, db.entries.entries()) }

  var hours = List.filled(db.specimens.size() + 1, Hours.units(0))
  rows = db.entries.all().to_list()
  for done, ((piece, _), entry) in rows {
    invariant hours.size == db.specimens.size() + 1
    invariant hours.sum(it => it.units) == rows[..done].sum(row => records.hundredths_now(row.1))
    invariant every id, it in hours { it.units == logged_in(db, id, rows[..done]) }

    hours[db.specimen_of(piece)] += entry.counted()
  }

  hours
}

// What those entries count now, in hundredths of an hour, if their pieces are in the specimen.
spec fn logged_in(db: State, id: SpecimenId, rows: [(EntryKey, Entry)]) -> Int {
  rows.sum(row => if db.specimen_of(row.0.0) == id { records.hundredths_now(row.1) } else { 0 })
}

fn tally(db: State, id: SpecimenId, inside: [PieceId], hours: Hours) -> Tally {
  block_count = inside.count(piece => db.blocks.has(piece))
  open_count = inside.count(piece => db.is_open(piece))
  Tally {
    id,
    name: db.specimen_name(id),
    hours,
    block_count,
    bone_count: inside.count(piece => db.pieces.read(piece, it => it.is_bone()) == true),
    open_count,
    is_complete: block_count > 0 and open_count == 0,
  }
}

pub data Member { key id: PieceId, number: Text, contents: Text, locality: Text }

pub Member is fields.Fields

// A bone or an open piece.
pub data Heir { piece: Summary, labor: Hours, portion: Hours }

pub Heir is fields.Fields

pub data Statement {
  animal: Named,
  hours: Hours,
  blocks: List<Member>,
  heirs: List<Heir>,
  matrix: Hours,
  may_change: Bool,
}

export query of_specimen(user: User, db: State, id: SpecimenId) -> Statement {
  claim if succeeds {
    result.hours.units == labor.logged_on(db, specimens.pieces_in(db, id))
  }

  claim if succeeds {
    result.heirs.sum(it => it.portion.units) + result.matrix.units == result.hours.units
  }

  claim if succeeds {
    every it in result.heirs {
      it.labor == labor.total(db, it.piece.id) and 0 <= it.portion <= it.labor
    }
  }

  claim if succeeds {
    every piece: PieceId {
      (any it in result.heirs { it.piece.id == piece })
        == (portions.is_heir(db, piece) and db.specimen_of(piece) == id)
    }
  }

  db.check_specimen(id)
  inside = specimens.pieces_in(db, id)
  division = portions.divide(db, inside)
  Statement {
    animal: specimens.named(db, id),
    hours: labor.hours_on(db, Set.of(inside)),
    blocks: inside.filter_map(piece => member(db, piece)),
    heirs: heirs_in(db, division),
    matrix: division.matrix,
    may_change: access.may_decide(user),
  }
}

// This is none for a piece that isn't a block.
fn member(db: State, id: PieceId) -> Member? {
  FieldRecord { number, contents, locality, .. } = (try db.blocks.get(id)).record
  Member { id, number, contents, locality }
}

// Gives the oldest first, which `divide` came to last.
fn heirs_in(db: State, division: Division) -> List<Heir> {
  proved require portions.is_within_totals(db, division)
  claim if succeeds {
    result.sum(it => it.portion.units) + division.matrix.units == portions.handed_out(division)
  }

  claim if succeeds {
    every it in result {
      it.labor == labor.total(db, it.piece.id) and 0 <= it.portion <= it.labor
    }
  }

  claim if succeeds {
    every id: PieceId {
      (any it in result { it.piece.id == id }) == division.portions.has(id)
    }
  }

  var heirs = List<Heir>()
  for id, portion in division.portions {
    heirs.push(Heir {
      piece: pieces.summary(db, id, db.piece(id)),
      labor: labor.total(db, id),
      portion,
    })
  }

  heirs.reversed()
}

// Only a bone or an open piece has a portion.
pub data Belonging { animal: Named, portion: Hours? }

export query of_piece(_: User, db: State, id: PieceId) -> Belonging {
  claim if succeeds {
    result.animal.id == db.specimen_of(id)
      and (result.portion is not none) == portions.is_heir(db, id)
  }

  claim if succeeds and result.portion is some(portion) { 0 <= portion <= labor.total(db, id) }

  Belonging {
    animal: specimens.named(db, db.specimen_of(id)),
    portion: if db.piece(id).is_heir() { portions.around(db, [id]).portions.get(id) } else { none },
  }
}
