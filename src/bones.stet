// The finished bones, and the labor that each one took.
import csv
import fields
import time
import server/backend { Request, User }
import server/http
import server/sheets
import ../share/work { Hours }
import ./labor
import ./lineage
import ./portions
import ./records { PieceId }
import ./specimens { Named }
import ./state { database, State }

// `shared` is the part of `labor` that other bones' or open pieces' totals count too.
pub data Bone {
  key id: PieceId,
  label: Text,
  name: Text,
  catalog_number: Text,
  blocks: Text,
  finished_at: Moment,
  labor: Hours,
  shared: Hours,
  animal: Named,
  portion: Hours,
}

pub Bone is fields.Fields

export query list(_: User, db: State) -> List<Bone> {
  claim succeeds and are_the_bones(db, result)

  all_bones(db)
}

// Whether `listed` has each finished bone, with its own label and labor, and nothing else.
spec fn are_the_bones(db: State, listed: [Bone]) -> Bool {
  has_each = every id: PieceId {
    (any bone in listed { bone.id == id })
      == (db.pieces.row(id)?.stage is some(:finished(finish)) and finish.outcome is :bone)
  }

  has_each and every bone in listed {
    db.pieces.row(bone.id)?.label == bone.label
      and bone.labor == labor.total(db, bone.id)
      and bone.shared == labor.shared(db, bone.id)
      and bone.animal.id == db.specimen_of(bone.id)
      and 0 <= bone.portion <= bone.labor
  }
}

// Gives the latest to be finished first.
fn all_bones(db: State) -> List<Bone> {
  claim are_the_bones(db, result)

  finished = db.pieces.all_by(it => it.bone_finished).reversed().to_list()
  division = portions.around(db, finished.map(((id, _)) => id))
  finished.map(((id, piece)) => {
    :finished(finish) = piece.stage else panic("only finished pieces are in that index")
    Bone {
      id,
      label: piece.label,
      name: piece.name,
      catalog_number: finish.catalog_number,
      blocks: db.labels(lineage.source_blocks(db, id)),
      finished_at: finish.at,
      labor: labor.total(db, id),
      shared: labor.shared(db, id),
      animal: specimens.named(db, db.specimen_of(id)),
      portion: division.portions.get(id) else panic("every bone has a portion"),
    }
  })
}

// The same list, as a spreadsheet for a report or a grant.
pub fn download(_: http.SignedIn<Text>, request: Request) -> http.Response {
  database.read(request, db => {
    var sheet = csv.Writer.for_people(',', [
      :words, :words, :words, :words, :general, :general, :general, :words,
    ])
    for row in sheet_rows(db) { sheet.write_row(row) }
    sheets.download("bones.csv", sheet)
  })
}

fn sheet_rows(db: State) -> List<List<Text>> {
  claim result.size == all_bones(db).size + 1
  claim every row in result { row.size == 9 }
  claim result[0][0] == "Label"
    and result[0][5] == "Labor hours"
    and result[0][6] == "Of which shared"
    and result[0][7] == "Specimen"
    and result[0][8] == "Portion hours"
  claim every i, bone in all_bones(db) {
    result[i + 1][0] == bone.label
      and result[i + 1][5] == labor.total(db, bone.id).text()
      and result[i + 1][6] == labor.shared(db, bone.id).text()
      and result[i + 1][7] == bone.animal.name
      and result[i + 1][8] == bone.portion.text()
  }

  headings: List<Text> = [
    "Label", "Bone", "Catalog number", "From blocks", "Finished (UTC)", "Labor hours",
    "Of which shared", "Specimen", "Portion hours",
  ]
  [headings] + all_bones(db).map(cells_of)
}

fn cells_of(bone: Bone) -> List<Text> {
  finished_on: Text = "{time.date(bone.finished_at)}"
  [
    bone.label,
    bone.name,
    bone.catalog_number,
    bone.blocks,
    finished_on,
    bone.labor.text(),
    bone.shared.text(),
    bone.animal.name,
    bone.portion.text(),
  ]
}
