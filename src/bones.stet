// The finished bones, and the labor that each one took.
import csv
import fields
import time
import server/backend { Request, User }
import server/http
import server/sheets
import ../share/work { Hours }
import ./labor
import ./lineage
import ./records { PieceId }
import ./state { database, State }

// `shared` is the part of `labor` that other pieces' totals count too.
pub data Bone {
  key id: PieceId,
  label: Text,
  name: Text,
  catalog_number: Text,
  blocks: Text,
  finished_at: Moment,
  labor: Hours,
  shared: Hours,
}

pub Bone is fields.Fields

export query list(_: User, db: State) -> List<Bone> { all_bones(db) }

// Gives the latest to be finished first.
fn all_bones(db: State) -> List<Bone> {
  db.pieces.all_by(it => it.bone_finished).reversed().to_list().map(((id, piece)) => {
    :finished(finish) = piece.stage else panic("only finished pieces are in that index")
    Bone {
      id,
      label: piece.label,
      name: piece.name,
      catalog_number: finish.catalog_number,
      blocks: db.labels(lineage.source_blocks(db, id)),
      finished_at: finish.at,
      labor: labor.total(db, id),
      shared: labor.shared(db, id),
    }
  })
}

// The same list, as a spreadsheet for a report or a grant.
pub fn download(_: http.SignedIn<Text>, request: Request) -> http.Response {
  database.read(request, db => {
    var sheet = csv.Writer.for_people(',', [:words, :words, :words, :words])
    sheet.write_row([
      "Label", "Bone", "Catalog number", "From blocks", "Finished (UTC)", "Labor hours",
      "Of which shared",
    ])
    for bone in all_bones(db) {
      finished_on: Text = "{time.date(bone.finished_at)}"
      sheet.write_row([
        bone.label,
        bone.name,
        bone.catalog_number,
        bone.blocks,
        finished_on,
        bone.labor.text(),
        bone.shared.text(),
      ])
    }

    sheets.download("bones.csv", sheet)
  })
}
