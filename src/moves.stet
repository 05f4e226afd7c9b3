// Putting blocks in a specimen, moving them to another and taking them out.
import calls { Seen }
import server/backend { Staff, Tx, User }
import ../share/specimen { SpecimenId, no_specimen }
import ./account
import ./history { Item }
import ./joins
import ./records { Move, PieceId }
import ./state { State }
import ./ties

// A move sends these back, so they leave out the specimen's name, which could make it too large.
pub data Placed { key id: PieceId, number: Text, now_in: SpecimenId }

// The chosen blocks and all that are tied to them, which is what a move's form names.
export query plan(_: User, db: State, chosen: List<PieceId>) -> List<Placed> { placed(db, chosen) }

fn placed(db: State, chosen: [PieceId]) -> List<Placed> {
  if not chosen.all(id => db.blocks.has(id)) { fail calls.not_found("There's no such block.") }
  ties.tied_blocks(db, chosen)
    .map(id => Placed { id, number: db.labels([id]), now_in: db.specimen_of(id) })
}

// This isn't work on the blocks, so they may be closed.
export mutation move(
  _: Staff,
  edit db: State,
  edit tx: Tx,
  seen: Seen<List<Placed>>,
  to: SpecimenId,
) {
  claim identical(db, State { ..old db, placements: db.placements, moves: db.moves })

  // The blocks that move are just those that the form named.
  claim if succeeds {
    every block in seen.value { db.specimen_of(block.id) == to }
  }

  claim if succeeds {
    every id: PieceId {
      if db.blocks.row(id) is not none and db.specimen_of(id) != (old db).specimen_of(id) {
        any block in seen.value { block.id == id }
      }
    }
  }

  named = seen.value.map(block => block.id)
  if named.is_empty() { fail calls.invalid("Choose at least one block.") }
  current = placed(db, named)
  if current.size > named.size {
    seen.check_unchanged(
      current,
      message: "More blocks have been tied to these, so nothing was moved. Look at the list again.",
    )
  }

  seen.check_unchanged(current)
  ties.move_families(edit db, tx, named, to, join: none)
}

// The blocks that came or went in each change, newest first.
export query of_specimen(_: User, db: State, id: SpecimenId) -> List<Item> {
  var changes = Map<(Int, SpecimenId), (Move, List<PieceId>)>()
  for ((number, block), it) in db.moves.all_with_key(it => it.specimen, id).to_list() {
    changes.get_or_insert((number, it.from), (it, [])).1.push(block)
  }

  var items = List<Item>()
  for _, (it, blocks) in changes {
    (who, deed) = (account.name_of(db, it.by), told(db, it, db.labels(blocks)))
    items.push(Item { number: items.size + 1, who, at: it.at, deed, words: "" })
  }

  items.reversed()
}

fn told(db: State, it: Move, blocks: Str) -> Text {
  (from, to) = (db.specimen_name(it.from), db.specimen_name(it.to))
  if it.join is some(join_id) {
    return "brought {blocks} into {to} by approving {joins.label(join_id)}"
  }

  if it.from == no_specimen { return "put {blocks} in {to}" }
  if it.to == no_specimen {
    "took {blocks} out of {from}"
  } else {
    "moved {blocks} from {from} to {to}"
  }
}
