// Proposed joins, as the screens show them.
import fields
import server/backend { User }
import ./access
import ./account
import ./joins { Intake }
import ./pieces { Summary }
import ./records { Join, JoinId, PieceId }
import ./state { State }
import ./ties

// `specimens` names those that its pieces are in. It can't be approved while there are several.
pub data Waiting {
  key id: JoinId,
  label: Text,
  name: Text,
  reason: Text,
  proposer: Text,
  at: Moment,
  parts: List<Summary>,
  specimens: List<Text>,
  intake: Intake?,
  may_rule: Bool,
  may_withdraw: Bool,
}

pub type Ending = approved | declined | withdrawn | lapsed

pub data Settled {
  key id: JoinId,
  label: Text,
  name: Text,
  parts: Text,
  proposer: Text,
  at: Moment,
  ending: Ending,
  remark: Text,
  into: PieceId?,
}

pub Settled is fields.Fields

// Gives the oldest first. With a `piece`, it gives only those that include it.
export query waiting(user: User, db: State, piece: PieceId?) -> List<Waiting> {
  found = if piece is some(id) { joins.waiting_for(db, id) } else { joins.all_waiting(db) }
  var finder = ties.Finder()
  found.map(((id, join)) => Waiting {
    id,
    label: joins.label(id),
    name: join.name,
    reason: join.reason,
    proposer: account.name_of(db, join.proposed_by),
    at: join.at,
    parts: pieces.summaries(db, join.parts),
    specimens: joins.specimens_among(db, join.parts).map(it => db.specimen_name(it)),
    intake: joins.intake_of(db, join.parts, edit finder),
    may_rule: access.may_decide(user),
    may_withdraw: access.may_withdraw(user, join),
  })
}

// Gives the newest first.
export query settled(_: User, db: State) -> List<Settled> {
  found = db.joins.all().reversed().to_list().filter(((_, join)) => not joins.is_waiting(db, join))
  found.map(((id, join)) => {
    (ending, remark) = how_it_ended(db, join)
    Settled {
      id,
      label: joins.label(id),
      name: join.name,
      parts: db.labels(join.parts),
      proposer: account.name_of(db, join.proposed_by),
      at: join.at,
      ending,
      remark,
      into: if join.ruling?.decision is some(:approved(into)) { into } else { none },
    }
  })
}

fn how_it_ended(db: State, join: Join) -> (Ending, Text) {
  ruling = join.ruling else {
    gone = join.parts.filter(id => not db.is_open(id))
    return (:lapsed, "Work on {db.labels(gone)} had ended.")
  }

  name = account.name_of(db, ruling.by)
  match ruling.decision {
    :approved(_) => (:approved, "By {name}")
    :declined(reason) => (:declined, "{name}: {reason}")
    :withdrawn => (:withdrawn, "By {name}")
  }
}
