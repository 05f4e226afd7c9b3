// Proposals that some pieces fit together, and the curator's rulings on them.
import calls { Seen }
import server/backend { Staff, Tx, User }
import ../share/inputs { Name, Note, Remark }
import ../share/specimen { SpecimenId, no_specimen }
import ./access
import ./curation
import ./integrity
import ./pieces { Summary }
import ./recording
import ./records { Change, Decision, Join, JoinId, Piece, PieceId, Ruling, Stage }
import ./specimens { Named }
import ./state { State }
import ./ties

pub data Proposal { others: List<PieceId>, name: Name, reason: Note }

// The proposer has to have `own` on their bench. The other pieces may be anyone's, or nobody's.
export mutation propose(
  user: User,
  edit db: State,
  edit tx: Tx,
  own: PieceId,
  proposal: Proposal,
) -> JoinId {
  _ = access.piece(db, user, own, :work)
  Proposal { others, name, reason } = proposal
  parts = Set.of([own] + others).keys().sorted()
  if parts.size < 2 {
    fail calls.invalid("Choose at least one other piece.", field: "others")
  }

  check_all_open(db, parts)
  if waiting_for(db, own).first_where(((_, join)) => join.parts == parts) is some((same, _)) {
    fail calls.invalid("{label(same)} already proposes just those pieces.")
  }

  join_id = db.joins.size() + 1
  db.joins.insert(join_id, Join { parts, name, reason, proposed_by: user.id, at: tx.now })
  for id in parts { db.record(tx, id, :proposed(join_id)) }
  join_id
}

// What an approval rests on. A proposal is never reworded, but its pieces can change as it waits.
pub data Fit { join_id: JoinId, parts: List<Summary>, intake: Intake? = none }

// The blocks that an approval would bring into a specimen.
pub data Intake { blocks: Text, into: Named }

// The new piece goes to the proposer's bench, unless that would undo a reassignment.
export mutation approve(_: Staff, edit db: State, edit tx: Tx, seen: Seen<Fit>) -> PieceId {
  claim if succeeds {
    db.joins.row(seen.value.join_id)?.ruling?.decision == Decision.approved(result)
  }

  // Nobody gains the new piece but a proposer who had one of its parts.
  claim if succeeds and db.pieces.row(result)?.holder is some(given_to) {
    (old db).joins.row(seen.value.join_id) is some(proposal)
      and given_to == proposal.proposed_by
      and any id in proposal.parts { (old db).pieces.row(id)?.holder == given_to }
  }

  // No piece that's joined is taken out of its specimen, so a join across two isn't approved.
  claim if succeeds and (old db).joins.row(seen.value.join_id) is some(proposal) {
    every id in proposal.parts {
      (old db).specimen_of(id) == no_specimen or (old db).specimen_of(id) == db.specimen_of(result)
    }
  }

  claim if succeeds and integrity.is_whole(old db) { integrity.is_whole(db) }

  join_id = seen.value.join_id
  join = undecided(db, join_id)
  check_all_open(db, join.parts)
  home = one_specimen(db, join.parts)
  seen.check_unchanged(fit_of(db, join_id, join.parts))

  has_a_part = join.parts.any(id => db.pieces.get(id)?.holder == join.proposed_by)
  holder = if has_a_part { curation.bench_of(tx, join.proposed_by) } else { none }
  whole = Piece { label: label(join_id), name: join.name, parents: join.parts, holder }
  into = db.add_piece(tx, whole, :made_by(join_id))

  // The invariants tell the prover that the loop closes the parts, and no other piece.
  spec start = db
  for done, id in join.parts {
    invariant recording.all_recorded(old db, db)
    invariant db.pieces.size() == start.pieces.size() and identical(db.blocks, start.blocks)
    invariant every other: PieceId {
      if join.parts[..done].has(other) {
        db.pieces.row(other) is some(now)
          and now.stage == Stage.joined(into, join_id)
          and now.parents == start.pieces.row(other)?.parents
          and now.label == start.pieces.row(other)?.label
      } else {
        identical(db.pieces.row(other), start.pieces.row(other))
      }
    }

    prove every other: PieceId {
      join.parts[..done + 1].has(other) == (other == id or join.parts[..done].has(other))
    }

    db.change_piece(
      tx,
      id,
      Piece { ..db.open_piece(id), stage: :joined(into, join_id) },
      :joined(into),
    )
  }

  rule_on(edit db, tx, join_id, join, :approved(into))
  ties.take_in(edit db, tx, into, home, join_id)
  prove recording.all_recorded(old db, db) and ties.are_with_kin_if_moved(old db, db)
  prove ties.is_with_parents(db, into)
  prove every id: PieceId {
    id == into or db.pieces.row(id)?.parents == (old db).pieces.row(id)?.parents
  }

  prove if integrity.is_whole(old db) { integrity.is_whole(db) } by {
    integrity.replacing_keeps_it_whole(old db, db, join.parts, [into])
  }

  into
}

fn fit_of(db: State, join_id: JoinId, parts: [PieceId]) -> Fit {
  var finder = ties.Finder()
  Fit { join_id, parts: pieces.summaries(db, parts), intake: intake_of(db, parts, edit finder) }
}

// The specimen that a join of those pieces would be in. It's refused if they're in several.
fn one_specimen(db: State, parts: [PieceId]) -> SpecimenId {
  claim if succeeds {
    every id in parts {
      db.specimen_of(id) == no_specimen or db.specimen_of(id) == result
    }
  }

  among = specimens_among(db, parts)
  if among.size > 1 {
    names = state.in_a_sentence(among.map(id => db.specimen_name(id)))
    fail calls.invalid(
      "These pieces are in different specimens, {names}. Move their blocks into one first."
    )
  }

  among.first() else no_specimen
}

// Gives the oldest first, and leaves out "No specimen".
pub fn specimens_among(db: State, parts: [PieceId]) -> List<SpecimenId> {
  Set.of(parts.map(id => db.specimen_of(id))).keys().filter(it => it != no_specimen).sorted()
}

pub fn intake_of(db: State, parts: [PieceId], edit finder: ties.Finder) -> Intake? {
  [home] = specimens_among(db, parts) else return none
  strays = parts.filter(id => db.specimen_of(id) != home)
  if strays.is_empty() { return none }
  Intake { blocks: db.labels(finder.tied_blocks(db, strays)), into: specimens.named(db, home) }
}

export mutation decline(_: Staff, edit db: State, edit tx: Tx, join_id: JoinId, reason: Remark) {
  join = undecided(db, join_id)
  rule_on(edit db, tx, join_id, join, :declined(reason))
  tell_open_parts(edit db, tx, join, :declined(join_id, reason))
}

export mutation withdraw(user: User, edit db: State, edit tx: Tx, join_id: JoinId) {
  join = undecided(db, join_id)
  access.check_may_withdraw(user, join)
  rule_on(edit db, tx, join_id, join, :withdrawn)
  tell_open_parts(edit db, tx, join, :withdrew(join_id))
}

fn tell_open_parts(edit db: State, tx: Tx, join: Join, change: Change) {
  for id in join.parts {
    if db.is_open(id) { db.record(tx, id, change) }
  }
}

fn check_all_open(db: State, ids: [PieceId]) {
  claim if succeeds {
    every id in ids { db.is_open(id) }
  }

  for id in ids { _ = db.open_piece(id) }
}

fn rule_on(edit db: State, tx: Tx, join_id: JoinId, join: Join, decision: Decision) {
  db.joins.put(join_id, Join { ..join, ruling: Ruling { by: tx.user_id, at: tx.now, decision } })
}

fn undecided(db: State, join_id: JoinId) -> Join {
  join = db.joins.get(join_id) else fail calls.not_found("There's no such proposal.")
  ruling = join.ruling else return join
  fail calls.invalid("{label(join_id)} has already been {verb_for(ruling.decision)}.")
}

table verb_for(decision: Decision) -> Str {
  :approved(_) => "approved"
  :declined(_) => "declined"
  :withdrawn   => "withdrawn"
}

// It has a space in it, so no block can have the same.
pub fn label(join_id: JoinId) -> Text { "Join {join_id}" }

// A proposal lapses if one of its pieces is split, or goes into another join.
pub fn is_waiting(db: State, join: Join) -> Bool {
  join.ruling is none and join.parts.all(id => db.is_open(id))
}

// The proposals that include a piece, and that the curator has yet to rule on.
pub fn waiting_for(db: State, id: PieceId) -> List<(JoinId, Join)> {
  db.joins.all_with_key(it => it.piece, id).to_list().filter(((_, join)) => is_waiting(db, join))
}

pub fn all_waiting(db: State) -> List<(JoinId, Join)> {
  undecided_ones = db.joins.all_with_key(it => it.is_decided, false).to_list()
  undecided_ones.filter(((_, join)) => is_waiting(db, join))
}
