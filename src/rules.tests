// These tests break each rule on purpose. The mutations never do, so nothing else would notice if a
// rule were weakened or removed. They have the order and headings of `State.rules`, and the first
// test of each rule has its wording as a title.
import time
import server/private_rows { Private }
import ../share/inputs { FieldRecord, Line }
import ../share/work { Stint }
import ./records {
  Block, Change, Departure, Event, Finish, Invitation, Lowering, Move, Piece, Ruling, Specimen,
  Stage, Strike, Term,
}
import ./roles { Role }

const finished = Stage.finished(Finish { outcome: :bone, catalog_number: "", at: Moment.epoch() })

// Piece 1 is Rana's block, on Mona's bench, and piece 2 is one that's finished. Piece 3 has been
// split into 4 and 5, which Mona has proposed to join again. Her second proposal was declined. She
// has logged 10 hours on each of 1 and 3. Piece 6 is one that Karim has handed in, with an hour
// of hers from the day before, which Hala has lowered from 3. She has put that piece in specimen 2,
// and 1 is empty. Piece 6 left Mona's bench a week ago. Hala has invited Ann in this term, and Di
// in an earlier one.
fn sample_lab() -> State {
  var lab = State {}
  lab.pieces.insert(1, Piece { label: "WH-1", name: "Skull", holder: "mona" })
  lab.pieces.insert(2, Piece { label: "WH-2", name: "Rib", stage: finished, holder: "mona" })
  lab.pieces.insert(3, Piece { label: "WH-3", name: "Spine", holder: "mona" })
  force_split(edit lab, 3, [4, 5])
  lab.joins.insert(1, proposal_of([4, 5]))
  lab.joins.insert(2, Join { ..proposal_of([1, 4]), ruling: ruling_by("hala", :declined("No")) })
  for id in [1, 3] { lab.entries.insert((id, 1), entry_by("mona", 10)) }
  lab.pieces.insert(6, Piece { label: "WH-6", name: "Tooth", stage: :handed_in, holder: "karim" })
  lab.entries.insert((6, 1), Entry { ..entry_by("mona", 3), day: time.date(Moment.epoch() - 24h) })
  force_lowerings(edit lab, 6, [("hala", 1)])
  lab.departures.insert(("mona", 6), Departure { at: Moment.epoch() - 168h })
  lab.blocks.insert(1, block_by("rana", "Fayum"))
  lab.history.insert((1, 1), Event { by: "rana", at: Moment.epoch(), change: :registered })
  for (id, name) in [(1, "A"), (2, "B")] { lab.specimens.insert(id, Specimen { name }) }
  lab.placements.insert(6, 2)
  lab.moves.insert((1, 6), move_by("hala", 0, 2))
  lab.terms.insert("hala", Term { number: 1 })
  for (id, term) in [("ann", 1), ("di", 0)] {
    lab.invitations.insert(id, Invitation { by: "hala", term })
    lab.names.insert(id, id)
  }

  lab
}

// Returns the first rule that stops `user_id` from making this edit to the sample. Hala is the
// curator.
fn broken_by(user_id: Str, make_edit: fn(edit State)) -> Text? {
  broken_as(if user_id == "hala" { :curator } else { :preparator }, user_id, make_edit)
}

fn broken_as(role: Role, user_id: Str, make_edit: fn(edit State)) -> Text? {
  broken_with(role, user_id, (lab, tx) => {
    make_edit(edit lab)
    record_changes(edit lab, tx)
  })
}

// Gives each changed piece its line of history and any departure, so that a test breaks only the
// rule that it's about.
fn record_changes(edit lab: State, tx: Tx) {
  before = sample_lab()
  for (id, piece) in lab.pieces.all().to_list() {
    was = before.pieces.get(id)
    if was == piece { continue }
    change: Change = if was?.stage is some(:finished(_)) {
      :reopened("")
    } else {
      :renamed("", piece.name)
    }

    if was is some(earlier) { lab.pieces.put(id, earlier) }
    lab.change_piece(tx, id, piece, change)
  }
}

fn broken_with(
  role: Role,
  user_id: Str,
  make_edit: fn(edit State, Tx),
  now: Moment = Moment.epoch(),
) -> Text? {
  before = sample_lab()
  var after = copy before, tx = saved_state.fake_tx(user_id, now, role.rank())
  make_edit(edit after, tx)
  saved_state.run_rules(before, after, edit tx)
  tx.broken_rule.map(rule => "{rule.text()}")
}

fn change_piece(edit lab: State, id: Int, change: fn(edit Piece)) {
  expect lab.pieces.update(id, change)
}

fn block_by(brought_by: Text, locality: Str) -> Block {
  Block { record: FieldRecord { number: "WH-1", contents: "Skull", locality }, brought_by }
}

fn force_split(edit lab: State, id: Int, parts: List<Int>) {
  change_piece(edit lab, id, it => it.stage = :split(parts))
  for part in parts { lab.pieces.put(part, part_of([id], part)) }
}

fn part_of(parents: List<Int>, id: Int) -> Piece {
  Piece { label: "Part/{id}", name: "Part", parents }
}

fn proposal_of(parts: List<Int>) -> Join {
  Join { parts, name: "Whole", reason: "", proposed_by: "mona", at: Moment.epoch() }
}

fn ruling_by(by: Text, decision: Decision) -> Ruling { Ruling { by, at: Moment.epoch(), decision } }

fn force_ruling(edit lab: State, join_id: Int, by: Text, decision: Decision) {
  expect lab.joins.update(join_id, it => it.ruling = ruling_by(by, decision))
}

fn force_join(edit lab: State, parts: List<Int>) {
  for part in parts { change_piece(edit lab, part, it => it.stage = :joined(9, 1)) }
  lab.pieces.put(9, part_of(parts, 9))
}

fn entry_by(by: Text, hours: Stint) -> Entry {
  Entry {
    by,
    day: time.date(Moment.epoch()),
    hours,
    method: :acid,
    note: "",
    logged_at: Moment.epoch(),
  }
}

fn strike_by(by: Text) -> Strike { Strike { by, at: Moment.epoch(), reason: "" } }

fn force_strike(edit lab: State, id: Int, by: Text) {
  expect lab.entries.update((id, 1), it => it.strike = strike_by(by))
}

// Replaces the entry's lowerings with these, each of which has its author and its hours.
fn force_lowerings(edit lab: State, id: Int, lowerings: [(Str, Stint)]) {
  expect lab.entries.update((id, 1), it => {
    it.lowerings =
      lowerings.map(((by, hours)) => Lowering { by, at: Moment.epoch(), reason: "Slip", hours })
  })
}

fn move_by(by: Text, from: Int, to: Int) -> Move {
  Move { by, at: Moment.epoch(), from, to, join: none }
}

// Moves block 1, and adds that line to the specimens' history.
fn force_move(edit lab: State, to: Int, told: Move) {
  lab.placements.put(1, to)
  lab.moves.put((2, 1), told)
}

// ## Names

test "only a curator sets someone else's name" {
  expect broken_by(each("mona", "hala"), lab => lab.names.put("mona", "Mona")) is none
  expect broken_by("karim", lab => lab.names.put("mona", "Mona"))
    == "only a curator sets someone else's name"

  // The job that withdraws void invitations has no user.
  expect broken_by("", lab => lab.names.remove("di")) is none
  expect broken_by("", lab => lab.names.remove("ann")) == "only a curator sets someone else's name"
  expect broken_by("", lab => lab.names.put("di", "Di"))
    == "only a curator sets someone else's name"
}

test "a new name has nothing that hides or reorders its letters" {
  rule = "a new name has nothing that hides or reorders its letters"
  expect broken_by("hala", lab => lab.names.put(each("ann", "bo"), "Mona\u{2800}")) == rule
  expect broken_by("hala", lab => lab.specimens.put(each(1, 3), Specimen { name: "A\u{1}" }))
    == rule
}

// ## Invitations

test "a curator invites in their own name, and for their present term" {
  rule = "a curator invites in their own name, and for their present term"
  id = each("bo", "ann", "di")
  expect broken_by("hala", lab => lab.invitations.put(id, Invitation { by: "hala", term: 1 }))
    is none
  expect broken_by("hala", lab => lab.invitations.put(id, Invitation { by: "hala", term: 2 }))
    == rule
  expect broken_by(each("hala", "mona"), lab => lab.invitations.put(id, Invitation {
    by: "mona",
    term: 0,
  })) == rule
}

test "until it's void, only a curator or the person invited ends an invitation" {
  rule = "until it's void, only a curator or the person invited ends an invitation"
  expect broken_by(each("ann", "hala"), lab => lab.invitations.remove("ann")) is none
  expect broken_by(each("mona", ""), lab => lab.invitations.remove("ann")) == rule
  expect broken_by("", lab => lab.invitations.remove("di")) is none
}

test "only a curator ends a term, and none comes back" {
  rule = "only a curator ends a term, and none comes back"
  expect broken_by("hala", lab => lab.terms.put("eve", Term { number: 1 })) is none
  expect broken_by("mona", lab => lab.terms.put("eve", Term { number: 1 })) == rule
  expect broken_by("hala", lab => lab.terms.put("hala", Term { number: 0 })) == rule
  expect broken_by("hala", lab => lab.terms.remove("hala")) == rule
}

// ## Field records

test "a field record is written by its owner or a curator" {
  rule = "a field record is written by its owner or a curator"
  expect broken_by("rana", lab => lab.blocks.put(2, block_by("rana", "Fayum"))) is none
  expect broken_by("hala", lab => lab.blocks.put(2, block_by("rana", "Fayum"))) == rule
  expect broken_by(each("rana", "hala"), lab => lab.blocks.put(1, block_by("rana", "Siwa"))) is none
  expect broken_by("mona", lab => lab.blocks.put(1, block_by("rana", "Siwa"))) == rule
  expect broken_by("hala", lab => lab.blocks.put(1, block_by("hala", "Fayum"))) == rule
  expect broken_by("hala", lab => lab.blocks.remove(1)) == rule
}

test "a find spot belongs to whoever registered the block" {
  rule = "a find spot belongs to whoever registered the block"
  expect broken_by(
    each("rana", "hala"),
    lab => lab.find_spots.put(1, Private<Line>("rana", "Here")),
  ) is none
  expect broken_by("mona", lab => lab.find_spots.put(1, Private<Line>("rana", "Here"))) == rule
  expect broken_by("hala", lab => lab.find_spots.put(1, Private<Line>("mona", "Here"))) == rule
}

// ## Pieces

test "a piece that was split or joined never changes" {
  rule = "a piece that was split or joined never changes"
  expect broken_by("hala", lab => change_piece(edit lab, 3, it => it.name = "Tail")) == rule
  expect broken_by("hala", lab => change_piece(edit lab, 3, it => it.stage = :working)) == rule
}

test "only a curator assigns a piece" {
  expect broken_by("hala", lab => change_piece(edit lab, 1, it => it.holder = "karim")) is none
  expect broken_by(
    each("mona", "karim"),
    lab => change_piece(edit lab, 1, it => it.holder = "karim"),
  ) == "only a curator assigns a piece"
}

test "a preparator can't register a block onto their own bench" {
  block = Piece { label: "WH-9", name: "Skull", holder: "mona" }
  expect broken_by("mona", lab => lab.pieces.put(9, block)) == "only a curator assigns a piece"
}

test "only a curator finishes or reopens a piece" {
  (id, stage) = each((1, copy finished), (2, Stage.working))
  expect broken_by("hala", lab => change_piece(edit lab, id, it => it.stage = copy stage)) is none
  expect broken_by("mona", lab => change_piece(edit lab, id, it => it.stage = copy stage))
    == "only a curator finishes or reopens a piece"
}

// ## Lineage

test "no piece is deleted, or changes what it came from" {
  rule = "no piece is deleted, or changes what it came from"
  expect broken_by("hala", lab => lab.pieces.remove(1)) == rule
  expect broken_by("hala", lab => change_piece(edit lab, 4, it => it.parents = [1])) == rule
}

test "a new piece is a block, or takes the place of open pieces" {
  rule = "a new piece is a block, or takes the place of open pieces"
  parents = each(List<Int>(), [1], [3], [99])
  expect broken_by("mona", lab => lab.pieces.put(9, part_of(parents, 9))) == rule
  expect broken_by("hala", lab => force_split(edit lab, 2, [8, 9])) == rule
}

test "two splits can't stand in for a join" {
  broken = broken_by("mona", lab => {
    for part in [4, 5] { change_piece(edit lab, part, it => it.stage = :split([9])) }
    lab.pieces.put(9, part_of([4, 5], 9))
  })

  expect broken == "a new piece is a block, or takes the place of open pieces"
}

test "a piece that's split or joined leads to what it became" {
  parts = each(List<Int>(), [8, 9], [4, 5])
  expect broken_by("mona", lab => change_piece(edit lab, 1, it => it.stage = :split(parts)))
    == "a piece that's split or joined leads to what it became"
}

test "only the person who has a piece splits it" {
  expect broken_by("mona", lab => force_split(edit lab, 1, [8, 9])) is none
  expect broken_by(each("karim", "hala"), lab => force_split(edit lab, 1, [8, 9]))
    == "only the person who has a piece splits it"
}

// ## Stages and labels

test "a finished piece changes only by being reopened" {
  rule = "a finished piece changes only by being reopened"
  expect broken_by("hala", lab => change_piece(edit lab, 2, it => it.holder = "karim")) == rule
  expect broken_by("hala", lab => change_piece(edit lab, 2, it => it.stage = :handed_in)) == rule
}

test "the person who has a piece hands it in, and only a curator sends it back" {
  rule = "the person who has a piece hands it in, and only a curator sends it back"
  for who in ["mona", "karim", "hala"] {
    handing_in = broken_by(who, lab => change_piece(edit lab, 1, it => it.stage = :handed_in))
    expect if who == "mona" { handing_in is none } else { handing_in == rule }
    sending_back = broken_by(who, lab => change_piece(edit lab, 6, it => it.stage = :working))
    expect if who == "hala" { sending_back is none } else { sending_back == rule }
  }
}

test "an open piece is renamed by the person who has it, or a curator" {
  rule = "an open piece is renamed by the person who has it, or a curator"
  for who in ["mona", "karim", "rana", "hala"] {
    broken = broken_by(who, lab => change_piece(edit lab, 1, it => it.name = "Jaw"))
    expect if who is "mona" | "hala" { broken is none } else { broken == rule }
  }
}

test "a label changes only as an open block's number is corrected" {
  rule = "a label changes only as an open block's number is corrected"
  expect broken_by(
    each("mona", "rana", "hala"),
    lab => change_piece(edit lab, each(1, 4), it => it.label = "WH-9"),
  ) == rule
  broken = broken_by(each("rana", "hala"), lab => {
    change_piece(edit lab, 1, it => it.label = "WH-9")
    expect lab.blocks.update(1, it => it.record.number = "WH-9")
  })

  expect broken is none
}

// ## Joins

test "a proposal is never reworded or deleted, and is decided once" {
  rule = "a proposal is never reworded or deleted, and is decided once"
  expect broken_by("mona", lab => lab.joins.put(3, proposal_of([1, 5]))) is none
  expect broken_by("karim", lab => lab.joins.put(3, proposal_of([1, 5]))) == rule
  expect broken_by("mona", lab => lab.joins.put(1, proposal_of([1, 5]))) == rule
  expect broken_by("hala", lab => lab.joins.remove(1)) == rule
  expect broken_by("hala", lab => force_ruling(edit lab, 2, "hala", :approved(9))) == rule
}

test "a proposal is for open pieces, and one is on the proposer's bench" {
  parts: List<Int> = each([4, 5], [1, 1], [1, 2], [1, 3], [1, 4, 99])
  expect broken_by("mona", lab => lab.joins.put(3, proposal_of(parts)))
    == "a proposal is for open pieces, and one is on the proposer's bench"
}

test "a curator rules on a proposal, or its proposer withdraws it" {
  rule = "a curator rules on a proposal, or its proposer withdraws it"
  expect broken_by("mona", lab => force_ruling(edit lab, 1, "mona", :withdrawn)) is none
  expect broken_by("karim", lab => force_ruling(edit lab, 1, "karim", :withdrawn)) == rule
  expect broken_by("mona", lab => force_ruling(edit lab, 1, each("mona", "hala"), :approved(9)))
    == rule
}

test "pieces are joined only as a curator has approved" {
  rule = "pieces are joined only as a curator has approved"
  expect broken_by("hala", lab => force_join(edit lab, [4, 5])) == rule

  parts: List<Int> = each([4, 5], [4], [1, 4, 5])
  broken = broken_by("hala", lab => {
    force_ruling(edit lab, 1, "hala", :approved(9))
    force_join(edit lab, parts)
  })

  expect if parts == [4, 5] { broken is none } else { broken == rule }
}

test "an approval joins all of the proposal's pieces into a new one" {
  rule = "an approval joins all of the proposal's pieces into a new one"
  expect broken_by("hala", lab => force_ruling(edit lab, 1, "hala", :approved(each(1, 9)))) == rule
}

// ## Leaving a bench

test "when a piece leaves a bench, the time is saved" {
  (holder, stage) = each((some("karim"), Stage.working), (none, :working), ("mona", copy finished))
  expect broken_with(:curator, "hala", (lab, _) => {
    change_piece(edit lab, 1, it => it = Piece { ..it, holder, stage })
  }) == "when a piece leaves a bench, the time is saved"
}

test "that time is set only as the piece leaves that person's bench" {
  rule = "that time is set only as the piece leaves that person's bench"
  now = Departure { at: Moment.epoch() }
  for id in [1, 2, 3, 6, 99] {
    expect broken_by("hala", lab => lab.departures.put(("mona", id), now)) == rule
  }

  expect broken_by("hala", lab => lab.departures.remove(("mona", 6))) == rule
  expect broken_by("hala", lab => {
    change_piece(edit lab, 1, it => it.holder = none)
    lab.departures.put(("karim", 1), now)
  }) == rule
}

// ## Hours

test "a piece that was split or joined gains no hours" {
  who = each("mona", "hala")
  expect broken_by(who, lab => lab.entries.put((each(3, 99), 2), entry_by(who, 1)))
    == "a piece that was split or joined gains no hours"
}

test "hours are logged in one's own name, by someone who has the piece or had it lately" {
  (caller, author) = each(("karim", "karim"), ("mona", "karim"), ("hala", "mona"))
  expect broken_by(caller, lab => lab.entries.put((1, 2), entry_by(author, 1)))
    == "hours are logged in one's own name, by someone who has the piece or had it lately"
}

test "a late entry is a preparator's, within 168 hours, and for a day that had begun" {
  rule = "hours are logged in one's own name, by someone who has the piece or had it lately"
  for id in [2, 6] {
    for who in ["mona", "hala"] {
      expect broken_by(who, lab => lab.entries.put((id, 2), entry_by(who, 1))) == rule
    }
  }

  // Piece 6 left her at midnight, so the next day hadn't begun anywhere.
  left = Moment.epoch() - 168h
  for (role, day, now, is_taken) in [
    (Role.preparator, left, left + 168h - 1ms, true),
    (Role.preparator, left, left + 168h, false),
    (Role.preparator, left + 24h, left + 48h, false),
    (Role.researcher, left, left + 48h, false),
  ] {
    entry = Entry { ..entry_by("mona", 1), day: time.date(day) }
    broken = broken_with(role, "mona", (lab, _) => lab.entries.put((6, 2), entry), now: now)
    expect if is_taken { broken is none } else { broken == rule }
  }
}

test "a new entry hasn't been lowered" {
  lowering = Lowering { by: "hala", at: Moment.epoch(), reason: "Slip", hours: 1 }
  lowered = Entry { ..entry_by("mona", 2), lowerings: [lowering] }
  expect broken_by("mona", lab => lab.entries.put((1, 2), lowered))
    == "hours are logged in one's own name, by someone who has the piece or had it lately"
}

test "an entry is only ever corrected, by a curator or by its author on their own bench" {
  rule = "an entry is only ever corrected, by a curator or by its author on their own bench"
  (allowed, id) = each(("mona", 1), ("hala", 1), ("hala", 3), ("hala", 6))
  expect broken_by(allowed, lab => force_strike(edit lab, id, allowed)) is none
  expect broken_by("karim", lab => force_strike(edit lab, id, "karim")) == rule
  expect broken_by("mona", lab => force_strike(edit lab, each(3, 6), "mona")) == rule
  expect broken_by("mona", lab => lab.entries.put((1, 1), entry_by("mona", 1))) == rule
  expect broken_by("hala", lab => lab.entries.remove((1, 1))) == rule
}

test "no entry counts for more than it did" {
  rule = "no entry counts for more than it did"
  expect broken_by("hala", lab => force_lowerings(edit lab, 6, [("hala", 1), ("hala", 2)])) == rule
  expect broken_by("hala", lab => force_lowerings(edit lab, 6, [])) == rule
}

test "only a curator lowers an entry, in their own name, and each lowering is kept" {
  rule = "only a curator lowers an entry, in their own name, and each lowering is kept"
  expect broken_by("hala", lab => force_lowerings(edit lab, 3, [("hala", 2)])) is none
  expect broken_by("hala", lab => force_lowerings(edit lab, 6, [("hala", 1), ("hala", 0.5)]))
    is none
  for (caller, named) in [("mona", "mona"), ("mona", "hala"), ("hala", "mona")] {
    expect broken_by(caller, lab => force_lowerings(edit lab, 1, [(named, 2)])) == rule
  }

  expect broken_by("hala", lab => force_lowerings(edit lab, 6, [("hala", 1), ("hala", 1)])) == rule
  expect broken_by("hala", lab => force_lowerings(edit lab, 6, [("hala", 0.5)])) == rule
  expect broken_by("hala", lab => force_lowerings(edit lab, 6, [("mona", 1), ("hala", 0.5)]))
    == rule

  // A strike mustn't wipe out what came before it.
  broken = broken_by("hala", lab => {
    force_lowerings(edit lab, 6, [])
    force_strike(edit lab, 6, "hala")
  })

  expect broken == rule
}

test "an entry is struck out in one's own name" {
  (caller, named) = each(("mona", "hala"), ("hala", "mona"))
  expect broken_by(caller, lab => force_strike(edit lab, 1, named))
    == "an entry is struck out in one's own name"

  struck = Entry { ..entry_by("mona", 1), strike: strike_by("mona") }
  expect broken_by("mona", lab => lab.entries.put((1, 2), struck))
    == "hours are logged in one's own name, by someone who has the piece or had it lately"
}

test "nobody logs more than 24 hours for one day" {
  expect broken_by("mona", lab => lab.entries.put((1, 2), entry_by("mona", 4))) is none
  expect broken_by("mona", lab => lab.entries.put((1, 2), entry_by("mona", 4.01)))
    == "nobody logs more than 24 hours for one day"

  // An entry that's struck out makes room, and so does another day.
  broken = broken_by("mona", lab => {
    force_strike(edit lab, 1, "mona")
    lab.entries.put((1, 2), entry_by("mona", 14))
    lab.entries.put((1, 3), Entry { ..entry_by("mona", 23), day: time.date(Moment.epoch() - 24h) })
  })

  expect broken is none
  expect broken_by("karim", lab => lab.entries.put((6, 2), entry_by("karim", 24))) is none
}

// ## History

test "history is only added to, in one's own name" {
  rule = "history is only added to, in one's own name"
  note = Event { by: "rana", at: Moment.epoch(), change: :noted("Fragile") }
  expect broken_by("rana", lab => lab.history.put((1, 2), note)) is none
  expect broken_by("hala", lab => lab.history.put((1, 2), note)) == rule
  expect broken_by("rana", lab => lab.history.put((1, 1), note)) == rule
  expect broken_by("hala", lab => lab.history.remove((1, 1))) == rule
}

test "a piece's history ends when it's split or joined" {
  note = Event { by: "hala", at: Moment.epoch(), change: :noted("Late") }
  expect broken_by("hala", lab => lab.history.put((each(3, 99), 1), note))
    == "a piece's history ends when it's split or joined"
}

test "a finished piece takes no notes until it's reopened" {
  change = each(Change.noted("Lovely"), Change.reopened("It's still finished"))
  expect broken_by("hala", lab => lab.history.put((2, 1), Event {
    by: "hala",
    at: Moment.epoch(),
    change,
  })) == "a finished piece takes no notes until it's reopened"
}

test "each change to a piece is a new revision, and is told in its history" {
  (revision, on, change) = each(
    (2, 1, Change.assigned("karim")),
    (1, 1, Change.assigned("karim")),
    (2, 4, Change.assigned("karim")),
    (2, 1, Change.assigned("mona")),
    (2, 1, Change.noted("For Karim")),
  )

  broken = broken_with(:curator, "hala", (lab, tx) => {
    lab.pieces.put(1, Piece { label: "WH-1", name: "Skull", holder: "karim", revision })
    lab.departures.put(("mona", 1), Departure { at: tx.now })
    lab.record(tx, on, change)
  })

  if (revision, on, change) == (2, 1, Change.assigned("karim")) {
    expect broken is none
  } else {
    expect broken == "each change to a piece is a new revision, and is told in its history"
  }
}

test "an earlier line of history doesn't cover a later change" {
  expect broken_with(:curator, "hala", (lab, _) => change_piece(edit lab, 1, it => it.revision = 2))
    == "each change to a piece is a new revision, and is told in its history"
}

// ## Specimens

test "only a curator creates or renames a specimen, and none is deleted" {
  rule = "only a curator creates or renames a specimen, and none is deleted"
  id = each(1, 3)
  expect broken_by("hala", lab => lab.specimens.put(id, Specimen { name: "C" })) is none
  expect broken_by("mona", lab => lab.specimens.put(id, Specimen { name: "C" })) == rule
  expect broken_by("hala", lab => lab.specimens.put(0, Specimen { name: "C" })) == rule
  expect broken_by("hala", lab => lab.specimens.remove(2)) == rule
}

test "only a curator moves a piece, and only to a specimen that exists" {
  rule = "only a curator moves a piece, and only to a specimen that exists"
  expect broken_by("hala", lab => force_move(edit lab, 1, move_by("hala", 0, 1))) is none
  expect broken_by("rana", lab => force_move(edit lab, 1, move_by("rana", 0, 1))) == rule
  expect broken_by("hala", lab => force_move(edit lab, 3, move_by("hala", 0, 3))) == rule
  expect broken_by("mona", lab => lab.placements.remove(6)) == rule
  expect broken_by("mona", lab => lab.placements.put(9, 1)) == rule
  expect broken_by("rana", lab => {
    lab.pieces.put(9, part_of([], 9))
    lab.blocks.put(9, block_by("rana", "Fayum"))
    lab.placements.put(9, 1)
  }) == rule
}

test "each block that moves is told in the specimens' history" {
  expect broken_by("hala", lab => lab.placements.put(1, 1))
    == "each block that moves is told in the specimens' history"
}

test "a specimen's history is only added to, truly and in one's own name" {
  rule = "a specimen's history is only added to, truly and in one's own name"
  told = each(move_by("mona", 0, 1), move_by("hala", 2, 1), move_by("hala", 0, 2))
  expect broken_by("hala", lab => force_move(edit lab, 1, told)) == rule
  expect broken_by("hala", lab => lab.moves.put((2, 1), move_by("hala", 0, 0))) == rule
  expect broken_by("hala", lab => lab.moves.put((1, 6), move_by("hala", 1, 2))) == rule
  expect broken_by("hala", lab => lab.moves.remove((1, 6))) == rule
}

// ## Several rules at once

test "someone who has been made a researcher does no more bench work" {
  expect broken_as(:researcher, "mona", lab => force_split(edit lab, 1, [8, 9]))
    == "only the person who has a piece splits it"
  expect broken_as(:researcher, "mona", lab => lab.joins.put(3, proposal_of([1, 5])))
    == "a proposal is for open pieces, and one is on the proposer's bench"
  expect broken_as(:researcher, "mona", lab => force_ruling(edit lab, 1, "mona", :withdrawn))
    == "a curator rules on a proposal, or its proposer withdraws it"
  expect broken_as(:researcher, "mona", lab => lab.entries.put((1, 2), entry_by("mona", 1)))
    == "hours are logged in one's own name, by someone who has the piece or had it lately"
  expect broken_as(:researcher, "mona", lab => force_strike(edit lab, 1, "mona"))
    == "an entry is only ever corrected, by a curator or by its author on their own bench"
}

// ## The ties in `State.invariants`
// ties.stet has their checks, and integrity.tests breaks the audits.

test "a new piece is in the same specimen as what it came from" {
  rule = "a new piece is in the same specimen as what it came from"
  for (placed, broken) in [(2, none), (0, some(rule)), (1, some(rule))] {
    expect broken_by("karim", lab => {
      force_split(edit lab, 6, [7, 8])
      lab.place(7, 2)
      lab.place(8, placed)
    }) == broken
  }
}

test "tied pieces move together" {
  expect broken_by("hala", lab => {
    for id in [3, 4, 5] { lab.place(id, 1) }
  }) is none

  left_behind = each(3, 4, 5)
  expect broken_by("hala", lab => {
    for id in [3, 4, 5].filter(it => it != left_behind) { lab.place(id, 1) }
  }) == "tied pieces move together"
}
