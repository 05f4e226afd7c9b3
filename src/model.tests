// Plays random days in the lab through the real server, and compares them with a plain model. The
// model has no graph to walk: each piece carries the set of entries and blocks that it inherited.
import calls { Edit, Seen }
import random
import time
import server/scenarios
import ../share/inputs { Name }
import ../share/status { Status }
import ../share/work { Hours }
import ./bench
import ./blocks
import ./board
import ./bones
import ./costs
import ./curation { Verdict }
import ./history
import ./hours
import ./lab { Lab, Person, in_lab, work_of }
import ./ledger
import ./moves
import ./people
import ./periods { Period }
import ./pieces { Summary }
import ./review
import ./specimens
import ./joins
import ./field_records

table Who | title: Str {
  hala    | "Hala"
  rana    | "Rana"
  mona    | "Mona"
  karim   | "Karim"
}

fn person(lab: Lab, who: Who) -> Person {
  match who {
    :hala => lab.hala
    :rana => lab.rana
    :mona => lab.mona
    :karim => lab.karim
  }
}

// ## The model

type Standing = working | handed_in | bone | matrix | split | joined

data ModelPiece {
  standing: Standing = :working,
  holder: Who? = none,
  entries: Set<Int> = Set(),
  blocks: Set<Int>,
  changes: Int = 1,
  remarks: Int = 0,             // the lines of its history that changed nothing
  left: Map<Who, Int> = Map(),  // the hour at which it last left each bench
}

data ModelEntry {
  piece: Int,
  number: Int,
  by: Who,
  day: Text,
  hours: Hours,  // what it counts now, unless it's struck
  is_struck: Bool = false,
  earlier: List<Hours> = [],  // what it counted before each lowering
}

data ModelProposal { parts: List<Int>, by: Who, is_decided: Bool = false }

// A piece's screen, as it was when the piece had had that many changes.
data Screen { seen: Seen<Summary>, changes: Int }

// Piece n is `pieces[n - 1]`, and the same goes for proposals.
type Model {
  pieces: List<ModelPiece> = [],
  entries: List<ModelEntry> = [],
  proposals: List<ModelProposal> = [],
  researchers: Set<Who> = Set.of([Who.rana]),
  old_screens: Map<Int, Screen> = Map(),
  specimen_names: List<Text> = [],
  homes: Map<Int, Int> = Map(),        // by block, with 0 or nothing for "No specimen"
  move_counts: Map<Int, Int> = Map(),  // how often a block has come or gone, by specimen
  hour: Int = 9,                       // counted from the start of 1 March, in UTC
  old_form: List<(Int, Int)> = [],     // the blocks that a move's form named, and their homes
}

fn Model.ids(self, keep: fn(ModelPiece) -> Bool) -> List<Int> {
  var ids = List<Int>()
  for at, piece in @pieces {
    if keep(piece) { ids.push(at + 1) }
  }

  ids
}

fn ModelPiece.is_open(self) -> Bool { @standing is :working | :handed_in }
fn ModelPiece.gets_a_portion(self) -> Bool { @is_open() or @standing is :bone }
fn ModelPiece.is_gone(self) -> Bool { @standing is :split | :joined }
fn Model.is_open(self, id: Int) -> Bool { @pieces[id - 1].is_open() }

fn Model.is_on_bench(self, who: Who, id: Int) -> Bool {
  @is_open(id) and @pieces[id - 1].holder == who and not @researchers.has(who)
}

// The hour at which the piece left them, if they can log late hours on it.
fn Model.left_lately(self, who: Who, id: Int) -> Int? {
  piece = @pieces[id - 1]
  if piece.is_gone() or @is_on_bench(who, id) or @researchers.has(who) { return none }
  hour = try piece.left.get(who)
  if @hour - hour < 168 { hour } else { none }
}

// The latest day that has begun somewhere at that hour.
fn day_begun_at(hour: Int) -> Text {
  "{time.Date.parse("2027-03-01")?.plus_days((hour + 14) / 24) else panic("it's this year")}"
}

fn Model.is_waiting(self, proposal: ModelProposal) -> Bool {
  not proposal.is_decided and proposal.parts.all(id => @is_open(id))
}

fn Model.hours_of(self, entries: [Int]) -> Hours {
  entries.filter(at => not @entries[at].is_struck).sum(at => @entries[at].hours)
}

fn Model.labor(self, id: Int) -> Hours { @hours_of(@pieces[id - 1].entries.keys()) }

// For a piece that still exists, the hours that another open piece or bone has too.
fn Model.shared(self, id: Int) -> Hours {
  @hours_of(@pieces[id - 1].entries.keys().filter(entry => {
    @ids(it => (it.is_open() or it.standing is :bone) and it.entries.has(entry)).any(it => it != id)
  }))
}

fn Model.change(edit self, id: Int, standing: Standing, holder: Who?) {
  edit piece = @pieces[id - 1]
  had_it = if piece.is_open() { piece.holder } else { none }
  piece = ModelPiece { ..piece, standing, holder, changes: piece.changes + 1 }
  if had_it is some(who) and (holder != who or not piece.is_open()) { piece.left[who] = @hour }
}

fn Model.close(edit self, id: Int, standing: Standing) {
  @change(id, standing, @pieces[id - 1].holder)
}

fn Model.remark_on(edit self, ids: [Int]) {
  for id in ids {
    if @is_open(id) { @pieces[id - 1].remarks += 1 }
  }
}

fn Model.bench_of(self, who: Who?) -> Who? {
  if who is some(it) and not @researchers.has(it) { who } else { none }
}

fn Model.home_of_block(self, block: Int) -> Int { @homes.get(block) else 0 }

fn Model.home_of(self, piece: ModelPiece) -> Int {
  homes = Set.of(piece.blocks.keys().map(block => @home_of_block(block))).keys()
  expect homes.size == 1
  homes[0]
}

// Two blocks are tied if any piece has both, or if both are tied to a third.
fn Model.tied_to(self, blocks: [Int]) -> List<Int> {
  touching = @pieces.filter(piece => blocks.any(block => piece.blocks.has(block)))
  tied = Set.of(touching.flat_map(piece => piece.blocks.keys())).keys().sorted()
  if tied == blocks { tied } else { @tied_to(tied) }
}

fn Model.specimens_among(self, parts: [Int]) -> List<Int> {
  Set.of(parts.map(id => @home_of(@pieces[id - 1]))).keys().filter(home => home != 0)
}

fn Model.put(edit self, blocks: [Int], to: Int) {
  for block in blocks {
    from = @home_of_block(block)
    if from == to { continue }
    for id in [from, to] { @move_counts.get_or_insert(id, 0) += 1 }
    @homes[block] = to
  }
}

// Deals each piece's hundredths out like cards, from the oldest. Piece 0 stands for matrix.
fn Model.portions(self, home: Int) -> Map<Int, Hours> {
  var dealt = Map.of(
    [0] + @ids(it => it.gets_a_portion() and @home_of(it) == home),
    id => (id, Hours.units(0)),
  )
  for id in @ids(piece => @home_of(piece) == home) {
    own = @pieces[id - 1].entries.keys().filter(at => @entries[at].piece == id)
    heirs = @ids(it => it.gets_a_portion() and own.any(at => it.entries.has(at)))
    for card in 0..@hours_of(own).units {
      dealt.get_or_insert(if heirs.is_empty() { 0 } else { heirs[card % heirs.size] }, 0) += 0.01
    }
  }

  dealt
}

// ## The moves

type Move =
  | register
  | assign
  | log
  | log_late
  | wait
  | strike
  | lower
  | split
  | propose
  | approve
  | decline
  | withdraw
  | hand_in
  | finish
  | reopen
  | note
  | change_role
  | name_specimen
  | move_blocks

const likely_moves: List<Move> = [
  :assign, :assign, :log, :log, :log, :log, :strike, :split, :split, :propose, :propose, :propose,
  :approve, :finish, :reopen, :hand_in, :lower, :lower, :move_blocks, :log_late, :log_late,
]

// Makes a call, and expects it to go through just when the model allows it. A 500 isn't a refusal.
fn try_call<T: Owned>(lab: Lab, who: Who, call: calls.ExportCall<T>, is_allowed: Bool) -> Bool {
  status = person(lab, who).client.post_call(call).status()
  expect if is_allowed { status == 200 } else { 400 <= status < 500 }
  is_allowed
}

// Usually the person whom the move is meant for, but it may be anyone.
fn usually(edit dice: random.Rng, who: Who?) -> Who {
  if who is some(it) and dice.below(5) > 0 { it } else { Who.all[dice.below(Who.all.size)] }
}

// Usually one of the last few of `likely`, which are the likeliest to share ancestors. But it may
// be any number from 1 to `count`.
fn pick(edit dice: random.Rng, likely: [Int], count: Int) -> Int {
  if likely.is_empty() or dice.below(6) == 0 { return 1 + dice.below(count) }
  likely[likely.size - 1 - dice.below(min(likely.size, 6))]
}

fn Model.pick_open(self, edit dice: random.Rng) -> Int {
  pick(edit dice, @ids(piece => piece.is_open()), @pieces.size)
}

// Returns a screen of the piece to decide from, and whether that's up to date.
fn Model.screen(edit self, lab: Lab, edit dice: random.Rng, id: Int) -> (Seen<Summary>, Bool) {
  changes = @pieces[id - 1].changes
  if not @old_screens.has(id) or dice.below(4) > 0 {
    @old_screens[id] = Screen { seen: lab.seen(id), changes }
  }

  screen = @old_screens.get(id) else never
  (screen.seen, screen.changes == changes)
}

fn Model.register(edit self, lab: Lab) -> Bool {
  id = @pieces.size + 1
  expect lab.register("B-{id}") == id
  @pieces.push(ModelPiece { blocks: Set.of([id]) })
  true
}

fn Model.assign(edit self, lab: Lab, edit dice: random.Rng) -> Bool {
  unassigned = @ids(piece => piece.is_open() and piece.holder is none)
  id = unassigned.last() else @pick_open(edit dice)
  who = usually(edit dice, :hala)
  holder = [some(Who.mona), :mona, :mona, :karim, :karim, :hala, :rana, none][dice.below(8)]
  (seen, is_fresh) = @screen(lab, edit dice, id)
  call = Server.curation.assign(seen, holder.map(it => person(lab, it).id))
  is_allowed = who is :hala and @is_open(id) and is_fresh and @bench_of(holder) == holder
  if not try_call(lab, who, call, is_allowed) { return false }
  if holder != @pieces[id - 1].holder { @change(id, :working, holder) }
  true
}

// There are few days and the entries are long, so that people run into the limit.
fn Model.log(edit self, lab: Lab, edit dice: random.Rng) -> Bool {
  id = @pick_open(edit dice)
  who = usually(edit dice, @pieces[id - 1].holder)
  is_too_early = dice.below(20) == 0
  day: Text = if is_too_early { "1999-12-31" } else { "2027-02-0{1 + dice.below(3)}" }
  @log_on(lab, edit dice, id, who, day)
}

// The day is the last that had begun when the piece left, or the one after it.
fn Model.log_late(edit self, lab: Lab, edit dice: random.Rng) -> Bool {
  likely = @ids(piece => not piece.is_gone() and piece.left.any((_, hour) => @hour - hour < 200))
  id = pick(edit dice, likely, @pieces.size)
  left = copy @pieces[id - 1].left
  who = usually(edit dice, left.keys().get(dice.below(max(left.size, 1))))
  day = day_begun_at((left.get(who) else @hour) + [0, 0, 1, 24][dice.below(4)])
  @log_on(lab, edit dice, id, who, day) and not @is_on_bench(who, id)
}

fn Model.may_log(self, who: Who, id: Int, day: Str) -> Bool {
  hour = if @is_on_bench(who, id) { @hour } else { @left_lately(who, id) else return false }
  "2000-01-01" <= day <= day_begun_at(hour)
}

// The clock stops at four weeks, before everyone's sign-in runs out.
fn Model.wait(edit self, edit dice: random.Rng) -> Bool {
  hours = [1, 1, 23, 24, 72, 96][dice.below(6)]
  if @hour + hours > 28 * 24 { return false }
  scenarios.move_clock(1h * hours)
  @hour += hours
  true
}

fn Model.log_on(edit self, lab: Lab, edit dice: random.Rng, id: Int, who: Who, day: Text) -> Bool {
  so_far =
    @entries.filter(it => it.by == who and it.day == day and not it.is_struck).sum(it => it.hours)
  to_limit = 2_400 - so_far.units + dice.below(2)  // just within it, or just over
  hours =
    Hours.units(if dice.below(6) == 0 { to_limit.clamp(1, 2_400) } else { 1 + dice.below(500) })
  call = Server.hours.log(id, work_of(hours, day: day))
  is_allowed = @may_log(who, id, day) and so_far + hours <= 24
  if not try_call(lab, who, call, is_allowed) { return false }
  @pieces[id - 1].entries.add(@entries.size)
  number = @entries.count(it => it.piece == id) + 1
  @entries.push(ModelEntry { piece: id, number, by: who, day, hours })
  true
}

// What a form shows that the entry counts. The form may have been open since before a lowering.
fn ModelEntry.shown(self, edit dice: random.Rng) -> Hours {
  if @earlier.is_empty() or dice.below(2) == 0 {
    @hours
  } else {
    @earlier[dice.below(@earlier.size)]
  }
}

fn Model.strike(edit self, lab: Lab, edit dice: random.Rng) -> Bool {
  if @entries.is_empty() { return false }
  at = @entries.size - 1 - dice.below(min(@entries.size, 6))
  ModelEntry { piece, number, by, hours, is_struck, .. } = copy @entries[at]
  who = usually(edit dice, if dice.below(3) == 0 { Who.hala } else { by })
  may_strike = who is :hala or (who == by and @is_on_bench(who, piece))
  shown = @entries[at].shown(edit dice)
  call = Server.hours.strike(piece, number, shown, "Wrong")
  if not try_call(lab, who, call, may_strike and not is_struck and shown == hours) { return false }
  @entries[at].is_struck = true
  true
}

// The amount is often the same as the entry's, or a hundredth to either side of it.
fn Model.lower(edit self, lab: Lab, edit dice: random.Rng) -> Bool {
  if @entries.is_empty() { return false }
  at = pick(edit dice, List.filled_by(@entries.size, i => i + 1), @entries.size) - 1
  ModelEntry { piece, number, hours, is_struck, .. } = copy @entries[at]
  units = if dice.below(2) == 0 { hours.units - 1 + dice.below(3) } else { dice.below(500) }
  (who, lowered) = (usually(edit dice, :hala), Hours.units(units.clamp(1, 2_400)))
  shown = @entries[at].shown(edit dice)
  call = Server.hours.lower(piece, number, shown, lowered, "Too much")
  is_allowed = who is :hala and not is_struck and shown == hours and lowered < hours
  if not try_call(lab, who, call, is_allowed) { return false }
  @entries[at].earlier.push(hours)
  @entries[at].hours = lowered
  true
}

fn Model.split(edit self, lab: Lab, edit dice: random.Rng) -> Bool {
  id = @pick_open(edit dice)
  ModelPiece { holder, entries, blocks, .. } = copy @pieces[id - 1]
  who = usually(edit dice, holder)
  names: List<Name> = List.filled(2 + dice.below(4), "Part")
  if not try_call(lab, who, Server.bench.split(id, names), @is_on_bench(who, id)) { return false }
  for _ in names { @pieces.push(ModelPiece { holder, entries, blocks }) }
  @close(id, :split)
  true
}

fn Model.propose(edit self, lab: Lab, edit dice: random.Rng) -> Bool {
  own = @pick_open(edit dice)
  who = usually(edit dice, @pieces[own - 1].holder)
  var others = List<Int>()
  for _ in 0..=dice.below(3) { others.push(@pick_open(edit dice)) }
  parts = Set.of(others + [own]).keys().sorted()
  is_new = not @proposals.any(it => @is_waiting(it) and it.parts == parts)
  is_allowed =
    @is_on_bench(who, own) and parts.size > 1 and parts.all(id => @is_open(id)) and is_new
  call = Server.joins.propose(own, joins.Proposal { others, name: "Whole", reason: "" })
  if not try_call(lab, who, call, is_allowed) { return false }
  @remark_on(parts)
  @proposals.push(ModelProposal { parts, by: who })
  true
}

// Work goes on between a proposal and its ruling, so it may have lapsed.
fn Model.rule(edit self, lab: Lab, edit dice: random.Rng, move: Move) -> Bool {
  if @proposals.is_empty() { return false }
  join_id = pick(edit dice, @waiting(), @proposals.size)
  proposal = copy @proposals[join_id - 1]
  who = usually(edit dice, if move is :withdraw { proposal.by } else { Who.hala })
  may_approve =
    who is :hala and @is_waiting(proposal) and @specimens_among(proposal.parts).size <= 1
  went_through = match move {
    :approve => try_call(lab, who, lab.approval(join_id), may_approve)
    :decline => try_call(
      lab,
      who,
      Server.joins.decline(join_id, "No"),
      who is :hala and not proposal.is_decided,
    )
    else => try_call(
      lab,
      who,
      Server.joins.withdraw(join_id),
      who == proposal.by and not @researchers.has(who) and not proposal.is_decided,
    )
  }

  if not went_through { return false }
  @proposals[join_id - 1].is_decided = true
  if move is :approve { @join(proposal) } else { @remark_on(proposal.parts) }
  true
}

fn Model.waiting(self) -> List<Int> {
  List.filled_by(@proposals.size, at => at + 1).filter(id => @is_waiting(@proposals[id - 1]))
}

fn Model.join(edit self, proposal: ModelProposal) {
  has_a_part = proposal.parts.any(id => @is_on_bench(proposal.by, id))
  whole = ModelPiece {
    holder: if has_a_part { proposal.by } else { none },
    entries: Set.of(proposal.parts.flat_map(id => @pieces[id - 1].entries.keys())),
    blocks: Set.of(proposal.parts.flat_map(id => @pieces[id - 1].blocks.keys())),
  }

  @put(@tied_to(whole.blocks.keys()), @specimens_among(proposal.parts).first() else 0)
  @pieces.push(whole)
  for id in proposal.parts { @close(id, :joined) }
}

// There are few names, so that they often clash. An id that's one too high creates a specimen.
fn Model.name_specimen(edit self, lab: Lab, edit dice: random.Rng) -> Bool {
  (who, id) = (usually(edit dice, :hala), 1 + dice.below(@specimen_names.size + 1))
  name: Text = "{["Whale ", "WHALE  "][dice.below(2)]}{dice.below(4)}"
  holder = @specimen_names.find_where(other => other.bytes.last() == name.bytes.last())
  is_allowed = who is :hala and (holder is none or holder == id - 1)
  if @specimen_names.get(id - 1) is some(was) {
    if not try_call(lab, who, Server.specimens.rename(id, Edit.of(was, name)), is_allowed) {
      return false
    }

    @specimen_names[id - 1] = name
  } else {
    if not try_call(lab, who, Server.specimens.create(name), is_allowed) { return false }
    @specimen_names.push(name)
  }

  true
}

fn Model.name_of(self, home: Int) -> Text { @specimen_names.get(home - 1) else "No specimen" }

fn Model.form_for(self, chosen: [Int]) -> List<(Int, Int)> {
  @tied_to(chosen).map(block => (block, @home_of_block(block)))
}

// The form is sometimes the last one again, and the specimen sometimes doesn't exist.
fn Model.move_blocks(edit self, lab: Lab, edit dice: random.Rng) -> Bool {
  if @old_form.is_empty() or dice.below(4) > 0 {
    var chosen = List<Int>()
    for _ in 0..=dice.below(2) {
      chosen.push(@pieces[@pick_open(edit dice) - 1].blocks.keys()[0])
    }

    @old_form = @form_for(chosen)
    expect lab.hala.send(Server.moves.plan(chosen)).map(it => (it.id, it.now_in)) == @old_form
  }

  shown = @old_form.map(((id, home)) => moves.Placed { id, number: "B-{id}", now_in: home })

  (who, to) = (usually(edit dice, :hala), dice.below(@specimen_names.size + 2))
  named = shown.map(block => block.id)
  is_allowed = who is :hala and to <= @specimen_names.size and @form_for(named) == @old_form
  if not try_call(lab, who, Server.moves.move(Seen.of(shown), to), is_allowed) { return false }
  @put(named, to)
  true
}

// Handing a piece in again does nothing, so that's allowed from any screen.
fn Model.hand_in(edit self, lab: Lab, edit dice: random.Rng) -> Bool {
  id = @pick_open(edit dice)
  who = usually(edit dice, @pieces[id - 1].holder)
  (seen, is_fresh) = @screen(lab, edit dice, id)
  is_repeat = @pieces[id - 1].standing is :handed_in
  is_allowed = @is_on_bench(who, id) and (is_fresh or is_repeat)
  if not try_call(lab, who, Server.bench.hand_in(seen), is_allowed) { return false }
  if not is_repeat { @close(id, :handed_in) }
  true
}

fn Model.finish(edit self, lab: Lab, edit dice: random.Rng) -> Bool {
  id = @pick_open(edit dice)
  (who, is_bone) = (usually(edit dice, :hala), dice.below(4) > 0)
  (seen, is_fresh) = @screen(lab, edit dice, id)
  verdict = Verdict { outcome: if is_bone { :bone } else { :matrix }, catalog_number: "" }
  is_awaited = @proposals.any(it => @is_waiting(it) and it.parts.has(id))
  is_allowed = who is :hala and @is_open(id) and is_fresh and not is_awaited
  if not try_call(lab, who, Server.curation.finish(seen, verdict), is_allowed) { return false }
  @close(id, if is_bone { :bone } else { :matrix })
  true
}

fn Model.reopen(edit self, lab: Lab, edit dice: random.Rng) -> Bool {
  done = @ids(piece => piece.standing is :handed_in | :bone | :matrix)
  id = pick(edit dice, done, @pieces.size)
  who = usually(edit dice, :hala)
  (seen, is_fresh) = @screen(lab, edit dice, id)
  is_allowed = who is :hala and done.has(id) and is_fresh
  if not try_call(lab, who, Server.curation.reopen(seen, "More"), is_allowed) { return false }
  @change(id, :working, @bench_of(@pieces[id - 1].holder))
  true
}

fn Model.note(edit self, lab: Lab, edit dice: random.Rng) -> Bool {
  id = 1 + dice.below(@pieces.size)
  call = Server.history.add_note(id, "Fragile")
  if not try_call(lab, usually(edit dice, none), call, @is_open(id)) { return false }
  @remark_on([id])
  true
}

// Karim is made a researcher, and later a preparator again.
fn Model.change_role(edit self, lab: Lab, edit dice: random.Rng) -> Bool {
  (who, is_demotion) = (usually(edit dice, :hala), not @researchers.has(:karim))
  call = Server.people.set_role(lab.karim.id, if is_demotion { :researcher } else { :preparator })
  if not try_call(lab, who, call, who is :hala) { return false }
  @researchers = Set.of(if is_demotion { [Who.rana, :karim] } else { [Who.rana] })
  for id in @ids(
    piece => is_demotion and piece.holder == Who.karim and piece.standing is :working
  ) {
    @change(id, :working, none)
  }

  true
}

// Returns whether the move went through.
fn Model.try_move(edit self, lab: Lab, edit dice: random.Rng, move: Move) -> Bool {
  match move {
    :register => @register(lab)
    :assign => @assign(lab, edit dice)
    :log => @log(lab, edit dice)
    :log_late => @log_late(lab, edit dice)
    :wait => @wait(edit dice)
    :strike => @strike(lab, edit dice)
    :lower => @lower(lab, edit dice)
    :split => @split(lab, edit dice)
    :propose => @propose(lab, edit dice)
    :approve | :decline | :withdraw => @rule(lab, edit dice, move)
    :hand_in => @hand_in(lab, edit dice)
    :finish => @finish(lab, edit dice)
    :reopen => @reopen(lab, edit dice)
    :note => @note(lab, edit dice)
    :change_role => @change_role(lab, edit dice)
    :name_specimen => @name_specimen(lab, edit dice)
    :move_blocks => @move_blocks(lab, edit dice)
  }
}

// ## The comparison

fn ModelPiece.status(self) -> Status {
  match @standing {
    :working => if @holder is none { :unassigned } else { :on_bench }
    :handed_in => :handed_in
    :bone => :bone
    :matrix => :matrix
    :split => :split
    :joined => :joined
  }
}

fn Model.expect_same_pieces(self, lab: Lab) {
  var labels = Set<Text>()
  dealt = List.filled_by(@specimen_names.size + 1, home => @portions(home))
  for at, piece in @pieces {
    id = at + 1
    detail = lab.rana.send(Server.pieces.detail(id))
    labels.add(detail.piece.label)
    expect detail.piece.status == piece.status()
    expect detail.piece.holder == piece.holder.map(who => Text(who.title))
    expect detail.labor.total == @labor(id)
    expect detail.labor.own
      == @hours_of(piece.entries.keys().filter(it => @entries[it].piece == id))
    expect piece.is_gone() or detail.labor.shared == @shared(id)
    expect lab.rana.send(Server.ledger.of_piece(id)).size == piece.entries.size
    expect lab.rana.send(Server.history.of_piece(id)).size == piece.changes + piece.remarks
    belonging = lab.rana.send(Server.costs.of_piece(id))
    expect belonging.animal.id == @home_of(piece)
      and belonging.portion == dealt[@home_of(piece)].get(id)
    sources = lab.rana.send(Server.field_records.of_piece(id))
    expect sources.map(block => block.id) == piece.blocks.keys().sorted()
  }

  expect labels.size == @pieces.size
}

fn Model.expect_same_lists(self, lab: Lab) {
  cards = lab.rana.send(Server.board.cards()).open
  expect cards.map(card => (card.piece.id, card.labor))
    == @ids(it => it.is_open()).map(id => (id, @labor(id)))

  for who in Who.all {
    recent = person(lab, who).send(Server.board.cards()).recent.map(it => it.piece.id)
    left =
      List.filled_by(@pieces.size, at => at + 1).filter(id => @left_lately(who, id) is not none)
    expect recent.sorted() == left
    hours = recent.filter_map(id => @left_lately(who, id))
    expect hours.reversed() == hours.sorted()
  }

  listed = lab.rana.send(Server.bones.list())
  expect listed.map(bone => (bone.id, bone.labor, bone.shared)).sorted()
    == @ids(it => it.standing is :bone).map(id => (id, @labor(id), @shared(id)))

  sheet = lab.rana.client.get("/bones.csv").body.lines()[1..]
  expect sheet.size == listed.size
  for at, bone in listed {
    expect sheet[at].replace("\"", "").ends_with(
      ",{bone.labor.text()},{bone.shared.text()},{bone.animal.name},{bone.portion.text()}"
    )
  }

  expect lab.rana.send(Server.review.waiting(none)).map(it => it.id) == @waiting()
  expect lab.rana.send(Server.review.settled()).size == @proposals.size - @waiting().size

  lines = Set.of(@entries.map(it => copy it.day[..7])).keys().flat_map(month => {
    lab.rana.send(Server.ledger.of_month(time.YearMonth.parse(month))).lines
  })

  expect lines.map(line => (line.piece_id, line.number, line.counted)).sorted()
    == @entries.map(it => (it.piece, it.number, if it.is_struck { 0 } else { it.hours })).sorted()
}

fn Model.expect_same_blocks(self, lab: Lab) {
  rows = lab.rana.send(Server.blocks.list())
  expect rows.map(row => row.id).sorted()
    == Set.of(@pieces.flat_map(it => it.blocks.keys())).keys().sorted()
  for row in rows {
    open = @ids(piece => piece.blocks.has(row.id) and piece.is_open())
    expect row.unfinished.map(piece => piece.id) == open
    expect row.animal.name == @name_of(@home_of_block(row.id))
    expect (row.progress is :complete) == open.is_empty()
    expect row.finished_count
      == @pieces.count(it => it.blocks.has(row.id) and it.standing is :bone | :matrix)
    expect row.hours
      == @entries
        .filter(it => not it.is_struck and @pieces[it.piece - 1].blocks.has(row.id))
        .sum(it => it.hours)
  }
}

fn Model.expect_same_specimens(self, lab: Lab) {
  overview = lab.rana.send(Server.costs.list())
  expect overview.rows.size == @specimen_names.size + 1
  expect overview.total == @hours_of(List.filled_by(@entries.size, at => at))
  expect overview.rows.sum(row => row.hours) == overview.total
  bones = lab.rana.send(Server.bones.list())
  for row in overview.rows {
    (statement, dealt) = (lab.rana.send(Server.costs.of_specimen(row.id)), @portions(row.id))
    inside = @pieces.filter(piece => @home_of(piece) == row.id)
    blocks = Set.of(inside.flat_map(piece => piece.blocks.keys())).keys().sorted()
    expect row.name == @name_of(row.id) and statement.blocks.map(block => block.id) == blocks
    expect (row.block_count, row.bone_count, row.open_count)
      == (blocks.size, inside.count(it => it.standing is :bone), inside.count(it => it.is_open()))
    expect row.is_complete == (not blocks.is_empty() and not inside.any(it => it.is_open()))
    expect row.hours == statement.hours and row.hours == dealt.values().sum(it => it)
    expect [(0, statement.matrix)] + statement.heirs.map(it => (it.piece.id, it.portion))
      == dealt.map((id, hours) => (id, hours))
    expect statement.heirs.all(it => it.portion <= it.labor and it.labor == @labor(it.piece.id))
    for bone in bones.filter(it => @home_of(@pieces[it.id - 1]) == row.id) {
      expect bone.animal.name == row.name and dealt.get(bone.id) == bone.portion
    }

    told = lab.rana.send(Server.moves.of_specimen(row.id))
    expect told.sum(it => it.deed.split_text("B-").size - 1) == (@move_counts.get(row.id) else 0)

    report = lab.rana.send(Server.periods.of_specimen(row.id, Period {
      first: time.Date.parse("2027-02-02"),
    }))

    worked = @entries.filter(it => {
      not it.is_struck and it.day != "2027-02-01" and @home_of(@pieces[it.piece - 1]) == row.id
    })

    expect report.hours == worked.sum(it => it.hours)
    for who in Who.all {
      expect report.by_person.filter(it => it.0 == who.title).sum(it => it.1)
        == worked.filter(it => it.by == who).sum(it => it.hours)
    }
  }

  for card in lab.rana.send(Server.review.waiting(none)) {
    parts = @proposals[card.id - 1].parts
    among = @specimens_among(parts).sorted()
    strays = @tied_to(parts.flat_map(id => @pieces[id - 1].blocks.keys()))
      .filter(it => @home_of_block(it) == 0)
    expect card.specimens == among.map(home => @name_of(home))
    expect (card.intake?.blocks else "").replace(" and", ",")
      == if among.size == 1 { strays.map(id => "B-{id}").join(", ") } else { "" }
  }
}

// Few blocks are complete by chance, so the curator ends by finishing all that's left.
fn Model.wind_up(edit self, lab: Lab, edit dice: random.Rng) {
  for join_id in @waiting() {
    lab.hala.send(Server.joins.decline(join_id, "No"))
    @proposals[join_id - 1].is_decided = true
  }

  var open = @ids(piece => piece.is_open())
  dice.shuffle(edit open)
  for id in open {
    lab.finish(id)
    @close(id, :bone)
    @expect_same_blocks(lab)
  }

  @expect_same_lists(lab)
  @expect_same_specimens(lab)
}

test "the server agrees with the model on what's allowed, each total, block and specimen"
    with scenarios {
  set_time_limit(2m)
  var dice = random.new(each(0..8))
  in_lab(lab => {
    var model = Model {}, made = Set<Move>()
    _ = model.register(lab)
    choices = likely_moves + Move.all
    for turn in 1..=500 {
      move = choices[dice.below(choices.size)]
      if model.try_move(lab, edit dice, move) { made.add(move) }
      if turn % 50 == 0 {
        model.expect_same_lists(lab)
        model.expect_same_blocks(lab)
        model.expect_same_specimens(lab)
      }
    }

    model.expect_same_pieces(lab)
    model.wind_up(lab, edit dice)

    // A server and a model that both refused everything would agree too.
    expect Move.all.filter(move => not made.has(move)) == []
  })
}
