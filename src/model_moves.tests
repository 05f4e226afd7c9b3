// Random moves. Each is made on the real server, which has to take it just when the model allows
// it, and then on the model.
import calls { Edit, Seen }
import random
import server/scenarios
import ../share/inputs { Name }
import ../share/work { Hours }
import ./bench
import ./curation { Verdict }
import ./history
import ./hours
import ./joins
import ./lab { Lab, work_of }
import ./model { Model, ModelEntry, ModelPiece, ModelProposal, Screen, Who, day_begun_at, person }
import ./moves
import ./people
import ./pieces { Summary }
import ./specimens

pub type Move =
  | register
  | assign
  | log
  | log_late
  | wait
  | strike
  | lower
  | split
  | propose
  | approve
  | decline
  | withdraw
  | hand_in
  | finish
  | reopen
  | note
  | change_role
  | name_specimen
  | move_blocks

pub const likely_moves: List<Move> = [
  :assign, :assign, :log, :log, :log, :log, :strike, :split, :split, :propose, :propose, :propose,
  :approve, :finish, :reopen, :hand_in, :lower, :lower, :move_blocks, :log_late, :log_late,
]

// Makes a call, and expects it to go through just when the model allows it. A 500 isn't a refusal.
fn try_call<T: Owned>(lab: Lab, who: Who, call: calls.ExportCall<T>, is_allowed: Bool) -> Bool {
  status = person(lab, who).client.post_call(call).status()
  expect if is_allowed { status == 200 } else { 400 <= status < 500 }
  is_allowed
}

// Usually the person whom the move is meant for, but it may be anyone.
fn usually(edit dice: random.Rng, who: Who?) -> Who {
  if who is some(it) and dice.below(5) > 0 { it } else { Who.all[dice.below(Who.all.size)] }
}

// Usually one of the last few of `likely`, which are the likeliest to share ancestors. But it may
// be any number from 1 to `count`.
fn pick(edit dice: random.Rng, likely: [Int], count: Int) -> Int {
  if likely.is_empty() or dice.below(6) == 0 { return 1 + dice.below(count) }
  likely[likely.size - 1 - dice.below(min(likely.size, 6))]
}

fn Model.pick_open(self, edit dice: random.Rng) -> Int {
  pick(edit dice, @ids(piece => piece.is_open()), @pieces.size)
}

// Returns a screen of the piece to decide from, and whether that's up to date.
fn Model.screen(edit self, lab: Lab, edit dice: random.Rng, id: Int) -> (Seen<Summary>, Bool) {
  changes = @pieces[id - 1].changes
  if not @old_screens.has(id) or dice.below(4) > 0 {
    @old_screens[id] = Screen { seen: lab.seen(id), changes }
  }

  screen = @old_screens.get(id) else never
  (screen.seen, screen.changes == changes)
}

fn Model.register(edit self, lab: Lab) -> Bool {
  id = @pieces.size + 1
  expect lab.register("B-{id}") == id
  @pieces.push(ModelPiece { blocks: Set.of([id]) })
  true
}

fn Model.assign(edit self, lab: Lab, edit dice: random.Rng) -> Bool {
  unassigned = @ids(piece => piece.is_open() and piece.holder is none)
  id = unassigned.last() else @pick_open(edit dice)
  who = usually(edit dice, :hala)
  holder = [some(Who.mona), :mona, :mona, :karim, :karim, :hala, :rana, none][dice.below(8)]
  (seen, is_fresh) = @screen(lab, edit dice, id)
  call = Server.curation.assign(seen, holder.map(it => person(lab, it).id))
  is_allowed = who is :hala and @is_open(id) and is_fresh and @bench_of(holder) == holder
  if not try_call(lab, who, call, is_allowed) { return false }
  if holder != @pieces[id - 1].holder { @change(id, :working, holder) }
  true
}

// There are few days and the entries are long, so that people run into the limit.
fn Model.log(edit self, lab: Lab, edit dice: random.Rng) -> Bool {
  id = @pick_open(edit dice)
  who = usually(edit dice, @pieces[id - 1].holder)
  is_too_early = dice.below(20) == 0
  day: Text = if is_too_early { "1999-12-31" } else { "2027-02-0{1 + dice.below(3)}" }
  @log_on(lab, edit dice, id, who, day)
}

// The day is the last that had begun when the piece left, or the one after it.
fn Model.log_late(edit self, lab: Lab, edit dice: random.Rng) -> Bool {
  likely = @ids(piece => not piece.is_gone() and piece.left.any((_, hour) => @hour - hour < 200))
  id = pick(edit dice, likely, @pieces.size)
  left = copy @pieces[id - 1].left
  who = usually(edit dice, left.keys().get(dice.below(max(left.size, 1))))
  day = day_begun_at((left.get(who) else @hour) + [0, 0, 1, 24][dice.below(4)])
  @log_on(lab, edit dice, id, who, day) and not @is_on_bench(who, id)
}

fn Model.may_log(self, who: Who, id: Int, day: Str) -> Bool {
  hour = if @is_on_bench(who, id) { @hour } else { @left_lately(who, id) else return false }
  "2000-01-01" <= day <= day_begun_at(hour)
}

// The clock stops at four weeks, before everyone's sign-in runs out.
fn Model.wait(edit self, edit dice: random.Rng) -> Bool {
  hours = [1, 1, 23, 24, 72, 96][dice.below(6)]
  if @hour + hours > 28 * 24 { return false }
  scenarios.move_clock(1h * hours)
  @hour += hours
  true
}

fn Model.log_on(edit self, lab: Lab, edit dice: random.Rng, id: Int, who: Who, day: Text) -> Bool {
  so_far =
    @entries.filter(it => it.by == who and it.day == day and not it.is_struck).sum(it => it.hours)
  to_limit = 2_400 - so_far.units + dice.below(2)  // just within it, or just over
  hours =
    Hours.units(if dice.below(6) == 0 { to_limit.clamp(1, 2_400) } else { 1 + dice.below(500) })
  call = Server.hours.log(id, work_of(hours, day: day))
  is_allowed = @may_log(who, id, day) and so_far + hours <= 24
  if not try_call(lab, who, call, is_allowed) { return false }
  @pieces[id - 1].entries.add(@entries.size)
  number = @entries.count(it => it.piece == id) + 1
  @entries.push(ModelEntry { piece: id, number, by: who, day, hours })
  true
}

// What a form shows that the entry counts. The form may have been open since before a lowering.
fn ModelEntry.shown(self, edit dice: random.Rng) -> Hours {
  if @earlier.is_empty() or dice.below(2) == 0 {
    @hours
  } else {
    @earlier[dice.below(@earlier.size)]
  }
}

fn Model.strike(edit self, lab: Lab, edit dice: random.Rng) -> Bool {
  if @entries.is_empty() { return false }
  at = @entries.size - 1 - dice.below(min(@entries.size, 6))
  ModelEntry { piece, number, by, hours, is_struck, .. } = copy @entries[at]
  who = usually(edit dice, if dice.below(3) == 0 { Who.hala } else { by })
  may_strike = who is :hala or (who == by and @is_on_bench(who, piece))
  shown = @entries[at].shown(edit dice)
  call = Server.hours.strike(piece, number, shown, "Wrong")
  if not try_call(lab, who, call, may_strike and not is_struck and shown == hours) { return false }
  @entries[at].is_struck = true
  true
}

// The amount is often the same as the entry's, or a hundredth to either side of it.
fn Model.lower(edit self, lab: Lab, edit dice: random.Rng) -> Bool {
  if @entries.is_empty() { return false }
  at = pick(edit dice, List.filled_by(@entries.size, i => i + 1), @entries.size) - 1
  ModelEntry { piece, number, hours, is_struck, .. } = copy @entries[at]
  units = if dice.below(2) == 0 { hours.units - 1 + dice.below(3) } else { dice.below(500) }
  (who, lowered) = (usually(edit dice, :hala), Hours.units(units.clamp(1, 2_400)))
  shown = @entries[at].shown(edit dice)
  call = Server.hours.lower(piece, number, shown, lowered, "Too much")
  is_allowed = who is :hala and not is_struck and shown == hours and lowered < hours
  if not try_call(lab, who, call, is_allowed) { return false }
  @entries[at].earlier.push(hours)
  @entries[at].hours = lowered
  true
}

fn Model.split(edit self, lab: Lab, edit dice: random.Rng) -> Bool {
  id = @pick_open(edit dice)
  ModelPiece { holder, entries, blocks, .. } = copy @pieces[id - 1]
  who = usually(edit dice, holder)
  names: List<Name> = List.filled(2 + dice.below(4), "Part")
  if not try_call(lab, who, Server.bench.split(id, names), @is_on_bench(who, id)) { return false }
  for _ in names { @pieces.push(ModelPiece { holder, entries, blocks }) }
  @close(id, :split)
  true
}

fn Model.propose(edit self, lab: Lab, edit dice: random.Rng) -> Bool {
  own = @pick_open(edit dice)
  who = usually(edit dice, @pieces[own - 1].holder)
  var others = List<Int>()
  for _ in 0..=dice.below(3) { others.push(@pick_open(edit dice)) }
  parts = Set.of(others + [own]).keys().sorted()
  is_new = not @proposals.any(it => @is_waiting(it) and it.parts == parts)
  is_allowed =
    @is_on_bench(who, own) and parts.size > 1 and parts.all(id => @is_open(id)) and is_new
  call = Server.joins.propose(own, joins.Proposal { others, name: "Whole", reason: "" })
  if not try_call(lab, who, call, is_allowed) { return false }
  @remark_on(parts)
  @proposals.push(ModelProposal { parts, by: who })
  true
}

// Work goes on between a proposal and its ruling, so it may have lapsed.
fn Model.rule(edit self, lab: Lab, edit dice: random.Rng, move: Move) -> Bool {
  if @proposals.is_empty() { return false }
  join_id = pick(edit dice, @waiting(), @proposals.size)
  proposal = copy @proposals[join_id - 1]
  who = usually(edit dice, if move is :withdraw { proposal.by } else { Who.hala })
  may_approve =
    who is :hala and @is_waiting(proposal) and @specimens_among(proposal.parts).size <= 1
  went_through = match move {
    :approve => try_call(lab, who, lab.approval(join_id), may_approve)
    :decline => try_call(
      lab,
      who,
      Server.joins.decline(join_id, "No"),
      who is :hala and not proposal.is_decided,
    )
    else => try_call(
      lab,
      who,
      Server.joins.withdraw(join_id),
      who == proposal.by and not @researchers.has(who) and not proposal.is_decided,
    )
  }

  if not went_through { return false }
  @proposals[join_id - 1].is_decided = true
  if move is :approve { @join(proposal) } else { @remark_on(proposal.parts) }
  true
}

fn Model.join(edit self, proposal: ModelProposal) {
  has_a_part = proposal.parts.any(id => @is_on_bench(proposal.by, id))
  whole = ModelPiece {
    holder: if has_a_part { proposal.by } else { none },
    entries: Set.of(proposal.parts.flat_map(id => @pieces[id - 1].entries.keys())),
    blocks: Set.of(proposal.parts.flat_map(id => @pieces[id - 1].blocks.keys())),
  }

  @put(@tied_to(whole.blocks.keys()), @specimens_among(proposal.parts).first() else 0)
  @pieces.push(whole)
  for id in proposal.parts { @close(id, :joined) }
}

// There are few names, so that they often clash. An id that's one too high creates a specimen.
fn Model.name_specimen(edit self, lab: Lab, edit dice: random.Rng) -> Bool {
  (who, id) = (usually(edit dice, :hala), 1 + dice.below(@specimen_names.size + 1))
  name: Text = "{["Whale ", "WHALE  "][dice.below(2)]}{dice.below(4)}"
  holder = @specimen_names.find_where(other => other.bytes.last() == name.bytes.last())
  is_allowed = who is :hala and (holder is none or holder == id - 1)
  if @specimen_names.get(id - 1) is some(was) {
    if not try_call(lab, who, Server.specimens.rename(id, Edit.of(was, name)), is_allowed) {
      return false
    }

    @specimen_names[id - 1] = name
  } else {
    if not try_call(lab, who, Server.specimens.create(name), is_allowed) { return false }
    @specimen_names.push(name)
  }

  true
}

fn Model.form_for(self, chosen: [Int]) -> List<(Int, Int)> {
  @tied_to(chosen).map(block => (block, @home_of_block(block)))
}

// The form is sometimes the last one again, and the specimen sometimes doesn't exist.
fn Model.move_blocks(edit self, lab: Lab, edit dice: random.Rng) -> Bool {
  if @old_form.is_empty() or dice.below(4) > 0 {
    var chosen = List<Int>()
    for _ in 0..=dice.below(2) {
      chosen.push(@pieces[@pick_open(edit dice) - 1].blocks.keys()[0])
    }

    @old_form = @form_for(chosen)
    expect lab.hala.send(Server.moves.plan(chosen)).map(it => (it.id, it.now_in)) == @old_form
  }

  shown = @old_form.map(((id, home)) => moves.Placed { id, number: "B-{id}", now_in: home })

  (who, to) = (usually(edit dice, :hala), dice.below(@specimen_names.size + 2))
  named = shown.map(block => block.id)
  is_allowed = who is :hala and to <= @specimen_names.size and @form_for(named) == @old_form
  if not try_call(lab, who, Server.moves.move(Seen.of(shown), to), is_allowed) { return false }
  @put(named, to)
  true
}

// Handing a piece in again does nothing, so that's allowed from any screen.
fn Model.hand_in(edit self, lab: Lab, edit dice: random.Rng) -> Bool {
  id = @pick_open(edit dice)
  who = usually(edit dice, @pieces[id - 1].holder)
  (seen, is_fresh) = @screen(lab, edit dice, id)
  is_repeat = @pieces[id - 1].standing is :handed_in
  is_allowed = @is_on_bench(who, id) and (is_fresh or is_repeat)
  if not try_call(lab, who, Server.bench.hand_in(seen), is_allowed) { return false }
  if not is_repeat { @close(id, :handed_in) }
  true
}

fn Model.finish(edit self, lab: Lab, edit dice: random.Rng) -> Bool {
  id = @pick_open(edit dice)
  (who, is_bone) = (usually(edit dice, :hala), dice.below(4) > 0)
  (seen, is_fresh) = @screen(lab, edit dice, id)
  verdict = Verdict { outcome: if is_bone { :bone } else { :matrix }, catalog_number: "" }
  is_awaited = @proposals.any(it => @is_waiting(it) and it.parts.has(id))
  is_allowed = who is :hala and @is_open(id) and is_fresh and not is_awaited
  if not try_call(lab, who, Server.curation.finish(seen, verdict), is_allowed) { return false }
  @close(id, if is_bone { :bone } else { :matrix })
  true
}

fn Model.reopen(edit self, lab: Lab, edit dice: random.Rng) -> Bool {
  done = @ids(piece => piece.standing is :handed_in | :bone | :matrix)
  id = pick(edit dice, done, @pieces.size)
  who = usually(edit dice, :hala)
  (seen, is_fresh) = @screen(lab, edit dice, id)
  is_allowed = who is :hala and done.has(id) and is_fresh
  if not try_call(lab, who, Server.curation.reopen(seen, "More"), is_allowed) { return false }
  @change(id, :working, @bench_of(@pieces[id - 1].holder))
  true
}

fn Model.note(edit self, lab: Lab, edit dice: random.Rng) -> Bool {
  id = 1 + dice.below(@pieces.size)
  call = Server.history.add_note(id, "Fragile")
  if not try_call(lab, usually(edit dice, none), call, @is_open(id)) { return false }
  @remark_on([id])
  true
}

// Karim is made a researcher, and later a preparator again.
fn Model.change_role(edit self, lab: Lab, edit dice: random.Rng) -> Bool {
  (who, is_demotion) = (usually(edit dice, :hala), not @researchers.has(:karim))
  call = Server.people.set_role(lab.karim.id, if is_demotion { :researcher } else { :preparator })
  if not try_call(lab, who, call, who is :hala) { return false }
  @researchers = Set.of(if is_demotion { [Who.rana, :karim] } else { [Who.rana] })
  for id in @ids(
    piece => is_demotion and piece.holder == Who.karim and piece.standing is :working
  ) {
    @change(id, :working, none)
  }

  true
}

// Returns whether the move went through.
pub fn try_move(edit model: Model, lab: Lab, edit dice: random.Rng, move: Move) -> Bool {
  match move {
    :register => model.register(lab)
    :assign => model.assign(lab, edit dice)
    :log => model.log(lab, edit dice)
    :log_late => model.log_late(lab, edit dice)
    :wait => model.wait(edit dice)
    :strike => model.strike(lab, edit dice)
    :lower => model.lower(lab, edit dice)
    :split => model.split(lab, edit dice)
    :propose => model.propose(lab, edit dice)
    :approve | :decline | :withdraw => model.rule(lab, edit dice, move)
    :hand_in => model.hand_in(lab, edit dice)
    :finish => model.finish(lab, edit dice)
    :reopen => model.reopen(lab, edit dice)
    :note => model.note(lab, edit dice)
    :change_role => model.change_role(lab, edit dice)
    :name_specimen => model.name_specimen(lab, edit dice)
    :move_blocks => model.move_blocks(lab, edit dice)
  }
}
