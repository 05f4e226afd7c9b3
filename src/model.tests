// A plain model of the lab. It has no graph to walk: each piece carries the set of entries and
// blocks that it inherited. model_moves.tests changes it, and model_comparison.tests has the test.
import calls { Seen }
import time
import server/scenarios
import ../share/work { Hours }
import ./lab { Lab, Person }
import ./pieces { Summary }

pub table Who | title: Str {
  hala        | "Hala"
  rana        | "Rana"
  mona        | "Mona"
  karim       | "Karim"
}

pub fn person(lab: Lab, who: Who) -> Person {
  match who {
    :hala => lab.hala
    :rana => lab.rana
    :mona => lab.mona
    :karim => lab.karim
  }
}

pub type Standing = working | handed_in | bone | matrix | split | joined

pub data ModelPiece {
  standing: Standing = :working,
  holder: Who? = none,
  entries: Set<Int> = Set(),
  blocks: Set<Int>,
  changes: Int = 1,
  remarks: Int = 0,             // the lines of its history that changed nothing
  left: Map<Who, Int> = Map(),  // the hour at which it last left each bench
}

pub data ModelEntry {
  piece: Int,
  number: Int,
  by: Who,
  day: Text,
  hours: Hours,  // what it counts now, unless it's struck
  is_struck: Bool = false,
  earlier: List<Hours> = [],  // what it counted before each lowering
}

pub data ModelProposal { parts: List<Int>, by: Who, is_decided: Bool = false }

// A piece's screen, as it was when the piece had had that many changes.
pub data Screen { seen: Seen<Summary>, changes: Int }

// Piece n is `pieces[n - 1]`, and the same goes for proposals.
pub data Model {
  pieces: List<ModelPiece> = [],
  entries: List<ModelEntry> = [],
  proposals: List<ModelProposal> = [],
  researchers: Set<Who> = Set.of([Who.rana]),
  old_screens: Map<Int, Screen> = Map(),
  specimen_names: List<Text> = [],
  homes: Map<Int, Int> = Map(),        // by block, with 0 or nothing for "No specimen"
  move_counts: Map<Int, Int> = Map(),  // how often a block has come or gone, by specimen
  hour: Int = 9,                       // counted from the start of 1 March, in UTC
  old_form: List<(Int, Int)> = [],     // the blocks that a move's form named, and their homes
}

pub fn Model.ids(self, keep: fn(ModelPiece) -> Bool) -> List<Int> {
  var ids = List<Int>()
  for at, piece in @pieces {
    if keep(piece) { ids.push(at + 1) }
  }

  ids
}

pub fn ModelPiece.is_open(self) -> Bool { @standing is :working | :handed_in }
pub fn ModelPiece.gets_a_portion(self) -> Bool { @is_open() or @standing is :bone }
pub fn ModelPiece.is_gone(self) -> Bool { @standing is :split | :joined }
pub fn Model.is_open(self, id: Int) -> Bool { @pieces[id - 1].is_open() }

pub fn Model.is_on_bench(self, who: Who, id: Int) -> Bool {
  @is_open(id) and @pieces[id - 1].holder == who and not @researchers.has(who)
}

// The hour at which the piece left them, if they can log late hours on it.
pub fn Model.left_lately(self, who: Who, id: Int) -> Int? {
  piece = @pieces[id - 1]
  if piece.is_gone() or @is_on_bench(who, id) or @researchers.has(who) { return none }
  hour = try piece.left.get(who)
  if @hour - hour < 168 { hour } else { none }
}

// The latest day that has begun somewhere at that hour.
pub fn day_begun_at(hour: Int) -> Text {
  "{time.Date.parse("2027-03-01")?.plus_days((hour + 14) / 24) else panic("it's this year")}"
}

pub fn Model.is_waiting(self, proposal: ModelProposal) -> Bool {
  not proposal.is_decided and proposal.parts.all(id => @is_open(id))
}

pub fn Model.waiting(self) -> List<Int> {
  List.filled_by(@proposals.size, at => at + 1).filter(id => @is_waiting(@proposals[id - 1]))
}

pub fn Model.hours_of(self, entries: [Int]) -> Hours {
  entries.filter(at => not @entries[at].is_struck).sum(at => @entries[at].hours)
}

pub fn Model.labor(self, id: Int) -> Hours { @hours_of(@pieces[id - 1].entries.keys()) }

// For a piece that still exists, the hours that another open piece or bone has too.
pub fn Model.shared(self, id: Int) -> Hours {
  @hours_of(@pieces[id - 1].entries.keys().filter(entry => {
    @ids(it => (it.is_open() or it.standing is :bone) and it.entries.has(entry)).any(it => it != id)
  }))
}

pub fn Model.change(edit self, id: Int, standing: Standing, holder: Who?) {
  edit piece = @pieces[id - 1]
  had_it = if piece.is_open() { piece.holder } else { none }
  piece = ModelPiece { ..piece, standing, holder, changes: piece.changes + 1 }
  if had_it is some(who) and (holder != who or not piece.is_open()) { piece.left[who] = @hour }
}

pub fn Model.close(edit self, id: Int, standing: Standing) {
  @change(id, standing, @pieces[id - 1].holder)
}

pub fn Model.remark_on(edit self, ids: [Int]) {
  for id in ids {
    if @is_open(id) { @pieces[id - 1].remarks += 1 }
  }
}

pub fn Model.bench_of(self, who: Who?) -> Who? {
  if who is some(it) and not @researchers.has(it) { who } else { none }
}

pub fn Model.name_of(self, home: Int) -> Text { @specimen_names.get(home - 1) else "No specimen" }

pub fn Model.home_of_block(self, block: Int) -> Int { @homes.get(block) else 0 }

pub fn Model.home_of(self, piece: ModelPiece) -> Int {
  homes = Set.of(piece.blocks.keys().map(block => @home_of_block(block))).keys()
  expect homes.size == 1
  homes[0]
}

// Two blocks are tied if any piece has both, or if both are tied to a third.
pub fn Model.tied_to(self, blocks: [Int]) -> List<Int> {
  touching = @pieces.filter(piece => blocks.any(block => piece.blocks.has(block)))
  tied = Set.of(touching.flat_map(piece => piece.blocks.keys())).keys().sorted()
  if tied == blocks { tied } else { @tied_to(tied) }
}

pub fn Model.specimens_among(self, parts: [Int]) -> List<Int> {
  Set.of(parts.map(id => @home_of(@pieces[id - 1]))).keys().filter(home => home != 0)
}

pub fn Model.put(edit self, blocks: [Int], to: Int) {
  for block in blocks {
    from = @home_of_block(block)
    if from == to { continue }
    for id in [from, to] { @move_counts.get_or_insert(id, 0) += 1 }
    @homes[block] = to
  }
}

// Deals each piece's hundredths out like cards, from the oldest. Piece 0 stands for matrix.
pub fn Model.portions(self, home: Int) -> Map<Int, Hours> {
  var dealt = Map.of(
    [0] + @ids(it => it.gets_a_portion() and @home_of(it) == home),
    id => (id, Hours.units(0)),
  )
  for id in @ids(piece => @home_of(piece) == home) {
    own = @pieces[id - 1].entries.keys().filter(at => @entries[at].piece == id)
    heirs = @ids(it => it.gets_a_portion() and own.any(at => it.entries.has(at)))
    for card in 0..@hours_of(own).units {
      dealt.get_or_insert(if heirs.is_empty() { 0 } else { heirs[card % heirs.size] }, 0) += 0.01
    }
  }

  dealt
}
