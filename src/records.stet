// The rows that the server saves.
import time
import server/store
import ../share/inputs { FieldRecord, Line, Name, Note, Remark }
import ../share/specimen { SpecimenId }
import ../share/status { Outcome }
import ../share/work { Hours, Method, Stint }
import ./names

// Pieces and joins are each numbered from 1, in the order that they came to be.
pub type PieceId = Int
pub type JoinId = Int

// A block, a fragment or a join. `label` is what's written on its tag, and `name` says what it is.
pub data Piece {
  label: Text,
  name: Name,
  parents: List<PieceId> = [],  // A block has none.
  stage: Stage = :working,
  holder: Text? = none,  // whose bench it's on, or was on last
  revision: Int = 1,     // This goes up with each change.
}

pub type Stage =
  | working
  | handed_in
  | finished(Finish)
  | split(into: List<PieceId>)
  | joined(into: PieceId, by: JoinId)

pub data Finish { outcome: Outcome, catalog_number: Line, at: Moment }

pub fn Piece.is_open(self) -> Bool {
  claim result == (@stage is :working or @stage is :handed_in)

  @stage is :working | :handed_in
}

// Whether it no longer exists as one object, and is only a part of the record.
pub fn Piece.is_gone(self) -> Bool {
  claim result == (@stage is :split(_) or @stage is :joined(_, _))

  @stage is :split(_) | :joined(_, _)
}

pub fn Piece.is_bone(self) -> Bool { @stage is :finished(finish) and finish.outcome is :bone }

// Whether it's a bone or an open piece, which are the ones that get a portion of the hours.
pub fn Piece.is_heir(self) -> Bool { @is_open() or @is_bone() }

pub fn Piece.children(self) -> List<PieceId> {
  match @stage {
    :split(into) => into
    :joined(into, _) => [into]
    :working | :handed_in | :finished(_) => []
  }
}

// Whose bench it's on now.
pub fn Piece.bench(self) -> Text? {
  if @is_open() { @holder } else { none }
}

// The label up to any slash, so WH-114 for WH-114/3.
pub fn Piece.stem(self) -> Str { @label.cut('/').0 }

pub data PieceIndexes {
  label: store.Index<Text>,
  stem: store.Index<Text>,
  is_open: store.Index<Bool>,
  bench: store.Index<Text>,
  bone_finished: store.Index<Moment>,
}

pub PieceIndexes is store.Indexes<PieceId, Piece> {
  fn add_keys(edit self, _id: PieceId, piece: Piece) {
    @label.add_unique(piece.label)
    @stem.add(piece.stem())
    @is_open.add(piece.is_open())
    if piece.is_open() and piece.holder is some(holder) { @bench.add(holder) }
    if piece.stage is :finished(finish) and finish.outcome is :bone {
      @bone_finished.add(finish.at)
    }
  }
}

// The last time that a piece left someone's bench.
pub data Departure { at: Moment }

pub type DepartureKey = (Text, PieceId)  // the person, and the piece

pub data DepartureIndexes { person_time: store.Index<(Text, Moment)> }

pub DepartureIndexes is store.Indexes<DepartureKey, Departure> {
  fn add_keys(edit self, key: DepartureKey, departure: Departure) {
    @person_time.add((key.0, departure.at))
  }
}

// Where a block came from. The block itself is the piece that has the same id.
pub data Block { record: FieldRecord, brought_by: Text }

// Time that someone spent on a piece. Its key is that piece and a number, which counts from 1.
pub data Entry {
  by: Text,
  day: time.Date,
  hours: Stint,  // as it was first logged
  method: Method,
  note: Line,
  logged_at: Moment,
  lowerings: List<Lowering> = [],  // oldest first
  strike: Strike? = none,
} where lowerings.all(lowering => lowering.hours < hours)

pub type EntryKey = (PieceId, Int)

pub data Lowering { by: Text, at: Moment, reason: Remark, hours: Stint }
pub data Strike { by: Text, at: Moment, reason: Text }

pub fn Entry.counted(self) -> Hours {
  // The rules and the figures both call this, so only this claim would notice a mistake in it.
  claim result.units == hundredths_now(self)

  if @strike is not none { return 0 }
  @lowerings.last()?.hours else @hours
}

// What an entry counts for now, in hundredths of an hour.
pub spec fn hundredths_now(entry: Entry) -> Int {
  match (entry.strike, entry.lowerings.size) {
    (some(_), _) => 0
    (none, 0) => entry.hours.units
    (none, count) => entry.lowerings[count - 1].hours.units
  }
}

pub data EntryIndexes { day: store.Index<time.Date>, worker_day: store.Index<(Text, time.Date)> }

pub EntryIndexes is store.Indexes<EntryKey, Entry> {
  fn add_keys(edit self, _key: EntryKey, entry: Entry) {
    @day.add(entry.day)
    if entry.strike is none { @worker_day.add((entry.by, entry.day)) }
  }
}

// A proposal to join some pieces, which are in order. `name` is for the piece that they'd make.
pub data Join {
  parts: List<PieceId>,
  name: Name,
  reason: Note,
  proposed_by: Text,
  at: Moment,
  ruling: Ruling? = none,
} where parts.size >= 2

pub data Ruling { by: Text, at: Moment, decision: Decision }
pub type Decision = approved(into: PieceId) | declined(reason: Text) | withdrawn

pub data JoinIndexes { piece: store.Index<PieceId>, is_decided: store.Index<Bool> }

pub JoinIndexes is store.Indexes<JoinId, Join> {
  fn add_keys(edit self, _id: JoinId, join: Join) {
    for piece in join.parts { @piece.add(piece) }
    @is_decided.add(join.ruling is not none)
  }
}

// One line of a piece's history.
pub data Event { by: Text, at: Moment, change: Change }

pub type Change =
  | registered
  | assigned(holder: Text)
  | unassigned
  | renamed(from: Text, to: Text)
  | noted(Text)
  | handed_in
  | finished(outcome: Outcome, catalog_number: Text)
  | sent_back(reason: Text)
  | reopened(reason: Text)
  | split(into: List<PieceId>)
  | split_off(from: PieceId)
  | proposed(JoinId)
  | declined(join: JoinId, reason: Text)
  | withdrew(JoinId)
  | joined(into: PieceId)
  | made_by(JoinId)

pub data Specimen { name: Name }

pub data SpecimenIndexes { name: store.Index<Text> }

pub SpecimenIndexes is store.Indexes<SpecimenId, Specimen> {
  fn add_keys(edit self, _id: SpecimenId, animal: Specimen) {
    @name.add_unique(names.specimen_key(animal.name))
  }
}

// A block going from one specimen to another, either of which may be `no_specimen`. `join` is the
// one whose approval brought it.
pub data Move { by: Text, at: Moment, from: SpecimenId, to: SpecimenId, join: JoinId? }

// A number that the blocks of one change share, and that's higher for each change, and the block.
pub type MoveKey = (Int, PieceId)

pub data MoveIndexes { specimen: store.Index<SpecimenId> }

pub MoveIndexes is store.Indexes<MoveKey, Move> {
  fn add_keys(edit self, _key: MoveKey, move: Move) {
    @specimen.add(move.from)
    @specimen.add(move.to)
  }
}

// An invitation that hasn't been accepted: the curator who sent it last, and their term's number.
pub data Invitation { by: Text, term: Int }

pub data InvitationIndexes { by_term: store.Index<(Text, Int)> }

pub InvitationIndexes is store.Indexes<Text, Invitation> {
  fn add_keys(edit self, _id: Text, sent: Invitation) { @by_term.add((sent.by, sent.term)) }
}

// Someone's `number` goes up when they stop being a curator while they have invitations out, which
// voids them. `more_due` is when to go on withdrawing those, if there were too many for one change.
pub data Term { number: Int, more_due: Moment? = none }

pub data TermIndexes { more_due: store.Due }

pub TermIndexes is store.Indexes<Text, Term> {
  fn add_keys(edit self, _id: Text, term: Term) { @more_due.add(term.more_due) }
}
