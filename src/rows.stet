// Finding and changing the rows that several features share.
part of state

pub fn State.piece(self, id: PieceId) -> Piece {
  @pieces.get(id) else fail calls.not_found("There's no such piece.")
}

pub fn State.is_open(self, id: PieceId) -> Bool {
  // The rules and the mutations both call this, so only this claim would notice a mistake in it.
  claim result == (@pieces.row(id)?.stage is some(:working | :handed_in))

  @pieces.read(id, it => it.is_open()) else false
}

pub fn State.open_piece(self, id: PieceId) -> Piece {
  claim succeeds == @is_open(id)
  claim if succeeds { @pieces.row(id) is some(it) and identical(it, result) }

  piece = @piece(id)
  if not piece.is_open() { fail @no_more_work(piece) }
  piece
}

pub fn State.entry(self, id: PieceId, number: Int) -> Entry {
  @entries.get((id, number)) else fail calls.not_found("There's no such entry.")
}

// Whoever gets this probably has an old screen, so they're told what became of the piece.
pub fn State.no_more_work(self, closed: Piece) -> calls.CallError {
  if closed.stage is :finished(_) {
    return calls.invalid("{closed.label} is finished. The curator would have to reopen it first.")
  }

  verb = if closed.stage is :split(_) { "split" } else { "joined" }
  calls.invalid(
    "{closed.label} has been {verb} into {@labels(closed.children())}, so it takes no more work."
  )
}

pub fn State.labels(self, ids: [PieceId]) -> Text {
  in_a_sentence(ids.map(id => @pieces.get(id)?.label else panic("no piece is ever deleted")))
}

// As in "WH-1/1, WH-1/2 and WH-1/3".
pub fn in_a_sentence(take names: List<Text>) -> Text {
  last = names.pop() else ""
  if names.is_empty() { last } else { "{names.join(", ")} and {last}" }
}

pub fn State.add_piece(
  edit self,
  tx: saved_state.Tx,
  take piece: Piece,
  change: Change,
) -> PieceId {
  claim if piece.revision > 0 and recording.tells_of(change, piece) {
    recording.all_recorded(old self, self)
  }

  id = @pieces.size() + 1
  @pieces.insert(id, piece)
  @record(tx, id, change)
  id
}

pub fn State.change_piece(
  edit self,
  tx: saved_state.Tx,
  id: PieceId,
  piece: Piece,
  change: Change,
) {
  claim if (old @pieces).row(id)?.revision == piece.revision and recording.tells_of(change, piece) {
    recording.all_recorded(old self, self)
  }

  if @pieces.get(id)?.bench() is some(holder) and piece.bench() != holder and not piece.is_gone() {
    @departures.put((holder, id), Departure { at: tx.now })
  }

  @pieces.put(id, Piece { ..piece, revision: piece.revision + 1 })
  @record(tx, id, change)
}

// Adds to a piece's history.
pub fn State.record(edit self, tx: saved_state.Tx, id: PieceId, change: Change) {
  @history.insert((id, @history.count_under(id) + 1), Event { by: tx.user_id, at: tx.now, change })
}

pub fn State.specimen_name(self, id: SpecimenId) -> Text {
  if id == no_specimen { return no_specimen_name }
  @specimens.get(id)?.name else panic("no specimen is ever deleted")
}

// For an id that a caller gave, which may be `no_specimen`.
pub fn State.check_specimen(self, id: SpecimenId) {
  if id != no_specimen and not @specimens.has(id) {
    fail calls.not_found("There's no such specimen.")
  }
}

pub fn State.specimen_of(self, id: PieceId) -> SpecimenId {
  // The rules and the figures both call this, so only this claim would notice a mistake in it.
  claim result == (@placements.row(id) else no_specimen)

  @placements.get(id) else no_specimen
}

pub fn State.place(edit self, id: PieceId, to: SpecimenId) {
  if @specimen_of(id) != to { @placements.put(id, to) }
}

pub fn State.term_of(self, user_id: Str) -> Int { @terms.get(user_id)?.number else 0 }

// Whether they were invited by a curator who has stopped being one since, and hadn't accepted.
pub fn State.has_void_invitation(self, user_id: Str) -> Bool {
  @invitations.get(user_id) is some(sent) and sent.term != @term_of(sent.by)
}
