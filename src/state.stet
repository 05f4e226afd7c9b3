// The server's tables. Rows are held in memory, and each change is synced to a log on disk before
// the reply is sent.
import calls
import time
import server/members
import server/private_rows { Private }
import server/saved_state
import server/store
import ../share/inputs { Line, Name }
import ../share/work { Hours }
import ./records {
  Block, Change, Entry, EntryIndexes, EntryKey, Event, Join, JoinId, JoinIndexes, Piece, PieceId,
  PieceIndexes,
}
import ./roles { Role }
import ./rules

pub type State {
  // By user id. Show these to others, and not email addresses.
  pub names: store.Table<Text, Name> = store.Table(),
  pub pieces: store.Table<PieceId, Piece, store.InMemory, PieceIndexes> = store.Table(),
  pub blocks: store.Table<PieceId, Block> = store.Table(),

  // Exactly where each block was dug, which a looter would like to know. The row's owner is whoever
  // brought the block in.
  pub find_spots: store.Table<PieceId, Private<Line>> = store.Table(),
  pub entries: store.Table<EntryKey, Entry, store.InMemory, EntryIndexes> = store.Table(),
  pub joins: store.Table<JoinId, Join, store.InMemory, JoinIndexes> = store.Table(),

  // By piece, and then numbered from 1.
  pub history: store.Table<(PieceId, Int), Event> = store.Table(),
}

pub State is store.Tables

pub const database = saved_state.Database<State>.new()

// Users sign in with an email address that they've shown is theirs. Their session is in a cookie.
pub const store_options: saved_state.Options = saved_state.Options {
  members: members.Options {
    token_transport: :cookie,
    names: :confirmed_emails,
    // So that a curator who leaves can be removed by another.
    top_role: Role.curator.rank(),
  },
}

pub State is saved_state.Stored {
  keeps_members = true
  keeps_jobs = true
  staff_role = Role.curator.rank()  // The lowest rank for an export that takes `Staff`.

  // This runs after every change. If a rule is broken, nothing is saved.
  fn rules(before: State, after: State, edit tx: saved_state.Tx) {
    // A new table won't compile until it's listed here, so that it isn't left without rules.
    State { names: _, pieces: _, blocks: _, find_spots: _, entries: _, joins: _, history: _ } =
      after

    rules.for_people(before, after, edit tx)
    rules.for_blocks(before, after, edit tx)
    rules.for_pieces(before, after, edit tx)
    rules.for_lineage(before, after, edit tx)
    rules.for_joins(before, after, edit tx)
    rules.for_hours(before, after, edit tx)
    rules.for_history(before, after, edit tx)
  }
}

pub fn State.piece(self, id: PieceId) -> Piece {
  @pieces.get(id) else fail calls.not_found("There's no such piece.")
}

pub fn State.is_open(self, id: PieceId) -> Bool { @pieces.read(id, it => it.is_open()) else false }

pub fn State.open_piece(self, id: PieceId) -> Piece {
  claim if succeeds { result.is_open() }

  piece = @piece(id)
  match piece.stage {
    :working | :handed_in => piece
    :finished(_) =>
      fail calls.invalid("{piece.label} is finished. The curator would have to reopen it first.")
    :split(_) | :joined(_, _) => fail @no_more_work(piece)
  }
}

// Whoever gets this probably has an old screen, so they're told what became of the piece.
pub fn State.no_more_work(self, gone: Piece) -> calls.CallError {
  verb = if gone.stage is :split(_) { "split" } else { "joined" }
  calls.invalid(
    "{gone.label} has been {verb} into {@labels(gone.children())}, so it takes no more work."
  )
}

// Names pieces in a sentence, as in "WH-1/1, WH-1/2 and WH-1/3".
pub fn State.labels(self, ids: [PieceId]) -> Text {
  var labels = ids.filter_map(id => @pieces.get(id)?.label)
  last = labels.pop() else ""
  if labels.is_empty() { last } else { "{labels.join(", ")} and {last}" }
}

pub fn State.hours_worked(self, person_id: Str, day: time.Date) -> Hours {
  Hours.units(@entries.sum_by(it => it.worker_day, (person_id, day)))
}

pub fn State.add_piece(
  edit self,
  tx: saved_state.Tx,
  take piece: Piece,
  change: Change,
) -> PieceId {
  id = @pieces.size() + 1
  @pieces.insert(id, piece)
  @record(tx, id, change)
  id
}

pub fn State.change_piece(
  edit self,
  tx: saved_state.Tx,
  id: PieceId,
  piece: Piece,
  change: Change,
) {
  @pieces.put(id, Piece { ..piece, revision: piece.revision + 1 })
  @record(tx, id, change)
}

// Adds to a piece's history.
pub fn State.record(edit self, tx: saved_state.Tx, id: PieceId, change: Change) {
  @history.insert((id, @history.count_under(id) + 1), Event { by: tx.user_id, at: tx.now, change })
}
