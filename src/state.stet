// What the server saves, and the rules that it follows. Rows are held in memory, and each change is
// synced to a log on disk before the reply is sent.
import server/members
import server/saved_state
import server/store
import ../share/inputs { Name }
import ./records { Block, Piece, PieceId, PieceIndexes }
import ./roles { Role }

pub type State {
  // By user id. Show these to others, and not email addresses.
  pub names: store.Table<Text, Name> = store.Table(),
  pub pieces: store.Table<PieceId, Piece, store.InMemory, PieceIndexes> = store.Table(),
  pub blocks: store.Table<PieceId, Block> = store.Table(),
}

pub State is store.Tables

pub const database = saved_state.Database<State>.new()

// Users sign in with an email address that they've shown is theirs. Their session is in a cookie.
pub const store_options: saved_state.Options = saved_state.Options {
  members: members.Options {
    token_transport: :cookie,
    names: :confirmed_emails,
    // So that a curator who leaves can be removed by another.
    top_role: Role.curator.rank(),
  },
}

pub State is saved_state.Stored {
  keeps_members = true
  keeps_jobs = true
  staff_role = Role.curator.rank()  // The lowest rank for an export that takes `Staff`.

  // This runs after every change, whichever mutation, job or sign-up made it. If a rule is broken,
  // nothing is saved. To add a rule, copy one of these, and test it in state.tests.
  fn rules(before: State, after: State, edit tx: saved_state.Tx) {
    // A new table won't compile until it's listed here. Give it a rule, or write `name: _`.
    State { names, pieces, blocks } = after

    only_own_name = names.all_changes(before.names, (member_id, _, _) => member_id == tx.user_id)
    tx.guard_rule(
      "only a curator can set someone else's name",
      only_own_name or roles.is_curator(tx.role),
    )

    tx.guard_rule(
      "no piece is ever deleted",
      pieces.all_changes(before.pieces, (_, _, piece) => piece is not none),
    )

    tx.guard_rule(
      "nobody registers a block in someone else's name",
      blocks.all_new_values(before.blocks, block => block.brought_by, id => id == tx.user_id),
    )
  }
}

pub fn State.add_piece(edit self, take piece: Piece) -> PieceId {
  id = @pieces.size() + 1
  @pieces.insert(id, piece)
  id
}
