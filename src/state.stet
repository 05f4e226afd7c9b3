// The server's tables. Rows are held in memory, and each change is synced to a log on disk before
// the reply is sent.
part rows

import calls
import server/members
import server/private_rows { Private }
import server/saved_state
import server/store
import ../share/inputs { Line, Name }
import ../share/specimen { SpecimenId, no_specimen, no_specimen_name }
import ./integrity
import ./recording
import ./records {
  Block, Change, Departure, DepartureIndexes, DepartureKey, Entry, EntryIndexes, EntryKey, Event,
  Invitation, InvitationIndexes, Join, JoinId, JoinIndexes, Move, MoveIndexes, MoveKey, Piece,
  PieceId, PieceIndexes, Specimen, SpecimenIndexes, Term, TermIndexes,
}
import ./roles { Role }
import ./rules
import ./ties

pub type State {
  // By user id. Show these to others, and not email addresses.
  pub names: store.Table<Text, Name> = store.Table(),
  pub pieces: store.Table<PieceId, Piece, store.InMemory, PieceIndexes> = store.Table(),
  pub blocks: store.Table<PieceId, Block> = store.Table(),

  // Exactly where each block was dug, which a looter would like to know. The row's owner is whoever
  // brought the block in.
  pub find_spots: store.Table<PieceId, Private<Line>> = store.Table(),
  pub entries: store.Table<EntryKey, Entry, store.InMemory, EntryIndexes> = store.Table(),
  pub joins: store.Table<JoinId, Join, store.InMemory, JoinIndexes> = store.Table(),

  // By piece, and then numbered from 1.
  pub history: store.Table<(PieceId, Int), Event> = store.Table(),
  pub specimens: store.Table<SpecimenId, Specimen, store.InMemory, SpecimenIndexes> = store.Table(),

  // Which specimen each piece is in, whether it's a block or came from one. Read it with
  // `specimen_of`, since a piece that has never been in one has no row.
  pub placements: store.Table<PieceId, SpecimenId> = store.Table(),
  pub moves: store.Table<MoveKey, Move, store.InMemory, MoveIndexes> = store.Table(),

  // A split or a join adds no row here, since those pieces take no late hours.
  pub departures: store.Table<DepartureKey, Departure, store.InMemory, DepartureIndexes> =
    store.Table(),

  // By the id of the person who's invited. One from before senders were saved has no row.
  pub invitations: store.Table<Text, Invitation, store.InMemory, InvitationIndexes> = store.Table(),

  // By user id. Read it with `term_of`, since most people have no row.
  pub terms: store.Table<Text, Term, store.InMemory, TermIndexes> = store.Table(),
}

pub State is store.Tables

pub const database = saved_state.Database<State>.new()

// Users sign in with an email address that they've shown is theirs. Their session is in a cookie.
pub const store_options: saved_state.Options = saved_state.Options {
  members: members.Options {
    token_transport: :cookie,
    names: :confirmed_emails,
    // So that a curator who leaves can be removed by another.
    top_role: Role.curator.rank(),
  },
}

pub State is saved_state.Stored {
  keeps_members = true
  keeps_jobs = true
  staff_role = Role.curator.rank()  // The lowest rank for an export that takes `Staff`.

  // This runs after every change. If a rule is broken, nothing is saved. rules.stet has each rule's
  // check, and rules.tests its test, in this order and under these headings.
  fn rules(before: State, after: State, edit tx: saved_state.Tx) {
    // A new table won't compile until it's listed here, so that it isn't left without rules.
    State {
      names: _,
      pieces: _,
      blocks: _,
      find_spots: _,
      entries: _,
      joins: _,
      history: _,
      specimens: _,
      placements: _,
      moves: _,
      departures: _,
      invitations: _,
      terms: _,
    } = after

    // ## Names

    kept_names = tx.keeps_rule(
      "only a curator sets someone else's name",
      rules.names_are_own(before, after, tx),
    )
    proved require kept_names

    // This one is only checked, since the prover can't follow the letters of a trimmed name.
    tx.guard_rule(
      "a new name has nothing that hides or reorders its letters",
      rules.new_names_are_plain(before, after),
    )

    // ## Invitations

    kept_inviting = tx.keeps_rule(
      "a curator invites in their own name, and for their present term",
      rules.curator_invites(before, after, tx),
    )
    proved require kept_inviting

    kept_invitations = tx.keeps_rule(
      "until it's void, only a curator or the person invited ends an invitation",
      rules.invitations_are_kept(before, after, tx),
    )
    proved require kept_invitations

    kept_terms = tx.keeps_rule(
      "only a curator ends a term, and none comes back",
      rules.terms_move_on(before, after, tx),
    )
    proved require kept_terms

    // ## Field records

    kept_records = tx.keeps_rule(
      "a field record is written by its owner or a curator",
      rules.records_are_own(before, after, tx),
    )
    proved require kept_records

    kept_find_spots = tx.keeps_rule(
      "a find spot belongs to whoever registered the block",
      rules.find_spots_are_own(before, after, tx),
    )
    proved require kept_find_spots

    // ## Pieces

    kept_gone_pieces = tx.keeps_rule(
      "a piece that was split or joined never changes",
      rules.gone_pieces_are_fixed(before, after),
    )
    proved require kept_gone_pieces

    kept_assigning =
      tx.keeps_rule("only a curator assigns a piece", rules.curator_assigns(before, after, tx))
    proved require kept_assigning

    kept_finishing = tx.keeps_rule(
      "only a curator finishes or reopens a piece",
      rules.curator_finishes(before, after, tx),
    )
    proved require kept_finishing

    // ## Lineage

    kept_origins = tx.keeps_rule(
      "no piece is deleted, or changes what it came from",
      rules.origins_are_kept(before, after),
    )
    proved require kept_origins

    kept_leading_back = tx.keeps_rule(
      "a new piece is a block, or takes the place of open pieces",
      rules.new_pieces_lead_back(before, after),
    )
    proved require kept_leading_back

    kept_leading_on = tx.keeps_rule(
      "a piece that's split or joined leads to what it became",
      rules.gone_pieces_lead_on(before, after),
    )
    proved require kept_leading_on

    kept_splitting = tx.keeps_rule(
      "only the person who has a piece splits it",
      rules.holder_splits(before, after, tx),
    )
    proved require kept_splitting

    // ## Stages and labels

    kept_finished_pieces = tx.keeps_rule(
      "a finished piece changes only by being reopened",
      rules.finished_pieces_are_fixed(before, after),
    )
    proved require kept_finished_pieces

    kept_handing_in = tx.keeps_rule(
      "the person who has a piece hands it in, and only a curator sends it back",
      rules.holder_hands_in(before, after, tx),
    )
    proved require kept_handing_in

    kept_renaming = tx.keeps_rule(
      "an open piece is renamed by the person who has it, or a curator",
      rules.holder_renames(before, after, tx),
    )
    proved require kept_renaming

    kept_labels = tx.keeps_rule(
      "a label changes only as an open block's number is corrected",
      rules.owner_relabels(before, after, tx),
    )
    proved require kept_labels

    // ## Joins

    kept_proposals = tx.keeps_rule(
      "a proposal is never reworded or deleted, and is decided once",
      rules.proposals_are_kept(before, after, tx),
    )
    proved require kept_proposals

    kept_proposing = tx.keeps_rule(
      "a proposal is for open pieces, and one is on the proposer's bench",
      rules.proposer_has_a_part(before, after, tx),
    )
    proved require kept_proposing

    kept_rulings = tx.keeps_rule(
      "a curator rules on a proposal, or its proposer withdraws it",
      rules.curator_rules(before, after, tx),
    )
    proved require kept_rulings

    kept_joining = tx.keeps_rule(
      "pieces are joined only as a curator has approved",
      rules.joins_are_approved(before, after),
    )
    proved require kept_joining

    kept_approvals = tx.keeps_rule(
      "an approval joins all of the proposal's pieces into a new one",
      rules.approvals_join(before, after),
    )
    proved require kept_approvals

    // ## Leaving a bench

    kept_leaving = tx.keeps_rule(
      "when a piece leaves a bench, the time is saved",
      rules.departures_are_recorded(before, after, tx),
    )
    proved require kept_leaving

    kept_departures = tx.keeps_rule(
      "that time is set only as the piece leaves that person's bench",
      rules.departures_are_true(before, after, tx),
    )
    proved require kept_departures

    // ## Hours

    kept_gone_hours = tx.keeps_rule(
      "a piece that was split or joined gains no hours",
      rules.gone_pieces_gain_no_hours(before, after),
    )
    proved require kept_gone_hours

    kept_logging = tx.keeps_rule(
      "hours are logged in one's own name, by someone who has the piece or had it lately",
      rules.holder_logs(before, after, tx),
    )
    proved require kept_logging

    kept_entries = tx.keeps_rule(
      "an entry is only ever corrected, by a curator or by its author on their own bench",
      rules.entries_are_kept(before, after, tx),
    )
    proved require kept_entries

    kept_amounts =
      tx.keeps_rule("no entry counts for more than it did", rules.hours_never_rise(before, after))
    proved require kept_amounts

    kept_lowerings = tx.keeps_rule(
      "only a curator lowers an entry, in their own name, and each lowering is kept",
      rules.curator_lowers(before, after, tx),
    )
    proved require kept_lowerings

    kept_strikes = tx.keeps_rule(
      "an entry is struck out in one's own name",
      rules.strikes_are_signed(before, after, tx),
    )
    proved require kept_strikes

    kept_days = tx.keeps_rule(
      "nobody logs more than 24 hours for one day",
      rules.days_have_24_hours(before, after),
    )
    proved require kept_days

    // ## History

    kept_history = tx.keeps_rule(
      "history is only added to, in one's own name",
      rules.history_is_kept(before, after, tx),
    )
    proved require kept_history

    kept_ended_history = tx.keeps_rule(
      "a piece's history ends when it's split or joined",
      rules.history_ends(before, after),
    )
    proved require kept_ended_history

    kept_finished_history = tx.keeps_rule(
      "a finished piece takes no notes until it's reopened",
      rules.finished_history_rests(before, after),
    )
    proved require kept_finished_history

    kept_recording = tx.keeps_rule(
      "each change to a piece is a new revision, and is told in its history",
      rules.changes_are_recorded(before, after),
    )
    proved require kept_recording

    // ## Specimens

    kept_specimens = tx.keeps_rule(
      "only a curator creates or renames a specimen, and none is deleted",
      rules.curator_names_specimens(before, after, tx),
    )
    proved require kept_specimens

    kept_moving = tx.keeps_rule(
      "only a curator moves a piece, and only to a specimen that exists",
      rules.curator_moves(before, after, tx),
    )
    proved require kept_moving

    kept_move_recording = tx.keeps_rule(
      "each block that moves is told in the specimens' history",
      rules.moves_are_recorded(before, after),
    )
    proved require kept_move_recording

    kept_moves = tx.keeps_rule(
      "a specimen's history is only added to, truly and in one's own name",
      rules.moves_are_kept(before, after, tx),
    )
    proved require kept_moves
  }

  // A new version's first start runs this with an empty `before`, and so audits the saved rows. A
  // mutation needs no audit, since each is proved to keep the record whole.
  fn invariants(before: State, after: State, edit checks: saved_state.Checks) {
    is_sound = before.pieces.size() > 0 or integrity.passes_audit(after)
    checks.guard_rule(
      "parents and children name each other, and lead back to numbered blocks",
      is_sound,
    )

    proved require if integrity.is_whole(before) and is_sound and checks.have_passed() {
      integrity.is_whole(after)
    }

    kept_following = checks.keeps_rule(
      "a new piece is in the same specimen as what it came from",
      ties.new_pieces_follow(before, after),
    )
    proved require kept_following

    kept_ties = checks.keeps_rule("tied pieces move together", ties.move_together(before, after))
    proved require kept_ties

    are_tied = before.pieces.size() > 0 or ties.pass_audit(after)
    checks.guard_rule("tied blocks are in the same specimen", are_tied)
    proved require if ties.hold(before)
        and are_tied
        and integrity.is_whole(after)
        and checks.have_passed() {
      ties.hold(after)
    }
  }
}
