// What follows for the whole record from the walks in lineage.stet. Nothing here runs.
part of lineage

// Labor follows parents, and a block's progress follows children. The two never disagree.
pub proof fn walks_agree(db: State, earlier: PieceId, later: PieceId) {
  require integrity.is_whole(db)

  claim ancestry(db, later).has(earlier) == descent(db, earlier).has(later)

  (back, onward) = (ancestry(db, later), descent(db, earlier))
  if back.find(earlier) is some(at) {
    retraces(db, back, later, :back, onward, earlier, :onward, at)
  }

  if onward.find(later) is some(at) {
    retraces(db, onward, earlier, :onward, back, later, :back, at)
  }
}

// If a walk the other way reaches `line[at]`, it goes on to where `line` began.
proof fn retraces(
  db: State,
  line: [PieceId],
  start: PieceId,
  direction: Direction,
  other: [PieceId],
  other_start: PieceId,
  other_direction: Direction,
  at: Int,
) {
  require integrity.is_whole(db) and direction != other_direction
  require is_line(db, line, start, direction) and is_line(db, other, other_start, other_direction)
  require 0 <= at < line.size and other.has(line[at])
  claim other.has(start)
  decreases at

  if at > 0 {
    prove every j in 0..at {
      if is_linked(db, line[j], line[at], direction) { other.has(start) }
    } by {
      links_go_both_ways(db, line[j], line[at])
      links_go_both_ways(db, line[at], line[j])
      retraces(db, line, start, direction, other, other_start, other_direction, j)
    }
  }
}

proof fn links_go_both_ways(db: State, child: PieceId, parent: PieceId) {
  require integrity.is_whole(db)
  claim is_linked(db, child, parent, :back) == is_linked(db, parent, child, :onward)

  prove integrity.is_linked_up(db, child) and integrity.is_linked_up(db, parent)
}

// Every piece leads back to a numbered block.
pub proof fn has_a_block(db: State, id: PieceId) {
  require integrity.is_whole(db) and db.pieces.row(id) is not none

  claim not source_blocks(db, id).is_empty()

  reaches_a_block(db, ancestry(db, id), id, id)
}

proof fn reaches_a_block(db: State, line: [PieceId], start: PieceId, id: PieceId) {
  require integrity.is_whole(db) and is_line(db, line, start, :back)
  require line.has(id) and db.pieces.row(id) is not none
  claim any block in line { db.blocks.row(block) is not none }
  decreases max(id, 0)

  prove integrity.is_linked_up(db, id) and integrity.is_numbered_if_block(db, id)

  if db.pieces.row(id) is some(piece) and piece.parents.first() is some(parent) {
    prove is_linked(db, id, parent, :back)
    reaches_a_block(db, line, start, parent)
  }
}

// No fragment gets lost: every piece leads on to one that's still open, or is finished.
pub proof fn has_a_survivor(db: State, id: PieceId) {
  require integrity.is_whole(db) and db.pieces.row(id) is not none

  claim any heir in descent(db, id) { is_in_the_lab(db, heir) }

  reaches_a_survivor(db, descent(db, id), id, id)
}

pub spec fn is_in_the_lab(db: State, id: PieceId) -> Bool {
  db.pieces.row(id)?.stage is some(:working | :handed_in | :finished(_))
}

proof fn reaches_a_survivor(db: State, line: [PieceId], start: PieceId, id: PieceId) {
  require integrity.is_whole(db) and is_line(db, line, start, :onward)
  require line.has(id) and db.pieces.row(id) is not none
  claim any heir in line { is_in_the_lab(db, heir) }
  decreases max(db.pieces.size() - id, 0)

  prove integrity.is_linked_up(db, id)

  if db.pieces.row(id) is some(piece) and piece.is_gone() {
    child = piece.children()[0]
    prove is_linked(db, id, child, :onward) and integrity.is_linked_up(db, child)
    links_go_both_ways(db, child, id)
    reaches_a_survivor(db, line, start, child)
  }
}

// A split or a join loses nothing: whatever a piece's parent came from, the piece came from too.
pub proof fn keeps_ancestors(db: State, id: PieceId, parent: PieceId) {
  require db.pieces.row(id) is some(piece) and piece.parents.has(parent)
  claim every ancestor in ancestry(db, parent) { ancestry(db, id).has(ancestor) }

  (own, parents) = (ancestry(db, id), ancestry(db, parent))
  has_first_of(db, own, id, parents, parent, parents.size)
}

// By induction, since each piece in `other` is linked to one that comes before it.
proof fn has_first_of(
  db: State,
  line: [PieceId],
  start: PieceId,
  other: [PieceId],
  other_start: PieceId,
  count: Int,
) {
  require is_line(db, line, start, :back) and is_line(db, other, other_start, :back)
  require line.has(other_start) and 1 <= count <= other.size
  claim every i in 0..count { line.has(other[i]) }
  decreases count

  if count > 1 { has_first_of(db, line, start, other, other_start, count - 1) }
}

// Whether `id` is in a piece's ancestry. This needs no walk, so it suits a loop's invariant.
pub spec fn comes_from(db: State, heir: PieceId, id: PieceId) -> Bool {
  opaque
  every line: List<PieceId> {
    if is_line(db, line, heir, :back) { line.has(id) }
  }
}

pub proof fn comes_from_itself(db: State, id: PieceId) { claim comes_from(db, id, id) }

pub proof fn comes_from_parent(db: State, heir: PieceId, id: PieceId, parent: PieceId) {
  require comes_from(db, heir, id)
    and db.pieces.row(id) is some(piece)
    and piece.parents.has(parent)
  claim comes_from(db, heir, parent)

  prove is_linked(db, id, parent, :back)
}
