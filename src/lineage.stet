// What a piece came from, and what came of it. Pieces split and rejoin, so there may be several
// routes from one to another, but each piece is listed only once.
part lineage_proofs

import ./integrity
import ./records { PieceId }
import ./state { State }

pub type Direction = back | onward

// The piece itself, and then every piece that it came from.
pub fn ancestry(db: State, id: PieceId) -> List<PieceId> {
  claim is_line(db, result, id, :back)

  line_of(db, id, :back)
}

// The piece itself, and then every piece that came from it.
pub fn descent(db: State, id: PieceId) -> List<PieceId> {
  claim is_line(db, result, id, :onward)

  line_of(db, id, :onward)
}

// The numbered blocks that a piece came from, oldest first.
pub fn source_blocks(db: State, id: PieceId) -> List<PieceId> {
  claim every block: PieceId {
    result.has(block) == (ancestry(db, id).has(block) and db.blocks.row(block) is not none)
  }

  ancestry(db, id).filter(ancestor => db.blocks.has(ancestor)).sorted()
}

// The open pieces that came from a block, or the block itself while it's open.
pub fn unfinished(db: State, block: PieceId) -> List<PieceId> {
  claim every id: PieceId {
    result.has(id)
      == (descent(db, block).has(id) and db.pieces.row(id)?.stage is some(:working | :handed_in))
  }

  descent(db, block).filter(id => db.is_open(id))
}

// Those pieces, and every piece that splits and joins link them to by any route, oldest first. The
// blocks among them are the ones that are tied together.
pub fn families(db: State, starts: [PieceId]) -> List<PieceId> {
  claim every id in starts { result.has(id) }
  claim every id in result {
    every next: PieceId {
      if are_kin(db, id, next) { result.has(next) }
    }
  }

  claim is_oldest_first(result)

  var found = Set.of(starts)
  var waiting: List<PieceId> = starts
  while waiting.pop() is some(id) {
    invariant every start in starts { found.has(start) }
    invariant every it: PieceId {
      if found.has(it) and not waiting.has(it) {
        every next: PieceId {
          if are_kin(db, it, next) { found.has(next) }
        }
      }
    }

    kin = next_of_kin(db, id)
    for done, next in kin {
      invariant every start in starts { found.has(start) }
      invariant every it: PieceId {
        if found.has(it) and not waiting.has(it) and it != id {
          every other: PieceId {
            if are_kin(db, it, other) { found.has(other) }
          }
        }
      }

      invariant every k in 0..done { found.has(kin[k]) }

      if found.add(next) { waiting.push(next) }
    }
  }

  found.keys().sorted()
}

// It has no piece twice either.
pub spec fn is_oldest_first(ids: [PieceId]) -> Bool {
  every i in 0..ids.size {
    every j in 0..i { ids[j] < ids[i] }
  }
}

pub spec fn are_kin(db: State, id: PieceId, next: PieceId) -> Bool {
  is_linked(db, id, next, :back) or is_linked(db, id, next, :onward)
}

// A piece's parents and its children.
pub fn next_of_kin(db: State, id: PieceId) -> List<PieceId> {
  claim every next: PieceId { result.has(next) == are_kin(db, id, next) }

  db.pieces.read(id, piece => piece.parents + piece.children()) else []
}

// Whether any of those pieces, or anything that came from them, is open or is a finished bone. This
// passes over the pieces in `ruled_out`, and if it finds nothing, adds all that it has looked at.
// It stops at the nearest, since the list of bones asks this for each bone of a large family.
pub fn leads_to_fossil(db: State, starts: [PieceId], edit ruled_out: Set<PieceId>) -> Bool {
  var waiting = Deque.of(starts), seen = Set<PieceId>()
  while waiting.pop_front() is some(id) {
    if ruled_out.has(id) or seen.has(id) { continue }
    if db.pieces.read(id, piece => piece.is_open() or piece.is_bone()) == true { return true }
    seen.add(id)
    for child in links(db, id, :onward) { waiting.push_back(child) }
  }

  for id in seen { ruled_out.add(id) }
  false
}

// Whether `to` is a parent of `from`, or going onward, a piece that `from` was split or joined
// into.
spec fn is_linked(db: State, from: PieceId, to: PieceId, direction: Direction) -> Bool {
  piece = db.pieces.row(from) else return false
  match (direction, piece.stage) {
    (:back, _) => piece.parents.has(to)
    (:onward, :split(parts)) => parts.has(to)
    (:onward, :joined(whole, _)) => whole == to
    else => false
  }
}

// Whether `line` has just the pieces that links lead to from `start`, each one once.
pub spec fn is_line(db: State, line: [PieceId], start: PieceId, direction: Direction) -> Bool {
  is_line_so_far(db, line, start, direction, line.size)
}

// The same, if only the links of the first `visited` pieces have been followed.
spec fn is_line_so_far(
  db: State,
  line: [PieceId],
  start: PieceId,
  direction: Direction,
  visited: Int,
) -> Bool {
  has_start = line.size > 0 and line[0] == start
  has_no_repeats = every i in 0..line.size {
    every j in 0..i { line[i] != line[j] }
  }

  misses_none = every i in 0..visited {
    every next: PieceId {
      if is_linked(db, line[i], next, direction) { line.has(next) }
    }
  }

  has_no_strangers = every i in 1..line.size {
    any j in 0..i { is_linked(db, line[j], line[i], direction) }
  }

  has_start and has_no_repeats and misses_none and has_no_strangers
}

fn line_of(db: State, start: PieceId, direction: Direction) -> List<PieceId> {
  claim is_line(db, result, start, direction)

  var line: List<PieceId> = [start], found = Set.of([start]), visited = 0
  while visited < line.size {
    invariant 0 <= visited <= line.size
    invariant is_line_so_far(db, line, start, direction, visited)
    invariant every id: PieceId { found.has(id) == line.has(id) }

    neighbors = links(db, line[visited], direction)
    spec current = line[visited]
    for done, next in neighbors {
      invariant visited < line.size and line[visited] == current
      invariant is_line_so_far(db, line, start, direction, visited)
      invariant every id: PieceId { found.has(id) == line.has(id) }
      invariant every k in 0..done { line.has(neighbors[k]) }

      if found.has(next) { continue }
      found.add(next)
      line.push(next)
    }

    visited += 1
  }

  line
}

pub fn links(db: State, id: PieceId, direction: Direction) -> List<PieceId> {
  claim every next: PieceId { result.has(next) == is_linked(db, id, next, direction) }

  piece = db.pieces.get(id) else return []
  if direction is :back { piece.parents } else { piece.children() }
}
