// Plays random days in the lab through the real server, and compares them with a plain model. The
// model has no graph to walk: each piece carries the set of entries and blocks that it inherited.
import random
import server/scenarios
import ../share/work { Hours }
import ./blocks
import ./bones
import ./curation
import ./lab { Lab, in_lab }

type Standing = open | finished | gone

data Model {
  standing: Standing = :open,
  is_monas: Bool,
  entries: Set<Int> = Set(),
  blocks: Set<Int>,
}

type Move = register | log | split | join | finish | reopen

const moves: List<Move> = [
  :register, :log, :log, :log, :split, :split, :join, :join, :join, :finish, :reopen,
]

// Entry n is for n + 1 hundredths of an hour.
fn hours_of(entries: Set<Int>) -> Hours { Hours.units(entries.keys().sum(entry => entry + 1)) }

// Tries a move as Mona or the curator, and expects it to go through just when the model allows it.
fn try_move(lab: Lab, edit pieces: Map<Int, Model>, turn: Int, move: Move, id: Int, other_id: Int) {
  (piece, other) = (copy (pieces.get(id) else never), copy (pieces.get(other_id) else never))
  may_work = piece.standing is :open and piece.is_monas
  match move {
    :register => add_block(lab, edit pieces, is_monas: turn % 3 > 0)
    :log => {
      expect (lab.mona.log(id, Hours.units(turn + 1)) fails _) != may_work
      if may_work {
        pieces[id] = Model { ..piece, entries: Set.of(piece.entries.keys() + [turn]) }
      }
    }
    :split => {
      expect (lab.mona.split(id) fails _) != may_work
      if not may_work { return }
      for _ in 0..2 { pieces[pieces.size + 1] = piece }
      pieces[id] = Model { ..piece, standing: :gone }
    }
    :join => {
      may_join = may_work and other.standing is :open and other_id != id
      expect (lab.join(lab.mona, id, [other_id]) fails _) != may_join
      if not may_join { return }
      pieces[pieces.size + 1] = Model {
        is_monas: true,
        entries: Set.of(piece.entries.keys() + other.entries.keys()),
        blocks: Set.of(piece.blocks.keys() + other.blocks.keys()),
      }

      pieces[id] = Model { ..piece, standing: :gone }
      pieces[other_id] = Model { ..other, standing: :gone }
    }
    :finish => {
      expect (lab.finish(id) fails _) != (piece.standing is :open)
      if piece.standing is :open { pieces[id] = Model { ..piece, standing: :finished } }
    }
    :reopen => {
      refusal = lab.hala.refusal(Server.curation.reopen(lab.seen(id), "More to do."))
      expect (refusal is none) == (piece.standing is :finished)
      if refusal is none { pieces[id] = Model { ..piece, standing: :open } }
    }
  }
}

fn add_block(lab: Lab, edit pieces: Map<Int, Model>, is_monas: Bool) {
  id = lab.block_for(if is_monas { lab.mona } else { lab.karim }, "B-{pieces.size}")
  pieces[id] = Model { is_monas, blocks: Set.of([id]) }
}

fn expect_same(lab: Lab, pieces: Map<Int, Model>) {
  for id, piece in pieces { expect lab.labor(id) == hours_of(piece.entries) }

  finished = pieces.keys().filter(id => pieces.get(id)?.standing is some(:finished))
  listed = lab.rana.send(Server.bones.list())
  expect listed.map(bone => bone.id).sorted() == finished
  for bone in listed {
    expect bone.labor == hours_of((pieces.get(bone.id) else never).entries)
  }

  for block in lab.rana.send(Server.blocks.list()) {
    open = pieces.keys().filter(id => {
      pieces.get(id) is some(piece) and piece.standing is :open and piece.blocks.has(block.id)
    })

    expect block.unfinished.map(piece => piece.id) == open
    expect (block.progress is :complete) == open.is_empty()
  }
}

test "the server agrees with the model on what's allowed, each total and each block"
    with scenarios {
  var dice = random.new(each(0..8))
  in_lab(lab => {
    var pieces = Map<Int, Model>()
    add_block(lab, edit pieces, is_monas: true)
    for turn in 0..65 {
      // Recent pieces are the likeliest to be open, and to share ancestors.
      picks = [0, 1].map(_ => pieces.size - dice.below(min(pieces.size, 5)))
      try_move(lab, edit pieces, turn, moves[dice.below(moves.size)], picks[0], picks[1])
    }

    expect_same(lab, pieces)
  })
}
