// Plays random days in the lab through the real server, and compares what it sends with the model.
import calls
import random
import time
import server/scenarios
import ../share/status { Status }
import ./blocks
import ./board
import ./bones
import ./costs
import ./field_records
import ./history
import ./joins
import ./lab { Lab, in_lab }
import ./ledger
import ./model { Model, ModelPiece, Who, person }
import ./model_moves { Move, likely_moves, try_move }
import ./moves
import ./periods { Period }
import ./pieces
import ./review

fn ModelPiece.status(self) -> Status {
  match @standing {
    :working => if @holder is none { :unassigned } else { :on_bench }
    :handed_in => :handed_in
    :bone => :bone
    :matrix => :matrix
    :split => :split
    :joined => :joined
  }
}

fn Model.expect_same_pieces(self, lab: Lab) {
  var labels = Set<Text>()
  dealt = List.filled_by(@specimen_names.size + 1, home => @portions(home))
  for at, piece in @pieces {
    id = at + 1
    detail = lab.rana.send(Server.pieces.detail(id))
    labels.add(detail.piece.label)
    expect detail.piece.status == piece.status()
    expect detail.piece.holder == piece.holder.map(who => Text(who.title))
    expect detail.labor.total == @labor(id)
    expect detail.labor.own
      == @hours_of(piece.entries.keys().filter(it => @entries[it].piece == id))
    expect piece.is_gone() or detail.labor.shared == @shared(id)
    expect lab.rana.send(Server.ledger.of_piece(id)).size == piece.entries.size
    expect lab.rana.send(Server.history.of_piece(id)).size == piece.changes + piece.remarks
    belonging = lab.rana.send(Server.costs.of_piece(id))
    expect belonging.animal.id == @home_of(piece)
      and belonging.portion == dealt[@home_of(piece)].get(id)
    sources = lab.rana.send(Server.field_records.of_piece(id))
    expect sources.map(block => block.id) == piece.blocks.keys().sorted()
  }

  expect labels.size == @pieces.size
}

fn Model.expect_same_lists(self, lab: Lab) {
  cards = lab.rana.send(Server.board.cards()).open
  expect cards.map(card => (card.piece.id, card.labor))
    == @ids(it => it.is_open()).map(id => (id, @labor(id)))

  for who in Who.all {
    recent = person(lab, who).send(Server.board.cards()).recent.map(it => it.piece.id)
    left =
      List.filled_by(@pieces.size, at => at + 1).filter(id => @left_lately(who, id) is not none)
    expect recent.sorted() == left
    hours = recent.filter_map(id => @left_lately(who, id))
    expect hours.reversed() == hours.sorted()
  }

  listed = lab.rana.send(Server.bones.list())
  expect listed.map(bone => (bone.id, bone.labor, bone.shared)).sorted()
    == @ids(it => it.standing is :bone).map(id => (id, @labor(id), @shared(id)))

  sheet = lab.rana.client.get("/bones.csv").body.lines()[1..]
  expect sheet.size == listed.size
  for at, bone in listed {
    expect sheet[at].replace("\"", "").ends_with(
      ",{bone.labor.text()},{bone.shared.text()},{bone.animal.name},{bone.portion.text()}"
    )
  }

  expect lab.rana.send(Server.review.waiting(none)).map(it => it.id) == @waiting()
  expect lab.rana.send(Server.review.settled()).size == @proposals.size - @waiting().size

  lines = Set.of(@entries.map(it => copy it.day[..7])).keys().flat_map(month => {
    lab.rana.send(Server.ledger.of_month(time.YearMonth.parse(month))).lines
  })

  expect lines.map(line => (line.piece_id, line.number, line.counted)).sorted()
    == @entries.map(it => (it.piece, it.number, if it.is_struck { 0 } else { it.hours })).sorted()
}

fn Model.expect_same_blocks(self, lab: Lab) {
  rows = lab.rana.send(Server.blocks.list())
  expect rows.map(row => row.id).sorted()
    == Set.of(@pieces.flat_map(it => it.blocks.keys())).keys().sorted()
  for row in rows {
    open = @ids(piece => piece.blocks.has(row.id) and piece.is_open())
    expect row.unfinished.map(piece => piece.id) == open
    expect row.animal.name == @name_of(@home_of_block(row.id))
    expect (row.progress is :complete) == open.is_empty()
    expect row.finished_count
      == @pieces.count(it => it.blocks.has(row.id) and it.standing is :bone | :matrix)
    expect row.hours
      == @entries
        .filter(it => not it.is_struck and @pieces[it.piece - 1].blocks.has(row.id))
        .sum(it => it.hours)
  }
}

fn Model.expect_same_specimens(self, lab: Lab) {
  overview = lab.rana.send(Server.costs.list())
  expect overview.rows.size == @specimen_names.size + 1
  expect overview.total == @hours_of(List.filled_by(@entries.size, at => at))
  expect overview.rows.sum(row => row.hours) == overview.total
  bones = lab.rana.send(Server.bones.list())
  for row in overview.rows {
    (statement, dealt) = (lab.rana.send(Server.costs.of_specimen(row.id)), @portions(row.id))
    inside = @pieces.filter(piece => @home_of(piece) == row.id)
    blocks = Set.of(inside.flat_map(piece => piece.blocks.keys())).keys().sorted()
    expect row.name == @name_of(row.id) and statement.blocks.map(block => block.id) == blocks
    expect (row.block_count, row.bone_count, row.open_count)
      == (blocks.size, inside.count(it => it.standing is :bone), inside.count(it => it.is_open()))
    expect row.is_complete == (not blocks.is_empty() and not inside.any(it => it.is_open()))
    expect row.hours == statement.hours and row.hours == dealt.values().sum(it => it)
    expect [(0, statement.matrix)] + statement.heirs.map(it => (it.piece.id, it.portion))
      == dealt.map((id, hours) => (id, hours))
    expect statement.heirs.all(it => it.portion <= it.labor and it.labor == @labor(it.piece.id))
    for bone in bones.filter(it => @home_of(@pieces[it.id - 1]) == row.id) {
      expect bone.animal.name == row.name and dealt.get(bone.id) == bone.portion
    }

    told = lab.rana.send(Server.moves.of_specimen(row.id))
    expect told.sum(it => it.deed.split_text("B-").size - 1) == (@move_counts.get(row.id) else 0)

    report = lab.rana.send(Server.periods.of_specimen(row.id, Period {
      first: time.Date.parse("2027-02-02"),
    }))

    worked = @entries.filter(it => {
      not it.is_struck and it.day != "2027-02-01" and @home_of(@pieces[it.piece - 1]) == row.id
    })

    expect report.hours == worked.sum(it => it.hours)
    for who in Who.all {
      expect report.by_person.filter(it => it.0 == who.title).sum(it => it.1)
        == worked.filter(it => it.by == who).sum(it => it.hours)
    }
  }

  for card in lab.rana.send(Server.review.waiting(none)) {
    parts = @proposals[card.id - 1].parts
    among = @specimens_among(parts).sorted()
    strays = @tied_to(parts.flat_map(id => @pieces[id - 1].blocks.keys()))
      .filter(it => @home_of_block(it) == 0)
    expect card.specimens == among.map(home => @name_of(home))
    expect (card.intake?.blocks else "").replace(" and", ",")
      == if among.size == 1 { strays.map(id => "B-{id}").join(", ") } else { "" }
  }
}

// Few blocks are complete by chance, so the curator ends by finishing all that's left.
fn Model.wind_up(edit self, lab: Lab, edit dice: random.Rng) {
  for join_id in @waiting() {
    lab.hala.send(Server.joins.decline(join_id, "No"))
    @proposals[join_id - 1].is_decided = true
  }

  var open = @ids(piece => piece.is_open())
  dice.shuffle(edit open)
  for id in open {
    lab.finish(id)
    @close(id, :bone)
    @expect_same_blocks(lab)
  }

  @expect_same_lists(lab)
  @expect_same_specimens(lab)
}

test "the server agrees with the model on what's allowed, each total, block and specimen"
    with scenarios {
  set_time_limit(2m)
  var dice = random.new(each(0..8))
  in_lab(lab => {
    var model = Model {}, made = Set<Move>()
    _ = try_move(edit model, lab, edit dice, :register)
    choices = likely_moves + Move.all
    for turn in 1..=500 {
      move = choices[dice.below(choices.size)]
      if try_move(edit model, lab, edit dice, move) { made.add(move) }
      if turn % 50 == 0 {
        model.expect_same_lists(lab)
        model.expect_same_blocks(lab)
        model.expect_same_specimens(lab)
      }
    }

    model.expect_same_pieces(lab)
    model.wind_up(lab, edit dice)

    // A server and a model that both refused everything would agree too.
    expect Move.all.filter(move => not made.has(move)) == []
  })
}
