// No mutation can leave the record in these states, but another version might have.
import server/saved_state
import ../share/inputs { FieldRecord }
import ./records { Block, Stage }
import ./ties

// Block 1 was split into 3 and 4, and 4 was joined to block 2, which made 5.
fn sound_lab() -> State {
  var lab = State {}
  add_block(edit lab, 1, :split([3, 4]))
  add_block(edit lab, 2, :joined(5, 1))
  add_part(edit lab, 3, [1], :working)
  add_part(edit lab, 4, [1], :joined(5, 1))
  add_part(edit lab, 5, [2, 4], :working)
  lab
}

fn add_block(edit lab: State, id: PieceId, stage: Stage) {
  record = FieldRecord { number: "WH-{id}", contents: "Skull", locality: "Fayum" }
  lab.blocks.put(id, Block { record, brought_by: "rana" })
  add_part(edit lab, id, [], stage)
}

fn add_part(edit lab: State, id: PieceId, parents: [PieceId], stage: Stage) {
  lab.pieces.put(id, Piece { label: "WH-{id}", name: "Part", parents, stage })
}

fn passes_after(damage: fn(edit State)) -> Bool {
  var lab = sound_lab()
  damage(edit lab)
  passes_audit(lab)
}

test "a sound record passes, and so does an empty one" {
  expect passes_audit(sound_lab()) and passes_audit(State {})
}

test "a link that goes only one way is found" {
  expect not passes_after(lab => add_part(edit lab, 5, [2], :working))
  expect not passes_after(lab => add_part(edit lab, 5, [2, 3, 4], :working))
  expect not passes_after(lab => add_part(edit lab, 3, [1], :split([])))
  expect not passes_after(lab => lab.pieces.remove(5))
}

test "a piece that doesn't lead back to a numbered block is found" {
  expect not passes_after(lab => add_part(edit lab, 6, [], :working))
  expect not passes_after(lab => lab.blocks.remove(2))
  expect not passes_after(lab => { _ = lab.blocks.update(2, it => it.record.number = "WH-9") })

  // These two name each other, so only their order shows that something is wrong.
  expect not passes_after(lab => {
    add_part(edit lab, 6, [7], :split([7]))
    add_part(edit lab, 7, [6], :split([6]))
  })
}

test "rows that are saved into an empty store are audited, as at a start" {
  before = State {}
  var after = copy before, tx = saved_state.fake_tx("rana", Moment.epoch(), 0)
  label = each("WH-1", "WH-2")
  record = FieldRecord { number: "WH-1", contents: "Skull", locality: "Fayum" }
  id = after.add_piece(tx, Piece { label, name: "Skull" }, :registered)
  after.blocks.put(id, Block { record, brought_by: "rana" })
  saved_state.run_rules(before, after, edit tx)
  expect (tx.broken_rule is none) == (label == "WH-1")
}

test "the store refuses a second piece with the same label" {
  lab = sound_lab()
  expect lab.pieces.has_conflict(6, Piece { label: "WH-3", name: "Part" })
  expect not lab.pieces.has_conflict(6, Piece { label: "WH-6", name: "Part" })
}

test "a start finds a piece that isn't in the same specimen as its parents" {
  var lab = sound_lab()
  for id in 1..=5 { lab.place(id, 1) }
  expect ties.pass_audit(lab)
  lab.place(each(1..=5), each(0, 2))
  expect not ties.pass_audit(lab)
}
