// These tests break each rule in `State.rules` on purpose. The mutations never do, so nothing else
// would notice if a rule were weakened or removed.
import ../share/inputs { FieldRecord }

// Returns whether the rules let `user_id` make this edit, starting from a State that has one
// piece.
fn is_allowed(user_id: Str, role: Int = 0, make_edit: fn(edit State)) -> Bool {
  var before = State {}
  before.pieces.insert(1, Piece { label: "WH-1", name: "Skull" })
  var after = copy before, tx = saved_state.fake_tx(user_id, Moment.epoch(), role)
  make_edit(edit after)
  saved_state.run_rules(before, after, edit tx)
  tx.broken_rule is none  // It's an Error, whose text() is the rule's message, or else its name.
}

test "only a curator can set someone else's name" {
  expect is_allowed("ann", current => current.names.put("ann", "Ann"))
  expect not is_allowed("bo", current => current.names.put("ann", "Ann"))
  expect is_allowed("bo", Role.curator.rank(), current => current.names.put("ann", "Ann"))
}

test "no piece is ever deleted" {
  expect not is_allowed("ann", current => current.pieces.remove(1))
}

test "nobody registers a block in someone else's name" {
  block = Block {
    record: FieldRecord { number: "WH-1", contents: "Skull", locality: "Fayum" },
    brought_by: "ann",
  }

  expect is_allowed("ann", current => current.blocks.put(1, block))
  expect not is_allowed("bo", current => current.blocks.put(1, block))
}
