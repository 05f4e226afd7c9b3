import calls { Edit }
import test_tabs { css }
import server/scenarios
import ./lab { in_lab, member }

with scenarios, test_tabs

test "a researcher corrects their record and its number, and adds the find spot" {
  in_lab(lab => {
    _ = lab.register("WH-2")
    address = "/pieces/{lab.register("WH-11")}"
    tab = lab.rana.open(address)
    tab.click("Correct the record of WH-11")
    tab.type("Taxon (optional)", "Dorudon")
    tab.type("Field number", "wh-2")
    tab.click("Save")
    expect tab.is_visible("There's already a block WH-2.")
    tab.type("Field number", "wh-1")
    tab.click("Save")
    tab.click("Set the find spot of WH-1")
    tab.type("Where exactly", "29.27 N, 30.04 E")
    tab.click("Save")

    expect tab.texts(css(".piece-title .tag")) == ["WH-1"]
    for reader in [tab, lab.hala.open(address)] {
      expect reader.texts(css(".source dd")) == ["Skull", "Dorudon", "Rana", "29.27 N, 30.04 E"]
    }

    expect lab.mona.open(address).texts(css(".source dd, .source button"))
      == ["Skull", "Dorudon", "Rana"]
  })
}

test "nobody else corrects a record or sets a find spot" {
  in_lab(lab => {
    id = lab.block_for(lab.mona, "WH-1")
    record = copy lab.rana.send(Server.field_records.of_piece(id))[0].record
    change = Edit.of(record, FieldRecord { ..record, locality: "Elsewhere" })
    refusal = "Only a curator, or the person who registered this block, can change its record."
    for other in [copy lab.mona, member("Omar", :researcher)] {
      expect other.refusal(Server.field_records.correct(id, change)) == refusal
      expect other.refusal(Server.field_records.set_find_spot(id, Edit.of("", "Here"))) == refusal
    }

    // What the curator records stays the researcher's to see.
    _ = lab.hala.send(Server.field_records.set_find_spot(id, Edit.of("", "Here")))
    expect lab.rana.send(Server.field_records.of_piece(id))[0].find_spot == "Here"
  })
}

test "a joined piece has the record of each of its blocks, whose numbers are then fixed" {
  in_lab(lab => {
    (block, other) = (lab.block_for(lab.mona, "A"), lab.register("B"))
    _ = lab.register("C")
    (left, right) = lab.mona.split(block)
    sources = lab.mona.send(Server.field_records.of_piece(lab.join(lab.mona, left, [right, other])))
    expect sources.map(it => "{it.record.number}") == ["A", "B"]

    record = copy sources[0].record
    expect lab.rana.refusal(Server.field_records.correct(block, Edit.of(record, FieldRecord {
      ..record,
      number: "Z",
    }))) == "The number is fixed once a block is split, joined or finished."

    _ = lab.rana.send(Server.field_records.correct(block, Edit.of(record, FieldRecord {
      ..record,
      taxon: "Dorudon",
    })))
  })
}
