import test_tabs { css }
import server/scenarios
import ./curation
import ./dorudon { prepare_dorudon }
import ./lab { Lab, in_lab, restart }

with scenarios, test_tabs

// Each row has the name, the numbers of blocks, bones and open pieces, the progress and the hours.
fn list_in(lab: Lab) -> List<Text> {
  tab = lab.mona.open("/specimens")
  rows = tab.texts(css("tbody td")).chunks(6).map(row => row.join(" | "))
  total = tab.texts(css(".lab-total"))
  tab.close()
  rows + total
}

test "the list has each specimen's hours, pieces and progress, and ends with the lab's total" {
  set_time_limit(2m)
  in_lab(lab => {
    expect list_in(lab) == ["No specimen | 0 | 0 | 0 | Not complete | 0 h", "The lab's total 0 h"]
    whale = prepare_dorudon(lab)
    rock = lab.block_for(lab.mona, "WH-4")
    lab.mona.log(rock, 2)
    lab.finish(rock, outcome: :matrix)
    other = lab.specimen("Basilosaurus B")
    expect list_in(lab) == [
      "Dorudon A | 2 | 1 | 2 | Not complete | 20 h",
      "Basilosaurus B | 0 | 0 | 0 | Not complete | 0 h",
      "No specimen | 1 | 0 | 0 | Complete | 2 h",
      "The lab's total 22 h",
    ]

    lab.finish(whale.rest, outcome: :matrix)
    lab.hala.send(lab.lowering(whale.first, 1, 5.01, "A slip"))
    lab.finish(whale.rib)
    expect list_in(lab)[0] == "Dorudon A | 2 | 2 | 0 | Complete | 15.01 h"
    lab.hala.send(Server.curation.reopen(lab.seen(whale.rest), "There's a tooth in it."))
    expect list_in(lab)[0] == "Dorudon A | 2 | 2 | 1 | Not complete | 15.01 h"

    lab.move([whale.second], other)
    restart()
    expect list_in(lab) == [
      "Dorudon A | 0 | 0 | 0 | Not complete | 0 h",
      "Basilosaurus B | 2 | 2 | 1 | Not complete | 15.01 h",
      "No specimen | 1 | 0 | 0 | Complete | 2 h",
      "The lab's total 17.01 h",
    ]
  })
}

test "the specimens' screens need no sideways scrolling, however long their names are" {
  set_time_limit(2m)
  in_lab(lab => {
    long = "W".repeat(100)
    block = lab.block_for(lab.mona, "WADI-HITAN-2026-0114", contents: long)
    lab.move([block], lab.specimen(long))
    lab.mona.log(block, 20.25)
    (bone, rest) = lab.mona.split(block, long, long)
    lab.finish(bone)
    _ = lab.mona.propose(rest, [lab.register("WADI-HITAN-2026-0115", contents: long)])
    tab = lab.hala.open("/")
    width = each(1280, 770, 390)
    tab.resize(width, 800)
    for address in ["/specimens", "/specimens/0", "/specimens/1"] {
      tab.visit(address)
      expect not tab.overflows_horizontally(css("html, nav, :has(> table)"))
    }

    tab.click("Select WADI-HITAN-2026-0114")
    tab.click("Move ticked blocks")
    expect not tab.overflows_horizontally(css("html, dialog, .moving"))
    for address in ["/", "/blocks", "/blocks?into=1", "/bones", "/pieces/{rest}"] {
      tab.visit("{address}")
      expect not tab.overflows_horizontally(css("html"))
    }

    tab.visit("/bones")
    tab.click(css(".specimen-link"))
    expect tab.address() == "/specimens/1"
  })
}

test "a piece's specimen is labeled, on a line below the person's name" {
  in_lab(lab => {
    id = lab.block_for(lab.karim, "WH-30")
    lab.move([id], lab.specimen("Dorudon A"))
    tab = lab.rana.open("/pieces/{id}")
    expect tab.texts(css(".belonging")) == ["Specimen: Dorudon A"]
    (name, line) = (tab.bounding_box(css(".piece-title .who")), tab.bounding_box(css(".belonging")))
    expect name.y + name.height <= line.y
    tab.click(css(".belonging a"))
    expect tab.address() == "/specimens/1"
  })
}
