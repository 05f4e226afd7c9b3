// Short stories that each cross several features. README.md walks through the first.
import calls
import test_tabs { BrowserTab, css }
import server/scenarios { move_clock }
import ./bones
import ./curation
import ./history
import ./lab { Lab, in_lab, signed_in }
import ./main { play }

with scenarios, test_tabs

fn log_hours(tab: BrowserTab, hours: Str) {
  tab.click("Log hours")
  tab.type("Hours spent", hours)
  tab.click("Save hours")
}

// Gives the newest first.
fn history_of(lab: Lab, id: Int) -> List<Text> {
  lab.rana.send(Server.history.of_piece(id)).map(it => "{it.who} {it.deed}")
}

test "the first curator works alone, from a block to a bone" {
  set_time_limit(2m)
  play(() => {
    tab = signed_in("admin").open("/")
    tab.click("Register a block")
    tab.type("Field number", "WH-1")
    tab.type("Contents", "Jaw")
    tab.type("Locality", "Wadi Al-Hitan")
    tab.click("Register")
    tab.click("Assign WH-1")
    tab.click("Give to Curator")

    tab.click(css(".piece-card > a", showing: "WH-1"))
    log_hours(tab, "10")
    tab.click("Split")
    tab.type("Piece 1", "Front")
    tab.type("Piece 2", "Back")
    tab.click("Split into 2 pieces")
    for (label, hours) in [("WH-1/1", "2"), ("WH-1/2", "3")] {
      tab.click("Board")
      tab.click(css(".piece-card > a", showing: label))
      log_hours(tab, hours)
    }

    tab.click("Propose a join")
    tab.type("Pieces that fit it", "WH-1/1")
    tab.click("WH-1/1 Front")
    tab.type("What they make together", "Jaw")
    tab.click("Send to the curator")
    tab.click("Approve Join 1")
    tab.click("Join them")
    tab.click("Board")
    tab.click(css(".piece-card > a", showing: "Join 1"))
    tab.click("Finish")
    tab.click("Mark as finished")

    // The figures are its shared hours, its labor total and its portion.
    tab.click("Bones")
    expect tab.texts(css("tbody td")).join(" | ")
      == "Jaw | Join 1 |  | WH-1 | Mar 1, 2027 | 0 h | 15 h | 15 h | No specimen"
    tab.click("Blocks")
    expect tab.texts(css("tbody td"))[1..].join(" | ")
      == "WH-1 | Jaw | Wadi Al-Hitan | Curator | Complete |  | 15 h | No specimen"
  })
}

fn finished_lately(tab: BrowserTab) -> Text {
  tab.texts(css("[aria-label=\"Finished lately\"] .tag")).join(" ")
}

test "the board has the last six bones, and Bones and the search have the rest" {
  in_lab(lab => {
    blocks = List.filled_by(8, i => lab.register("WH-{i + 1}"))
    for bone in blocks[..7] { lab.finish(bone) }
    lab.finish(blocks[7], outcome: :matrix)
    expect history_of(lab, blocks[7])[0] == "Hala set it aside as matrix"
    expect lab.rana.open("/bones").count(css("tbody tr")) == 7

    tab = lab.rana.open("/")
    expect finished_lately(tab) == "WH-7 WH-6 WH-5 WH-4 WH-3 WH-2"
    tab.type("Find a piece", "WH-1")
    expect tab.texts(css(".closed-matches .tag")) == ["WH-1"]

    lab.hala.send(Server.curation.reopen(lab.seen(blocks[6]), "There's rock left."))
    expect finished_lately(lab.rana.open("/")) == "WH-6 WH-5 WH-4 WH-3 WH-2 WH-1"
  })
}

test "a finished block is reopened to correct its number, which frees the wrong one" {
  in_lab(lab => {
    block = lab.block_for(lab.mona, "WH-141")
    lab.mona.log(block, 2)
    lab.finish(block)
    expect lab.renumber(block, "WH-114") fails e
      and e.message == "The number is fixed once a block is split, joined or finished."

    lab.hala.send(Server.curation.reopen(lab.seen(block), "Its number is wrong."))
    lab.renumber(block, "WH-114")
    expect history_of(lab, block)[0] == "Rana renamed it from “WH-141” to “WH-114”"
    expect lab.rana.open("/hours").texts(css(".ledger .tag")) == ["WH-114"]
    expect lab.piece(lab.mona.split(block).0).label == "WH-114/1"
    expect lab.piece(lab.mona.split(lab.block_for(lab.mona, "WH-141")).0).label == "WH-141/1"
  })
}

test "a bone that's finished again has its new number and date, and its history has both numbers" {
  in_lab(lab => {
    bone = lab.block_for(lab.mona, "WH-1")
    lab.mona.log(bone, 6)
    lab.finish(bone, catalog_number: "CGM 7")
    move_clock(24h * 14)
    lab.hala.send(Server.curation.reopen(lab.seen(bone), "Its number is wrong."))
    expect lab.rana.send(Server.bones.list()).is_empty()

    lab.finish(bone, catalog_number: "CGM 70")
    expect lab.rana.client.get("/bones.csv").body.lines()[1..]
      == ["WH-1,Skull,CGM 70,WH-1,2027-03-15,6.00,0.00,No specimen,6.00"]
    expect history_of(lab, bone)[..3] == [
      "Hala marked it finished as CGM 70",
      "Hala reopened it",
      "Hala marked it finished as CGM 7",
    ]
  })
}
