import test_tabs { css }
import server/scenarios
import ./bench
import ./curation
import ./dorudon { prepare_dorudon }
import ./history
import ./lab { Lab, in_lab }

with scenarios, test_tabs

// What a specimen's screen shows: each portion, and then its matrix and its hours.
fn division_of(lab: Lab, id: Int) -> Text {
  tab = lab.rana.open("/specimens/{id}")
  rows = tab.texts(css(".heirs td")).chunks(5).map(row => "{row[1]}: {row[4]}, ")
  figures = tab.texts(css("main > .stats .amount"))
  tab.close()
  "{rows.join("")}matrix: {figures[2]}, of {figures[0]}"
}

test "the portions and matrix add up, as pieces are finished and reopened and hours are lowered" {
  set_time_limit(2m)
  in_lab(lab => {
    whale = prepare_dorudon(lab)
    expect division_of(lab, whale.id)
      == "WH-1/2: 3.34 h, WH-1/3: 6.33 h, Join 1: 10.33 h, matrix: 0 h, of 20 h"
    lab.finish(whale.rest, outcome: :matrix)
    expect division_of(lab, whale.id) == "WH-1/2: 5 h, Join 1: 12 h, matrix: 3 h, of 20 h"
    lab.hala.send(lab.lowering(whale.first, 1, 5.01, "A slip"))
    expect division_of(lab, whale.id) == "WH-1/2: 2.51 h, Join 1: 9.5 h, matrix: 3 h, of 15.01 h"
    lab.finish(whale.rib)
    lab.hala.send(Server.curation.reopen(lab.seen(whale.rest), "There's a tooth in it."))
    expect division_of(lab, whale.id)
      == "WH-1/2: 1.67 h, WH-1/3: 4.67 h, Join 1: 8.67 h, matrix: 0 h, of 15.01 h"
  })
}

test "a bone's screen, its row and the spreadsheet have its specimen and portion, beside its total" {
  in_lab(lab => {
    whale = prepare_dorudon(lab)
    lab.finish(lab.register("WH-3"))
    tab = lab.rana.open("/pieces/{whale.bone}")
    expect tab.texts(css(".stats .amount")) == ["17 h", "1 h", "16 h", "10 h", "10.33 h"]
    tab.visit("/pieces/{whale.first}")
    expect not tab.is_visible("Portion")
    tab.click("Dorudon A")
    expect tab.address() == "/specimens/{whale.id}"

    tab.visit("/bones")
    expect tab.texts(css("tbody tr")).size == 2
    tab.click("Filter by Specimen")
    tab.click(css("label", showing: "Dorudon A"))
    expect tab.texts(css("tbody td"))[5..] == ["10 h", "17 h", "10.33 h", "Dorudon A"]
    sheet = lab.rana.client.get("/bones.csv").body.lines()
    expect sheet[0].ends_with(",Labor hours,Of which shared,Specimen,Portion hours")
    expect sheet[1].ends_with(",No specimen,0.00")
      and sheet[2].ends_with(",17.00,10.00,Dorudon A,10.33")
  })
}

test "a piece that two routes lead to gets one portion, and a move takes the hours along" {
  in_lab(lab => {
    (block, rock) = (lab.block_for(lab.mona, "WH-3"), lab.block_for(lab.mona, "WH-4"))
    lab.mona.log(block, 9)
    parts = lab.mona.send(Server.bench.split(block, ["Jaw", "Rib", "Rest"]))
    _ = lab.join(lab.mona, parts[0], [parts[1]])
    lab.mona.log(rock, 2)
    lab.finish(rock, outcome: :matrix)
    expect division_of(lab, 0) == "WH-3/3: 4.5 h, Join 1: 4.5 h, matrix: 2 h, of 11 h"

    id = lab.specimen("Basilosaurus B")
    expect division_of(lab, id) == "matrix: 0 h, of 0 h"
    (old_screen, events) =
      (lab.mona.open("/pieces/{parts[2]}"), lab.rana.send(Server.history.of_piece(block)))
    lab.move([block], id)
    expect division_of(lab, id) == "WH-3/3: 4.5 h, Join 1: 4.5 h, matrix: 0 h, of 9 h"
    expect division_of(lab, 0) == "matrix: 2 h, of 2 h"
    expect lab.rana.send(Server.history.of_piece(block)) == events
    old_screen.click("Hand in")
    expect lab.piece(parts[2]).status is :handed_in
  })
}

test "leftover hundredths go one each to the oldest, and each piece's hours are divided as one sum" {
  in_lab(lab => {
    block = lab.block_for(lab.mona, "WH-1")
    for _ in 0..3 { lab.mona.log(block, 0.01) }
    parts = lab.mona.send(Server.bench.split(block, List.filled(4, "Rib")))
    _ = lab.mona.split(parts[0])
    expect division_of(lab, 0)
      == "WH-1/2: 0.01 h, WH-1/3: 0.01 h, WH-1/4: 0.01 h, WH-1/5: 0 h, WH-1/6: 0 h, matrix: 0 h, of 0.03 h"
  })
}
