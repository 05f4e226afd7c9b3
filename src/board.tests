import test_tabs { BrowserTab, css }
import server/scenarios
import ./bench
import ./lab { in_lab }
import ./pieces

with scenarios, test_tabs

fn cards_in(tab: BrowserTab, place: Str) -> List<Text> {
  tab.texts(css("[aria-label=\"{place}\"] .piece-card > a:first-child"))
}

test "the board has each open piece in its lane, with its labor total" {
  in_lab(lab => {
    (block, other) = (lab.block_for(lab.mona, "A"), lab.block_for(lab.karim, "B", "Tail"))
    lab.mona.log(block, 3)
    (jaw, rib) = lab.mona.split(block, "Jaw", "Rib")
    lab.mona.log(jaw, 1.5)
    (tooth, rock) = lab.mona.split(rib, "Tooth", "Rock")
    lab.mona.send(Server.bench.hand_in(lab.seen(tooth)))
    lab.finish(rock, outcome: :matrix)
    for number in ["C", "D"] { lab.finish(lab.register(number)) }
    _ = lab.mona.propose(jaw, [other])
    _ = lab.register("E")

    tab = lab.mona.open("/")
    expect cards_in(tab, "To assign") == ["E 0 h Skull"]
    expect cards_in(tab, "On the bench") == ["A/1 4.5 h Jaw", "B 0 h Tail"]
    expect cards_in(tab, "Karim's bench") == ["B 0 h Tail"]
    expect cards_in(tab, "For the curator") == ["A/3 3 h Tooth"]
    expect cards_in(tab, "Finished lately") == ["D 0 h Skull", "C 0 h Skull"]
    expect tab.texts(css(".lane h2 .badge")) == ["1", "2", "2", "2"]
    expect tab.count(css(".proposed")) == 2

    tab.type("Find a piece", "karim")
    expect tab.texts(css(".piece-card .tag")) == ["B"] and tab.count(css(".join")) == 1
  })
}

test "a card offers each person only what they may do" {
  in_lab(lab => {
    _ = (lab.block_for(lab.mona, "A"), lab.register("B"))
    expect lab.rana.open("/").count(css(".piece-card button")) == 0
    hala = lab.hala.open("/")
    expect hala.texts(css(".piece-card button")) == ["Assign", "Reassign"]
    hala.click("Assign B")
    hala.click("Give to Karim")

    karim = lab.karim.open("/")
    expect karim.texts(css(".piece-card button")) == ["Log hours"]
    karim.click("Log hours on B")
    karim.type("Hours spent", "2.25")
    karim.click("Save hours")
    expect cards_in(karim, "On the bench") == ["B 2.25 h Skull", "A 0 h Skull"]
  })
}

test "a search finds a piece by an old tag or a catalog number" {
  in_lab(lab => {
    (jaw, rest) = lab.mona.split(lab.block_for(lab.mona, "WH-1"), "Jaw", "Rest")
    _ = lab.mona.split(rest)
    lab.finish(jaw, catalog_number: "CGM 7")
    tab = lab.rana.open("/")
    tab.type("Find a piece", "wh-1/")
    expect tab.texts(css(".closed-matches li")) == ["WH-1/2 Rest Split", "WH-1/1 Jaw Finished"]
    tab.type("Find a piece", "cgm 7")
    expect tab.texts(css(".closed-matches li")) == ["WH-1/1 Jaw Finished"]
  })
}

test "an old tag is found, however many newer labels begin with it" {
  in_lab(lab => {
    lab.finish(lab.register("WH-1"), catalog_number: "CGM 7")
    for number in 100..130 {
      lab.finish(lab.register("WH-{number}"), catalog_number: "CGM 7{number}")
    }

    tab = lab.rana.open("/")
    tab.type("Find a piece", each("wh-1", "cgm 7"))
    expect tab.texts(css(".closed-matches .tag"))[..2] == ["WH-1", "WH-129"]
  })
}

test "a lone accent isn't taken for the catalog number of each piece that has none" {
  in_lab(lab => {
    for number in 1..=31 { lab.finish(lab.register("WH-{number}")) }
    expect lab.rana.send(Server.pieces.search_closed("\u{301}")).size == 30
  })
}
