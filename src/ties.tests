import test_tabs { BrowserTab, css }
import server/scenarios { wait }
import ./lab { in_lab }
import ./review

with scenarios, test_tabs

fn approve(tab: BrowserTab, label: Str) {
  tab.click("Approve {label}")
  tab.click("Join them")
}

test "a card warns of a join across specimens, and says which blocks an approval would bring in" {
  in_lab(lab => {
    (a, b) = (lab.specimen("A"), lab.specimen("B"))
    blocks = List.filled_by(4, i => lab.block_for(lab.mona, "WH-{i + 5}"))
    lab.move([blocks[0]], a)
    lab.move([blocks[1]], b)
    _ = lab.mona.propose(blocks[0], [blocks[1]])
    expect lab.mona.open("/").texts(css(".join .alert")) == [
      "These pieces are in different specimens, A and B. This can't be approved until a curator moves their blocks into one.",
    ]

    tab = lab.hala.open("/joins")
    approve(tab, "Join 1")
    expect tab.is_visible(
      "These pieces are in different specimens, A and B. Move their blocks into one first."
    )
    expect lab.rana.send(Server.review.waiting(none)).size == 1
    lab.move([blocks[1]], a)
    wait(15s)
    expect tab.count(css(".join .alert")) == 0
    approve(tab, "Join 1")

    (jaw, rib) = lab.mona.split(blocks[2])
    _ = lab.join(lab.mona, jaw, [blocks[3]])
    expect lab.whereabouts(blocks) == ["A", "A", "No specimen", "No specimen"]
    _ = lab.mona.propose(rib, [blocks[3] + 1])
    tab.reload()
    expect tab.texts(css(".join .alert")) == ["If this is approved, WH-7 and WH-8 will go into A."]
    approve(tab, "Join 3")
    expect lab.whereabouts(blocks) == ["A", "A", "A", "A"]
    expect lab.comings_and_goings(a)[0] == "Hala brought WH-7 and WH-8 into A by approving Join 3"
  })
}

type Meanwhile = put_in | moved | tied_on

test "an approval is refused if it would bring in blocks in a way that its card didn't say" {
  in_lab(lab => {
    (a, b) = (lab.specimen("A"), lab.specimen("B"))
    (own, other) = (lab.block_for(lab.mona, "WH-1"), lab.block_for(lab.mona, "WH-2"))
    (jaw, rib) = lab.mona.split(other)
    meanwhile = each(Meanwhile.all)
    if meanwhile is not :put_in { lab.move([own], a) }
    proposal = lab.mona.propose(own, [jaw])
    approval = lab.approval(proposal)
    match meanwhile {
      :put_in | :moved => lab.move([own], b)
      :tied_on => _ = lab.join(lab.mona, rib, [lab.register("WH-3")])
    }

    expect lab.hala.refusal(approval) is not none and lab.whereabouts([other]) == ["No specimen"]
    _ = lab.hala.send(lab.approval(proposal))
    expect lab.whereabouts([other]) == [if meanwhile is :tied_on { "A" } else { "B" }]
  })
}
