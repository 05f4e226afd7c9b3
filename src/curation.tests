import test_tabs { css }
import server/scenarios
import ./history
import ./lab { in_lab }
import ./people
import ./bench

with scenarios

test "only a curator assigns a piece, and only to someone who can work on it" {
  in_lab(lab => {
    id = lab.register("WH-1")
    for other in [copy lab.rana, copy lab.mona] {
      expect other.send(Server.curation.assign(lab.seen(id), lab.mona.id)) fails e
        and e.kind is :forbidden
    }

    lab.hala.send(Server.people.set_disabled(lab.karim.id, true))
    lab.hala.send(Server.people.invite("Omar", "omar@example.com", :preparator))
    for unfit in [copy lab.rana.id, copy lab.karim.id, lab.hala.id_of("omar"), "nobody"] {
      expect lab.hala.refusal(Server.curation.assign(lab.seen(id), unfit))
        == "That person can't be given pieces. Choose one of the preparators."
    }

    lab.assign(id, lab.mona)
    expect lab.piece(id).holder == "Mona"
    benches = lab.hala.send(Server.curation.benches()).map(it => "{it.name} {it.piece_count}")
    expect benches.sorted() == ["Curator 0", "Hala 0", "Mona 1"]
  })
}

test "an assignment from an old screen doesn't undo a newer one" {
  in_lab(lab => {
    id = lab.register("WH-1")
    old_screen = lab.seen(id)
    lab.assign(id, lab.mona)
    expect lab.hala.send(Server.curation.assign(old_screen, lab.karim.id)) fails e
      and e.code == "changed_elsewhere"
    expect lab.piece(id).holder == "Mona"
  })
}

test "the pieces of someone who stops preparing go back to be assigned" {
  in_lab(lab => {
    (monas, karims) = (lab.block_for(lab.mona, "WH-1"), lab.block_for(lab.karim, "WH-2"))
    lab.hala.send(
      each(
        Server.people.set_disabled(lab.mona.id, true),
        Server.people.set_role(lab.mona.id, :researcher),
      )
    )
    expect lab.piece(monas).status is :unassigned and lab.piece(karims).holder == "Karim"
    expect lab.rana.send(Server.history.of_piece(monas)).map(it => "{it.who} {it.deed}")
      == ["Hala took it off the bench", "Hala assigned it to Mona", "Rana registered the block"]
  })
}

test "a piece is handed in, sent back, finished and reopened" with test_tabs {
  in_lab(lab => {
    address = "/pieces/{lab.block_for(lab.mona, "WH-1")}"
    lab.mona.open(address).click("Hand in")
    tab = lab.hala.open(address)
    expect tab.texts(css(".piece-title .badge")) == ["Handed in"]
    tab.click("Send back")
    tab.type("What's left to do", "Rock in the orbit.")
    tab.click("Put back on the bench")
    expect tab.texts(css(".piece-title .badge")) == ["On the bench"]

    tab.click("Finish")
    tab.type("Catalog number", "MUVP 512")
    tab.click("Mark as finished")
    expect tab.texts(css(".piece-title .badge")) == ["Finished", "MUVP 512"]
    expect tab.texts(css(".piece-actions button")) == ["Reopen"]
    expect lab.mona.open(address).texts(css(".piece-actions button")) == ["Log hours"]

    tab.click("Reopen")
    tab.type("What's left to do", "A crack has opened.")
    tab.click("Put back on the bench")
    expect tab.texts(css(".piece-title .badge")) == ["On the bench"]
    expect tab.texts(css(".history blockquote")) == ["A crack has opened.", "Rock in the orbit."]
    expect tab.texts(css(".history p"))[1] == "Hala marked it finished as MUVP 512"
  })
}

test "only a curator finishes or reopens, and a finished piece takes no changes" {
  in_lab(lab => {
    id = lab.block_for(lab.mona, "WH-1")
    finishing = Server.curation.finish(lab.seen(id), Verdict { outcome: :bone, catalog_number: "" })
    expect lab.mona.send(finishing) fails e and e.kind is :forbidden
    expect lab.karim.send(Server.bench.hand_in(lab.seen(id))) fails e and e.kind is :forbidden
    lab.hala.send(finishing)

    expect lab.mona.send(Server.curation.reopen(lab.seen(id), "Oops")) fails e
      and e.kind is :forbidden
    refusal = "WH-1 is finished. The curator would have to reopen it first."
    expect lab.mona.refusal(Server.bench.hand_in(lab.seen(id))) == refusal
    expect lab.hala.refusal(Server.curation.assign(lab.seen(id), lab.karim.id)) == refusal
    expect lab.rana.refusal(Server.history.add_note(id, "Lovely")) == refusal

    // The piece looks just as it did the first time, but a late Finish mustn't undo the reopening.
    lab.hala.send(Server.curation.reopen(lab.seen(id), "Oops"))
    expect lab.hala.send(finishing) fails e and e.code == "changed_elsewhere"
  })
}

test "a piece that's sent back after its preparator has left waits to be assigned" {
  in_lab(lab => {
    id = lab.block_for(lab.mona, "WH-1")
    lab.mona.send(Server.bench.hand_in(lab.seen(id)))
    lab.hala.send(Server.people.set_role(lab.mona.id, :researcher))
    expect lab.piece(id).status is :handed_in
    expect lab.mona.send(Server.bench.rename(id, calls.Edit.of("Skull", "Rib"))) fails e
      and e.kind is :forbidden
    lab.hala.send(Server.curation.reopen(lab.seen(id), "More to do."))
    expect lab.piece(id).status is :unassigned
  })
}
