import server/scenarios
import ./history
import ./lab { in_lab }
import ./people

with scenarios

test "only a curator assigns a piece, and only to someone who can work on it" {
  in_lab(lab => {
    id = lab.register("WH-1")
    for other in [copy lab.rana, copy lab.mona] {
      expect other.send(Server.curation.assign(lab.seen(id), lab.mona.id)) fails e
        and e.kind is :forbidden
    }

    lab.hala.send(Server.people.set_disabled(lab.karim.id, true))
    for unfit in [copy lab.rana.id, copy lab.karim.id, "nobody"] {
      expect lab.hala.refusal(Server.curation.assign(lab.seen(id), unfit))
        == "That person can't be given pieces. Choose one of the preparators."
    }

    lab.assign(id, lab.mona)
    expect lab.piece(id).holder == "Mona"
    benches = lab.hala.send(Server.curation.benches()).map(it => "{it.name} {it.piece_count}")
    expect benches.sorted() == ["Curator 0", "Hala 0", "Mona 1"]
  })
}

test "an assignment from an old screen doesn't undo a newer one" {
  in_lab(lab => {
    id = lab.register("WH-1")
    old_screen = lab.seen(id)
    lab.assign(id, lab.mona)
    expect lab.hala.send(Server.curation.assign(old_screen, lab.karim.id)) fails e
      and e.code == "changed_elsewhere"
    expect lab.piece(id).holder == "Mona"
  })
}

test "the pieces of someone who stops preparing go back to be assigned" {
  in_lab(lab => {
    (monas, karims) = (lab.block_for(lab.mona, "WH-1"), lab.block_for(lab.karim, "WH-2"))
    lab.hala.send(
      each(
        Server.people.set_disabled(lab.mona.id, true),
        Server.people.set_role(lab.mona.id, :researcher),
      )
    )
    expect lab.piece(monas).status is :unassigned and lab.piece(karims).holder == "Karim"
    expect lab.rana.send(Server.history.of_piece(monas)).map(it => "{it.who} {it.deed}")
      == ["Hala took it off the bench", "Hala assigned it to Mona", "Rana registered the block"]
  })
}
