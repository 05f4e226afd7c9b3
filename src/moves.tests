import calls { Seen }
import tasks
import test_tabs { BrowserTab, css }
import server/scenarios { wait }
import ./costs
import ./history
import ./lab { in_lab, member, restart }
import ./review

with scenarios

test "blocks are put in, moved and taken out even once they're closed, and no piece changes" {
  in_lab(lab => {
    (a, b) = (lab.specimen("A"), lab.specimen("B"))
    blocks = List.filled_by(4, i => lab.block_for(lab.mona, "WH-{i}"))
    (jaw, rib) = lab.mona.split(blocks[0])
    whole = lab.join(lab.mona, jaw, [blocks[1]])
    lab.finish(blocks[2])
    all = blocks + [jaw, rib, whole]
    before = all.map(id => (lab.piece(id), lab.rana.send(Server.history.of_piece(id))))

    lab.move([blocks[1], blocks[2]], a)
    expect lab.whereabouts(blocks) == ["A", "A", "A", "No specimen"]
    lab.move([blocks[0], blocks[3]], b)
    restart()
    expect lab.whereabouts(blocks) == ["B", "B", "A", "B"]
    lab.move([blocks[1], blocks[2]], 0)
    expect lab.whereabouts(blocks) == ["No specimen", "No specimen", "No specimen", "B"]
    expect all.map(id => (lab.piece(id), lab.rana.send(Server.history.of_piece(id)))) == before
    expect lab.comings_and_goings(a) == [
      "Hala took WH-2 out of A",
      "Hala moved WH-0 and WH-1 from A to B",
      "Hala put WH-0, WH-1 and WH-2 in A",
    ]
    expect lab.comings_and_goings(b) == [
      "Hala took WH-0 and WH-1 out of B",
      "Hala put WH-3 in B",
      "Hala moved WH-0 and WH-1 from A to B",
    ]
  })
}

test "a move is refused if it leaves out a tied block, or if one has been moved since" {
  in_lab(lab => {
    (a, b) = (lab.specimen("A"), lab.specimen("B"))
    (own, other) = (lab.block_for(lab.mona, "WH-1"), lab.register("WH-2"))
    before_the_join = lab.moving([own], a)
    whole = lab.join(lab.mona, own, [other])
    expect lab.hala.refusal(before_the_join)
      == "More blocks have been tied to these, so nothing was moved. Look at the list again."

    before_the_move = lab.moving([own], a)
    lab.move([other], b)
    expect lab.hala.refusal(before_the_move) is not none
    expect lab.hala.refusal(lab.moving([own], 3)) == "There's no such specimen."
    expect lab.hala.refusal(Server.moves.plan([each(whole, 9)])) == "There's no such block."
    expect lab.hala.refusal(Server.moves.move(Seen.of([]), a)) == "Choose at least one block."
    expect each(lab.mona, lab.rana).client.post_call(lab.moving([own], a)).status() == 403
    expect lab.whereabouts([own, other]) == ["B", "B"]
  })
}

test "a join across specimens waits for a move, and one with blocks in none brings them in" {
  in_lab(lab => {
    (a, b) = (lab.specimen("A"), lab.specimen("B"))
    blocks = List.filled_by(4, i => lab.block_for(lab.mona, "WH-{i}"))
    lab.move([blocks[0]], a)
    lab.move([blocks[1]], b)
    (jaw, rib) = lab.mona.split(blocks[2])
    _ = lab.join(lab.mona, jaw, [blocks[3]])
    proposal = lab.mona.propose(lab.mona.split(blocks[0]).0, [blocks[1], rib])
    expect lab.hala.refusal(lab.approval(proposal))
      == "These pieces are in different specimens, A and B. Move their blocks into one first."
    expect lab.rana.send(Server.review.waiting(none)).size == 1
    expect lab.whereabouts(blocks) == ["A", "B", "No specimen", "No specimen"]

    lab.move([blocks[1]], 0)
    _ = lab.hala.send(lab.approval(proposal))
    expect lab.whereabouts(blocks) == ["A", "A", "A", "A"]
  })
}

test "when a move races an approval, just one goes through, and no tied blocks end up apart" {
  in_lab(lab => {
    (a, b) = (lab.specimen("A"), lab.specimen("B"))
    (own, other) = (lab.block_for(lab.mona, "WH-1"), lab.register("WH-2"))
    lab.move(each([own], [own, other]), a)
    (approval, move) = (lab.approval(lab.mona.propose(own, [other])), lab.moving([other], b))
    simulate(only: [], () => {
      went_through = tasks.map_index(2, i => match i {
        0 => lab.hala.refusal(approval) is none
        else => lab.hala.refusal(move) is none
      })

      expect went_through[0] != went_through[1]
      expect lab.whereabouts([own, other]) == ["A", if went_through[0] { "A" } else { "B" }]
    })
  })
}

fn open_form_for(tab: BrowserTab, numbers: [Str]) {
  for number in numbers { tab.click("Select {number}") }
  tab.click("Move ticked blocks")
}

test "a curator puts several blocks in at once, and Blocks shows and filters by that"
    with test_tabs {
  in_lab(lab => {
    blocks = List.filled_by(3, i => lab.register("WH-{i + 1}"))
    id = lab.specimen("Dorudon A")
    tab = lab.hala.open("/specimens/{id}")
    expect tab.is_visible("There are no blocks here.")
      and tab.is_visible("No block has come or gone.")
    tab.click("Put blocks in")
    expect tab.is_visible("Tick the blocks to put in Dorudon A, and then press Move ticked blocks.")
    expect tab.is_disabled("Move ticked blocks")
    open_form_for(tab, ["WH-1", "WH-2"])
    tab.click("Move 2 blocks")
    expect tab.address() == "/specimens/{id}" and tab.texts(css(".blocks .tag")) == ["WH-1", "WH-2"]
    expect tab.texts(css(".history p")) == ["Hala put WH-1 and WH-2 in Dorudon A"]

    // A block that's there already gets no line in the history.
    lab.move(blocks[..1], id)
    expect lab.comings_and_goings(id).size == 1

    others = lab.rana.open("/blocks")
    expect others.texts(css("td .specimen-link")) == ["No specimen", "Dorudon A", "Dorudon A"]
    others.click("Filter by Specimen")
    others.click(css("label", showing: "Dorudon A"))
    expect others.texts(css("td:first-child")) == ["WH-2", "WH-1"]
    for address in ["/blocks", "/specimens/{id}", "/specimens/0"] {
      others.visit(address)
      expect not others.is_visible("Move ticked blocks") and not others.is_visible("Put blocks in")
    }
  })
}

test "the form names every tied block, and is refused if another is tied meanwhile" with test_tabs {
  in_lab(lab => {
    (a, b) = (lab.specimen("A"), lab.specimen("B"))
    blocks = List.filled_by(5, i => lab.block_for(lab.mona, "WH-{i + 5}"))
    lab.move([blocks[0]], a)
    for block in blocks { lab.mona.log(block, 1) }
    (jaw, rib) = lab.mona.split(blocks[2])
    first = lab.join(lab.mona, blocks[0], [blocks[1]])
    _ = lab.join(lab.mona, jaw, [blocks[3]])
    third = lab.join(lab.mona, rib, [first])

    tab = lab.hala.open("/specimens/{a}")
    open_form_for(tab, ["WH-8"])
    expect tab.texts(css(".moving .tag")) == ["WH-5", "WH-6", "WH-7", "WH-8"]
    expect tab.texts(css(".moving small"))[2..] == ["Tied by a join. Now under A", "Now under A"]
    tab.type("Move to", "B")
    (nour, approval) =
      (member("Nour", :curator), lab.approval(lab.mona.propose(third, [blocks[4]])))

    // Either the page hears of the join first and stops her, or the server does.
    if each(true, false) {
      _ = nour.send(approval)
      wait(1m)
      tab.click("Move 5 blocks")
      expect tab.has_text(css("dialog"), "changed since you opened it")
    } else {
      tab.set_network(:late_request(5s), only: "/_calls/moves/move")
      tab.click("Move 4 blocks")
      _ = nour.send(approval)
      wait(1m)
      tab.set_network(:ok)
      expect tab.has_text(css("dialog"), "More blocks have been tied to these")
    }

    expect lab.whereabouts(blocks) == ["A", "A", "A", "A", "A"]
    all_five = "WH-5, WH-6, WH-7, WH-8 and WH-9"
    expect tab.texts(css(".moving .tag")) == ["WH-5", "WH-6", "WH-7", "WH-8", "WH-9"]
    tab.click("Move 5 blocks")
    expect lab.whereabouts(blocks) == ["B", "B", "B", "B", "B"] and tab.count(css("dialog")) == 0
    expect lab.comings_and_goings(a)[..2]
      == ["Hala moved {all_five} from A to B", "Nour brought WH-9 into A by approving Join 4"]
    expect lab.comings_and_goings(b) == ["Hala moved {all_five} from A to B"]
    expect lab.rana.send(Server.costs.list()).rows.map(it => it.hours) == [0, 5, 0]

    tab.visit("/specimens/{b}")
    open_form_for(tab, ["WH-5"])
    tab.type("Move to", "No specimen")
    tab.click("Move 5 blocks")
    expect lab.whereabouts(blocks).all(it => it == "No specimen")
    expect tab.texts(css(".history p"))[0] == "Hala took {all_five} out of B"
  })
}
