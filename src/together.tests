// What happens between people: old screens, races, lost replies and crashes.
import calls { Edit }
import tasks
import test_tabs { BrowserTab, css }
import server/scenarios { becomes_true, wait }
import ./bench
import ./curation { Verdict }
import ./family
import ./history
import ./hours
import ./joins { Proposal }
import ./lab { Lab, in_lab, restart, work_of }
import ./pieces

with scenarios

test "hours typed on a screen from before a join are refused, and stay in the form" with test_tabs {
  in_lab(lab => {
    (monas, karims) = (lab.block_for(lab.mona, "A"), lab.block_for(lab.karim, "B"))
    tab = lab.mona.open(each("/", "/pieces/1"))
    tab.click(if tab.address() == "/" { "Log hours on A" } else { "Log hours" })
    tab.type("Hours spent", "2.5")

    whole = lab.join(lab.karim, karims, [monas])
    wait(each(0s, 1m))  // The screen behind the form may or may not have caught up.
    tab.click("Save hours")
    expect tab.is_visible("A has been joined into Join 1, so it takes no more work.")
    expect tab.value("Hours spent") == "2.5"
    expect lab.labor(whole) == 0
  })
}

test "a piece isn't split again from a second tab" with test_tabs {
  in_lab(lab => {
    id = lab.block_for(lab.mona, "A")
    tab = lab.mona.open("/pieces/{id}")
    tab.click("Split")
    tab.type("Piece 1", "Skull")
    tab.type("Piece 2", "Tooth")
    _ = lab.mona.split(id, "Jaw", "Rib")
    tab.click("Split into 2 pieces")
    expect tab.is_visible("A has been split into A/1 and A/2, so it takes no more work.")
    expect lab.rana.send(Server.family.of_piece(id)).size == 3
  })
}

test "a join isn't approved after one of the labels that the curator read has moved"
    with test_tabs {
  in_lab(lab => {
    (own, other) = (lab.block_for(lab.mona, "A"), lab.register("B"))
    _ = lab.mona.propose(own, [other])
    tab = lab.hala.open("/joins")
    tab.click("Approve Join 1")
    expect tab.is_visible("Join A and B?")

    lab.renumber(other, "C")
    _ = lab.register("B")
    tab.click("Join them")
    expect lab.piece(other).status is :unassigned

    tab.click("Approve Join 1")
    expect tab.is_visible("Join A and C?")
    tab.click("Join them")
    expect lab.piece(other).status is :joined
  })
}

test "a curator who's confirming a join as it lapses can't make it" with test_tabs {
  in_lab(lab => {
    own = lab.block_for(lab.mona, "A")
    _ = lab.mona.propose(own, [lab.register("B")])
    tab = lab.hala.open("/joins")
    tab.click("Approve Join 1")
    _ = lab.mona.split(own)
    if each(true, false) {
      tab.click("Join them")
      expect tab.is_visible("A has been split into A/1 and A/2, so it takes no more work.")
    } else {
      wait(1m)  // Once the screen has caught up, the question goes with its card.
      expect not tab.is_visible("Join them") and tab.is_visible("No joins are waiting.")
    }
  })
}

type Decision = assign | hand_in | send_back | finish | approve
type Meanwhile = nothing | renumbered | renamed | moved_and_back

test "a decision goes through only if the piece is still as its screen showed it" with test_tabs {
  set_time_limit(2m)
  in_lab(lab => {
    decision = each(Decision.assign, :hand_in, :send_back, :finish, :approve)
    id = lab.block_for(lab.mona, "A")
    get_ready(lab, id, decision)
    if decision is :approve { _ = lab.mona.propose(id, [lab.register("B")]) }
    tab = (if decision is :hand_in { lab.mona } else { lab.hala }).open("/pieces/{id}")

    meanwhile = each(Meanwhile.nothing, :renumbered, :renamed, :moved_and_back)
    match meanwhile {
      :nothing => {}
      :renumbered => lab.renumber(id, "C")
      :renamed => _ = lab.mona.send(Server.bench.rename(id, Edit.of("Skull", "Rib")))
      :moved_and_back => {
        lab.assign(id, lab.karim)
        lab.assign(id, lab.mona)
        get_ready(lab, id, decision)
      }
    }

    wait(each(0s, 1m))  // The screen may or may not have caught up.
    before = lab.piece(id)
    decide(tab, decision)
    expect (lab.piece(id) != before) == (meanwhile is :nothing)
  })
}

fn get_ready(lab: Lab, id: Int, decision: Decision) {
  if decision is :send_back { lab.mona.send(Server.bench.hand_in(lab.seen(id))) }
}

fn decide(tab: BrowserTab, decision: Decision) {
  match decision {
    :assign => {
      tab.click(css(".piece-actions button", text: "Reassign"))
      tab.click("Give to Karim")
    }
    :hand_in => tab.click("Hand in")
    :send_back => {
      tab.click("Send back")
      tab.type("What's left to do", "More")
      tab.click("Put back on the bench")
    }
    :finish => {
      tab.click("Finish")
      tab.click("Mark as finished")
    }
    :approve => {
      tab.click("Approve Join 1")
      tab.click("Join them")
    }
  }
}

test "every call that works on a piece is refused once it's split or joined" {
  in_lab(lab => {
    (id, other) = (lab.block_for(lab.mona, "A"), lab.block_for(lab.mona, "B"))
    lab.mona.log(id, 1)
    (seen, approval) = (lab.seen(id), lab.approval(lab.mona.propose(id, [other])))
    if each(true, false) {
      _ = lab.mona.split(id)
    } else {
      _ = lab.join(lab.mona, id, [lab.register("C")])
    }

    refusals = [
      lab.mona.refusal(Server.hours.log(id, work_of(1))),
      lab.mona.refusal(lab.striking(id, 1, "Wrong")),
      lab.mona.refusal(Server.bench.split(id, ["Jaw", "Rib"])),
      lab.mona.refusal(Server.bench.rename(id, Edit.of("Skull", "Jaw"))),
      lab.mona.refusal(Server.bench.hand_in(seen)),
      lab.mona.refusal(Server.joins.propose(id, Proposal {
        others: [other],
        name: "Jaw",
        reason: "",
      })),
      lab.mona.refusal(Server.joins.propose(other, Proposal {
        others: [id],
        name: "Jaw",
        reason: "",
      })),
      lab.rana.refusal(Server.history.add_note(id, "Late")),
      lab.hala.refusal(approval),
      lab.hala.refusal(Server.curation.assign(seen, lab.karim.id)),
      lab.hala.refusal(Server.curation.finish(seen, Verdict {
        outcome: :bone,
        catalog_number: "",
      })),
      lab.hala.refusal(Server.curation.reopen(seen, "More")),
    ]
    for refusal in refusals {
      expect refusal?.ends_with("so it takes no more work.") == true
    }
  })
}

test "when a split, two joins and some hours race, one thing becomes of the piece" {
  in_lab(lab => {
    id = lab.block_for(lab.mona, "A")
    first = lab.approval(lab.mona.propose(id, [lab.register("B")]))
    second = lab.approval(lab.mona.propose(id, [lab.register("C")]))
    simulate(only: [], () => {
      went_through = tasks.map_index(4, i => match i {
        0 => lab.mona.refusal(Server.hours.log(id, work_of(2))) is none
        1 => lab.mona.refusal(Server.bench.split(id, ["Jaw", "Rib"])) is none
        2 => lab.hala.refusal(first) is none
        else => lab.hala.refusal(second) is none
      })

      expect went_through[1..].count(it => it) == 1
      became = lab.rana.send(Server.pieces.detail(id)).became
      expect became.size == if went_through[1] { 2 } else { 1 }
      for child in became {
        expect lab.labor(child.id) == if went_through[0] { 2 } else { 0 }
      }
    })
  })
}

test "of five entries at once, only as many go in as fit in the day" {
  in_lab(lab => {
    id = lab.block_for(lab.mona, "A")
    simulate(only: [], () => {
      refusals = tasks.map_index(5, _ => lab.mona.refusal(Server.hours.log(id, work_of(7))))
      expect refusals.count(it => it is none) == 3 and lab.labor(id) == 21
    })
  })
}

test "when corrections race with each other and with new hours, only one is taken" {
  in_lab(lab => {
    (id, other) = (lab.block_for(lab.mona, "A"), lab.block_for(lab.mona, "B"))
    lab.mona.log(id, 20)
    (part, _) = lab.mona.split(id)
    simulate(only: [], () => {
      went_through = tasks.map_index(4, i => match i {
        0 => lab.hala.refusal(Server.hours.strike(id, 1, 20, "Wrong block")) is none
        1 => lab.hala.refusal(Server.hours.lower(id, 1, 20, 2, "Typed 20 for 2")) is none
        2 => lab.hala.refusal(Server.hours.lower(id, 1, 20, 12, "Typed 20 for 12")) is none
        else => lab.mona.refusal(Server.hours.log(other, work_of(22))) is none
      })

      expect went_through[..3].count(it => it) == 1
      expect lab.labor(part) == if went_through[0] { 0 } else if went_through[1] { 2 } else { 12 }
      expect lab.labor(other) == if went_through[3] { 22 } else { 0 }
    })
  })
}

test "hours are logged once, whatever the network does" with test_tabs {
  in_lab(lab => {
    id = lab.block_for(lab.mona, "A")
    tab = lab.mona.open("/pieces/{id}")
    tab.click("Log hours")
    tab.type("Hours spent", "3")
    tab.set_network(each(:lost_request(1), :lost_reply(1), :repeat(5s)))
    tab.click("Save hours")
    wait(45s)
    expect lab.labor(id) == 3 and tab.texts(css(".stats .amount"))[0] == "3 h"
  })
}

test "a split happens whole and once, even if the server crashes or its disk fails" {
  in_lab(lab => {
    id = lab.block_for(lab.mona, "A")
    same_call = lab.mona.client.with_header("idempotency-key", "the-split")
    splitting = Server.bench.split(id, ["Jaw", "Rib"])
    _ = simulate(() => same_call.post_call(splitting))
    expect same_call.send(splitting) == [2, 3]
    expect lab.rana.send(Server.family.of_piece(id)).map(it => it.piece.label)
      == ["A", "A/1", "A/2"]
  })
}

test "after a restart the totals are the same, and a split piece is still closed" {
  in_lab(lab => {
    id = lab.block_for(lab.mona, "A")
    lab.mona.log(id, 20)
    (left, right) = lab.mona.split(id)
    whole = lab.join(lab.mona, left, [right])
    restart()
    expect lab.labor(whole) == 20
    expect lab.mona.log(id, 1) fails e and e.message.starts_with("A has been split")
    expect lab.mona.log(whole, 5) fails e and e.message.starts_with("You've already logged 20 h")
  })
}

test "a board that's left open follows what the others do" with test_tabs {
  in_lab(lab => {
    id = lab.block_for(lab.mona, "A")
    tab = lab.rana.open("/")
    _ = lab.mona.split(id)
    expect becomes_true(15s, () => tab.texts(css(".piece-card .tag")) == ["A/1", "A/2"])
  })
}
