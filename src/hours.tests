import test_tabs { css }
import server/scenarios
import ./lab { in_lab }
import ./ledger
import ./bench
import ./history
import ./people
import ./joins
import ./review

with scenarios

test "only the person who has a piece, or had it lately, logs hours on it" {
  in_lab(lab => {
    id = lab.block_for(lab.mona, "WH-1")
    for other in [copy lab.karim, copy lab.rana, copy lab.hala] {
      expect other.log(id, 1) fails e and e.kind is :forbidden
    }

    lab.mona.log(id, 1.5)
    expect lab.karim.log(id, 1) fails e
      and e.message == "WH-1 isn't on your bench. Ask the curator to assign it to you."
    lab.assign(id, lab.karim)
    scenarios.move_clock(168h)
    expect lab.mona.log(id, 1) fails e and e.kind is :forbidden
    lab.karim.log(id, 2)
    expect lab.labor(id) == 3.5
  })
}

test "a piece that was split, joined or finished takes no new work, and only a curator strikes any out" {
  in_lab(lab => {
    id = lab.block_for(lab.mona, "WH-1")
    lab.mona.log(id, 2)
    ending = each("split", "joined", "finished")
    match ending {
      "split" => _ = lab.mona.split(id)
      "joined" => _ = lab.join(lab.mona, id, [lab.register("WH-2")])
      else => lab.finish(id)
    }

    // Mona had it, so she could still log late hours if it's finished.
    logger = if ending == "finished" { lab.karim } else { lab.mona }
    expect logger.log(id, 1) fails e and e.message.contains(ending)
    expect lab.mona.send(lab.striking(id, 1, "Wrong")) fails e and e.message.contains(ending)
    expect lab.labor(id) == 2

    before = (lab.piece(id), lab.rana.send(Server.history.of_piece(id)))
    lab.hala.send(lab.striking(id, 1, "Wrong"))
    expect lab.labor(id) == 0
    expect (lab.piece(id), lab.rana.send(Server.history.of_piece(id))) == before
  })
}

test "a day has 24 hours for each person, over all of their pieces" {
  in_lab(lab => {
    (first, second) = (lab.block_for(lab.mona, "WH-1"), lab.block_for(lab.mona, "WH-2"))
    lab.mona.log(first, 20)
    expect lab.mona.log(second, 4.01) fails e
      and e.message == "You've already logged 20 h for that day, which has only 24."
    lab.mona.log(second, 4)
    lab.mona.log(second, 8, day: "2027-02-28")
    lab.karim.log(lab.block_for(lab.karim, "WH-3"), 24)

    lab.mona.send(lab.striking(first, 1, "That should be 2."))
    lab.mona.log(first, 2)
    expect lab.labor(first) == 2
  })
}

test "hours can't be none, negative or for a day that hasn't come" {
  in_lab(lab => {
    id = lab.block_for(lab.mona, "WH-1")
    expect lab.mona.log(id, 1, day: each("2027-03-02", "9999-12-31")) fails e
      and e.message == "That day hasn't come yet."
    for (hours, status) in [("0", 400), ("-3", 400), ("24.01", 400), ("1", 200)] {
      body = `{"id":1,"done":{"day":"2027-03-01","hours":HOURS,"method":"acid","note":""}}`
      expect lab.mona.client.post("/_calls/hours/log", body.replace("HOURS", hours)).status()
        == status
    }
  })
}

test "an entry is struck out once, by its author or a curator" {
  in_lab(lab => {
    id = lab.block_for(lab.mona, "WH-1")
    lab.mona.log(id, 1)
    lab.mona.log(id, 2)
    lab.mona.log(id, 4)
    lab.assign(id, lab.karim)
    expect lab.karim.refusal(lab.striking(id, 1, "Wrong"))
      == "Only a curator can strike out someone else's hours."
    expect lab.mona.refusal(lab.striking(id, 1, "Wrong"))
      == "WH-1 has left your bench. Ask the curator to strike it out."
    expect lab.mona.send(Server.ledger.of_piece(id)).all(line => not line.may_strike)
    lab.hala.send(lab.striking(id, 3, "Wrong"))
    lab.assign(id, lab.mona)
    lab.mona.send(lab.striking(id, 1, "Wrong"))
    expect lab.hala.refusal(lab.striking(id, 1, "Again"))
      == "That entry has already been struck out. It counts 0 h now."
    expect lab.hala.refusal(lab.striking(id, 4, "Wrong")) == "There's no such entry."
    expect lab.labor(id) == 2
  })
}

test "someone who has been made a researcher can't strike out hours or withdraw a proposal" {
  in_lab(lab => {
    id = lab.block_for(lab.mona, "WH-1")
    lab.mona.log(id, 1)
    proposal = lab.mona.propose(id, [lab.register("WH-2")])
    lab.mona.send(Server.bench.hand_in(lab.seen(id)))  // so that it still has her name on it
    lab.hala.send(Server.people.set_role(lab.mona.id, :researcher))
    expect lab.mona.refusal(lab.striking(id, 1, "Wrong"))
      == "WH-1 has left your bench. Ask the curator to strike it out."
    expect lab.mona.refusal(Server.joins.withdraw(proposal))
      == "You're no longer a preparator. Ask the curator to decline it."
    expect not lab.mona.send(Server.review.waiting(id))[0].may_withdraw
  })
}

test "just after midnight in Cairo, the new day can be logged" {
  in_lab(lab => {
    id = lab.block_for(lab.mona, "WH-1")
    scenarios.wait(13h + 30m)  // It's then 22:30 on March 1 in UTC.
    lab.mona.log(id, 0.5, day: "2027-03-02")
    expect lab.mona.log(id, 1, day: "2027-03-03") fails _
  })
}

test "hours can't be dated before 2000, and the form says so beside the day" with test_tabs {
  in_lab(lab => {
    id = lab.block_for(lab.mona, "WH-1")
    tab = lab.mona.open("/pieces/{id}")
    tab.click("Log hours")
    tab.type("Hours spent", "2")
    tab.type("Day", each("1027-01-05", "1999-12-31"))
    tab.click("Save hours")
    expect tab.texts(css("div:has(> label > [name=day]) > label + *"))
      == ["Hours can't be dated before 1 January 2000."]
    expect lab.mona.send(Server.ledger.of_piece(id)).is_empty()

    tab.type("Day", "2000-01-01")
    tab.click("Save hours")
    expect tab.texts(css(".ledger td:first-child")) == ["Jan 1, 2000"] and lab.labor(id) == 2
  })
}

test "only a curator lowers an entry, and its author can still strike it out on their own bench" {
  in_lab(lab => {
    id = lab.block_for(lab.mona, "WH-2")
    lab.mona.log(id, 8)
    expect lab.mona.send(lab.lowering(id, 1, 5, "Slip")) fails e and e.kind is :forbidden
    expect lab.hala.refusal(lab.lowering(id, 2, 5, "Slip")) == "There's no such entry."
    lab.hala.send(lab.lowering(id, 1, 5, "Slip"))
    expect lab.labor(id) == 5
    lab.mona.send(lab.striking(id, 1, "Wrong block"))
    expect lab.labor(id) == 0
  })
}
