import server/scenarios
import ./lab { in_lab }
import ./people
import ./bench
import ./history

with scenarios

test "an approved join makes one piece of several, on the proposer's bench" {
  in_lab(lab => {
    (front, back) = (lab.block_for(lab.mona, "WH-1"), lab.block_for(lab.karim, "WH-2"))
    tip = lab.register("WH-3")
    proposal = lab.karim.propose(back, [tip, front, front], "Dentary")
    expect lab.piece(front).status is :on_bench

    whole = lab.piece(lab.hala.send(lab.approval(proposal)))
    expect (whole.label, whole.name, whole.holder) == ("Join 1", "Dentary", "Karim")
    expect [front, back, tip].all(id => lab.piece(id).status is :joined)
    expect lab.mona.refusal(Server.bench.split(front, ["Jaw", "Rib"]))
      == "WH-1 has been joined into Join 1, so it takes no more work."
    expect lab.piece(lab.karim.split(whole.id).1).label == "Join 1/2"
  })
}

test "a proposal needs a piece of one's own and another that's open" {
  in_lab(lab => {
    (own, other) = (lab.block_for(lab.mona, "WH-1"), lab.block_for(lab.karim, "WH-2"))
    expect lab.mona.propose(own, each(List<Int>(), [own])) fails e
      and e.message == "Choose at least one other piece."
    expect lab.mona.propose(own, [99]) fails e and e.kind is :not_found
    expect lab.mona.propose(other, [own]) fails e and e.kind is :forbidden

    _ = lab.mona.propose(own, [other])
    expect lab.karim.propose(other, [own]) fails e
      and e.message == "Join 1 already proposes just those pieces."
    _ = lab.karim.split(other)
    expect lab.mona.propose(own, [other]) fails e and e.message.starts_with("WH-2 has been split")
  })
}

test "only a curator rules on a proposal, only its proposer withdraws it, and only once" {
  in_lab(lab => {
    (own, other) = (lab.block_for(lab.mona, "WH-1"), lab.block_for(lab.karim, "WH-2"))
    first = lab.mona.propose(own, [other])
    expect lab.mona.send(lab.approval(first)) fails e and e.kind is :forbidden
    expect lab.karim.send(Server.joins.decline(first, "No")) fails e and e.kind is :forbidden
    expect lab.karim.refusal(Server.joins.withdraw(first))
      == "Only the person who proposed a join can withdraw it."
    lab.mona.send(Server.joins.withdraw(first))
    expect lab.hala.refusal(lab.approval(first)) == "Join 1 has already been withdrawn."

    second = lab.mona.propose(own, [other])
    lab.hala.send(Server.joins.decline(second, "The breaks don't match."))
    expect lab.hala.refusal(lab.approval(second)) == "Join 2 has already been declined."
    expect lab.piece(own).status is :on_bench
  })
}

test "of two proposals for one piece, only the first to be approved goes through" {
  in_lab(lab => {
    (shared, left, right) =
      (lab.block_for(lab.mona, "WH-1"), lab.register("WH-2"), lab.register("WH-3"))
    (first, second) = (lab.mona.propose(shared, [left]), lab.mona.propose(shared, [right]))
    _ = lab.hala.send(lab.approval(second))
    expect lab.hala.refusal(lab.approval(first))
      == "WH-1 has been joined into Join 2, so it takes no more work."
    expect lab.piece(left).status is :unassigned
  })
}

test "a piece isn't finished while a join waits for it, unless that has lapsed" {
  in_lab(lab => {
    (own, other) = (lab.block_for(lab.mona, "WH-1"), lab.block_for(lab.karim, "WH-2"))
    _ = lab.mona.propose(own, [other])
    expect lab.finish(own) fails e
      and e.message == "Approve or decline Join 1 first, since it includes WH-1."
    _ = lab.karim.split(other)
    lab.finish(own)
  })
}

test "a join whose proposer has left waits to be assigned" {
  in_lab(lab => {
    proposal = lab.mona.propose(lab.block_for(lab.mona, "WH-1"), [lab.register("WH-2")])
    lab.hala.send(Server.people.set_disabled(lab.mona.id, true))
    expect lab.piece(lab.hala.send(lab.approval(proposal))).status is :unassigned
  })
}

test "a join goes to its proposer only if one of its pieces is on their bench at the approval" {
  in_lab(lab => {
    (own, other) = (lab.block_for(lab.mona, "WH-4"), lab.block_for(lab.karim, "WH-5"))
    proposal = lab.mona.propose(own, [other])
    lab.assign(own, lab.karim)
    other_is = each("Karim's", "Mona's", "handed in by Mona")
    if other_is != "Karim's" { lab.assign(other, lab.mona) }
    if other_is == "handed in by Mona" { lab.mona.send(Server.bench.hand_in(lab.seen(other))) }

    whole = lab.piece(lab.hala.send(lab.approval(proposal)))
    if other_is == "Karim's" {
      expect whole.status is :unassigned
      expect lab.mona.log(whole.id, 1) fails e and e.kind is :forbidden
    } else {
      expect whole.status is :on_bench and whole.holder == "Mona"
    }
  })
}

test "a proposal that has lapsed can still be declined, and leaves its split piece alone" {
  in_lab(lab => {
    own = lab.block_for(lab.mona, "WH-1")
    proposal = lab.mona.propose(own, [lab.register("WH-2")])
    _ = lab.mona.split(own)
    lab.hala.send(Server.joins.decline(proposal, "No."))
    expect lab.rana.send(Server.history.of_piece(own))[0].deed == "split it into WH-1/1 and WH-1/2"
  })
}
