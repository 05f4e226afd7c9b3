import calls { Seen }
import tasks
import server/scenarios { kill, start }
import ./history
import ./lab { in_lab }
import ./review

with scenarios

test "blocks are put in, moved and taken out even once they're closed, and no piece changes" {
  in_lab(lab => {
    (a, b) = (lab.specimen("A"), lab.specimen("B"))
    blocks = List.filled_by(4, i => lab.block_for(lab.mona, "WH-{i}"))
    (jaw, rib) = lab.mona.split(blocks[0])
    whole = lab.join(lab.mona, jaw, [blocks[1]])
    lab.finish(blocks[2])
    all = blocks + [jaw, rib, whole]
    before = all.map(id => (lab.piece(id), lab.rana.send(Server.history.of_piece(id))))

    lab.move([blocks[1], blocks[2]], a)
    expect lab.whereabouts(blocks) == ["A", "A", "A", "No specimen"]
    lab.move([blocks[0], blocks[3]], b)
    kill()
    start([])
    expect lab.whereabouts(blocks) == ["B", "B", "A", "B"]
    lab.move([blocks[1], blocks[2]], 0)
    expect lab.whereabouts(blocks) == ["No specimen", "No specimen", "No specimen", "B"]
    expect all.map(id => (lab.piece(id), lab.rana.send(Server.history.of_piece(id)))) == before
  })
}

test "a move is refused if it leaves out a tied block, or if one has been moved since" {
  in_lab(lab => {
    (a, b) = (lab.specimen("A"), lab.specimen("B"))
    (own, other) = (lab.block_for(lab.mona, "WH-1"), lab.register("WH-2"))
    before_the_join = lab.moving([own], a)
    whole = lab.join(lab.mona, own, [other])
    expect lab.hala.refusal(before_the_join)
      == "More blocks have been tied to these, so nothing was moved. Look at the list again."

    before_the_move = lab.moving([own], a)
    lab.move([other], b)
    expect lab.hala.refusal(before_the_move) is not none
    expect lab.hala.refusal(lab.moving([own], 3)) == "There's no such specimen."
    expect lab.hala.refusal(Server.moves.plan([each(whole, 9)])) == "There's no such block."
    expect lab.hala.refusal(Server.moves.move(Seen.of([]), a)) == "Choose at least one block."
    expect each(lab.mona, lab.rana).client.post_call(lab.moving([own], a)).status() == 403
    expect lab.whereabouts([own, other]) == ["B", "B"]
  })
}

test "a join across specimens waits for a move, and one with blocks in none brings them in" {
  in_lab(lab => {
    (a, b) = (lab.specimen("A"), lab.specimen("B"))
    blocks = List.filled_by(4, i => lab.block_for(lab.mona, "WH-{i}"))
    lab.move([blocks[0]], a)
    lab.move([blocks[1]], b)
    (jaw, rib) = lab.mona.split(blocks[2])
    _ = lab.join(lab.mona, jaw, [blocks[3]])
    proposal = lab.mona.propose(lab.mona.split(blocks[0]).0, [blocks[1], rib])
    expect lab.hala.refusal(lab.approval(proposal))
      == "These pieces are in different specimens, A and B. Move their blocks into one first."
    expect lab.rana.send(Server.review.waiting(none)).size == 1
    expect lab.whereabouts(blocks) == ["A", "B", "No specimen", "No specimen"]

    lab.move([blocks[1]], 0)
    _ = lab.hala.send(lab.approval(proposal))
    expect lab.whereabouts(blocks) == ["A", "A", "A", "A"]
  })
}

test "when a move races an approval, just one goes through, and no tied blocks end up apart" {
  in_lab(lab => {
    (a, b) = (lab.specimen("A"), lab.specimen("B"))
    (own, other) = (lab.block_for(lab.mona, "WH-1"), lab.register("WH-2"))
    lab.move(each([own], [own, other]), a)
    (approval, move) = (lab.approval(lab.mona.propose(own, [other])), lab.moving([other], b))
    simulate(only: [], () => {
      went_through = tasks.map_index(2, i => match i {
        0 => lab.hala.refusal(approval) is none
        else => lab.hala.refusal(move) is none
      })

      expect went_through[0] != went_through[1]
      expect lab.whereabouts([own, other]) == ["A", if went_through[0] { "A" } else { "B" }]
    })
  })
}
