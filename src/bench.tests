import server/scenarios
import ./lab { in_lab }

with scenarios

test "a piece is renamed by whoever has it, or by a curator" {
  in_lab(lab => {
    id = lab.block_for(lab.mona, "WH-1", "Skull")
    expect lab.karim.refusal(Server.bench.rename(id, Edit.of("Skull", "Rib")))
      == "WH-1 isn't on your bench. Ask the curator to assign it to you."
    _ = lab.mona.send(Server.bench.rename(id, Edit.of("Skull", "Jaw")))
    _ = lab.hala.send(Server.bench.rename(id, Edit.of("Jaw", "Left dentary")))
    expect lab.mona.send(Server.bench.rename(id, Edit.of("Jaw", "Rib"))) fails _
    expect lab.piece(id).name == "Left dentary"
  })
}
