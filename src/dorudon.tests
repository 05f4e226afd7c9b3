// A small specimen that the tests of portions, costs and periods share.
import ../share/specimen { SpecimenId }
import ./bench
import ./lab { Lab }
import ./records { PieceId }

// Each piece is given with its label and its own hours, which come to 20.
pub data Dorudon {
  id: SpecimenId,
  first: PieceId,   // WH-1, 10 h, which was split into a jaw, `rib` and `rest`
  second: PieceId,  // WH-2, 4 h
  rib: PieceId,     // WH-1/2, 0 h, open
  rest: PieceId,    // WH-1/3, 3 h, open
  bone: PieceId,    // Join 1, 1 h, finished. It joins `second` to the jaw, WH-1/1, which had 2 h.
}

pub fn prepare_dorudon(lab: Lab) -> Dorudon {
  (first, second) = (lab.block_for(lab.mona, "WH-1"), lab.block_for(lab.karim, "WH-2"))
  id = lab.specimen("Dorudon A")
  lab.move([first, second], id)
  lab.mona.log(first, 10, day: "2026-12-01")
  parts = lab.mona.send(Server.bench.split(first, ["Jaw", "Rib", "Rest"]))
  (jaw, rib, rest) = (parts[0], parts[1], parts[2])
  lab.karim.log(second, 4, day: "2026-12-02")
  lab.mona.log(jaw, 2, day: "2026-12-31")
  bone = lab.join(lab.mona, jaw, [second])
  lab.mona.log(bone, 1, day: "2027-01-01")
  lab.mona.log(rest, 3, day: "2027-01-02")
  lab.finish(bone)
  Dorudon { id, first, second, rib, rest, bone }
}
