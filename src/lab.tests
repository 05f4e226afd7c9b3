// A lab for the scenes to play in, with the calls that its people make most.
import calls { Edit, Seen }
import test_tabs
import time
import server/scenarios { TestClient }
import ../share/inputs { FieldNumber, FieldRecord, Line, Name, Remark }
import ../share/status { Outcome }
import ../share/work { Hours, Stint }
import ./blocks
import ./curation { Verdict }
import ./field_records
import ./hours { Work }
import ./joins { Fit, Proposal }
import ./ledger
import ./main { play }
import ./moves
import ./people { invited }
import ./pieces { Summary }
import ./records { JoinId, PieceId }
import ./review
import ./roles { Role }
import ./bench
import ./specimens

pub data Person { client: TestClient, id: Text }

// Hala is the curator, Rana is a researcher, and Mona and Karim are preparators.
pub data Lab { hala: Person, rana: Person, mona: Person, karim: Person }

pub fn in_lab(scene: fn(Lab)) { play(() => scene(staffed(""))) }

// `suffix` tells apart two sets of people on one server.
pub fn staffed(suffix: Str) -> Lab {
  Lab {
    hala: member("Hala{suffix}", :curator),
    rana: member("Rana{suffix}", :researcher),
    mona: member("Mona{suffix}", :preparator),
    karim: member("Karim{suffix}", :preparator),
  }
}

pub fn member(name: Str, role: Role) -> Person {
  (client, id) = invited(name, role)
  Person { client, id }
}

pub fn Person.send<T: Owned>(self, call: calls.ExportCall<T>) -> T { @client.send(call) }
pub fn Person.open(self, address: Str) -> test_tabs.BrowserTab { @client.open_tab(address) }

// Returns what the person is told, or none if the call goes through.
pub fn Person.refusal<T: Owned>(self, call: calls.ExportCall<T>) -> Text? {
  _ = @client.send(call) catch error { return copy error.message }
  none
}

pub fn Lab.piece(self, id: PieceId) -> Summary { @hala.send(Server.pieces.detail(id)).piece }
pub fn Lab.seen(self, id: PieceId) -> Seen<Summary> { Seen.of(@piece(id)) }

pub fn Lab.register(self, number: FieldNumber, contents: Name = "Skull") -> PieceId {
  @rana.send(Server.blocks.register(FieldRecord { number, contents, locality: "Wadi Al-Hitan" }))
}

pub fn Lab.renumber(self, block: PieceId, number: FieldNumber) {
  record = copy @rana.send(Server.field_records.of_piece(block))[0].record
  change = Edit.of(record, FieldRecord { ..record, number })
  _ = @rana.send(Server.field_records.correct(block, change))
}

pub fn Lab.assign(self, id: PieceId, holder: Person) {
  @hala.send(Server.curation.assign(@seen(id), holder.id))
}

// Registers a block, and puts it on someone's bench.
pub fn Lab.block_for(
  self,
  holder: Person,
  number: FieldNumber,
  contents: Name = "Skull",
) -> PieceId {
  id = @register(number, contents)
  @assign(id, holder)
  id
}

pub fn Lab.finish(self, id: PieceId, outcome: Outcome = :bone, catalog_number: Line = "") {
  @hala.send(Server.curation.finish(@seen(id), Verdict { outcome, catalog_number }))
}

// Splits a piece in two.
pub fn Person.split(
  self,
  id: PieceId,
  first: Name = "Jaw",
  second: Name = "Rib",
) -> (PieceId, PieceId) {
  parts = @send(Server.bench.split(id, [first, second]))
  (parts[0], parts[1])
}

pub fn Person.propose(self, own: PieceId, others: List<PieceId>, name: Name = "Whole") -> JoinId {
  @send(Server.joins.propose(own, Proposal { others, name, reason: "The breaks match." }))
}

// The call to approve a proposal, from a screen that shows it as it is now.
pub fn Lab.approval(self, join_id: JoinId) -> calls.ExportCall<PieceId> {
  waiting = @hala.send(Server.review.waiting(none))
  card = waiting.first_where(it => it.id == join_id)
  Server.joins.approve(Seen.of(Fit { join_id, parts: card?.parts else [], intake: card?.intake }))
}

// Has someone propose a join, and has it approved.
pub fn Lab.join(
  self,
  proposer: Person,
  own: PieceId,
  others: List<PieceId>,
  name: Name = "Whole",
) -> PieceId {
  @hala.send(@approval(proposer.propose(own, others, name)))
}

// A scene starts on 2027-03-01.
pub fn work_of(hours: Stint, day: Str = "2027-03-01") -> Work {
  Work {
    day: time.Date.parse(day) else panic("that isn't a date"),
    hours,
    method: :air_scribe,
    note: "",
  }
}

pub fn Person.log(self, id: PieceId, hours: Stint, day: Str = "2027-03-01") {
  @send(Server.hours.log(id, work_of(hours, day: day)))
}

// What a form that's opened now would show that an entry counts. It's 0 if there's no such entry.
fn Lab.counted(self, id: PieceId, number: Int) -> Hours {
  lines = @hala.send(Server.ledger.of_piece(id))
  lines.first_where(it => it.piece_id == id and it.number == number)?.counted else 0
}

// The calls to correct an entry, from a form that shows it as it is now.
pub fn Lab.striking(self, id: PieceId, number: Int, reason: Remark) -> calls.ExportCall<()> {
  Server.hours.strike(id, number, @counted(id, number), reason)
}

pub fn Lab.lowering(
  self,
  id: PieceId,
  number: Int,
  hours: Stint,
  reason: Remark,
) -> calls.ExportCall<()> {
  Server.hours.lower(id, number, @counted(id, number), hours, reason)
}

pub fn Lab.labor(self, id: PieceId) -> Hours { @hala.send(Server.pieces.detail(id)).labor.total }

pub fn Lab.specimen(self, name: Name) -> Int { @hala.send(Server.specimens.create(name)) }

// The call to move blocks, from a form that names all that are tied to them now.
pub fn Lab.moving(self, chosen: List<PieceId>, to: Int) -> calls.ExportCall<()> {
  Server.moves.move(Seen.of(@hala.send(Server.moves.plan(chosen))), to)
}

pub fn Lab.move(self, chosen: List<PieceId>, to: Int) { @hala.send(@moving(chosen, to)) }

// The name of each block's specimen.
pub fn Lab.whereabouts(self, ids: [PieceId]) -> List<Text> {
  plan = @hala.send(Server.moves.plan(ids))
  names = @hala.send(Server.specimens.names())
  ids.map(id => {
    now_in = plan.first_where(it => it.id == id)?.now_in
    names.first_where(it => it.id == now_in)?.name else panic("it was chosen")
  })
}

// The blocks that came to a specimen or left it, newest first.
pub fn Lab.comings_and_goings(self, id: Int) -> List<Text> {
  @rana.send(Server.moves.of_specimen(id)).map(it => "{it.who} {it.deed}")
}
