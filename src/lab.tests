// The helpers that scenes share: a lab to play in, its people, and the calls that they make most.
import calls { Edit, Seen }
import test_tabs { BrowserTab }
import time
import server/scenarios {
  Checkpoint, TestClient, anonymous, as_user, becomes_true, checkpoint, last_as_reply,
}
import ../share/inputs { FieldNumber, FieldRecord, Line, Name, Remark }
import ../share/status { Outcome }
import ../share/work { Hours, Stint }
import ./account
import ./bench
import ./blocks
import ./curation { Verdict }
import ./field_records
import ./hours { Work }
import ./joins { Fit, Proposal }
import ./ledger
import ./main { play }
import ./moves
import ./people
import ./pieces { Summary }
import ./records { JoinId, PieceId }
import ./reset
import ./review
import ./roles { Role }
import ./specimens

// ## The lab

// Hala is the curator, Rana is a researcher, and Mona and Karim are preparators.
pub data Lab { hala: Person, rana: Person, mona: Person, karim: Person }

pub fn in_lab(scene: fn(Lab)) { play(() => scene(staffed(""))) }

// `suffix` tells apart two sets of people on one server.
pub fn staffed(suffix: Str) -> Lab {
  Lab {
    hala: member("Hala{suffix}", :curator),
    rana: member("Rana{suffix}", :researcher),
    mona: member("Mona{suffix}", :preparator),
    karim: member("Karim{suffix}", :preparator),
  }
}

// Kills the server, and starts it again with any further settings.
pub fn restart(settings: [Text] = []) {
  scenarios.kill()
  scenarios.start(settings)
}

// ## People
// Ann's address is ann@example.com, and everyone's password is "a-password".

// Someone who is signed in.
pub data Person { client: TestClient, id: Text }

// A new member, whom the first curator has invited.
pub fn member(name: Str, role: Role = :researcher) -> Person {
  code = signed_in("admin").invite(name, role)
  anonymous().send(Server.reset.set_password(code, "a-password"))
  signed_in(name)
}

// Someone who is a member already. The settings in `play` add the first curator, as "admin".
pub fn signed_in(name: Str) -> Person {
  signing_in = Server.account.sign_in(address_of(name), "a-password")
  client = as_user(name.lower_ascii()).with_login(anonymous().post_call(signing_in))
  id = copy client.send(Server.account.me()).id
  Person { client, id }
}

pub fn sign_in_by_form(tab: BrowserTab, name: Str, password: Str) {
  tab.type("Email", address_of(name))
  tab.type("Password", password)
  tab.click("Sign in")
}

fn address_of(name: Str) -> Text { "{name.lower_ascii()}@example.com" }

// Returns the code in the link that's mailed to them.
pub fn Person.invite(self, name: Str, role: Role = :preparator) -> Text {
  since = checkpoint()
  @send(Server.people.invite(name, address_of(name), role))
  mailed_code(name, since)
}

// Returns the code in the newest mail to them, which starts with that or with a link that ends in
// it.
pub fn mailed_code(name: Str, since: Checkpoint) -> Text {
  to_them: Text = "MAIL {address_of(name)}"
  expect becomes_true(20s, () => not since.outgoing_calls(to_them).is_empty())
  line = copy last_as_reply(since.outgoing_calls(to_them)).body.lines()[0]
  Text(line.cut('#').1 else line)
}

// Has a curator look someone up in People, who may not have accepted yet.
pub fn Person.id_of(self, name: Str) -> Text {
  everyone = @send(Server.people.list())
  copy (everyone.first_where(it => it.email == address_of(name)) else panic("not listed")).id
}

// ## Calls

// `Server.FILE.NAME(…)` makes the call that the page would. This sends it and returns the result,
// or fails as it would on the page. `client.post_call` returns the whole reply.
pub fn Person.send<T: Owned>(self, call: calls.ExportCall<T>) -> T { @client.send(call) }
pub fn Person.open(self, address: Str) -> BrowserTab { @client.open_tab(address) }

// Returns what the person is told, or none if the call goes through.
pub fn Person.refusal<T: Owned>(self, call: calls.ExportCall<T>) -> Text? {
  _ = @client.send(call) catch error { return copy error.message }
  none
}

pub fn Lab.piece(self, id: PieceId) -> Summary { @hala.send(Server.pieces.detail(id)).piece }
pub fn Lab.seen(self, id: PieceId) -> Seen<Summary> { Seen.of(@piece(id)) }

pub fn Lab.register(self, number: FieldNumber, contents: Name = "Skull") -> PieceId {
  @rana.send(Server.blocks.register(FieldRecord { number, contents, locality: "Wadi Al-Hitan" }))
}

pub fn Lab.renumber(self, block: PieceId, number: FieldNumber) {
  record = copy @rana.send(Server.field_records.of_piece(block))[0].record
  change = Edit.of(record, FieldRecord { ..record, number })
  _ = @rana.send(Server.field_records.correct(block, change))
}

pub fn Lab.assign(self, id: PieceId, holder: Person) {
  @hala.send(Server.curation.assign(@seen(id), holder.id))
}

// Registers a block, and puts it on someone's bench.
pub fn Lab.block_for(
  self,
  holder: Person,
  number: FieldNumber,
  contents: Name = "Skull",
) -> PieceId {
  id = @register(number, contents)
  @assign(id, holder)
  id
}

pub fn Lab.finish(self, id: PieceId, outcome: Outcome = :bone, catalog_number: Line = "") {
  @hala.send(Server.curation.finish(@seen(id), Verdict { outcome, catalog_number }))
}

// Splits a piece in two.
pub fn Person.split(
  self,
  id: PieceId,
  first: Name = "Jaw",
  second: Name = "Rib",
) -> (PieceId, PieceId) {
  parts = @send(Server.bench.split(id, [first, second]))
  (parts[0], parts[1])
}

pub fn Person.propose(self, own: PieceId, others: List<PieceId>, name: Name = "Whole") -> JoinId {
  @send(Server.joins.propose(own, Proposal { others, name, reason: "The breaks match." }))
}

// The call to approve a proposal, from a screen that shows it as it is now.
pub fn Lab.approval(self, join_id: JoinId) -> calls.ExportCall<PieceId> {
  waiting = @hala.send(Server.review.waiting(none))
  card = waiting.first_where(it => it.id == join_id)
  Server.joins.approve(Seen.of(Fit { join_id, parts: card?.parts else [], intake: card?.intake }))
}

// Has someone propose a join, and has it approved.
pub fn Lab.join(
  self,
  proposer: Person,
  own: PieceId,
  others: List<PieceId>,
  name: Name = "Whole",
) -> PieceId {
  @hala.send(@approval(proposer.propose(own, others, name)))
}

// A scene starts on 2027-03-01.
pub fn work_of(hours: Stint, day: Str = "2027-03-01") -> Work {
  Work {
    day: time.Date.parse(day) else panic("that isn't a date"),
    hours,
    method: :air_scribe,
    note: "",
  }
}

pub fn Person.log(self, id: PieceId, hours: Stint, day: Str = "2027-03-01") {
  @send(Server.hours.log(id, work_of(hours, day: day)))
}

// What a form that's opened now would show that an entry counts. It's 0 if there's no such entry.
fn Lab.counted(self, id: PieceId, number: Int) -> Hours {
  lines = @hala.send(Server.ledger.of_piece(id))
  lines.first_where(it => it.piece_id == id and it.number == number)?.counted else 0
}

// The calls to correct an entry, from a form that shows it as it is now.
pub fn Lab.striking(self, id: PieceId, number: Int, reason: Remark) -> calls.ExportCall<()> {
  Server.hours.strike(id, number, @counted(id, number), reason)
}

pub fn Lab.lowering(
  self,
  id: PieceId,
  number: Int,
  hours: Stint,
  reason: Remark,
) -> calls.ExportCall<()> {
  Server.hours.lower(id, number, @counted(id, number), hours, reason)
}

pub fn Lab.labor(self, id: PieceId) -> Hours { @hala.send(Server.pieces.detail(id)).labor.total }

pub fn Lab.specimen(self, name: Name) -> Int { @hala.send(Server.specimens.create(name)) }

// The call to move blocks, from a form that names all that are tied to them now.
pub fn Lab.moving(self, chosen: List<PieceId>, to: Int) -> calls.ExportCall<()> {
  Server.moves.move(Seen.of(@hala.send(Server.moves.plan(chosen))), to)
}

pub fn Lab.move(self, chosen: List<PieceId>, to: Int) { @hala.send(@moving(chosen, to)) }

// The name of each block's specimen.
pub fn Lab.whereabouts(self, ids: [PieceId]) -> List<Text> {
  plan = @hala.send(Server.moves.plan(ids))
  names = @hala.send(Server.specimens.names())
  ids.map(id => {
    now_in = plan.first_where(it => it.id == id)?.now_in
    names.first_where(it => it.id == now_in)?.name else panic("it was chosen")
  })
}

// The blocks that came to a specimen or left it, newest first.
pub fn Lab.comings_and_goings(self, id: Int) -> List<Text> {
  @rana.send(Server.moves.of_specimen(id)).map(it => "{it.who} {it.deed}")
}
