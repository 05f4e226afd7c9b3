import calls { Edit }
import time
import server/access_test { Customer }
import server/scenarios { anonymous }
import server/two_worlds
import ./lab { Lab, member, signed_in, staffed }
import ./main { play }
import ./people
import ./bench
import ./curation
import ./joins
import ./field_records
import ./ledger
import ./specimens

// Everyone in the lab works on the same data, so this tests that visitors, those who have left and
// lower roles are refused. It finds each export by itself.
test "each route refuses those who may not use it" with scenarios {
  set_time_limit(5m)
  access_test.run(play, set_up_users, [:shared("/*")])
}

// The test above lets a `:shared` route send anything. These two play a scene twice, changing only
// a secret, and fail if any route then sends an outsider something different.
test "nobody else can tell where a block was found, or that it has been recorded" with scenarios {
  set_time_limit(5m)
  two_worlds.run(play, worlds => {
    lab = staffed("")
    block = lab.block_for(lab.mona, "WH-1")
    (jaw, _) = lab.mona.split(block)
    _ = worlds.secretly(
      owner: lab.rana.client,
      outsiders: [lab.mona.client, member("omar").client, anonymous()],
      () => lab.rana.client.post_call(
        Server.field_records.set_find_spot(block, Edit.of("", "29.27 N"))
      ),
    )

    _ = lab.mona.send(Server.bench.rename(jaw, Edit.of("Jaw", "Dentary")))
  })
}

test "only a curator can tell what a member's email address is" with scenarios {
  set_time_limit(5m)
  two_worlds.run(play, worlds => {
    (admin, bo) = (signed_in("admin").client, member("bo").client)
    _ = worlds.secretly_either(
      owner: admin,
      outsiders: [bo, anonymous()],
      () => admin.post_call(Server.people.invite("Ann", "ann@example.com", :researcher)),
      () => admin.post_call(Server.people.invite("Ann", "amy@example.com", :researcher)),
    )
  })
}

// This is called for each of two users, on one server. If the test can't make an export work, it
// prints a line to add here, and a release waits for that.
fn set_up_users(name: Str) -> Customer {
  lab = staffed("-{name}")
  do_some_work(lab, name)
  (signed_out, leaver) = (member("old-{name}").client, member("left-{name}", :curator))
  expect signed_out.post("/_calls/sign_out", "").status() == 204
  lab.hala.send(Server.people.set_disabled(leaver.id, true))
  Customer {
    people: [lab.mona.client, lab.rana.client],
    staff: [lab.hala.client],
    staff_only: [
      "/_calls/people/*", "/_calls/curation/*", "/_calls/joins/approve", "/_calls/joins/decline",
      "/_calls/hours/lower", "/_calls/specimens/create", "/_calls/specimens/rename",
      "/_calls/moves/move",
    ],
    refused: [(signed_out, members_only), (leaver.client, members_only)],
  }
}

// This gives the test a working call of each kind to copy.
fn do_some_work(lab: Lab, name: Str) {
  lab.hala.send(Server.people.invite("Typo-{name}", "typo-{name}@example.com", :researcher))
  lab.hala.send(Server.people.withdraw(lab.hala.id_of("typo-{name}")))

  block = lab.block_for(lab.mona, "{name}-1")
  for _ in 0..2 { lab.mona.log(block, 1) }
  lab.mona.send(lab.striking(block, 1, "Wrong piece."))
  lab.hala.send(lab.lowering(block, 2, 0.5, "Half of that."))
  lab.mona.send(Server.bench.hand_in(lab.seen(block)))
  lab.finish(block)
  lab.hala.send(Server.curation.reopen(lab.seen(block), "There's rock left."))
  (jaw, rib) = lab.mona.split(block)
  lab.mona.send(Server.joins.withdraw(lab.mona.propose(jaw, [rib])))
  lab.hala.send(Server.joins.decline(lab.mona.propose(jaw, [rib]), "Look again."))
  whole = lab.join(lab.mona, jaw, [rib])
  lab.finish(lab.register("{name}-3"))
  _ = lab.rana.send(Server.ledger.of_month(time.YearMonth.parse("2027-03")))
  _ = lab.mona.propose(whole, [lab.register("{name}-2")])
  animal = lab.specimen("Whale")
  _ = lab.hala.send(Server.specimens.rename(animal, Edit.of("Whale", "Whale-{name}")))
  lab.move([block], animal)
}

const members_only = """
  /bones.csv /specimens/:id/hours.csv /_calls/* except /_calls/account/sign_in /_calls/reset/*
  /_calls/session /_calls/sign_out
  """
