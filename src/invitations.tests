// What becomes of a curator's invitations once they're no longer a curator.
import random
import tasks
import server/scenarios { anonymous, checkpoint, wait }
import ./account
import ./bench
import ./lab { Person, in_lab, member, restart, signed_in }
import ./main { play }
import ./people
import ./reset
import ./roles { Role }

with scenarios

fn is_accepted(code: Str) -> Bool {
  anonymous().send(Server.reset.set_password(code, "a-password")) catch refusal {
    expect refusal.code == "bad-link"
    return false
  }

  true
}

fn still_invited(curator: Person) -> List<Text> {
  curator.send(Server.people.list()).filter(it => it.is_invited).map(it => copy it.name)
}

test "a curator who's removed loses the invitations that they sent last, for good" {
  set_time_limit(2m)
  in_lab(lab => {
    (hala, eve) = (copy lab.hala, member("Eve", :curator))
    (ann, di) = (eve.invite("Ann", :curator), eve.invite("Di"))
    expect is_accepted(eve.invite("Bo"))
    _ = eve.invite("Cy")
    (cy, flo) = (hala.invite("Cy"), hala.invite("Flo"))
    if each(false, true) { restart() }

    hala.send(
      each(
        Server.people.set_disabled(eve.id, true),
        Server.people.set_role(eve.id, :preparator),
        Server.people.set_role(eve.id, :researcher),
      )
    )
    expect not is_accepted(ann) and not is_accepted(di)
    expect still_invited(hala) == ["Cy", "Flo"]

    wait(15m)  // A member is mailed at most every ten minutes.
    since = checkpoint()
    for name in ["ann", "di"] {
      anonymous().send(Server.reset.send_link("{name}@example.com"))
    }

    wait(1m)
    expect since.outgoing_calls("MAIL").is_empty()
    expect signed_in("bo").send(Server.account.me()).name == "Bo"
    expect is_accepted(cy) and is_accepted(flo)

    hala.send(Server.people.set_disabled(eve.id, false))
    hala.send(Server.people.set_role(eve.id, :curator))
    restart()
    expect not is_accepted(ann) and not is_accepted(di) and still_invited(hala).is_empty()
    expect is_accepted(hala.invite("Ann", :curator))
    expect signed_in("ann").send(Server.account.me()).role is :curator
  })
}

test "a curator's invitations stay for as long as they're a curator" {
  in_lab(lab => {
    eve = member("Eve", :curator)
    codes = [eve.invite("Ann", :curator), eve.invite("Di")]
    lab.hala.send(Server.people.set_disabled(lab.karim.id, true))
    lab.hala.send(Server.people.set_role(eve.id, :curator))
    lab.hala.send(Server.people.set_disabled(eve.id, false))
    for code in codes { expect is_accepted(code) }
  })
}

test "a curator who's made a preparator loses their invitations, and once disabled their bench" {
  in_lab(lab => {
    eve = member("Eve", :curator)
    (working, handed_in) = (lab.block_for(eve, "WH-1"), lab.block_for(eve, "WH-2"))
    eve.send(Server.bench.hand_in(lab.seen(handed_in)))
    _ = eve.invite("Ann")
    expect still_invited(lab.hala) == ["Ann"]

    lab.hala.send(Server.people.set_role(eve.id, :preparator))
    expect still_invited(lab.hala).is_empty()
    expect [working, handed_in].all(id => lab.piece(id).holder == "Eve")

    for is_disabled in [true, false] {
      lab.hala.send(Server.people.set_disabled(eve.id, is_disabled))
      expect lab.piece(working).status is :unassigned
      expect lab.piece(handed_in).status is :handed_in and lab.piece(handed_in).holder == "Eve"
    }
  })
}

test "an invitation that's void is refused, even before it has been withdrawn" {
  var db = State {}
  db.terms.put("eve", Term { number: 1 })
  for (id, term) in [("ann", 0), ("bo", 1)] {
    db.invitations.put(id, Invitation { by: "eve", term })
  }

  expect accept(edit db, "ann") fails _
  accept(edit db, "bo")
  expect db.invitations.all().keys() == ["ann"]
}

test "whatever races with a curator's removal, it succeeds and leaves no invitation of theirs" {
  set_time_limit(2m)
  in_lab(lab => {
    eve = member("Eve", :curator)
    code = eve.invite("Ann", :curator)
    removal =
      each(Server.people.set_disabled(eve.id, true), Server.people.set_role(eve.id, :preparator))
    simulate(only: [], () => {
      went_through = tasks.map_index(3, i => match i {
        0 => lab.hala.refusal(removal) is none
        1 => eve.refusal(Server.people.invite("Di", "di@example.com", :curator)) is none
        else => is_accepted(code)
      })

      expect went_through[0] and still_invited(lab.hala).is_empty()
      expect lab.hala.send(Server.people.list()).any(it => it.name == "Ann") == went_through[2]
    })
  })
}

// ## Random comings and goings

// Someone whom People should list. Until they accept, `sender` is whoever invited them last, and
// `code` is in the one link that should work.
data Listed { role: Role, is_disabled: Bool = false, sender: Text? = none, code: Text? = none }

// By name. It leaves out the first curator, who stays one throughout.
type Roll { people: Map<Text, Listed> = Map(), codes_sent: List<Text> = [], withdrawn: Int = 0 }

type Step = invite | accept | withdraw | give_role | disable | enable | restart

fn Roll.curators(self) -> List<Text> {
  var names: List<Text> = ["admin"]
  for name, it in @people {
    if it.role is :curator and not it.is_disabled and it.sender is none { names.push(name) }
  }

  names
}

// The curator `by` takes the step on `name`, unless it makes no sense for them.
fn Roll.try_step(edit self, step: Step, by: Text, name: Text, role: Role) {
  curator = signed_in(by)
  found = copy @people.get(name)
  if step is :invite {
    if found is some(it) and (it.sender is none or it.is_disabled) { return }
    code = curator.invite(name, role)
    @people[name] = Listed { role, sender: by, code }
    @codes_sent.push(code)
    return
  }

  was = found else return
  id = curator.id_of(name)
  match step {
    :accept if was.code is some(code) => {
      expect is_accepted(code)
      @people[name] = Listed { role: was.role }
    }
    :withdraw if was.sender is not none => {
      curator.send(Server.people.withdraw(id))
      _ = @people.swap_remove(name)
    }
    :give_role if name != by => {
      curator.send(Server.people.set_role(id, role))
      @people[name] = Listed { ..was, role }
    }
    :disable if name != by => {
      curator.send(Server.people.set_disabled(id, true))
      @people[name] = Listed { ..was, is_disabled: true, code: none }
    }
    :enable if name != by => {
      curator.send(Server.people.set_disabled(id, false))
      @people[name] = Listed { ..was, is_disabled: false }
    }
    :restart => restart()
    else => {}
  }
}

// However its sender stopped being a curator, an invitation goes with them.
fn Roll.drop_orphans(edit self) {
  (curators, count) = (@curators(), @people.size)
  @people.retain((_, it) => curators.has(it.sender else "admin"))
  @withdrawn += count - @people.size
}

fn Roll.expect_same(self) {
  listed = signed_in("admin").send(Server.people.list()).filter(it => it.may_change)
  expect listed
      .map(it => (copy it.name, it.role, it.is_disabled, it.is_invited))
      .sorted_by(it => copy it.0)
    == @people
      .map((name, it) => (copy name, it.role, it.is_disabled, it.sender is not none))
      .sorted_by(it => copy it.0)
}

test "an invitation stands just while whoever sent it last has been a curator ever since" {
  set_time_limit(2m)
  var dice = random.new(each(0..6))
  play(() => {
    var roll = Roll {}
    for name in ["eve", "fay"] {
      for step in [Step.invite, :accept] { roll.try_step(step, "admin", name, :curator) }
    }

    steps = Step.all[..] + [Step.invite, :invite, :invite, :give_role, :enable]
    for _ in 0..150 {
      curators = roll.curators()
      name: Text = if dice.below(2) == 0 {
        ["eve", "fay"][dice.below(2)]
      } else {
        "guest{dice.below(8)}"
      }

      role = [Role.curator, :curator, :curator, :preparator, :researcher][dice.below(5)]
      roll.try_step(steps[dice.below(steps.size)], curators[dice.below(curators.size)], name, role)
      roll.drop_orphans()
      roll.expect_same()
    }

    for code in roll.codes_sent {
      expect is_accepted(code) == roll.people.any((_, it) => it.code == code)
    }

    expect roll.withdrawn > 0  // Otherwise the steps were too few to show anything.
  })
}
