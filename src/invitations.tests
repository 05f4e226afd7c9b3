// What becomes of a curator's invitations once they're no longer a curator.
import server/scenarios { anonymous, checkpoint, kill, start, wait }
import ./account { mailed_code, signed_in }
import ./lab { Person, in_lab, member }
import ./people
import ./reset
import ./roles { Role }

with scenarios

// Returns the code in the link that's mailed to them.
fn invite(sender: Person, name: Str, role: Role = :preparator) -> Text {
  since = checkpoint()
  sender.send(Server.people.invite(name, "{name.lower_ascii()}@example.com", role))
  mailed_code(name, since)
}

fn is_accepted(code: Str) -> Bool {
  status = anonymous().post_call(Server.reset.set_password(code, "a-password")).status()
  expect status == 200 or status == 403
  status == 200
}

fn still_invited(curator: Person) -> List<Text> {
  curator.send(Server.people.list()).filter(it => it.is_invited).map(it => copy it.name)
}

fn restart() {
  kill()
  start([])
}

test "a curator who's removed loses the invitations that they sent last, for good" {
  set_time_limit(2m)
  in_lab(lab => {
    (hala, eve) = (copy lab.hala, member("Eve", :curator))
    (ann, di) = (invite(eve, "Ann", :curator), invite(eve, "Di"))
    expect is_accepted(invite(eve, "Bo"))
    _ = invite(eve, "Cy")
    (cy, flo) = (invite(hala, "Cy"), invite(hala, "Flo"))
    if each(false, true) { restart() }

    hala.send(
      each(
        Server.people.set_disabled(eve.id, true),
        Server.people.set_role(eve.id, :preparator),
        Server.people.set_role(eve.id, :researcher),
      )
    )
    expect not is_accepted(ann) and not is_accepted(di)
    expect still_invited(hala) == ["Cy", "Flo"]

    wait(15m)  // A member is mailed at most every ten minutes.
    since = checkpoint()
    for name in ["ann", "di"] {
      anonymous().send(Server.reset.send_link("{name}@example.com"))
    }

    wait(1m)
    expect since.outgoing_calls("MAIL").is_empty()
    expect signed_in("bo").send(Server.account.me()).name == "Bo"
    expect is_accepted(cy) and is_accepted(flo)

    hala.send(Server.people.set_disabled(eve.id, false))
    hala.send(Server.people.set_role(eve.id, :curator))
    restart()
    expect not is_accepted(ann) and not is_accepted(di) and still_invited(hala).is_empty()
    expect is_accepted(invite(hala, "Ann", :curator))
    expect signed_in("ann").send(Server.account.me()).role is :curator
  })
}

test "a curator's invitations stay for as long as they're a curator" {
  in_lab(lab => {
    eve = member("Eve", :curator)
    codes = [invite(eve, "Ann", :curator), invite(eve, "Di")]
    lab.hala.send(Server.people.set_disabled(lab.karim.id, true))
    lab.hala.send(Server.people.set_role(eve.id, :curator))
    lab.hala.send(Server.people.set_disabled(eve.id, false))
    for code in codes { expect is_accepted(code) }
  })
}
