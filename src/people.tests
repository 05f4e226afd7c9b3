import test_tabs
import server/scenarios { anonymous, checkpoint }
import ./lab { mailed_code, member, restart, signed_in }
import ./main { play }
import ./people
import ./reset
import ./roles { Role }

test "a curator invites another, demotes them, and disables them" with scenarios, test_tabs {
  play(() => {
    (office, since) = (signed_in("admin").open("/"), checkpoint())
    office.click("People")
    office.click("Invite someone")
    office.type("Their name", "ann")
    office.type("Their email", "ann@example.com")
    office.type("Their role", "curator")
    office.click("Invite")
    anonymous().send(Server.reset.set_password(mailed_code("ann", since), "a-password"))

    ann = signed_in("ann")
    expect ann.send(Server.people.list()).size == 2
    office.click("Change ann@example.com")
    office.click("Make a preparator")
    expect ann.send(Server.people.list()) fails e and e.kind is :forbidden
    office.click("Change ann@example.com")
    office.click("Disable")
    expect ann.send(Server.people.list()) fails e and e.kind is :signed_out
  })
}

test "only a curator can invite, give a role or disable" with scenarios {
  play(() => {
    (ann, bo) = (member("ann", each(Role.researcher, Role.preparator)), member("bo"))
    inviting = Server.people.invite("cy", "cy@example.com", :researcher)
    expect ann.send(inviting) fails e and e.kind is :forbidden
    expect ann.send(Server.people.set_role(bo.id, :preparator)) fails e and e.kind is :forbidden
    expect ann.send(Server.people.set_disabled(bo.id, true)) fails e and e.kind is :forbidden
  })
}

test "a curator can disable another, even the first, but not themselves" with scenarios {
  play(() => {
    (ann, first) = (member("ann", :curator), signed_in("admin"))
    ann.send(Server.people.set_disabled(first.id, true))
    expect first.send(Server.people.list()) fails e and e.kind is :signed_out
    expect ann.send(Server.people.set_disabled(ann.id, true)) fails e and e.kind is :forbidden
  })
}

test "a curator who's added by a new ADMIN_EMAIL doesn't get the first one's name" with scenarios {
  play(() => {
    restart(settings: ["ADMIN_EMAIL=second@example.com"])
    names = signed_in("second").send(Server.people.list()).map(person => person.name)
    expect names.sorted() == ["Curator", "Curator 2"]
  })
}
