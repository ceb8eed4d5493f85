import test_tabs { css, open_tab }
import server/scenarios { TestClient, anonymous, checkpoint }
import ./account { address_of, mailed_code, signed_in }
import ./main { play }
import ./people
import ./reset
import ./roles { Role }
import ./team { Team, set_up_team }

// Returns someone whom the admin has invited, and their account's id. Their address begins with
// `mailbox`, or else with their name.
pub fn invited(name: Str, role: Role = :negotiator, mailbox: Str? = none) -> (TestClient, Text) {
  (admin, since, login) = (signed_in("admin"), checkpoint(), mailbox else name)
  admin.send(Server.people.invite(name, address_of(login), role))
  anonymous().send(Server.reset.set_password(mailed_code(login, since), "a-password"))
  (signed_in(login), id_of(admin, login))
}

pub fn id_of(staff: TestClient, name: Str) -> Text {
  everyone = staff.send(Server.people.list())
  copy (everyone.first_where(it => it.email == address_of(name)) else panic("not listed")).id
}

test "an admin invites a lawyer, demotes them, and disables them" with scenarios, test_tabs {
  play(() => {
    (office, since) = (signed_in("admin").open_tab("/account"), checkpoint())
    office.click("People")
    office.type("Their name", "ann")
    office.type("Their email", "ann@example.com")
    office.type("Their role", "lawyer")
    office.click("Invite")
    anonymous().send(Server.reset.set_password(mailed_code("ann", since), "a-password"))

    ann = signed_in("ann")
    expect ann.send(Server.people.list()).size == 2
    office.click("Change ann@example.com")
    office.click("Make negotiator")
    expect ann.send(Server.people.list()) fails e and e.kind is :forbidden
    office.click("Change ann@example.com")
    office.click("Disable")
    expect ann.send(Server.people.list()) fails e and e.kind is :signed_out
  })
}

test "the lawyer enables a negotiator whom the admin disabled" with scenarios, test_tabs {
  play(() => {
    Team { lee, ann, .. } = set_up_team()
    team.set_disabled(signed_in("admin"), "Ann", true)
    expect ann.send(Server.account.me()) fails e and e.kind is :signed_out
    office = lee.open_tab("/people")
    office.click("Change ann@example.com")
    office.click("Enable")
    expect signed_in("Ann").send(Server.account.me()).name == "Ann"
  })
}

test "the lawyer invites someone and withdraws it, which ends their link"
    with scenarios, test_tabs {
  play(() => {
    (office, since) = (set_up_team().lee.open_tab("/people"), checkpoint())
    office.type("Their name", "Cy")
    office.type("Their email", "cy@example.com")
    office.click("Invite")
    code = mailed_code("Cy", since)
    expect office.has_text(css("tr", showing: "cy@example.com"), "Cy Invited")

    office.click("Change cy@example.com")
    office.click("Withdraw the invitation")
    expect not office.screen().contains("cy@example.com")
    expect anonymous().send(Server.reset.set_password(code, "a-password")) fails _
    expect anonymous().send(Server.account.sign_in("cy@example.com", "a-password")) fails _
  })
}

test "a lawyer can't give a role, or change another lawyer or an admin" with scenarios {
  play(() => {
    ((ann, _), _) = (invited("ann", :lawyer), invited("bo", :lawyer))
    inviting = Server.people.invite("cy", "cy@example.com", :lawyer)
    expect ann.send(inviting) fails e and e.kind is :forbidden
    for person in ann.send(Server.people.list()) {
      expect ann.send(Server.people.set_disabled(person.id, true)) fails e and e.kind is :forbidden
    }
  })
}

test "an admin can disable another, even the first, but not themselves" with scenarios {
  play(() => {
    ((ann, ann_id), first) = (invited("ann", :admin), signed_in("admin"))
    ann.send(Server.people.set_disabled(id_of(ann, "admin"), true))
    expect first.send(Server.people.list()) fails e and e.kind is :signed_out
    expect ann.send(Server.people.set_disabled(ann_id, true)) fails e and e.kind is :forbidden
  })
}
