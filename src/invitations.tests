// What becomes of an invitation when its sender is disabled or given a lower role.
import server/scenarios { TestClient, anonymous, checkpoint, kill, start, wait }
import ./account { address_of, mailed_code, signed_in }
import ./main { play }
import ./people { id_of, invited }
import ./reset
import ./roles { Role }
import ./team { set_disabled, set_up_team }

with scenarios

// Returns the code in the link that they're mailed.
fn invite(sender: TestClient, name: Str, role: Role = :negotiator) -> Text {
  since = checkpoint()
  sender.send(Server.people.invite(name, address_of(name), role))
  mailed_code(name, since)
}

// Returns whether the link worked.
fn accept(code: Str) -> Bool {
  anonymous().post_call(Server.reset.set_password(code, "a-password")).status() == 200
}

fn is_listed(staff: TestClient, name: Str) -> Bool {
  staff.send(Server.people.list()).any(person => person.email == address_of(name))
}

test "disabling someone ends the invitations that they sent, for good" {
  play(() => {
    (lee, admin, (gil, _)) = (set_up_team().lee, signed_in("admin"), invited("Gil", :admin))
    expect accept(invite(gil, "Hal"))
    (spare, cy) = (invite(gil, "Spare", :admin), invite(lee, "Cy"))
    kill()
    start([])
    set_disabled(admin, "Gil", true)
    expect not accept(spare) and not is_listed(admin, "Spare")

    wait(15m)  // Nobody is sent a second link sooner than this.
    since = checkpoint()
    anonymous().send(Server.reset.send_link(address_of("Spare")))
    wait(1m)
    expect since.outgoing_calls("MAIL").is_empty()
    expect signed_in("Hal").send(Server.account.me()).name == "Hal" and accept(cy)

    set_disabled(admin, "Gil", false)
    expect not accept(spare)
    afresh = invite(admin, "Spare")
    expect not accept(spare) and accept(afresh)
  })
}

test "a lower role ends the invitations that someone was the last to send, and a higher one none" {
  play(() => {
    (lee, admin, (gil, gil_id)) = (set_up_team().lee, signed_in("admin"), invited("Gil", :admin))
    (spare, _) = (invite(gil, "Spare", :admin), invite(gil, "Dee"))
    dee = invite(admin, "Dee")
    admin.send(Server.people.set_role(gil_id, :lawyer))
    expect not accept(spare) and not is_listed(admin, "Spare")
    expect accept(dee)

    cy = invite(lee, "Cy")
    admin.send(Server.people.set_role(id_of(admin, "Lee"), :admin))
    expect accept(cy)
  })
}
