import server/scenarios { TestClient, anonymous, kill, start }
import ./account { signed_in }
import ./main { play }
import ./people { id_of }
import ./team { Team, choose, code_of, link_for, offer, set_up_team, withdraw }

with scenarios

test "an offer has no link until one is made, and making it again changes nothing" {
  play(() => {
    Team { ann, .. } = set_up_team()
    (acme, apex) = (offer(ann, "Acme", [9]), offer(ann, "Apex", [10]))
    expect code_of(ann, acme) is none
    expect ann.send(Server.links.replace(acme)) fails e and e.kind is :invalid

    code = link_for(ann, acme)
    expect code.size == 32 and code_of(ann, apex) is none
    expect link_for(signed_in("admin"), acme) == code and link_for(ann, apex) != code
  })
}

fn expect_refused(outsider: TestClient, id: Str) {
  expect outsider.send(Server.links.make(id)) fails e and e.kind is :forbidden | :signed_out
  expect outsider.send(Server.links.replace(id)) fails e and e.kind is :forbidden | :signed_out
  expect outsider.send(Server.links.turn_off(id)) fails e and e.kind is :forbidden | :signed_out
}

test "only its negotiator or an admin sees or changes a link, which outlasts a restart" {
  play(() => {
    Team { lee, ann, bo } = set_up_team()
    (admin, acme) = (signed_in("admin"), offer(ann, "Acme", [9]))
    for outsider in [lee, bo, anonymous()] { expect_refused(outsider, acme) }
    first = link_for(ann, acme)
    for outsider in [lee, bo, anonymous()] { expect_refused(outsider, acme) }
    expect code_of(lee, acme) is none and code_of(admin, acme) == first

    admin.send(Server.links.replace(acme))
    second = code_of(admin, acme)
    expect second is not none and second != first
    kill()
    start([])
    expect code_of(ann, acme) == second

    admin.send(Server.people.set_role(id_of(admin, "Ann"), :lawyer))
    expect code_of(ann, acme) == second
    ann.send(Server.links.turn_off(acme))
    expect code_of(admin, acme) is none
  })
}

test "once an offer has ended, its link can be replaced or turned off, but not made" {
  play(() => {
    Team { ann, .. } = set_up_team()
    acme = offer(ann, "Acme", [9])
    first = link_for(ann, acme)
    if each(true, false) { choose(ann, acme, 9) } else { withdraw(ann, acme) }

    ann.send(Server.links.replace(acme))
    expect code_of(ann, acme) is some(second) and second != first
    ann.send(Server.links.turn_off(acme))
    expect ann.send(Server.links.make(acme)) fails e and e.kind is :invalid
    expect ann.send(Server.links.replace(acme)) fails e and e.kind is :invalid
    expect code_of(ann, acme) is none
  })
}
