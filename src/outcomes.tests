import server/scenarios { kill, start, wait }
import ./account { signed_in }
import ./main { play }
import ./team {
  Team, booked_calls, cancel, choose, march, offer, open_offers, race, set_up_team, withdraw,
}

with scenarios

test "three customers with the same three choices each get one" {
  play(() => {
    Team { lee, ann, bo } = set_up_team()
    acme = offer(ann, "Acme", [9, 10, 11])
    birch = offer(bo, "Birch", [9, 10, 11])
    cobalt = offer(bo, "Cobalt", [9, 10, 11])
    choose(ann, acme, 10)
    expect open_offers(bo) == [[9, 11], [9, 11]]
    expect choose(bo, birch, 10) fails e and e.message == "Ann booked that hour first."
    choose(bo, birch, 11)
    choose(bo, cobalt, 9)
    expect booked_calls(lee) == [(9, cobalt), (10, acme), (11, birch)]
  })
}

test "if two negotiators confirm one hour at once, one gets it and the other keeps a choice" {
  play(() => {
    Team { lee, ann, bo } = set_up_team()
    ids = [offer(ann, "Acme", [9, 10]), offer(bo, "Birch", [9, 10])]
    statuses = race(
      ann.new_call(Server.outcomes.confirm(ids[0], march(2, 9))),
      bo.new_call(Server.outcomes.confirm(ids[1], march(2, 9))),
    )

    expect statuses.sorted() == [200, 400]
    winner = if statuses[0] == 200 { ids[0] } else { ids[1] }
    expect booked_calls(lee) == [(9, winner)] and open_offers(lee) == [[10]]
  })
}

test "a confirmation is saved once, even if the server crashes or its disk fails" {
  set_time_limit(2m)
  play(() => {
    Team { lee, ann, bo } = set_up_team()
    (acme, _) = (offer(ann, "Acme", [9, 10]), offer(bo, "Birch", [9, 10]))
    same_call = ann.with_header("idempotency-key", "acme-chose")
    _ = simulate(() => same_call.post_call(Server.outcomes.confirm(acme, march(2, 9))))
    choose(same_call, acme, 9)
    kill()
    start([])
    expect booked_calls(lee) == [(9, acme)] and open_offers(lee) == [[10]]
  })
}

test "an hour can't be confirmed if it wasn't offered, or has begun" {
  play(() => {
    Team { ann, .. } = set_up_team()
    acme = offer(ann, "Acme", [9, 10])
    expect choose(ann, acme, 11) fails e and e.message == "That hour isn't part of this offer."
    wait(24h)
    expect choose(ann, acme, 9) fails e and e.message.contains("already begun")
    choose(ann, acme, 10)
    wait(1h)
    expect cancel(ann, acme) fails e and e.message == "That call has already begun."
  })
}

test "an offer ends only once, and withdrawing one makes room for another" {
  play(() => {
    Team { ann, bo, .. } = set_up_team()
    acme = offer(ann, "Acme", [9])
    withdraw(ann, acme)
    expect choose(ann, acme, 9) fails e and e.message == "This offer has already been withdrawn."

    birch = offer(bo, "Birch", [9, 10])
    choose(bo, birch, 9)
    expect choose(bo, birch, 10) fails e and e.message == "This offer has already been booked."
    expect withdraw(bo, birch) fails e and e.message.contains("been booked")
  })
}

test "a canceled call's hour is free again, and goes back to the offers that lost it" {
  play(() => {
    Team { lee, ann, bo } = set_up_team()
    (acme, _) = (offer(ann, "Acme", [9, 10]), offer(bo, "Birch", [9, 10]))
    choose(ann, acme, 9)
    cancel(lee, acme)
    expect booked_calls(lee).is_empty() and open_offers(lee) == [[9, 10]]

    cobalt = offer(bo, "Cobalt", [9, 11])
    choose(bo, cobalt, 9)
    expect cancel(ann, acme) fails e and e.message.contains("been canceled")
    expect booked_calls(lee) == [(9, cobalt)]
  })
}

test "only its negotiator or an admin can end an offer, and a rival can't cancel its call" {
  play(() => {
    Team { lee, ann, bo } = set_up_team()
    acme = offer(ann, "Acme", [9, 10])
    for other in [lee, bo] {
      expect choose(other, acme, 9) fails e and e.kind is :forbidden
      expect withdraw(other, acme) fails e and e.kind is :forbidden
    }

    choose(signed_in("admin"), acme, 9)
    expect cancel(bo, acme) fails e and e.kind is :forbidden
  })
}
