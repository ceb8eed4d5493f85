import server/scenarios { anonymous, wait }
import ./main { play }
import ./people { invited }
import ./team { Team, choose, march, offer, open_offers, set_up_team, take_back, tuesday }
import ./overview

with scenarios

test "the lawyer posts hours, and one that's posted twice counts once" {
  play(() => {
    (lee, _) = invited("Lee", :lawyer)
    expect lee.send(Server.hours.post(tuesday([10, 9, 10]))) == 2
    expect lee.send(Server.hours.post(tuesday([10, 11]))) == 1
    expect lee.send(Server.overview.calendar()).posted.keys() == tuesday([9, 10, 11])
  })
}

test "if one hour has begun or is over a year off, none is posted" {
  play(() => {
    (lee, _) = invited("Lee", :lawyer)
    expect lee.send(Server.hours.post([march(2, 9), march(1, 9)])) fails e
      and e.message == "An hour that has already begun can't be posted."
    expect lee.send(Server.hours.post([march(2, 9), march(1, 10) + 24h * 366])) fails e
      and e.message == "Hours can be posted up to a year ahead."
    expect lee.send(Server.overview.calendar()).posted.is_empty()
  })
}

test "an hour that would overlap its neighbors is refused" {
  play(() => {
    (lee, _) = invited("Lee", :lawyer)
    reply = lee.post("/_calls/hours/post", `{"hours":["2027-03-02T09:30:00Z"]}`)
    expect reply.contains("A call has to begin on the hour.")
  })
}

test "neither a negotiator nor a stranger can post an hour" {
  play(() => {
    posting = Server.hours.post(tuesday([9]))
    expect invited("Ann").0.send(posting) fails e and e.kind is :forbidden
    expect anonymous().send(posting) fails e and e.kind is :signed_out
  })
}

test "the lawyer can take back an hour that its offers can spare, but not one that they need" {
  play(() => {
    Team { lee, ann, bo } = set_up_team()
    _ = (offer(ann, "Acme", [9, 10, 11]), offer(bo, "Birch", [11, 12]))
    take_back(lee, 9)
    expect take_back(lee, 10) fails e
      and e.message.starts_with("That would leave Ann's offer to Acme with too few hours.")

    // Posting it again doesn't put it back in the offer.
    expect lee.send(Server.hours.post(tuesday([9]))) == 1
    expect open_offers(lee) == [[10, 11], [11, 12]]
  })
}

test "the lawyer can't take back an hour that has begun, or a short offer's last one" {
  play(() => {
    Team { lee, ann, bo } = set_up_team()
    _ = (offer(ann, "Acme", [9, 10]), offer(bo, "Birch", [10, 11]))
    wait(24h)
    expect take_back(lee, 9) fails e and e.message.contains("begun")
    expect take_back(lee, 10) fails e and e.message.contains("Acme")
  })
}

test "a negotiator can't take an hour back, and nor can anyone once it has a call" {
  play(() => {
    Team { lee, ann, .. } = set_up_team()
    taking_back = Server.hours.take_back(march(2, 9))
    expect ann.send(taking_back) fails e and e.kind is :forbidden
    choose(ann, offer(ann, "Acme", [9]), 9)
    expect lee.send(taking_back) fails e and e.message.contains("Cancel the call first.")
  })
}
