import tasks
import server/scenarios { wait }
import ./account { signed_in }
import ./main { play }
import ./team { Team, change_hours, choose, march, offer, open_offers, set_up_team, tuesday }
import ./overview
import ./hours

with scenarios

test "two offers may have the same two hours, but a third may not" {
  play(() => {
    Team { ann, bo, .. } = set_up_team()
    _ = offer(ann, "Acme", [9, 10])
    _ = offer(bo, "Birch", [9, 10])
    expect offer(bo, "Cobalt", [9, 10]) fails e
      and e.message == "This offer would have 2 free hours and 2 rivals, so it needs 1 more hour."
    expect open_offers(ann) == [[9, 10], [9, 10]]
  })
}

test "an offer with plenty of hours is refused if it would leave another short" {
  play(() => {
    Team { ann, bo, .. } = set_up_team()
    _ = offer(ann, "Acme", [9])
    _ = offer(bo, "Birch", [10])
    expect offer(bo, "Cobalt", [9, 10, 11, 12]) fails e
      and e.message.starts_with("That would leave Ann's offer and your offer to Birch with too few")
  })
}

test "naming an hour twice doesn't make it two hours" {
  play(() => {
    Team { ann, bo, .. } = set_up_team()
    _ = offer(ann, "Acme", [9, 10])
    expect offer(bo, "Birch", [9, 9]) fails e and e.message.contains("1 free hour and 1 rival")
  })
}

test "an offer needs free hours, a real time zone and a negotiator" {
  play(() => {
    Team { lee, ann, .. } = set_up_team()
    expect offer(ann, "Acme", []) fails e and e.message == "Choose at least one hour."
    expect offer(ann, "Acme", [9, 20]) fails e and e.message.contains("isn't available")
    expect ann.send(Server.offers.make([march(1, 9)], Customer { name: "Acme" })) fails e
      and e.message.contains("already begun")
    on_mars = Customer { name: "Acme", zone: "Mars/Olympus" }
    expect ann.send(Server.offers.make(tuesday([9]), on_mars)) fails e
      and e.message == "Choose a time zone from the list."
    expect offer(lee, "Acme", [9]) fails e and e.kind is :forbidden
  })
}

test "of five offers of the same three hours that are sent at once, three are made" {
  play(() => {
    Team { ann, bo, .. } = set_up_team()
    making = Server.offers.make(tuesday([9, 10, 11]), Customer { name: "Acme" })
    senders = [ann, bo]
    replies = simulate(only: [], () => tasks.map_index(5, i => senders[i % 2].post_call(making)))
    expect replies.count(reply => reply.status() == 200) == 3
  })
}

test "a customer's name is shown to their negotiator and the lawyer, and not to a rival" {
  play(() => {
    Team { lee, ann, bo } = set_up_team()
    _ = offer(ann, "Acme", [9])
    seen =
      [ann, lee, bo].map(viewer => viewer.send(Server.overview.calendar()).offers[0].in_words())
    expect seen == ["your offer to Acme", "Ann's offer to Acme", "Ann's offer"]
  })
}

test "adding an hour makes room for a rival, and then it can't be dropped" {
  play(() => {
    Team { ann, bo, .. } = set_up_team()
    acme = offer(ann, "Acme", [9])
    change_hours(ann, acme, [10, 11], [])
    _ = offer(bo, "Birch", [9, 12])
    change_hours(ann, acme, [], [11])
    expect change_hours(ann, acme, [], [10]) fails e and e.message.contains("needs 1 more hour")
    expect open_offers(ann) == [[9, 10], [9, 12]]
  })
}

test "an added hour has to be free, and mustn't leave another offer short" {
  play(() => {
    Team { ann, bo, .. } = set_up_team()
    (acme, birch) = (offer(ann, "Acme", [9]), offer(bo, "Birch", [10]))
    adding = Server.offers.change_hours(acme, tuesday([10]), [])
    expect ann.send(adding) fails e and e.message.contains("Bo's offer with too few")
    choose(bo, birch, 10)
    expect ann.send(adding) fails e and e.message == "Bo booked that hour first."
  })
}

test "an offer that the clock leaves short gets no new rivals until it's mended" {
  play(() => {
    Team { ann, bo, .. } = set_up_team()
    (acme, _) = (offer(ann, "Acme", [9, 10]), offer(bo, "Birch", [10, 11, 12]))
    wait(24h)
    expect open_offers(ann) == [[10], [10, 11, 12]]
    expect offer(bo, "Cobalt", [10, 13, 14]) fails e
      and e.message.contains("leave Ann's offer with")
    change_hours(ann, acme, [13, 14], [])
    _ = offer(bo, "Cobalt", [10, 13, 14])
  })
}

test "an offer whose hours have gone by is only given new ones that cover it" {
  play(() => {
    Team { ann, bo, .. } = set_up_team()
    acme = offer(ann, "Acme", [9])
    wait(24h)
    _ = offer(bo, "Birch", [12, 13])
    expect change_hours(ann, acme, [12], []) fails e
      and e.message == "This offer would have 1 free hour and 1 rival, so it needs 1 more hour."
    change_hours(ann, acme, [12, 14], [])
    expect open_offers(ann) == [[12, 14], [12, 13]]
  })
}

test "an offer can have 24 hours, and no more" {
  play(() => {
    Team { lee, ann, .. } = set_up_team()
    wednesday: List<Hour> = List.filled_by(24, hour => march(3, hour))
    _ = lee.send(Server.hours.post(wednesday))
    acme = ann.send(Server.offers.make(wednesday, Customer { name: "Acme" }))
    expect change_hours(ann, acme, [9], []) fails e
      and e.message == "An offer can have up to 24 hours."
  })
}

test "neither a rival nor the lawyer can change an offer, and an admin's edit doesn't take it over" {
  play(() => {
    Team { lee, ann, bo } = set_up_team()
    acme = offer(ann, "Acme", [9])
    renaming = Server.offers.edit_customer(
      acme,
      Edit.of(Customer { name: "Acme" }, Customer { name: "Apex" }),
    )
    for other in [lee, bo] {
      expect other.send(renaming) fails e and e.kind is :forbidden
      expect change_hours(other, acme, [10], []) fails e and e.kind is :forbidden
    }

    _ = signed_in("admin").send(renaming)
    expect ann.send(Server.overview.calendar()).offers[0].in_words() == "your offer to Apex"
  })
}
