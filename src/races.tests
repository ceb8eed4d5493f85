// Two calls that want the same hour, sent at once. An admin sends both, since a scene with nobody
// to invite is shorter, and so runs in more orders. `stet test --for 1m` tries many more.
import server/scenarios { Call, TestClient, anonymous }
import ../share/customer { Customer }
import ./account { signed_in }
import ./by_link
import ./hours
import ./mailbox { is_back, mail_from, other_times, skip_mail_from }
import ./main { play }
import ./offers
import ./outcomes
import ./overview
import ./team {
  Team, booked_calls, choose, choose_by_link, link_for, march, offer, open_offers, race,
  set_up_team, tuesday,
}

with scenarios

const nine = march(2, 9)

fn admin_with_hours() -> TestClient {
  admin = signed_in("admin")
  _ = admin.send(Server.hours.post(tuesday([9, 10])))
  admin
}

// One of the calls has to be accepted, and the other refused.
fn first_wins(first: Call, second: Call) -> Bool {
  statuses = race(first, second)
  expect statuses.sorted() == [200, 400]
  statuses[0] == 200
}

fn is_nine_posted(viewer: TestClient) -> Bool {
  viewer.send(Server.overview.calendar()).posted.has(nine)
}

test "an hour is booked for one customer or the other" {
  play(() => {
    admin = admin_with_hours()
    (acme, birch) = (offer(admin, "Acme", [9, 10]), offer(admin, "Birch", [9, 10]))
    is_acmes = first_wins(
      admin.new_call(Server.outcomes.confirm(acme, nine)),
      admin.new_call(Server.outcomes.confirm(birch, nine)),
    )

    expect booked_calls(admin) == [(9, if is_acmes { acme } else { birch })]
    expect open_offers(admin) == [[10]]
  })
}

test "an hour is either booked or taken back" {
  play(() => {
    admin = admin_with_hours()
    acme = offer(admin, "Acme", [9, 10])
    is_booked = first_wins(
      admin.new_call(Server.outcomes.confirm(acme, nine)),
      admin.new_call(Server.hours.take_back(nine)),
    )

    expect is_nine_posted(admin) == is_booked
    expect booked_calls(admin).has((9, acme)) == is_booked
    expect open_offers(admin).has([10]) != is_booked
  })
}

test "an hour is either an offer's only one or taken back" {
  play(() => {
    admin = admin_with_hours()
    is_offered = first_wins(
      admin.new_call(Server.offers.make([nine], Customer { name: "Acme" })),
      admin.new_call(Server.hours.take_back(nine)),
    )

    expect is_nine_posted(admin) == is_offered
    expect open_offers(admin).has([9]) == is_offered
  })
}

test "an offer is either booked or withdrawn" {
  play(() => {
    admin = admin_with_hours()
    acme = offer(admin, "Acme", [9, 10])
    is_booked = first_wins(
      admin.new_call(Server.outcomes.confirm(acme, nine)),
      admin.new_call(Server.outcomes.withdraw(acme)),
    )

    expect booked_calls(admin).has((9, acme)) == is_booked
    expect open_offers(admin).is_empty()
  })
}

test "an hour goes to one customer, by link or by hand, and the other can book what's left" {
  play(() => {
    admin = admin_with_hours()
    (acme, birch) = (offer(admin, "Acme", [9, 10]), offer(admin, "Birch", [9, 10]))
    (for_acme, for_birch) = (link_for(admin, acme), link_for(admin, birch))
    is_acmes = first_wins(
      anonymous().new_call(Server.by_link.book(for_acme, nine)),
      each(
        anonymous().new_call(Server.by_link.book(for_birch, nine)),
        admin.new_call(Server.outcomes.confirm(birch, nine)),
      ),
    )

    choose_by_link(if is_acmes { for_birch } else { for_acme }, 10)
    expect booked_calls(admin)
      == if is_acmes { [(9, acme), (10, birch)] } else { [(9, birch), (10, acme)] }
  })
}

test "an offer has one call if its customer and its negotiator book different hours" {
  play(() => {
    admin = admin_with_hours()
    acme = offer(admin, "Acme", [9, 10])
    is_by_link = first_wins(
      anonymous().new_call(Server.by_link.book(link_for(admin, acme), nine)),
      admin.new_call(Server.outcomes.confirm(acme, march(2, 10))),
    )

    expect booked_calls(admin) == [(if is_by_link { 9 } else { 10 }, acme)]
  })
}

test "a customer who asks for other times twice at once causes one mail" {
  play(() => {
    admin = admin_with_hours()
    acme = offer(admin, "Acme", [9])
    code = link_for(admin, acme)
    asking = Server.by_link.ask_for_other_times(code)
    sent = mail_from(() => {
      expect race(anonymous().new_call(asking), anonymous().new_call(asking)) == [200, 200]
    })

    expect sent == [("admin", other_times, acme)]
  })
}

test "a call that's canceled twice at once gives its hour back once, with one mail" {
  play(() => {
    Team { lee, ann, bo } = set_up_team()
    (acme, birch) = (offer(ann, "Acme", [9, 10]), offer(bo, "Birch", [9, 10]))
    skip_mail_from(() => choose(bo, birch, 9))
    canceling = Server.outcomes.cancel(birch)
    sent = mail_from(() => {
      _ = first_wins(lee.new_call(canceling), bo.new_call(canceling))
    })

    expect sent.filter(mail => mail.0 == "ann") == [("ann", is_back, acme)]
    expect open_offers(lee) == [[9, 10]]
  })
}

test "an hour that's dropped as its call is canceled stays out of the offer" {
  play(() => {
    admin = admin_with_hours()
    (acme, birch) = (offer(admin, "Acme", [9, 10]), offer(admin, "Birch", [9, 10]))
    choose(admin, birch, 9)
    statuses = race(
      admin.new_call(Server.outcomes.cancel(birch)),
      admin.new_call(Server.offers.change_hours(acme, [], [nine])),
    )

    expect statuses == [200, 200]
    expect open_offers(admin) == [[10]] and booked_calls(admin).is_empty()
  })
}
