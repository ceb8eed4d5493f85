import server/scenarios { anonymous, wait }
import ../share/customer { Customer }
import ./hours
import ./links
import ./mailbox { booked, mail_from, other_times, ran_out, skip_mail_from }
import ./main { play }
import ./offers
import ./team {
  Team, ask_by_link, booked_calls, cancel, change_hours, choose, choose_by_link, code_of, link_for,
  march, offer, open_offers, set_disabled, set_up_team, take_back, tuesday,
}

with scenarios

test "any time but a free hour of the offer gets the same refusal, and sends no mail" {
  play(() => {
    Team { lee, ann, bo } = set_up_team()
    _ = lee.send(Server.hours.post([march(1, 10)]))
    acme = ann.send(Server.offers.make([march(1, 10)] + tuesday([9, 10, 12, 13, 14]), Customer {
      name: "Acme",
    }))

    (code, birch, cobalt) =
      (link_for(ann, acme), offer(bo, "Birch", [10, 11]), offer(bo, "Cobalt", [13, 14]))
    choose(bo, birch, 10)
    choose(bo, cobalt, 14)
    cancel(bo, cobalt)
    take_back(lee, 14)
    _ = lee.send(Server.hours.post(tuesday([14])))
    take_back(lee, 12)
    change_hours(ann, acme, [], [13])
    wait(1h)

    odd_times: List<Moment> = [
      march(1, 10),
      march(2, 9) + 30m,
      Moment.epoch(),
      march(2, 9) + 24h * 36_500,
    ]
    sent = mail_from(() => {
      for time in odd_times + List.filled_by(6, later => march(2, 10) + 1h * later) {
        expect anonymous().send(Server.by_link.book(code, time)) fails e
          and e.kind is :invalid
          and e.message == "That time is no longer available"
      }
    })

    expect sent.is_empty()
    choose_by_link(code, 9)
    expect booked_calls(lee) == [(9, acme), (10, birch)]
  })
}

test "a link that doesn't work does nothing, even for the offer's own negotiator" {
  play(() => {
    Team { ann, .. } = set_up_team()
    (acme, apex) = (offer(ann, "Acme", [9, 10]), offer(ann, "Apex", [9, 10]))
    (replaced, turned_off) = (link_for(ann, acme), link_for(ann, apex))
    ann.send(Server.links.replace(acme))
    ann.send(Server.links.turn_off(apex))
    for sender in [anonymous(), ann] {
      for code in [replaced, turned_off, acme, ""] {
        expect sender.send(Server.by_link.book(code, march(2, 9))) fails e
          and e.message == "This link doesn't work"
        expect sender.send(Server.by_link.ask_for_other_times(code)) fails e
          and e.message == "This link doesn't work"
      }
    }

    expect open_offers(ann) == [[9, 10], [9, 10]]
  })
}

test "a short offer's last hour goes to whoever books it first, and its negotiator is told" {
  play(() => {
    Team { lee, ann, bo } = set_up_team()
    (acme, birch) = (offer(ann, "Acme", [9, 10]), offer(bo, "Birch", [10, 11]))
    (for_acme, for_birch) = (link_for(ann, acme), link_for(bo, birch))
    wait(24h + 30m)
    expect anonymous().send(Server.by_link.offer(for_acme))?.free == tuesday([10])
    if each(true, false) {
      choose_by_link(for_acme, 10)
      expect booked_calls(lee) == [(10, acme)] and open_offers(lee) == [[11]]
      return
    }

    // Being signed in on the customer's browser doesn't cost anyone their mail.
    browser = each(anonymous(), ann, bo, lee)
    expect mail_from(() => browser.send(Server.by_link.book(for_birch, march(2, 10))))
      == [("ann", ran_out, acme), ("bo", booked, birch), ("lee", booked, birch)]
  })
}

fn shown(code: Str) -> LinkedOffer {
  anonymous().send(Server.by_link.offer(code)) else panic("the link doesn't work")
}

test "asking for other times mails once, until the offer gains an hour" {
  play(() => {
    Team { ann, .. } = set_up_team()
    acme = offer(ann, "Acme", [9, 10])
    first = link_for(ann, acme)
    browser = each(anonymous(), ann)
    expect mail_from(() => {
      for _ in 0..2 { browser.send(Server.by_link.ask_for_other_times(first)) }
    }) == [("ann", other_times, acme)]

    expect shown(first).has_asked and shown(first).free == tuesday([9, 10])

    // An hour that it has already is no gain.
    change_hours(ann, acme, [9], [9, 10])
    ann.send(Server.links.replace(acme))
    second = code_of(ann, acme) else panic("it has a link")
    expect mail_from(() => ask_by_link(second)).is_empty() and shown(second).has_asked

    change_hours(ann, acme, [13], [])
    expect not shown(second).has_asked and shown(second).free == tuesday([9, 13])
    expect mail_from(() => ask_by_link(second)) == [("ann", other_times, acme)]
    choose_by_link(second, 13)
    expect not shown(second).has_asked
    expect ask_by_link(second) fails e and e.kind is :invalid
  })
}

test "a disabled negotiator's link goes on working, and the admin gets their mail" {
  play(() => {
    Team { lee, ann, .. } = set_up_team()
    acme = offer(ann, "Acme", [9, 10])
    code = link_for(ann, acme)
    as_it_was = shown(code)
    skip_mail_from(() => set_disabled(lee, "Ann", true))
    expect shown(code) == as_it_was

    expect mail_from(() => ask_by_link(code))
      == [("admin", "The customer of a disabled colleague's offer needs other times", acme)]
    expect mail_from(() => choose_by_link(code, 9))
      == [("admin", "{booked} for a disabled colleague's offer", acme), ("lee", booked, acme)]

    cancel(lee, acme)
    expect shown(code).status == :canceled(march(2, 9))
    for hour in [9, 10] {
      expect choose_by_link(code, hour) fails e and e.kind is :invalid
    }

    expect ask_by_link(code) fails e and e.kind is :invalid
  })
}
