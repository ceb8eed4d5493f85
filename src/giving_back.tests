// A canceled call's hour goes back to the offers that lost it.
import server/scenarios { TestClient, kill, start }
import ./account { signed_in }
import ./hours
import ./mailbox { Mail, canceled, is_back, let_mail_go_by, mail_from, skip_mail_from }
import ./main { play }
import ./offers
import ./overview
import ./team {
  Team, ask_by_link, booked_calls, cancel, change_hours, choose, choose_by_link, link_for, march,
  offer, open_offers, set_disabled, set_up_team, take_back, tuesday, withdraw,
}

with scenarios

fn mail_from_canceling(canceler: TestClient, id: Str) -> List<Mail> {
  let_mail_go_by()
  mail_from(() => cancel(canceler, id))
}

// Bo offers Birch these hours, and confirms 10:00.
fn book_birch(bo: TestClient, hours: [Int]) -> Text {
  birch = offer(bo, "Birch", hours)
  choose(bo, birch, 10)
  birch
}

test "each offer that gets the hour back has a mail, unless its negotiator canceled the call" {
  play(() => {
    Team { lee, ann, bo } = set_up_team()
    (acme, delta) = (offer(ann, "Acme", [9, 10, 11]), offer(ann, "Delta", [10, 11, 12]))
    birch = book_birch(bo, [9, 10, 11])
    expect mail_from_canceling(lee, birch)
      == [("ann", is_back, acme), ("ann", is_back, delta), ("bo", canceled, birch)]
    expect open_offers(lee) == [[9, 10, 11], [10, 11, 12]]

    choose(ann, acme, 10)
    expect mail_from_canceling(ann, acme) == [("lee", canceled, acme)]
    expect open_offers(lee) == [[10, 11, 12]]
  })
}

test "an offer that dropped the hour, before the booking or after, doesn't get it back" {
  play(() => {
    Team { lee, ann, bo } = set_up_team()
    acme = offer(ann, "Acme", [9, 10])
    is_before = each(true, false)
    if is_before { change_hours(ann, acme, [], [10]) }
    birch = book_birch(bo, if is_before { [10] } else { [10, 11] })
    if not is_before { change_hours(ann, acme, [], [10]) }
    expect mail_from_canceling(bo, birch) == [("lee", canceled, birch)]
      and open_offers(lee) == [[9]]
  })
}

test "an offer that lost the hour to the lawyer doesn't get it back from a later call" {
  play(() => {
    Team { lee, ann, bo } = set_up_team()
    _ = offer(ann, "Acme", [9, 10])
    take_back(lee, 10)
    _ = lee.send(Server.hours.post(tuesday([10])))
    birch = book_birch(bo, [10])
    expect mail_from_canceling(bo, birch) == [("lee", canceled, birch)]
      and open_offers(lee) == [[9]]
  })
}

test "an offer that has ended doesn't get the hour back" {
  play(() => {
    Team { lee, ann, bo } = set_up_team()
    acme = offer(ann, "Acme", [9, 10])
    birch = book_birch(bo, [10, 11])
    is_booked = each(true, false)
    if is_booked { choose(ann, acme, 9) } else { withdraw(ann, acme) }
    expect mail_from_canceling(bo, birch) == [("lee", canceled, birch)]
    expect ann.send(Server.overview.offer(acme)).status
      == if is_booked { :booked(march(2, 9)) } else { :withdrawn }

    calendar = lee.send(Server.overview.calendar())
    expect calendar.is_free(march(2, 10)) and calendar.board.offers.is_empty()
  })
}

test "a disabled colleague's changed offer gets the hour back after a restart, and keeps its mark" {
  play(() => {
    Team { lee, ann, bo } = set_up_team()
    acme = offer(ann, "Acme", [9, 10])
    (code, birch) = (link_for(ann, acme), book_birch(bo, [10, 11]))
    change_hours(ann, acme, [13], [9])
    ask_by_link(code)
    skip_mail_from(() => set_disabled(lee, "Ann", true))
    kill()
    start([])
    expect mail_from_canceling(lee, birch) == [
      ("admin", "An hour is back in a disabled colleague's offer", acme),
      ("bo", canceled, birch),
    ]
    expect open_offers(lee) == [[10, 13]]
      and lee.send(Server.overview.offer(acme)).wants_other_times
  })
}

test "an offer that has 24 free hours doesn't get the hour back, but one that has 23 does" {
  play(() => {
    Team { lee, ann, bo } = set_up_team()
    wednesday = List.filled_by(24, hour => march(3, hour))
    _ = lee.send(Server.hours.post(wednesday))
    acme = offer(ann, "Acme", [9, 10])
    birch = book_birch(bo, [10, 11])
    (added, kept) = each((23, tuesday([9])), (22, tuesday([9, 10])))
    ann.send(Server.offers.change_hours(acme, wednesday[..added], []))
    mail_to_ann: List<Mail> = if added == 22 { [("ann", is_back, acme)] } else { [] }
    expect mail_from_canceling(bo, birch) == mail_to_ann + [("lee", canceled, birch)]

    calendar = lee.send(Server.overview.calendar())
    expect calendar.calls.is_empty()
    expect calendar.board.free_hours(acme, calendar.now) == kept + wednesday[..added]
  })
}

test "if they can't all have the hour and stay covered, the oldest get it, whoever cancels" {
  play(() => {
    Team { lee, ann, bo } = set_up_team()
    _ = lee.send(Server.hours.post(tuesday([15])))
    first = offer(ann, "First", [15])
    ids = ["Acme", "Delta", "Elm"].map(name => offer(ann, name, [9, 10, 11, 12]))
    birch = book_birch(bo, [9, 10, 11, 12])

    // The board's own order changes as an offer leaves it.
    withdraw(ann, first)
    change_hours(ann, ids[2], [13], [9, 11, 12])
    change_hours(ann, ids[1], [14], [9, 11, 12])
    change_hours(ann, ids[0], [], [11, 12])
    expect mail_from_canceling(each(bo, lee, signed_in("admin")), birch)
        .filter(mail => mail.0 == "ann")
      == [("ann", is_back, ids[0]), ("ann", is_back, ids[1])]
    expect open_offers(lee) == [[9, 10], [10, 14], [13]] and booked_calls(lee).is_empty()
  })
}

test "a call that was booked by its link gives its hour back too" {
  play(() => {
    Team { lee, ann, bo } = set_up_team()
    (acme, birch) = (offer(ann, "Acme", [9, 10]), offer(bo, "Birch", [10, 11]))
    choose_by_link(link_for(bo, birch), 10)
    expect mail_from_canceling(bo, birch) == [("ann", is_back, acme), ("lee", canceled, birch)]
    expect open_offers(lee) == [[9, 10]]
  })
}
