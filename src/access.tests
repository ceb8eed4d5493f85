import server/access_test
import server/scenarios { Reply, TestClient, anonymous }
import server/two_worlds
import ../share/hour { Hour }
import ./account { signed_in }
import ./main { play }
import ./people { id_of, invited }
import ./team { Team, booked_calls, change_hours, choose, set_up_team, tuesday, withdraw }
import ./by_link
import ./hours
import ./offers
import ./overview
import ./outcomes
import ./links

// This fails if a user can see or change what's another's, or use what's only for staff. It finds
// each export by itself.
test "each route keeps users apart" with scenarios {
  set_time_limit(5m)
  access_test.run(play, set_up_users, [
    :shared("/_calls/reset/*"),
    :shared("/_calls/links/site_url"),
    :shared("/_calls/zones/matching"),
    :shared("/_calls/overview/calendar"),
    :shared("/_calls/overview/left_behind"),
    :shared_input("/_calls/by_link/*", "code"),  // A link works for whoever has it.
  ])
}

// The test above lets a `:shared` route send anything. This one plays a scene twice, changing only
// a secret, and fails if any route then sends an outsider something different.
test "only staff can tell what a member's email address is" with scenarios {
  set_time_limit(5m)
  two_worlds.run(play, worlds => {
    (admin, (bo, _)) = (signed_in("admin"), invited("bo"))
    _ = worlds.secretly_either(
      owner: admin,
      outsiders: [bo, anonymous()],
      () => admin.post_call(Server.people.invite("Ann", "ann@example.com", :negotiator)),
      () => admin.post_call(Server.people.invite("Ann", "amy@example.com", :negotiator)),
    )

    fill_calendar(admin)
    try_every_hour(bo)
  })
}

// The test would send Ann's own sign-in again, with her password, so the scene guesses at that.
test "a colleague's hours, offers and calls don't give away their email address" with scenarios {
  set_time_limit(5m)
  two_worlds.run(
    play,
    worlds => {
      (admin, (bo, _)) = (signed_in("admin"), invited("bo"))
      _ = worlds.secretly_either(
        owner: admin,
        outsiders: [bo, anonymous()],
        () => put_ann_to_work(mailbox: "ann"),
        () => put_ann_to_work(mailbox: "amy"),
      )

      try_every_hour(bo)
      expect anonymous().send(Server.account.sign_in("ann@example.com", "a-wrong-one")) fails _
    },
    except: ["POST /_calls/account/sign_in"],
  )
}

// She's an admin, so that she can post hours as well as offer them.
fn put_ann_to_work(mailbox: Str) -> Reply {
  (ann, _) = invited("Ann", :admin, mailbox: mailbox)
  fill_calendar(ann)
  ann.post_call(Server.account.me())
}

fn fill_calendar(admin: TestClient) {
  _ = admin.send(Server.hours.post(tuesday([9, 10, 11, 12, 13])))
  _ = team.offer(admin, "Acme", [9])
  choose(admin, team.offer(admin, "Apex", [10]), 10)
}

// two_worlds can't make up an hour, so this sends each mutation that takes one. It tries an hour
// that's offered, one that's booked, one that isn't posted and one that's free.
fn try_every_hour(bo: TestClient) {
  birch = team.offer(bo, "Birch", [11, 12])
  expect team.offer(bo, "Birch", [9, 13]) fails e and e.message.starts_with("That would leave")
  expect team.offer(bo, "Birch", [10]) fails e and e.message.ends_with("booked that hour first.")

  acme = copy bo.send(Server.overview.calendar()).offers[0].id
  for outsider in [anonymous(), bo] {
    for hour in tuesday([9, 10, 20, 13]) {
      _ = outsider.post_call(Server.hours.post([hour]))
      _ = outsider.post_call(Server.hours.take_back(hour))
      _ = outsider.post_call(Server.hours.clear([hour]))
      for id in [acme, birch] {
        _ = outsider.post_call(Server.offers.change_hours(id, [hour], []))
        _ = outsider.post_call(Server.outcomes.confirm(id, hour))
      }

      _ = outsider.post_call(Server.offers.make([hour], Customer { name: "Cobalt" }))
    }
  }

  expect booked_calls(bo).has((13, birch))
}

test "nothing that a rival reads or is refused tells them who the customer is" with scenarios {
  set_time_limit(5m)
  two_worlds.run(play, worlds => {
    Team { ann, bo, .. } = set_up_team()
    acme = Customer { name: "Acme", note: "Liability cap", zone: "Asia/Tokyo" }
    _ = worlds.secretly_either(
      owner: ann,
      outsiders: [bo, anonymous()],
      () => ann.post_call(Server.offers.make(tuesday([9]), acme)),
      () => ann.post_call(Server.offers.make(tuesday([9]), Customer { name: "Zenith" })),
    )

    expect team.offer(bo, "Birch", [9, 10]) fails _
    birch = team.offer(bo, "Birch", [10, 11])
    expect change_hours(bo, birch, [9], []) fails _
    choose(ann, ann.send(Server.overview.calendar()).offers[0].id, 9)
    expect team.offer(bo, "Birch", [9, 10]) fails _
    expect bo.send(Server.hours.post(tuesday([9]))) fails _
  })
}

// Ann's own password tells her, so this scene guesses at it too.
test "only staff can tell that an offer's negotiator is disabled" with scenarios {
  set_time_limit(5m)
  two_worlds.run(
    play,
    worlds => {
      Team { lee, ann, bo } = set_up_team()
      _ = team.offer(ann, "Acme", [9])
      choose(ann, team.offer(ann, "Apex", [10]), 10)
      ann_id = id_of(lee, "Ann")
      _ = worlds.secretly_either(
        owner: lee,
        outsiders: [bo, anonymous()],
        () => lee.post_call(Server.people.set_disabled(ann_id, true)),
        () => lee.post_call(Server.people.set_disabled(ann_id, false)),
      )

      try_every_hour(bo)
      expect anonymous().send(Server.account.sign_in("ann@example.com", "a-wrong-one")) fails _
    },
    except: ["POST /_calls/account/sign_in"],
  )
}

test "a link's holder can't tell anyone's name or note, or what else is on the calendar"
    with scenarios {
  set_time_limit(5m)
  two_worlds.run(
    play,
    worlds => {
      Team { lee, ann, bo } = set_up_team()
      (acme, birch) = (team.offer(ann, "Acme", [9, 10]), team.offer(bo, "Birch", [11, 12]))
      code = team.link_for(ann, acme)
      _ = worlds.secretly(owner: lee, outsiders: [anonymous()], () => {
        renamed = Customer { name: "Apex", note: "Liability cap" }
        _ = ann.send(
          Server.offers.edit_customer(acme, calls.Edit.of(Customer { name: "Acme" }, renamed))
        )
        _ = team.offer(bo, "Cobalt", [9, 13, 14])
        choose(bo, birch, 11)
        team.set_disabled(lee, "Ann", true)
        lee.post_call(Server.hours.post(tuesday([15])))
      })

      expect anonymous().send(Server.by_link.offer(code))?.free == tuesday([9, 10])
      for hour in 11..=16 { expect team.choose_by_link(code, hour) fails _ }
      team.ask_by_link(code)
      team.choose_by_link(code, 9)
      expect anonymous().send(Server.account.sign_in("ann@example.com", "a-wrong-one")) fails _
    },
    except: ["POST /_calls/account/sign_in"],
  )
}

test "a rival can't tell that a customer wants other times" with scenarios {
  set_time_limit(5m)
  two_worlds.run(play, worlds => {
    Team { ann, bo, .. } = set_up_team()
    (acme, birch) = (team.offer(ann, "Acme", [9, 10]), team.offer(bo, "Birch", [10, 11]))
    code = team.link_for(ann, acme)
    _ = worlds.secretly(
      owner: ann,
      outsiders: [bo],
      () => ann.post_call(Server.by_link.ask_for_other_times(code)),
    )

    expect change_hours(bo, acme, [12], []) fails _
    change_hours(bo, birch, [9], [])

    // two_worlds hands Bo every word in the scene, which includes the link's code.
    ann.send(Server.links.turn_off(acme))
  })
}

// What the lawyer may use follows `except`, so that a route that's added later is refused too.
const only_for_admins = """
  /_calls/people/* except /_calls/people/list /_calls/people/invite /_calls/people/withdraw
  /_calls/people/set_disabled
  """

// With this many hours, the test can make offer after offer without leaving one short. It may fill
// one user's day before it sets up the next, so each has their own.
fn day_of(name: Str) -> List<Hour> { List.filled_by(24, hour => team.march(name.size, hour)) }

// This is called for each of two users, on one server. It has to give the test a way to make each
// export work.
fn set_up_users(name: Str) -> access_test.Customer {
  (user, signed_out, admin) = (invited(name).0, invited("old-{name}").0, signed_in("admin"))
  expect signed_out.post("/_calls/sign_out", "").status() == 204
  ((clerk, _), (leaver, leaver_id)) =
    (invited("clerk-{name}", :lawyer), invited("left-{name}", :lawyer))
  var whole_day = day_of(name)
  _ = clerk.send(Server.hours.post(whole_day))
  open = user.send(Server.offers.make(whole_day, Customer { name: "{name} Ltd" }))
  code = team.link_for(user, open)
  _ = user.send(Server.by_link.offer(code))
  user.send(Server.by_link.ask_for_other_times(code))
  linked = user.send(Server.offers.make(whole_day, Customer { name: "{name} AG" }))
  user.send(
    Server.by_link.book(team.link_for(user, linked), whole_day.pop() else panic("it has 24"))
  )
  unwanted = user.send(Server.offers.make(whole_day, Customer { name: "{name} Inc" }))
  withdraw(user, unwanted)
  in_paris = Customer { name: "{name} SA", zone: "Europe/Paris" }
  call_hour = team.march(3, name.size)
  _ = clerk.send(Server.hours.post([call_hour]))
  booked = user.send(Server.offers.make(whole_day + [call_hour], in_paris))
  _ = user.send(Server.offers.edit_customer(booked, calls.Edit.of(in_paris, Customer {
    ..in_paris,
    note: "{name}'s terms",
  })))

  user.send(Server.outcomes.confirm(booked, call_hour))

  access_test.Customer {
    people: [user],
    staff: [copy admin, copy clerk],  // They may see every user's data.
    staff_only: ["/_calls/people/*", "/_calls/hours/*"],
    refused: [(signed_out, "/_calls/account/me"), (clerk, only_for_admins)],
    leavers: [(leaver, admin.new_call(Server.people.set_disabled(leaver_id, true)))],
  }
}
