import server/access_test
import server/scenarios { anonymous }
import server/two_worlds
import ./account { signed_in }
import ./main { play }
import ./people { invited }
import ./team { Team, choose, set_up_team, tuesday }
import ./hours
import ./offers
import ./overview
import ./outcomes

// This fails if a user can see or change what's another's, or use what's only for staff. It finds
// each export by itself.
test "each route keeps users apart" with scenarios {
  set_time_limit(5m)
  access_test.run(play, set_up_users, [
    :shared("/_calls/reset/*"),
    :shared("/_calls/zones/matching"),
    :shared("/_calls/overview/calendar"),
  ])
}

// The test above lets a `:shared` route send anything. This one plays a scene twice, changing only
// a secret, and fails if any route then sends an outsider something different.
test "only staff can tell what a member's email address is" with scenarios {
  set_time_limit(5m)
  two_worlds.run(play, worlds => {
    (admin, (bo, _)) = (signed_in("admin"), invited("bo"))
    _ = worlds.secretly_either(
      owner: admin,
      outsiders: [bo, anonymous()],
      () => admin.post_call(Server.people.invite("Ann", "ann@example.com", :negotiator)),
      () => admin.post_call(Server.people.invite("Ann", "amy@example.com", :negotiator)),
    )
  })
}

test "nothing that a rival reads or is refused tells them who the customer is" with scenarios {
  set_time_limit(5m)
  two_worlds.run(play, worlds => {
    Team { ann, bo, .. } = set_up_team()
    acme = Customer { name: "Acme", note: "Liability cap", zone: "Asia/Tokyo" }
    _ = worlds.secretly_either(
      owner: ann,
      outsiders: [bo, anonymous()],
      () => ann.post_call(Server.offers.make(tuesday([9]), acme)),
      () => ann.post_call(Server.offers.make(tuesday([9]), Customer { name: "Zenith" })),
    )

    expect team.offer(bo, "Birch", [9, 10]) fails _
    birch = team.offer(bo, "Birch", [10, 11])
    expect bo.send(Server.offers.change_hours(birch, tuesday([9]), [])) fails _
    choose(ann, ann.send(Server.overview.calendar()).offers[0].id, 9)
    expect team.offer(bo, "Birch", [9, 10]) fails _
    expect bo.send(Server.hours.post(tuesday([9]))) fails _
  })
}

// List what a lower role may use after `except`, so that a route that's added later is refused too.
const only_for_admins = """
  /_calls/people/* except /_calls/people/list /_calls/people/invite /_calls/people/withdraw
  /_calls/people/set_disabled
  """

// With this many hours, the test can make offer after offer without leaving one short.
const whole_day = List.filled_by(23, hour => Int(hour))

// This is called for each of two users, on one server. If the test can't make an export work, it
// prints a line to add here, and a release waits for that.
fn set_up_users(name: Str) -> access_test.Customer {
  (user, signed_out, admin) = (invited(name).0, invited("old-{name}").0, signed_in("admin"))
  expect signed_out.post("/_calls/sign_out", "").status() == 204
  ((clerk, _), (leaver, leaver_id)) =
    (invited("clerk-{name}", :lawyer), invited("left-{name}", :lawyer))
  _ = clerk.send(Server.hours.post(tuesday(whole_day)))
  _ = team.offer(user, "{name} Ltd", whole_day)
  user.send(Server.outcomes.withdraw(team.offer(user, "{name} Inc", whole_day)))
  in_paris = Customer { name: "{name} SA", zone: "Europe/Paris" }
  call_hour = team.march(3, name.size)
  _ = clerk.send(Server.hours.post([call_hour]))
  booked = user.send(Server.offers.make(tuesday(whole_day) + [call_hour], in_paris))
  _ = user.send(Server.offers.edit_customer(booked, calls.Edit.of(in_paris, Customer {
    ..in_paris,
    note: "{name}'s terms",
  })))

  user.send(Server.outcomes.confirm(booked, call_hour))

  access_test.Customer {
    people: [user],
    staff: [copy admin, copy clerk],  // They may see every user's data.
    staff_only: ["/_calls/people/*", "/_calls/hours/*"],
    refused: [(signed_out, "/_calls/account/me"), (clerk, only_for_admins)],
    leavers: [(leaver, admin.new_call(Server.people.set_disabled(leaver_id, true)))],
  }
}
