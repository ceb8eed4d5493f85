import server/scenarios { anonymous }
import ./main { play }
import ./people { invited }
import ./team { march, tuesday }
import ./overview

with scenarios

test "the lawyer posts hours, and one that's posted twice counts once" {
  play(() => {
    (lee, _) = invited("Lee", :lawyer)
    expect lee.send(Server.hours.post(tuesday([10, 9, 10]))) == 2
    expect lee.send(Server.hours.post(tuesday([10, 11]))) == 1
    expect lee.send(Server.overview.calendar()).posted.keys() == tuesday([9, 10, 11])
  })
}

test "if one hour has begun or is over a year off, none is posted" {
  play(() => {
    (lee, _) = invited("Lee", :lawyer)
    expect lee.send(Server.hours.post([march(2, 9), march(1, 9)])) fails e
      and e.message == "An hour that has already begun can't be posted."
    expect lee.send(Server.hours.post([march(2, 9), march(1, 10) + 24h * 366])) fails e
      and e.message == "Hours can be posted up to a year ahead."
    expect lee.send(Server.overview.calendar()).posted.is_empty()
  })
}

test "an hour that would overlap its neighbors is refused" {
  play(() => {
    (lee, _) = invited("Lee", :lawyer)
    reply = lee.post("/_calls/hours/post", `{"hours":["2027-03-02T09:30:00Z"]}`)
    expect reply.contains("A call has to begin on the hour.")
  })
}

test "neither a negotiator nor a stranger can post an hour" {
  play(() => {
    posting = Server.hours.post(tuesday([9]))
    expect invited("Ann").0.send(posting) fails e and e.kind is :forbidden
    expect anonymous().send(posting) fails e and e.kind is :signed_out
  })
}
