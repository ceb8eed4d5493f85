import server/scenarios { anonymous, checkpoint, kill, start, wait }
import ./account { address_of, mailed_code, signed_in }
import ./hours
import ./mailbox {
  booked, canceled, held_mail_from, let_mail_go_by, mail_from, ran_out, short, skip_mail_from,
  still_booked, still_open, taken_back,
}
import ./main { play }
import ./outcomes
import ./people { id_of, invited }
import ./reset
import ./state { Offer }
import ./team {
  Team, ask_by_link, cancel, change_hours, choose, choose_by_link, link_for, march, offer, race,
  set_disabled, set_up_team, take_back, tuesday, withdraw,
}

with scenarios

test "a negotiator is mailed once each time that the clock leaves their offer short" {
  play(() => {
    Team { ann, bo, .. } = set_up_team()
    (acme, _) = (offer(ann, "Acme", [9]), offer(bo, "Birch", [14]))
    expect mail_from(() => wait(23h)).is_empty()
    expect mail_from(() => wait(2h + 1m)) == [("ann", short, acme)]

    sent = mail_from(() => {
      change_hours(ann, acme, [11], [])
      wait(2h)
    })

    expect sent == [("ann", short, acme)]
  })
}

test "an offer that fell short while the server was down is still noticed" {
  play(() => {
    acme = offer(set_up_team().ann, "Acme", [9])
    sent = mail_from(() => {
      wait(2h)
      kill()
      wait(26h)
      start([])
      wait(1m)
    })

    expect sent == [("ann", short, acme)]
  })
}

test "the lawyer and the negotiator each hear what someone else has done" {
  play(() => {
    Team { lee, ann, bo } = set_up_team()
    (acme, birch) = (offer(ann, "Acme", [9]), offer(bo, "Birch", [10]))
    sent = mail_from(() => {
      choose(ann, acme, 9)
      cancel(lee, acme)
      withdraw(signed_in("admin"), birch)
      wait(1m)
    })

    expect sent == [
      ("ann", canceled, acme),
      ("bo", "Your offer has been withdrawn", birch),
      ("lee", booked, acme),
    ]
  })
}

test "the lawyer hears of a call at an hour that the admin posted, and so does the admin" {
  play(() => {
    ((lee, _), (ann, _)) = (invited("Lee", :lawyer), invited("Ann"))
    _ = signed_in("admin").send(Server.hours.post(tuesday([9, 10, 11, 12, 13, 14])))
    acme = offer(ann, "Acme", [9])
    expect mail_from(() => choose(ann, acme, 9)) == [("admin", booked, acme), ("lee", booked, acme)]
    expect mail_from(() => cancel(lee, acme))
      == [("admin", canceled, acme), ("ann", canceled, acme)]
  })
}

test "every lawyer hears of a call, but not one who is only invited or has lost the role" {
  play(() => {
    Team { ann, bo, .. } = set_up_team()
    (admin, (pat, pat_id)) = (signed_in("admin"), invited("Pat", :lawyer))
    admin.send(Server.people.invite("Kim", address_of("Kim"), :lawyer))
    let_mail_go_by()
    _ = pat.send(Server.hours.post(tuesday([15])))
    acme = offer(ann, "Acme", [15])
    expect mail_from(() => choose(ann, acme, 15)) == [("lee", booked, acme), ("pat", booked, acme)]

    _ = pat.send(Server.hours.post(tuesday([16])))
    admin.send(Server.people.set_role(pat_id, :negotiator))
    birch = offer(bo, "Birch", [16])
    expect mail_from(() => choose(bo, birch, 16)) == [("lee", booked, birch)]
  })
}

test "the admin hears of calls while no lawyer can sign in" {
  play(() => {
    (bo, admin, since) = (set_up_team().bo, signed_in("admin"), checkpoint())
    set_disabled(admin, "Lee", true)
    pat = each("absent", "invited", "joined")
    if pat != "absent" {
      admin.send(Server.people.invite("Pat", address_of("Pat"), :lawyer))
      code = mailed_code("Pat", since)
      if pat == "joined" {
        anonymous().send(Server.reset.set_password(code, "a-password"))
      }
    }

    (birch, reader) = (offer(bo, "Birch", [10]), if pat == "joined" { "pat" } else { "admin" })
    expect mail_from(() => choose(bo, birch, 10)) == [(reader, booked, birch)]
    expect mail_from(() => cancel(bo, birch)) == [(reader, canceled, birch)]
  })
}

test "an admin who stands in for both the lawyer and the negotiator is told once, if at all" {
  play(() => {
    (ann, admin) = (set_up_team().ann, signed_in("admin"))
    acme = offer(ann, "Acme", [9, 10])
    code = link_for(ann, acme)
    skip_mail_from(() => {
      for name in ["Lee", "Ann"] { set_disabled(admin, name, true) }
    })

    if each(true, false) {
      expect mail_from(() => choose_by_link(code, 9))
        == [("admin", "{booked} for a disabled colleague's offer", acme)]
    } else {
      expect mail_from(() => choose(admin, acme, 9)).is_empty()
    }
  })
}

test "each offer that had an hour that's taken back gets a mail" {
  play(() => {
    Team { lee, ann, bo } = set_up_team()
    (acme, birch) = (offer(ann, "Acme", [9, 10, 11]), offer(bo, "Birch", [11, 12, 13]))
    expect mail_from(() => take_back(lee, 14)).is_empty()
    expect mail_from(() => take_back(lee, 11))
      == [("ann", taken_back, acme), ("bo", taken_back, birch)]
    expect mail_from(() => take_back(lee, 9)) == [("ann", taken_back, acme)]
    expect mail_from(() => { expect take_back(lee, 10) fails e and e.kind is :invalid }).is_empty()
  })
}

test "a negotiator is mailed when a rival books the last hour of their short offer" {
  play(() => {
    Team { ann, bo, .. } = set_up_team()
    (acme, birch) = (offer(ann, "Acme", [9, 10]), offer(bo, "Birch", [10, 11]))
    expect mail_from(() => wait(24h + 29m)) == [("ann", short, acme)]
    expect mail_from(() => choose(bo, birch, 10))
      == [("ann", ran_out, acme), ("lee", booked, birch)]
    expect mail_from(() => wait(2h)).is_empty()
  })
}

test "a negotiator isn't mailed of a rival's call that leaves their offer an hour" {
  play(() => {
    Team { ann, bo, .. } = set_up_team()
    (_, birch) = (offer(ann, "Acme", [9, 10]), offer(bo, "Birch", [10, 11]))
    (delay, hour) = each((24h + 30m, 11), (0s, 10))
    wait(delay)
    expect mail_from(() => choose(bo, birch, hour)) == [("lee", booked, birch)]
  })
}

test "the admin gets the mail about a disabled negotiator's offers" {
  play(() => {
    Team { lee, ann, .. } = set_up_team()
    (acme, delta) = (offer(ann, "Acme", [9]), offer(ann, "Delta", [13, 14]))
    withdraw(ann, offer(ann, "Cobalt", [11]))
    since = checkpoint()
    expect mail_from(() => set_disabled(lee, "Ann", true))
      == [("admin", still_open, acme), ("admin", still_open, delta)]
    expect mail_from(() => set_disabled(lee, "Ann", true)).is_empty()
    expect mail_from(() => take_back(lee, 14))
      == [("admin", "An hour in a disabled colleague's offer has been taken back", delta)]
    expect mail_from(() => wait(24h + 29m))
      == [("admin", "A disabled colleague's offer needs another hour", acme)]
    expect since.places_reached("Acme").is_empty() and since.places_reached("Delta").is_empty()
  })
}

test "the admin who disables someone is mailed too, until they enable them again" {
  play(() => {
    Team { lee, ann, .. } = set_up_team()
    (admin, acme) = (signed_in("admin"), offer(ann, "Acme", [9, 10]))
    expect mail_from(() => set_disabled(admin, "Ann", true)) == [("admin", still_open, acme)]
    expect mail_from(() => set_disabled(admin, "Ann", false)).is_empty()
    expect mail_from(() => take_back(lee, 10)) == [("ann", taken_back, acme)]
  })
}

test "an admin who posted the hour of a disabled colleague's call gets one mail about it" {
  play(() => {
    Team { lee, ann, .. } = set_up_team()
    _ = signed_in("admin").send(Server.hours.post(tuesday([15])))
    acme = offer(ann, "Acme", [15])
    skip_mail_from(() => choose(ann, acme, 15))
    expect mail_from(() => set_disabled(lee, "Ann", true)) == [("admin", still_booked, acme)]
    expect mail_from(() => cancel(lee, acme))
      == [("admin", "{canceled} for a disabled colleague's offer", acme)]
  })
}

test "mail that's still waiting when its negotiator is disabled goes to the admin" {
  play(() => {
    Team { lee, ann, .. } = set_up_team()
    acme = offer(ann, "Acme", [9])
    skip_mail_from(() => choose(ann, acme, 9))
    sent = held_mail_from(() => {
      cancel(lee, acme)
      set_disabled(lee, "Ann", true)
    })

    expect sent == [("admin", "{canceled} for a disabled colleague's offer", acme)]
  })
}

test "mail that's waiting when the server restarts is still sent, or passed on" {
  play(() => {
    Team { lee, ann, .. } = set_up_team()
    acme = offer(ann, "Acme", [9, 10])
    code = link_for(ann, acme)
    sent = held_mail_from(() => {
      ask_by_link(code)
      set_disabled(lee, "Ann", true)
      kill()
      start([])
    })

    expect sent == [
      ("admin", still_open, acme),
      ("admin", "The customer of a disabled colleague's offer needs other times", acme),
    ]
  })
}

test "an admin's waiting mail about a colleague's offer is dropped if they're disabled too" {
  play(() => {
    Team { lee, ann, .. } = set_up_team()
    (admin, _, acme) = (signed_in("admin"), invited("Al", :admin), offer(ann, "Acme", [9, 10]))
    sent = held_mail_from(() => {
      set_disabled(lee, "Ann", true)
      set_disabled(admin, "Al", true)
    })

    expect sent == [("admin", still_open, acme)]
  })
}

test "waiting mail reaches each admin once, and not the one who caused it" {
  play(() => {
    Team { lee, ann, .. } = set_up_team()
    (admin, (al, _)) = (signed_in("admin"), invited("Al", :admin))
    _ = each(lee, admin, al).send(Server.hours.post(tuesday([15])))
    acme = offer(ann, "Acme", [15])
    skip_mail_from(() => choose(ann, acme, 15))
    (canceler, readers) = each((lee, "admin al"), (admin, "al lee"))
    sent = held_mail_from(() => {
      cancel(canceler, acme)
      set_disabled(lee, "Ann", true)
    })

    expect sent.map(((reader, _, _)) => reader).join(" ") == readers
  })
}

test "if an hour is taken back as its negotiator is disabled, either she or the admin is told" {
  play(() => {
    Team { lee, ann, .. } = set_up_team()
    acme = offer(ann, "Acme", [9, 10])
    taking_back = lee.new_call(Server.hours.take_back(march(2, 9)))
    disabling = lee.new_call(Server.people.set_disabled(id_of(lee, "Ann"), true))
    sent = mail_from(() => { expect race(taking_back, disabling) == [200, 200] })
    stand_in = "An hour in a disabled colleague's offer has been taken back"
    expect sent == [("admin", still_open, acme), ("ann", taken_back, acme)]
      or sent == [("admin", still_open, acme), ("admin", stand_in, acme)]
  })
}

test "a call's mail that's still waiting when the last lawyer is disabled goes to the admin" {
  play(() => {
    Team { lee, bo, .. } = set_up_team()
    (admin, birch) = (signed_in("admin"), offer(bo, "Birch", [10]))
    sent = held_mail_from(() => {
      choose(bo, birch, 10)
      cancel(bo, birch)
      take_back(lee, 10)
      set_disabled(admin, "Lee", true)
    })

    expect sent == [("admin", booked, birch), ("admin", canceled, birch)]
  })
}

test "whoever is disabled while a call's mail waits, a lawyer or the admin gets it, and just once" {
  set_time_limit(3m)
  play(() => {
    (ann, admin, _) = (set_up_team().ann, signed_in("admin"), invited("Pat", :lawyer))
    acme = offer(ann, "Acme", [9])
    code = link_for(ann, acme)

    // Each name is someone who is disabled, or enabled if they already are.
    (names, readers) = each(
      ("Lee", "ann pat"),
      ("Lee Pat", "admin ann"),
      ("Ann Lee", "admin pat"),
      ("Lee Pat Ann", "admin"),
      ("Ann Pat Lee", "admin"),
      ("Lee Lee Pat", "ann lee"),
    )

    pause = each(0s, 10m)
    sent = held_mail_from(() => {
      choose_by_link(code, 9)
      var disabled = Set<Text>()
      for name in names.words() {
        if disabled.has(name) { disabled.swap_remove(name) } else { disabled.add(name) }
        set_disabled(admin, name, disabled.has(name))
        wait(pause)
      }
    })

    of_the_call = sent.filter(((_, subject, _)) => subject.starts_with(booked))
    expect of_the_call.map(((reader, _, _)) => reader).join(" ") == readers
  })
}

test "if a call is booked as the only lawyer is disabled, either he or the admin is told" {
  play(() => {
    (bo, admin) = (set_up_team().bo, signed_in("admin"))
    birch = offer(bo, "Birch", [10])
    booking = bo.new_call(Server.outcomes.confirm(birch, march(2, 10)))
    disabling = admin.new_call(Server.people.set_disabled(id_of(admin, "Lee"), true))
    sent = mail_from(() => { expect race(booking, disabling) == [200, 200] })
    expect sent == [("lee", booked, birch)] or sent == [("admin", booked, birch)]
  })
}

// ## What earlier releases saved

fn saved_notice(reader: Str, news: Str, aware: Str) -> Notice {
  json.decode_saved<Notice>(
    `{"offer_id":"acme","user_id":"READER","news":"NEWS"AWARE}`
      .replace("READER", reader)
      .replace("NEWS", news)
      .replace("AWARE", aware)
  )
}

test "mail that doesn't say who is aware is only passed on if it's the negotiator's" {
  var db = State {}
  db.offers.insert("acme", Offer { negotiator_id: "ann", offered: Set(), made_at: Moment.epoch() })
  unlisted = each("", `,"aware":[]`)
  expect saved_notice("ann", "booked", unlisted).is_passed_on(db)
  expect not saved_notice("lee", "booked", unlisted).is_passed_on(db)
  expect saved_notice("lee", "booked", `,"aware":["lee"]`).is_passed_on(db)
}

test "a saved row of who is aware is found by the mail that it's about, and by no other" {
  var db = State {}
  (news, other_news) = each(("booked", "canceled"), ("canceled", "booked"))
  db.aware.put(("acme", news), ["lee", "pat"])
  expect saved_notice("lee", news, `,"aware":["lee"]`).latest_aware(db) == ["lee", "pat"]
  expect saved_notice("lee", other_news, `,"aware":["lee"]`).latest_aware(db) == ["lee"]
}

test "mail of an open offer that's left behind is read by the name that it's saved under" {
  expect saved_notice("admin", "left_behind", "").news == :offer_left_behind
}
