// The page that a customer's link opens.
import test_tabs { BrowserTab, css }
import server/scenarios { anonymous, becomes_true, checkpoint, kill, start, stored_rows, wait }
import ../share/customer { Customer }
import ./account { signed_in }
import ./links
import ./mailbox {
  booked, canceled, is_back, let_mail_go_by, mail_from, other_times, skip_mail_from,
}
import ./main { play }
import ./offers
import ./team {
  Team, booked_calls, cancel, choose, choose_by_link, code_of, customers_tab, link_for, offer,
  set_disabled, set_up_team, take_back, tuesday, withdraw,
}

with scenarios, test_tabs

const in_paris = Customer { name: "Acme", note: "Stuck on liability", zone: "Europe/Paris" }

fn times(tab: BrowserTab) -> List<Text> { tab.texts(css("time")) }

fn comes_to_show(tab: BrowserTab, text: Str) -> Bool {
  becomes_true(5s, () => tab.is_visible(text))
}

fn says_only_that_it_does_not_work(tab: BrowserTab) -> Bool {
  becomes_true(5s, () => tab.texts(css("body")) == ["This link doesn't work"])
}

test "a link lists the free hours by day, in the offer's time zone or else the device's" {
  play(() => {
    Team { ann, .. } = set_up_team()
    (zone, named) = each(("Pacific/Honolulu", "Pacific/Honolulu"), (none, "Pacific/Tahiti"))
    acme = ann.send(Server.offers.make(tuesday([11, 9, 10]), Customer { name: "Acme", zone }))
    tab = customers_tab(link_for(ann, acme), if zone is none { named } else { "Asia/Tokyo" })
    expect tab.texts(css("hgroup p"))
      == ["An hour with our lawyer, arranged by Ann", "These are in {named} time."]
    expect tab.texts(css("h3, time"))
      == ["Monday, March 1, 2027", "11:00 PM", "Tuesday, March 2, 2027", "12:00 AM", "1:00 AM"]
  })
}

test "opening a link changes nothing, and its code isn't logged" {
  play(() => {
    Team { ann, .. } = set_up_team()
    since = checkpoint()
    code = link_for(ann, offer(ann, "Acme", [9]))
    wait(2m)  // The library saves when each session was last used, but not at once.
    saved = stored_rows()
    expect times(customers_tab(code)) == ["9:00 AM"]
    wait(1m)
    expect stored_rows() == saved and since.places_reached(code).is_empty()
  })
}

test "hours go without a reload or a reason, as they're booked, taken back or begin" {
  play(() => {
    Team { lee, ann, bo } = set_up_team()
    (acme, birch) = (offer(ann, "Acme", [9, 10, 11]), offer(bo, "Birch", [10, 12]))
    wait(23h + 58m)
    tab = customers_tab(link_for(ann, acme))
    choose(bo, birch, 10)
    expect becomes_true(5s, () => times(tab) == ["9:00 AM", "11:00 AM"])
    take_back(lee, 11)
    expect becomes_true(5s, () => times(tab) == ["9:00 AM"])
    wait(2m)
    expect comes_to_show(tab, "No times are left") and times(tab).is_empty()
    expect not tab.received_text().contains(birch) and not tab.received_text().contains(acme)
  })
}

test "a call that the negotiator confirmed can be added to a calendar until it begins" {
  play(() => {
    Team { ann, .. } = set_up_team()
    acme = ann.send(Server.offers.make(tuesday([9, 10]), in_paris))
    wait(23h + 58m)
    tab = customers_tab(link_for(ann, acme))
    choose(ann, acme, 9)
    expect comes_to_show(tab, "Add to my calendar")
    expect tab.texts(css(".card h2, .card hgroup p"))
      == ["Tuesday, March 2, 2027 at 10:00 AM", "Europe/Paris time"]
    wait(2m + 5s)
    expect tab.is_visible("Tuesday, March 2, 2027 at 10:00 AM") and tab.count(css("button")) == 0
  })
}

test "a link says how its offer ended" {
  play(() => {
    Team { ann, .. } = set_up_team()
    (acme, apex) = (offer(ann, "Acme", [9]), offer(ann, "Apex", [10]))
    tabs = [acme, apex].map(id => customers_tab(link_for(ann, id)))
    withdraw(ann, acme)
    choose(ann, apex, 10)
    cancel(ann, apex)
    expect comes_to_show(tabs[0], "This offer has been withdrawn")
    expect comes_to_show(tabs[1], "This call has been canceled")
    expect tabs.all(tab => tab.count(css("button, time")) == 0)
  })
}

test "a replaced, turned-off or made-up link says only that it doesn't work" {
  play(() => {
    Team { ann, .. } = set_up_team()
    acme = offer(ann, "Acme", [9])
    first = link_for(ann, acme)
    for made_up in ["", "0".repeat(32), first.first_bytes(31), "{first}0", acme] {
      tab = customers_tab(made_up)
      expect says_only_that_it_does_not_work(tab)
      tab.close()
    }

    tab = customers_tab(first)
    signed_in("admin").send(Server.links.replace(acme))
    expect says_only_that_it_does_not_work(tab)

    second = code_of(ann, acme) else panic("it has a link")
    kill()
    start([])
    tab.visit("/choose#{second}")
    expect becomes_true(5s, () => times(tab) == ["9:00 AM"])
    ann.send(Server.links.turn_off(acme))
    expect says_only_that_it_does_not_work(tab)
  })
}

fn book(tab: BrowserTab, time: Str) {
  tab.click("Tuesday, March 2, 2027 at {time}")
  tab.click("Book it")
}

fn has_secrets(text: Str) -> Bool { text.contains("Acme") or text.contains("liability") }

test "a customer picks an hour and confirms it, once, whatever the network does" {
  play(() => {
    Team { ann, .. } = set_up_team()
    acme = ann.send(Server.offers.make(tuesday([9, 10, 11]), in_paris))
    code = link_for(ann, acme)
    tab = customers_tab(code, "America/Chicago")
    expect times(tab) == ["10:00 AM", "11:00 AM", "12:00 PM"]
    expect tab.is_visible("These are in Europe/Paris time.") and tab.screen().contains("Ann")
    tab.click("Tuesday, March 2, 2027 at 10:00 AM")
    tab.click("Go back")
    expect booked_calls(ann).is_empty()

    sent = mail_from(() => {
      tab.set_network(each(:ok, :lost_request(1), :lost_reply(1)))
      book(tab, "11:00 AM")
      wait(45s)
    })

    expect sent == [("ann", booked, acme), ("lee", booked, acme)]
    expect booked_calls(ann) == [(10, acme)] and not tab.screen().contains("already")
    expect ann.open_tab("/offers/{acme}").texts(css(".outcome p.status, .outcome h2"))
      == ["Booked by the customer", "Tue, Mar 2, 10:00 AM"]

    tab.click("Add to my calendar")
    file = tab.downloads()[0].text()
    expect file.contains("DTSTART:20270302T100000Z\r\nDTEND:20270302T110000Z\r\n")
    expect not has_secrets(file)
      and not has_secrets(tab.received_text())
      and not file.contains(code)
    expect choose_by_link(code, 9) fails e and e.message == "This offer has already been booked."
  })
}

test "on a phone, an hour that a rival takes goes, and a customer who was too late is told" {
  play(() => {
    Team { ann, bo, .. } = set_up_team()
    (acme, birch) = (offer(ann, "Acme", [9, 10]), offer(bo, "Birch", [10, 11]))
    tab = customers_tab(link_for(ann, acme), "America/Chicago")
    tab.resize(390, 800)
    expect times(tab) == ["3:00 AM", "4:00 AM"] and not tab.overflows_horizontally(css("html"))
    expect tab.is_visible("These are in America/Chicago time.")

    tab.click("Tuesday, March 2, 2027 at 4:00 AM")
    choose(bo, birch, 10)
    expect becomes_true(5s, () => times(tab) == ["3:00 AM"])
    tab.click("Book it")
    expect comes_to_show(tab, "That time is no longer available")
    wait(1s)
    book(tab, "3:00 AM")
    expect booked_calls(ann) == [(9, acme), (10, birch)]
  })
}

test "a page that was open on a replaced link can't book" {
  play(() => {
    Team { ann, .. } = set_up_team()
    acme = offer(ann, "Acme", [9])
    tab = customers_tab(link_for(ann, acme))
    tab.set_network(:late_request(1s))
    book(tab, "9:00 AM")
    ann.send(Server.links.replace(acme))
    wait(5s)
    expect tab.texts(css("main")) == ["This link doesn't work"] and booked_calls(ann).is_empty()
  })
}

test "a negotiator who opens the link is just a visitor there, even once their session has ended" {
  play(() => {
    Team { lee, ann, .. } = set_up_team()
    acme = ann.send(Server.offers.make(tuesday([9, 10]), in_paris))
    code = link_for(ann, acme)
    tab = ann.open_tab("/choose#{code}")
    expect tab.screen() == customers_tab(code).screen() and not has_secrets(tab.received_text())

    is_disabled = each(false, true)
    skip_mail_from(() => set_disabled(lee, "Ann", is_disabled))
    expect tab.screen() == customers_tab(code).screen()
    readers = mail_from(() => book(tab, "10:00 AM")).map(((reader, _, _)) => reader)
    expect readers == [if is_disabled { "admin" } else { "ann" }, "lee"]
    expect tab.is_visible("Add to my calendar")
    expect lee.open_tab("/offers/{acme}").is_visible("Booked by the customer")
  })
}

test "a customer with no times left can ask for others, and their link doesn't reach a new offer" {
  play(() => {
    Team { ann, bo, .. } = set_up_team()
    (acme, birch) = (offer(ann, "Acme", [9, 10]), offer(bo, "Birch", [10, 11]))
    wait(24h + 30m)
    tab = customers_tab(link_for(ann, acme))
    expect times(tab) == ["10:00 AM"] and tab.texts(css("[role=status]")).join("") == ""
    choose_by_link(link_for(bo, birch), 10)
    expect comes_to_show(tab, "No times are left")
    let_mail_go_by()
    expect mail_from(() => tab.click("Ask for other times")) == [("ann", other_times, acme)]
    expect tab.has_text(css("main"), "You've asked for other times.")

    withdraw(ann, acme)
    office = ann.open_tab("/offers/{acme}")
    office.click("Offer new times")
    office.click("Tue, Mar 2, 12:00 PM: Free")
    office.click("Make the offer")
    expect office.is_visible("Make a link")
    expect comes_to_show(tab, "This offer has been withdrawn")
    expect tab.count(css("button, time")) == 0 and not tab.screen().contains("asked")
  })
}

test "a canceled call's hour comes back to every screen without a reload, and can be booked" {
  play(() => {
    Team { lee, ann, bo } = set_up_team()
    (acme, birch) = (offer(ann, "Acme", [9, 10]), offer(bo, "Birch", [10, 11]))
    code = link_for(ann, acme)
    skip_mail_from(() => choose(bo, birch, 10))
    (tab, anns, bos) =
      (customers_tab(code), ann.open_tab("/offers/{acme}"), bo.open_tab("/offers/{birch}"))
    lees = lee.open_tab("/")
    expect times(tab) == ["9:00 AM"]
    expect anns.texts(css(".choices small")) == ["In no other offer", "Booked by Bo"]

    bos.click("Cancel the call")
    expect bos.has_text(css("dialog"), "may go back to offers that lost it")
    expect mail_from(() => bos.click("Cancel it"))
      == [("ann", is_back, acme), ("lee", canceled, birch)]
    expect times(tab) == ["9:00 AM", "10:00 AM"] and bos.is_visible("Canceled by Bo")
    expect anns.texts(css(".choices strong")) == ["Tue, Mar 2, 9:00 AM", "Tue, Mar 2, 10:00 AM"]
    expect anns.has_text(css(".quoted"), "March 2, 2027 at 9:00 AM")
      and anns.has_text(css(".quoted"), "March 2, 2027 at 10:00 AM")
    expect lees.texts(css(".tile strong")) == ["1 offer", "1 offer", "Free", "Free", "Free", "Free"]

    book(tab, "10:00 AM")
    expect booked_calls(ann) == [(10, acme)]
  })
}

test "a customer who had no times left gets the canceled hour, and books it" {
  play(() => {
    Team { ann, bo, .. } = set_up_team()
    (acme, birch) = (offer(ann, "Acme", [9, 10]), offer(bo, "Birch", [10, 11]))
    code = link_for(ann, acme)
    wait(24h + 30m)
    tab = customers_tab(code)
    choose(bo, birch, 10)
    expect comes_to_show(tab, "No times are left")
    wait(10m)
    cancel(bo, birch)
    expect becomes_true(5s, () => times(tab) == ["10:00 AM"])
    book(tab, "10:00 AM")
    expect booked_calls(ann) == [(10, acme)]
  })
}
