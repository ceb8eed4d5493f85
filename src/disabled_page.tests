// What the page shows of an open offer or a call whose negotiator has been disabled.
import test_tabs { BrowserTab, css }
import server/scenarios { becomes_true, wait }
import ./account { signed_in }
import ./mailbox { mail_from, still_booked, still_open }
import ./main { play }
import ./team {
  Team, booked_calls, cancel, choose, choose_by_link, link_for, offer, open_offers, set_disabled,
  set_up_team, take_back, withdraw,
}

with scenarios, test_tabs

const only_admins = "Ann is disabled, so only an admin can change this offer."

test "the lawyer sees that an offer's negotiator is disabled, and is told to ask an admin" {
  play(() => {
    Team { lee, ann, .. } = set_up_team()
    ids = [offer(ann, "Acme", [9]), offer(ann, "Delta", [13, 14])]
    set_disabled(lee, "Ann", true)
    for id in ids {
      expect lee.open_tab("/offers/{id}").is_visible(only_admins)
      expect withdraw(lee, id) fails e and e.kind is :forbidden
    }

    advice = "Ann is disabled, so ask an admin to add another hour first."
    expect take_back(lee, 9) fails e
      and e.message == "That would leave Ann's offer to Acme with too few hours. {advice}"
    tab = lee.open_tab("/")
    tab.click("Tue, Mar 2, 9:00 AM: 1 offer")
    expect tab.texts(css("dialog .alert")) == ["It's needed by Ann's offer to Acme. {advice}"]
    expect open_offers(lee) == [[9], [13, 14]]
  })
}

test "an offer's open screen follows its negotiator being disabled and enabled" {
  play(() => {
    Team { lee, ann, .. } = set_up_team()
    (admin, tab) = (signed_in("admin"), lee.open_tab("/offers/{offer(ann, "Acme", [9, 10])}"))
    set_disabled(admin, "Ann", true)
    expect becomes_true(5s, () => tab.is_visible(only_admins))
    set_disabled(admin, "Ann", false)
    expect becomes_true(5s, () => not tab.screen().lower_ascii().contains("disabled"))
  })
}

// Whether each row or card that lists one of Ann's offers says that she's disabled.
fn marks(tab: BrowserTab) -> List<Bool> {
  tab.texts(css(".offer-card, tbody tr:has(.row-link), li:has(> .avatar)"))
    .filter(listing => listing.contains("Ann"))
    .map(listing => listing.contains("Ann Disabled"))
}

test "wherever an open offer is listed, staff and nobody else see that its negotiator is disabled" {
  play(() => {
    Team { lee, ann, bo } = set_up_team()
    choose(ann, offer(ann, "Cobalt", [14]), 14)
    (acme, birch) = (offer(ann, "Acme", [9, 10]), offer(bo, "Birch", [10, 11]))
    set_disabled(lee, "Ann", true)
    is_disabled = each(true, false)
    set_disabled(lee, "Ann", is_disabled)

    for staff in [lee, signed_in("admin")] {
      tab = staff.open_tab("/offers/{acme}")
      expect tab.is_visible(only_admins) == is_disabled
      tab.visit("/offers/{birch}")
      expect marks(tab) == [is_disabled] and not tab.screen().contains("is disabled")
      tab.visit("/offers")
      expect marks(tab) == [is_disabled, false]  // The second has been booked.
      tab.visit("/")
      expect marks(tab) == [is_disabled]
      expect tab.count(css(".offer-card"), showing: "Disabled") == if is_disabled { 1 } else { 0 }
      tab.click("Tue, Mar 2, 10:00 AM: 2 offers")
      expect tab.has_text(css("dialog ul"), "Ann Disabled") == is_disabled
    }

    expect lee.open_tab("/offers/{acme}/hours").is_visible(only_admins) == is_disabled
    rival = bo.open_tab("/offers/{birch}")
    expect marks(rival) == [false]
  })
}

test "a refusal and the hour's dialog both say to ask someone who can add an hour" {
  play(() => {
    Team { lee, ann, bo } = set_up_team()
    _ = (offer(ann, "Acme", [9, 10]), offer(bo, "Birch", [10, 11]))
    set_disabled(lee, "Ann", true)
    (staff, hour, advice) = each(
      (lee, 9, "Ann is disabled, so ask an admin to add another hour first."),
      (lee, 11, "to be added"),
      (signed_in("admin"), 9, "Ann is disabled, so add another hour yourself first."),
    )

    expect take_back(staff, hour) fails e and e.message.contains(advice)
    tab = staff.open_tab("/")
    tab.click("Tue, Mar 2, {hour}:00 AM: 1 offer")
    expect tab.has_text(css("dialog .alert"), advice)
  })
}

// Each row on Calls that has the mark.
fn marked_calls(tab: BrowserTab) -> List<Text> { tab.texts(css(".agenda li:has(.badge) a")) }

test "the admin is mailed of a disabled negotiator's calls that are to come, and staff see a mark" {
  play(() => {
    Team { lee, ann, bo } = set_up_team()
    (acme, delta) = (offer(ann, "Acme", [9]), offer(ann, "Delta", [11]))
    (echo, fir) = (offer(ann, "Echo", [12]), offer(ann, "Fir", [14]))
    for (id, hour) in [(acme, 9), (delta, 11), (echo, 12)] { choose(ann, id, hour) }
    cancel(ann, echo)
    wait(24h + 30m)
    expect mail_from(() => set_disabled(lee, "Ann", true))
      == [("admin", still_booked, delta), ("admin", still_open, fir)]

    expect booked_calls(lee) == [(9, acme), (11, delta)]
    rival = bo.open_tab("/")
    rival.click("Tue, Mar 2, 11:00 AM: Booked")
    expect rival.has_text(css("dialog"), "Ann") and not rival.screen().contains("Disabled")
    rival.visit("/calls")
    expect not rival.screen().contains("Disabled")

    staff = each(lee, signed_in("admin"))
    (list, screen) = (staff.open_tab("/calls"), staff.open_tab("/offers/{delta}"))
    expect list.texts(css(".agenda a, .agenda small"))
      == ["Acme", "With Ann", "Delta", "With Ann Disabled"]
    expect screen.is_visible("With Ann Disabled")

    set_disabled(lee, "Ann", false)
    expect becomes_true(
      5s,
      () => marked_calls(list).is_empty() and not screen.is_visible("Disabled"),
    )
  })
}

test "a call that's booked after its negotiator was disabled has the mark too" {
  play(() => {
    (ann, admin) = (set_up_team().ann, signed_in("admin"))
    acme = offer(ann, "Acme", [9, 10])
    (code, list) = (link_for(ann, acme), admin.open_tab("/calls"))
    for name in ["Lee", "Ann"] { set_disabled(admin, name, true) }
    choose_by_link(code, 9)
    expect becomes_true(5s, () => marked_calls(list) == ["Acme"])
    expect admin.open_tab("/offers/{acme}").is_visible("With Ann Disabled")
  })
}

test "a call has the mark only on Calls and its offer's screen, and only until it begins" {
  play(() => {
    Team { lee, ann, .. } = set_up_team()
    acme = offer(ann, "Acme", [9])
    choose(ann, acme, 9)
    set_disabled(lee, "Ann", true)
    tab = lee.open_tab("/offers/{acme}")
    expect tab.is_visible("With Ann Disabled")
    tab.visit("/calls")
    expect marked_calls(tab) == ["Acme"]
    tab.visit("/offers")
    expect marks(tab) == [false]
    tab.visit("/")
    tab.click("Tue, Mar 2, 9:00 AM: Acme")
    expect tab.texts(css("dialog p")) == ["This hour is booked."] and marks(tab) == [false]
    tab.close()

    wait(24h + 1m)
    expect lee.open_tab("/calls").texts(css(".agenda a, .agenda small")) == ["Acme", "With Ann"]
    screen = lee.open_tab("/offers/{acme}")
    expect screen.is_visible("Booked by Ann") and not screen.screen().contains("Disabled")
  })
}

test "an hour's dialog names each disabled negotiator whose offer needs it" {
  play(() => {
    Team { lee, ann, bo } = set_up_team()
    _ = (offer(ann, "Acme", [9, 10]), offer(bo, "Birch", [9, 10]))
    for name in ["Ann", "Bo"] { set_disabled(lee, name, true) }
    (staff, advice) = each(
      (lee, "Ann and Bo are disabled, so ask an admin to add another hour first."),
      (signed_in("admin"), "Ann and Bo are disabled, so add another hour yourself first."),
    )

    tab = staff.open_tab("/")
    tab.click("Tue, Mar 2, 9:00 AM: 2 offers")
    expect tab.texts(css("dialog .alert"))
      == ["It's needed by Ann's offer to Acme and Bo's offer to Birch. {advice}"]
    expect tab.is_disabled("Take this hour back")
  })
}
