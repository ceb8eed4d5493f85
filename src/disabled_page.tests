// What the page shows of an open offer whose negotiator has been disabled.
import test_tabs { css }
import server/scenarios { becomes_true }
import ./account { signed_in }
import ./hours
import ./main { play }
import ./outcomes
import ./team { Team, march, offer, open_offers, set_disabled, set_up_team }

with scenarios, test_tabs

const only_admins = "Ann is disabled, so only an admin can change this offer."

test "the lawyer sees that an offer's negotiator is disabled, and is told to ask an admin" {
  play(() => {
    Team { lee, ann, .. } = set_up_team()
    ids = [offer(ann, "Acme", [9]), offer(ann, "Delta", [13, 14])]
    set_disabled(lee, "Ann", true)
    for id in ids {
      expect lee.open_tab("/offers/{id}").is_visible(only_admins)
      expect lee.send(Server.outcomes.withdraw(id)) fails e and e.kind is :forbidden
    }

    advice = "Ann is disabled, so ask an admin to add another hour first."
    expect lee.send(Server.hours.take_back(march(2, 9))) fails e
      and e.message == "That would leave Ann's offer to Acme with too few hours. {advice}"
    tab = lee.open_tab("/")
    tab.click("Tue, Mar 2, 9:00 AM: 1 offer")
    expect tab.texts(css("dialog .alert")) == ["It's needed by Ann's offer to Acme. {advice}"]
    expect open_offers(lee) == [[9], [13, 14]]
  })
}

test "an offer's open screen follows its negotiator being disabled and enabled" {
  play(() => {
    Team { lee, ann, .. } = set_up_team()
    (admin, tab) = (signed_in("admin"), lee.open_tab("/offers/{offer(ann, "Acme", [9, 10])}"))
    set_disabled(admin, "Ann", true)
    expect becomes_true(5s, () => tab.is_visible(only_admins))
    set_disabled(admin, "Ann", false)
    expect becomes_true(5s, () => not tab.screen().lower_ascii().contains("disabled"))
  })
}
