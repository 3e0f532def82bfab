import test_tabs { css }
import server/scenarios { becomes_true, wait }
import ./calling
import ./club { Crew, add_strangers, crew, small_club }
import ./main { play }
import ./steps { offer, pair, seen_by }
import ./users { invited }
import ./welcome

with scenarios

test "a new volunteer offers three calls, and ticks and unticks members" with test_tabs {
  play(() => {
    (_, (cy, _)) = (small_club(), invited("cy"))
    tab = cy.open_tab("/who-i-know")
    expect tab.texts(css(".tile strong")) == ["Mo", "Ned", "Pat", "Quin", "Una"]
    expect tab.is_visible("You won't be given any until you say.")
    tab.type("Calls I can make", "1000")
    tab.click("Save")
    expect tab.is_visible("Enter a number from 0 to 999.")
    tab.type("Calls I can make", "3")
    tab.click("Save")
    for name in ["Mo", "Pat", "Quin", "Pat"] { tab.click("I know {name}") }

    tab.reload()
    expect tab.value("Calls I can make") == "3" and tab.is_visible("You know 2 of 5")
    expect tab.texts(css(".ticked strong")) == ["Mo", "Quin"]
  })
}

test "a volunteer is asked about welcomes until they offer from zero up to their limit"
    with test_tabs {
  play(() => {
    (ann, _) = invited("ann")
    offer(ann, 3, welcomes: none)
    tab = ann.open_tab("/")
    tab.click("Say how many of your calls may be welcomes")
    tab.type("Of those, welcomes", "4")
    tab.click("Save")
    expect tab.has_text(css(".offer"), "you can't offer more welcomes than calls.")
    tab.type("Of those, welcomes", "-1")
    tab.click("Save")
    expect ann.send(Server.ticks.list()).offer == Offer { limit: 3, welcome_limit: none }

    welcomes = each(0, 2, 3)
    tab.type("Of those, welcomes", "{welcomes}")
    tab.click("Save")
    tab.reload()
    expect tab.value("Calls I can make") == "3" and tab.value("Of those, welcomes") == "{welcomes}"
    tab.click("Overview")
    expect tab.count(css(".step")) == 0
  })
}

test "the server refuses a negative offer of welcomes" {
  play(() => {
    (ann, _) = invited("ann")
    for (welcomes, is_accepted) in [(-1, false), (1, true)] {
      body = `{"change":{"was":{},"now":{"limit":3,"welcome_limit":` + "{welcomes}" + `}}}`
      reply =
        ann.with_header("idempotency-key", "offer{welcomes}").post("/_calls/ticks/set_offer", body)
      expect (reply.status() == 200) == is_accepted
    }
  })
}

test "a finished welcome counts toward the offer, which can't go below it" with test_tabs {
  play(() => {
    Crew { sue, ann, ann_id, .. } = crew()
    (una, vi, _) = add_strangers(sue)
    offer(ann, 3, welcomes: 1)
    sue.send(Server.welcome.ask(pair(una, ann_id)))
    ann.send(Server.calling.record(seen_by(ann, una), :renewed))
    expect sue.send(Server.welcome.ask(pair(vi, ann_id))) fails e
      and e.message == "ann hasn't offered to make any more welcomes."
    expect offer(ann, 3, welcomes: each(some(0), none)) fails e
      and e.message.starts_with("You've already been given 1 welcome.")
    expect ann.open_tab("/who-i-know").has_text(css(".offer"), "You've been given 1 welcome.")
  })
}

test "a volunteer finds members by their hint, or because nobody knows them" with test_tabs {
  play(() => {
    club = small_club()
    (ann, bo) = (club.ann.open_tab("/who-i-know"), club.bo.open_tab("/who-i-know"))
    ann.type("Search", "tuesday")
    expect ann.texts(css(".tile strong")) == ["Mo"]
    ann.type("Search", "")
    expect ann.texts(css(".tile:has(.warning) strong")) == ["Una"]

    bo.click("Only those nobody knows")
    bo.click("I know Una")
    expect bo.texts(css(".tile strong")) == ["Una"]
    expect becomes_true(15s, () => not ann.is_visible("Nobody knows them yet"))
  })
}

test "a tick shows at once, and goes back if it can't be saved" with test_tabs {
  play(() => {
    tab = small_club().ann.open_tab("/who-i-know")
    tab.set_network(:offline)
    tab.click("I know Una")
    expect tab.is_checked("I know Una")
    wait(1m)
    expect not tab.is_checked("I know Una")
  })
}

test "there's nobody to tick before the secretary has added members" with test_tabs {
  play(() => {
    (ann, _) = invited("ann")
    expect ann.open_tab("/who-i-know").is_visible("No renewals are waiting at the moment.")
    expect ann.send(Server.ticks.set_known("nobody", true)) fails e and e.kind is :not_found
  })
}
