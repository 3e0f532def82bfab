import test_tabs { css }
import server/scenarios { becomes_true, wait }
import ./club { small_club }
import ./main { play }
import ./people { invited }

with scenarios

test "a new volunteer offers three calls, and ticks and unticks members" with test_tabs {
  play(() => {
    (_, (cy, _)) = (small_club(), invited("cy"))
    tab = cy.open_tab("/who-i-know")
    expect tab.texts(css(".tile strong")) == ["Mo", "Ned", "Pat", "Quin", "Una"]
    expect tab.is_visible("You won't be given any until you say.")
    tab.type("Calls I can make", "1000")
    tab.click("Save")
    expect tab.is_visible("Enter a number from 0 to 999.")
    tab.type("Calls I can make", "3")
    tab.click("Save")
    for name in ["Mo", "Pat", "Quin", "Pat"] { tab.click("I know {name}") }

    tab.reload()
    expect tab.value("Calls I can make") == "3" and tab.is_visible("You know 2 of 5")
    expect tab.texts(css(".ticked strong")) == ["Mo", "Quin"]
  })
}

test "a volunteer finds members by their hint, or because nobody knows them" with test_tabs {
  play(() => {
    club = small_club()
    (ann, bo) = (club.ann.open_tab("/who-i-know"), club.bo.open_tab("/who-i-know"))
    ann.type("Search", "tuesday")
    expect ann.texts(css(".tile strong")) == ["Mo"]
    ann.type("Search", "")
    expect ann.texts(css(".tile:has(.warning) strong")) == ["Una"]

    bo.click("Only those nobody knows")
    bo.click("I know Una")
    expect bo.texts(css(".tile strong")) == ["Una"]
    expect becomes_true(15s, () => not ann.is_visible("Nobody knows them yet"))
  })
}

test "a tick shows at once, and goes back if it can't be saved" with test_tabs {
  play(() => {
    tab = small_club().ann.open_tab("/who-i-know")
    tab.set_network(:offline)
    tab.click("I know Una")
    expect tab.is_checked("I know Una")
    wait(1m)
    expect not tab.is_checked("I know Una")
  })
}

test "there's nobody to tick before the secretary has added members" with test_tabs {
  play(() => {
    (ann, _) = invited("ann")
    expect ann.open_tab("/who-i-know").is_visible("No renewals are waiting at the moment.")
    expect ann.send(Server.ticks.set_known("nobody", true)) fails e and e.kind is :not_found
  })
}
