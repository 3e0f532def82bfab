import test_tabs { css }
import server/scenarios { becomes_true, wait }
import ./calling { sheet_of }
import ./club { offer, small_club }
import ./main { play }
import ./pairing { call_counts, confirm_all, pair, suggested_pairs }
import ./people
import ./ticks

with scenarios

test "a member whom nobody knows is listed apart, and gets a welcomer" with test_tabs {
  play(() => {
    club = small_club()
    offer(club.ann, 5, welcomes: 2)
    offer(club.bo, 1, welcomes: 1)
    tab = club.sue.open_tab("/welcome")
    expect tab.texts(css(".stranger .who a")) == ["Una"] and tab.is_visible("Due today")
    expect tab.has_text(css(".alert"), "We haven't heard from Club secretary.")
    tab.click("Choose who welcomes Una")
    expect tab.texts(css("[role=menuitem]"))
      == ["ann (2 to spare)", "bo (in place of a suggested call)"]
    tab.click("ann (2 to spare)")
    expect tab.texts(css(".stranger .person strong")) == ["ann"]
    expect call_counts(club.sue) == [1, 0, 0]
  })
}

test "a member leaves the list once someone knows them, and is back if that person steps down"
    with test_tabs {
  play(() => {
    club = small_club()
    tab = club.sue.open_tab("/welcome")
    club.bo.send(Server.ticks.set_known(club.una, true))
    expect becomes_true(15s, () => tab.is_visible("No strangers here"))
    expect club.sue.send(Server.welcome.ask(pair(club.una, club.ann_id))) fails e
      and e.message.starts_with("Someone knows Una now")

    _ = club.sue.send(Server.people.set_disabled(club.bo_id, true))
    expect becomes_true(15s, () => tab.texts(css(".stranger .who a")) == ["Una", "Pat"])
  })
}

test "a welcome stays with its caller if someone then ticks the member" {
  play(() => {
    club = small_club()
    offer(club.ann, 2, welcomes: 1)
    club.sue.send(Server.welcome.ask(pair(club.una, club.ann_id)))
    club.bo.send(Server.ticks.set_known(club.una, true))
    expect sheet_of(club.ann, club.una).is_welcome
    expect club.sue.send(Server.welcome.list()).strangers.is_empty()
    expect suggested_pairs(club.sue).all(suggested => suggested.member_id != club.una)
  })
}

test "a welcome can't take a volunteer past their limit" with test_tabs {
  play(() => {
    club = small_club()
    confirm_all(club.sue)
    offer(club.bo, 1, welcomes: 1)
    expect club.sue.open_tab("/welcome").is_visible("No volunteer has room for another welcome.")
    expect club.sue.send(Server.welcome.ask(pair(club.una, club.bo_id))) fails e
      and e.message == "bo has no room for another call."
  })
}

test "a member who is due today is overdue after midnight, with no reload" with test_tabs {
  play(() => {
    club = small_club()
    wait(14h + 58m)
    tab = club.sue.open_tab("/welcome")
    expect tab.texts(css(".due")) == ["Due today"]
    wait(4m)
    expect tab.texts(css(".due")) == ["1 day overdue"]
  })
}
