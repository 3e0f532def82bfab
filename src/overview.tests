import test_tabs { css }
import server/scenarios
import ./calling
import ./club { Club, club_with_calls, small_club }
import ./main { play }
import ./people
import ./steps { add_member, bar_widths, lost_job, offer, seen_by }
import ./users { signed_in }

with scenarios

test "a new secretary is told how to begin" with test_tabs {
  play(() => {
    tab = signed_in("sue").open_tab("/")
    expect tab.texts(css(".stages dd")) == ["0", "0", "0", "0", "0"]
    expect tab.texts(css(".step")) == [
      "Add the members whose renewals are due",
      "Invite some volunteers",
      "Tick the people you know, and offer some calls",
      "Say how many of your calls may be welcomes",
    ]
  })
}

test "the secretary's steps count the suggested, the unknown and the waiting" with test_tabs {
  play(() => {
    Club { sue, ann, .. } = small_club()
    offer(sue, 0)
    _ = add_member(sue, "Vi", "2027-03-10")
    expect sue.open_tab("/").texts(css(".step")) == [
      "Confirm 3 suggestions",
      "2 strangers still lack a welcomer",
      "Find a free friend for 1 member",
    ]

    offer(ann, 2, welcomes: 1)
    expect sue.open_tab("/").texts(css(".step")) == [
      "Confirm 2 suggestions",
      "1 welcome is ready to give",
      "1 stranger still lacks a welcomer",
      "Find a free friend for 2 members",
    ]
  })
}

test "everyone sees the totals, and only the secretary sees the reasons" with test_tabs {
  play(() => {
    Club { sue, ann, bo, mo, ned, pat, .. } = club_with_calls()
    for name in ["Vi", "Wes"] { _ = add_member(sue, name, "2027-03-10") }
    for id in [mo, ned] { ann.send(Server.calling.record(seen_by(ann, id), :renewed)) }
    bo.send(Server.calling.record_leaving(seen_by(bo, pat), lost_job))

    (office, home) = (sue.open_tab("/"), ann.open_tab("/"))
    expect home.texts(css(".headline")) == ["2 of 7 members renewed so far"]
    expect home.texts(css(".stages dt"))
      == ["Renewed", "Left", "Being called", "Need a caller", "Need a welcomer"]
    expect home.texts(css(".stages dd")) == ["2", "1", "0", "1", "3"]
    expect bar_widths(home, ".drive") == [2, 1, 1, 3]
    expect office.texts(css(".cause > *")) == ["The cost (1)", "Pat · Lost his job"]
    expect not home.received_text().contains("Lost his job")
    expect ann.send(Server.overview.get()).desk is none
  })
}

test "the secretary is told of an unfinished call whose caller has stepped down" with test_tabs {
  play(() => {
    Club { sue, ann, ann_id, mo, .. } = club_with_calls()
    ann.send(Server.calling.record(seen_by(ann, mo), :renewed))
    expect ann.open_tab("/").texts(css(".step"))[0] == "Make 1 call"
    _ = sue.send(Server.people.set_disabled(ann_id, true))
    tab = sue.open_tab("/")
    expect tab.texts(css(".stages dd")) == ["1", "0", "2", "1", "1"]
    expect tab.texts(css(".step[href^='/members/']"))
      == ["Take back Ned, whose caller has stepped down"]
  })
}

test "the Overview link leads back to the first screen" with test_tabs {
  play(() => {
    tab = signed_in("sue").open_tab("/calls")
    tab.click("Overview")
    expect tab.texts(css("h1")) == ["The renewal drive"]
    expect tab.texts(css("nav [aria-current=page]")) == ["Overview"]
  })
}
