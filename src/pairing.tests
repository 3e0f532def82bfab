import tasks
import test_tabs { css }
import server/scenarios { TestClient, wait }
import ./calling
import ./club { Club, Crew, club_with_a_welcome, crew, small_club }
import ./main { play }
import ./people
import ./steps {
  add_member, bar_widths, call_counts, confirm_all, offer, pair, planned_pairs, suggested_pairs,
}
import ./ticks
import ./welcome

with scenarios

test "a confirmed call stays put, even when moving it would help someone less known" {
  play(() => {
    club = small_club()
    club.sue.send(Server.pairing.choose(pair(club.mo, club.bo_id)))
    expect suggested_pairs(club.sue) == [pair(club.ned, club.ann_id), pair(club.quin, club.ann_id)]
  })
}

test "not even the secretary can pair strangers, pass a limit or move a call" {
  play(() => {
    club = small_club()
    expect club.sue.send(Server.pairing.choose(pair(club.ned, club.bo_id))) fails e
      and e.message == "bo doesn't know Ned."
    club.sue.send(Server.pairing.choose(pair(club.mo, club.bo_id)))
    expect club.sue.send(Server.pairing.choose(pair(club.pat, club.bo_id))) fails e
      and e.message == "bo has no room for another call."
    expect club.sue.send(Server.pairing.choose(pair(club.mo, club.ann_id))) fails e
      and e.message == "bo is already calling Mo."
  })
}

test "a volunteer can't give themselves a call, in any of the six ways" {
  play(() => {
    club = small_club()
    (friend, stranger) = (pair(club.pat, club.bo_id), pair(club.una, club.bo_id))
    confirming = Server.pairing.confirm(Seen.of(suggested_pairs(club.sue)))
    for attempt in [
      confirming,
      Server.pairing.confirm_one(Seen.of(friend)),
      Server.pairing.choose(friend),
      Server.welcome.ask(stranger),
      Server.welcome.give(Seen.of([stranger])),
      Server.welcome.give_one(Seen.of(stranger)),
    ] {
      expect club.bo.send(attempt) fails e and e.kind is :forbidden
    }
  })
}

test "nothing is confirmed if one of the suggestions is out of date" {
  play(() => {
    club = small_club()
    seen = Seen.of(suggested_pairs(club.sue))
    club.bo.send(Server.ticks.set_known(club.pat, false))
    expect club.sue.send(Server.pairing.confirm(seen)) fails e
      and e.message.contains("nothing was confirmed")
    expect call_counts(club.sue) == [0, 0, 0]
  })
}

test "a caller can't untick their member, or offer fewer calls than they have" {
  play(() => {
    club = small_club()
    confirm_all(club.sue)
    expect club.ann.send(Server.ticks.set_known(club.ned, false)) fails e
      and e.message.starts_with("You're Ned's caller.")
    expect offer(club.ann, 1) fails e
      and e.message.starts_with("You've already been given 2 calls.")
  })
}

test "someone who has stepped down keeps their calls, and gets no more" {
  play(() => {
    club = small_club()
    club.sue.send(Server.pairing.choose(pair(club.mo, club.ann_id)))
    _ = club.sue.send(Server.people.set_disabled(club.ann_id, true))
    expect suggested_pairs(club.sue) == [pair(club.pat, club.bo_id)]
    expect club.sue.send(Server.pairing.choose(pair(club.ned, club.ann_id))) fails e
      and e.message == "That volunteer has stepped down."
  })
}

test "of three members who are given Bo's one call at once, exactly one gets it" {
  play(() => {
    club = small_club()
    simulate(only: [], () => {
      wanted = [club.mo, club.pat, club.quin].map(id => Server.pairing.choose(pair(id, club.bo_id)))
      replies = tasks.map_index(wanted.size, i => club.sue.post_call(wanted[i]))
      expect replies.count(reply => reply.status() == 200) == 1
      expect call_counts(club.sue) == [0, 1, 0]
    })
  })
}

test "if Bo unticks Pat just as the suggestions are confirmed, only one of those is saved" {
  play(() => {
    club = small_club()
    attempts = [
      (copy club.sue, Server.pairing.confirm(Seen.of(suggested_pairs(club.sue)))),
      (copy club.bo, Server.ticks.set_known(club.pat, false)),
    ]

    simulate(only: [], () => {
      is_saved = tasks.map_index(2, i => attempts[i].0.post_call(attempts[i].1).status() == 200)
      expect is_saved[0] != is_saved[1]
      expect call_counts(club.sue) == if is_saved[0] { [2, 1, 0] } else { [0, 0, 0] }
    })
  })
}

test "suggestions are confirmed once, even if the server crashes or its disk fails" {
  set_time_limit(5m)
  play(() => {
    club = small_club()
    confirming = Server.pairing.confirm(Seen.of(suggested_pairs(club.sue)))
    same_call = club.sue.with_header("idempotency-key", "confirm-all")
    _ = simulate(() => same_call.post_call(confirming))
    same_call.send(confirming)
    expect call_counts(club.sue) == [2, 1, 0]
  })
}

// ## Through the page

test "the secretary sees the least known first, and confirms one and then the rest" with test_tabs {
  play(() => {
    tab = small_club().sue.open_tab("/suggestions")
    expect tab.texts(css(".suggestions .who a")) == ["Ned", "Pat", "Mo"]
    expect tab.texts(css(".suggestions .due"))
      == ["9 days overdue", "Due Mar 20, 2027", "Due Mar 10, 2027"]
    expect tab.texts(css(".suggestions .person strong")) == ["ann", "bo", "ann"]
    expect tab.texts(css(".suggestions .person small"))
      == ["Nobody else knows them", "Nobody else knows them", "One of 2 who know them"]
    expect tab.texts(css(".waiting .who a")) == ["Quin"]
    expect tab.texts(css(".waiting p")) == ["ann and bo are needed for others."]

    tab.click("Confirm bo for Pat")
    expect tab.texts(css(".load small")) == [
      "Offered 2. Has 0 confirmed calls, 2 suggestions, and 0 planned welcomes.",
      "Offered 1. Has 1 confirmed call, 0 suggestions, and 0 planned welcomes.",
      "Hasn't said yet",
    ]
    expect bar_widths(tab, ".load:first-of-type") == [0, 2, 0, 0]
    expect tab.is_visible("ann is needed for others. bo is full.")
    tab.click("Confirm all 2")
    expect tab.texts(css(".load small")) == [
      "Offered 2. Has 2 confirmed calls, 0 suggestions, and 0 planned welcomes.",
      "Offered 1. Has 1 confirmed call, 0 suggestions, and 0 planned welcomes.",
      "Hasn't said yet",
    ]
    expect tab.is_visible("Nothing to confirm")
  })
}

test "the secretary confirms one row after another, and isn't stopped" with test_tabs {
  play(() => {
    club = small_club()
    tab = club.sue.open_tab("/suggestions")
    for row in ["ann for Mo", "bo for Pat", "ann for Ned"] { tab.click("Confirm {row}") }
    expect call_counts(club.sue) == [2, 1, 0]
  })
}

test "the secretary chooses another friend, and the other suggestions follow" with test_tabs {
  play(() => {
    tab = small_club().sue.open_tab("/suggestions")
    tab.click("Another friend for Mo")
    tab.click("Confirm bo instead")
    expect tab.texts(css(".suggestions .who a")) == ["Ned", "Quin"]
    expect tab.texts(css(".waiting .who a")) == ["Pat"]
  })
}

test "Confirm all stops once if the suggestions changed while nobody was looking" with test_tabs {
  play(() => {
    club = small_club()
    tab = club.sue.open_tab("/suggestions")
    tab.hide()
    club.bo.send(Server.ticks.set_known(club.una, true))
    tab.show()
    tab.click("Confirm all 3")
    expect tab.has_text(css("body"), "has changed since") and call_counts(club.sue) == [0, 0, 0]
    tab.click("Confirm all 3")
    expect call_counts(club.sue) == [2, 1, 0]
  })
}

test "Confirm doesn't give the call to someone who has just replaced the friend who was shown"
    with test_tabs {
  play(() => {
    club = small_club()
    tab = club.sue.open_tab("/suggestions")
    tab.focus("Confirm ann for Mo")
    offer(club.bo, 9)
    wait(5s)
    tab.press("enter")
    expect call_counts(club.sue) == [0, 0, 0]
    expect tab.has_text(css("body"), "has changed since")
    tab.click("Confirm bo for Mo")
    expect call_counts(club.sue) == [0, 1, 0]
  })
}

test "a late Confirm doesn't take the last call from someone less known" with test_tabs {
  play(() => {
    club = small_club()
    tab = club.sue.open_tab("/suggestions")
    tab.click("Confirm ann for Ned")
    tab.set_network(:late_request(5s))
    tab.click("Confirm ann for Mo")
    club.ann.send(Server.ticks.set_known(club.una, true))
    wait(15s)
    expect call_counts(club.sue) == [1, 0, 0]
    expect suggested_pairs(club.sue).has(pair(club.una, club.ann_id))
  })
}

type Meanwhile = nothing | more_room | less_room | new_friend | lost_friend | other_row_changes

fn let_happen(club: Club, change: Meanwhile) {
  match change {
    :nothing => {}
    :more_room => offer(club.bo, 9)
    :less_room => offer(club.ann, 1)
    :new_friend => club.ann.send(Server.ticks.set_known(club.una, true))
    :lost_friend => club.ann.send(Server.ticks.set_known(club.mo, false))
    :other_row_changes => club.bo.send(Server.ticks.set_known(club.pat, false))
  }
}

fn calls_of(caller: TestClient, caller_id: Str) -> List<Pair> {
  caller.send(Server.calling.mine()).sheets.map(sheet => pair(sheet.standing.member_id, caller_id))
}

test "each Confirm button saves what was shown if that's still suggested, and otherwise nothing"
    with test_tabs {
  set_time_limit(5m)
  (is_all, is_press_first) = (each(true, false), each(true, false))
  change = Meanwhile.all[each(0..Meanwhile.all.size)]
  play(() => {
    club = small_club()
    shown = suggested_pairs(club.sue).filter(it => is_all or it.member_id == club.mo)
    tab = club.sue.open_tab("/suggestions")
    tab.focus(if is_all { "Confirm all 3" } else { "Confirm ann for Mo" })
    if is_press_first {
      tab.set_network(:late_request(5s))
      tab.press("enter")
    }

    let_happen(club, change)
    current = suggested_pairs(club.sue)
    wait(15s)
    if not is_press_first { tab.press("enter") }
    expect Set.of(calls_of(club.ann, club.ann_id) + calls_of(club.bo, club.bo_id))
      == if shown.all(it => current.has(it)) { Set.of(shown) } else { Set() }
  })
}

test "a member whose only friend offers no calls waits, and isn't taken for a stranger"
    with test_tabs {
  play(() => {
    club = small_club()
    offer(club.bo, 0)
    tab = club.sue.open_tab("/suggestions")
    expect tab.texts(css(".waiting .who a")) == ["Pat", "Quin"]
    expect tab.texts(css(".waiting p"))[0] == "bo hasn't offered any calls."
    expect club.sue.send(Server.welcome.list()).strangers.size == 1
  })
}

test "a planned welcome counts in a volunteer's share, and isn't listed as a suggestion"
    with test_tabs {
  play(() => {
    tab = club_with_a_welcome().sue.open_tab("/suggestions")
    expect tab.texts(css(".suggestions .who a")) == ["Ned", "Pat"]
    expect tab.texts(css(".waiting .who a")) == ["Mo", "Quin"]
    expect tab.texts(css(".waiting p"))[0] == "ann is kept for a welcome. bo is needed for others."
    expect tab.texts(css(".load small"))[0]
      == "Offered 2. Has 0 confirmed calls, 1 suggestion, and 1 planned welcome."
    expect bar_widths(tab, ".load:first-of-type") == [0, 1, 1, 0]
  })
}

test "a member waits once their friend is kept for a welcome, unless the secretary overrides that"
    with test_tabs {
  play(() => {
    Crew { sue, ann, bo, ann_id, bo_id } = crew()
    (una, ned) = (add_member(sue, "Una", "2027-03-21"), add_member(sue, "Ned", "2027-03-10"))
    offer(ann, 1, [ned], welcomes: 1)
    offer(bo, 1, welcomes: 1)
    expect planned_pairs(sue) == [pair(una, bo_id)] and suggested_pairs(sue) == [pair(ned, ann_id)]

    vi = add_member(sue, "Vi", "2027-03-22")
    expect planned_pairs(sue).map(planned => planned.member_id) == [una, vi]
    tab = sue.open_tab("/suggestions")
    expect tab.texts(css(".waiting :is(a, p)")) == ["Ned", "ann is kept for a welcome."]
    tab.click("Choose a friend for Ned")
    tab.click("Confirm ann anyway")
    expect call_counts(sue) == [1, 0, 0] and planned_pairs(sue) == [pair(una, bo_id)]
  })
}
