import calls { Edit }
import tasks
import test_tabs { BrowserTab, css }
import server/scenarios { TestClient, becomes_true, checkpoint, stored_rows, wait }
import ../share/answers { Offer }
import ./calling
import ./club { Club, Crew, add_strangers, club_with_a_welcome, crew, small_club }
import ./main { play }
import ./overview
import ./pairing
import ./people
import ./roster
import ./steps {
  add_member, call_counts, confirm_all, day, give_all, lost_job, offer, pair, planned_pairs, renew,
  seen_by, sheet_of, standing, start_next, suggested_pairs,
}
import ./ticks
import ./users { invited, mail_count, signed_in }

with scenarios

// Each member in that part of the screen, followed by their welcomer or by why they have none.
fn shown_in(tab: BrowserTab, group: Str) -> List<Text> {
  tab.texts(css("section[aria-label='{group}'] :is(.who a, .person strong, .why)"))
}

fn names_called_by(caller: TestClient) -> List<Text> {
  caller.send(Server.calling.mine()).sheets.map(sheet => sheet.details.name)
}

test "a member whom nobody knows is listed apart, and gets a welcomer" with test_tabs {
  play(() => {
    club = small_club()
    offer(club.ann, 5, welcomes: 2)
    offer(club.bo, 1, welcomes: 1)
    tab = club.sue.open_tab("/welcome")
    expect tab.texts(css(".stranger .who a")) == ["Una"] and tab.is_visible("Due today")
    expect tab.has_text(css(".alert"), "We haven't heard from Club secretary.")
    tab.click("Choose who welcomes Una")
    expect tab.texts(css("[role=menuitem]")) == ["bo (in place of a suggested call)"]
    tab.press("escape")
    offer(club.sue, 2, welcomes: 1)
    wait(15s)
    tab.click("Choose who welcomes Una")
    tab.click("Club secretary (1 to spare)")
    expect shown_in(tab, "Being called") == ["Una", "Club secretary"]
    expect call_counts(club.sue) == [0, 0, 1]
  })
}

test "a member leaves the list once someone knows them, and is back if that person steps down"
    with test_tabs {
  play(() => {
    club = small_club()
    tab = club.sue.open_tab("/welcome")
    club.bo.send(Server.ticks.set_known(club.una, true))
    expect becomes_true(15s, () => tab.is_visible("No strangers here"))
    expect club.sue.send(Server.welcome.ask(pair(club.una, club.ann_id))) fails e
      and e.message.starts_with("Someone who knows Una could take the call")

    _ = club.sue.send(Server.people.set_disabled(club.bo_id, true))
    expect becomes_true(15s, () => tab.texts(css(".stranger .who a")) == ["Una", "Pat"])
  })
}

test "a welcome stays with its caller if someone then ticks the member" {
  play(() => {
    club = small_club()
    offer(club.ann, 2, welcomes: 1)
    club.sue.send(Server.welcome.ask(pair(club.una, club.ann_id)))
    club.bo.send(Server.ticks.set_known(club.una, true))
    expect sheet_of(club.ann, club.una).is_welcome
    expect club.sue.send(Server.welcome.list()).strangers.is_empty()
    expect suggested_pairs(club.sue).all(suggested => suggested.member_id != club.una)
  })
}

test "a welcome can't take a volunteer past their limit" with test_tabs {
  play(() => {
    club = small_club()
    confirm_all(club.sue)
    offer(club.bo, 1, welcomes: 1)
    expect club.sue.open_tab("/welcome").is_visible("No volunteer has room for another welcome.")
    expect club.sue.send(Server.welcome.ask(pair(club.una, club.bo_id))) fails e
      and e.message == "bo has no room for another call."
  })
}

test "a member who is due today is overdue after midnight, with no reload" with test_tabs {
  play(() => {
    club = small_club()
    wait(14h + 58m)
    tab = club.sue.open_tab("/welcome")
    expect tab.texts(css(".due")) == ["Due today"]
    wait(4m)
    expect tab.texts(css(".due")) == ["1 day overdue"]
  })
}

// ## The plan

test "a call is kept for a stranger, whichever list is confirmed first" with test_tabs {
  is_welcome_first = each(true, false)
  play(() => {
    Club { sue, ann, bo, ann_id, bo_id, ned, pat, una, .. } = club_with_a_welcome()
    (welcomes, suggestions) = ([pair(una, ann_id)], [pair(ned, ann_id), pair(pat, bo_id)])
    expect planned_pairs(sue) == welcomes and suggested_pairs(sue) == suggestions
    if is_welcome_first {
      give_all(sue)
      expect names_called_by(ann) == ["Una"] and suggested_pairs(sue) == suggestions
      confirm_all(sue)
    } else {
      sue.open_tab("/suggestions").click("Confirm all 2")
      expect call_counts(sue) == [1, 1, 0] and planned_pairs(sue) == welcomes
      expect not ann.open_tab("/calls").received_text().contains("555 0105")
      give_all(sue)
    }

    expect names_called_by(ann) == ["Ned", "Una"] and names_called_by(bo) == ["Pat"]
    expect sheet_of(ann, una).is_welcome and sheet_of(ann, una).details.phone == "555 0105"
  })
}

test "the call that was kept for a stranger who renews goes to a friend" {
  play(() => {
    Club { sue, ann_id, bo_id, mo, ned, pat, una, .. } = club_with_a_welcome()
    renew(sue, una)
    expect suggested_pairs(sue) == [pair(ned, ann_id), pair(pat, bo_id), pair(mo, ann_id)]
  })
}

test "neither list's button gives what's on the other list" {
  play(() => {
    Club { sue, ann_id, ned, una, .. } = club_with_a_welcome()
    for attempt in [
      Server.pairing.confirm_one(Seen.of(pair(una, ann_id))),
      Server.welcome.give_one(Seen.of(pair(ned, ann_id))),
    ] {
      expect sue.send(attempt) fails e and e.code == "changed_elsewhere"
    }
  })
}

test "giving all sends one mail, and the offer is used up until the next drive" {
  play(() => {
    Crew { sue, ann, ann_id, .. } = crew()
    ((una, vi, wes), since) = (add_strangers(sue), checkpoint())
    offer(ann, 3, welcomes: 2)
    give_all(sue)
    wait(1m)
    expect names_called_by(ann) == ["Una", "Vi"]
    expect mail_count(since, "ann") == 1

    renew(sue, una)
    expect planned_pairs(sue).is_empty()
    expect sue.send(Server.welcome.ask(pair(wes, ann_id))) fails e
      and e.message == "ann hasn't offered to make any more welcomes."
    expect offer(ann, 3, welcomes: 1) fails e
      and e.message.starts_with("You've already been given 2 welcomes.")

    start_next(sue)
    expect names_called_by(ann) == ["Vi"] and planned_pairs(sue) == [pair(wes, ann_id)]
    expect sue.send(Server.welcome.list()).strangers.map(member => member.id) == [vi, wes, una]
  })
}

test "of the secretary's giving a welcome and its caller's taking back the offer, only one is saved" {
  play(() => {
    Club { sue, ann, .. } = club_with_a_welcome()
    giving = Server.welcome.give(Seen.of(planned_pairs(sue)))
    offered = ann.send(Server.ticks.list()).offer
    lowering = Server.ticks.set_offer(Edit.of(offered, Offer { ..offered, welcome_limit: 0 }))
    simulate(only: [], () => {
      is_saved = tasks.map_index(2, i => {
        reply = if i == 0 { sue.post_call(giving) } else { ann.post_call(lowering) }
        reply.status() == 200
      })

      expect is_saved[0] != is_saved[1] and call_counts(sue) == [Int(is_saved[0]), 0, 0]
    })
  })
}

// ## The screen

const ahead = "Every free welcome is planned for someone ahead of them."

test "the secretary gives one welcome and then the rest, and each moves to Being called"
    with test_tabs {
  play(() => {
    Crew { sue, ann, bo, .. } = crew()
    _ = add_strangers(sue)
    _ = add_member(sue, "Xan", "2027-03-23")
    tab = sue.open_tab("/welcome")
    expect tab.texts(css("main h2")) == ["No welcomer yet (4)"]
    expect tab.texts(css(".why")).all(why => why == "No volunteer has offered a welcome.")

    offer(ann, 9, welcomes: 2)
    offer(bo, 1, welcomes: 1)
    tab.reload()
    expect shown_in(tab, "Ready to give") == ["Una", "ann", "Vi", "ann", "Wes", "bo"]
    expect shown_in(tab, "No welcomer yet") == ["Xan", ahead]
    tab.click("Give Vi's welcome to ann")
    expect tab.texts(css("main h2"))
      == ["Ready to give (2)", "No welcomer yet (1)", "Being called (1)"]
    expect shown_in(tab, "Being called") == ["Vi", "ann"]
    tab.click("Give all 2")
    expect shown_in(tab, "Being called") == ["Una", "ann", "Vi", "ann", "Wes", "bo"]
    expect shown_in(tab, "No welcomer yet") == ["Xan", "No volunteer has room for another welcome."]
  })
}

test "Confirm all and Give all each say how many they saved" with test_tabs {
  play(() => {
    Crew { sue, ann, bo, .. } = crew()
    offer(ann, 2, [add_member(sue, "Mo", "2027-03-10"), add_member(sue, "Ned", "2027-03-10")])
    offer(bo, 3, welcomes: 3)
    _ = add_strangers(sue)
    tab = sue.open_tab("/suggestions")
    tab.click("Confirm all 2")
    expect tab.is_visible("2 calls confirmed.")
    tab.click("Welcome")
    tab.click("Give all 3")
    expect tab.is_visible("3 welcomes given.") and call_counts(sue) == [2, 3, 0]
  })
}

test "picking by hand overrides the plan, with a warning" with test_tabs {
  play(() => {
    Crew { sue, ann, .. } = crew()
    _ = add_strangers(sue)
    offer(ann, 5, welcomes: 2)
    tab = sue.open_tab("/welcome")
    tab.click("Choose who welcomes Wes")
    tab.click("ann (in place of a planned welcome)")
    expect shown_in(tab, "Ready to give") == ["Una", "ann"]
    expect shown_in(tab, "No welcomer yet") == ["Vi", ahead]
  })
}

test "none is given if someone ticks one of them just before the request arrives" with test_tabs {
  play(() => {
    Crew { sue, ann, bo, ann_id, bo_id } = crew()
    (_, vi) = (add_member(sue, "Una", "2027-03-21"), add_member(sue, "Vi", "2027-03-22"))
    offer(ann, 2, welcomes: 2)
    offer(bo, 1)
    tab = sue.open_tab("/welcome")
    expect shown_in(tab, "Ready to give") == ["Una", "ann", "Vi", "ann"]
    tab.set_network(:late_request(5s))
    tab.click("Give all 2")
    bo.send(Server.ticks.set_known(vi, true))
    tab.set_network(:ok)
    wait(8s)
    expect tab.has_text(css("body"), "The planned welcomes have just changed, so none was given.")
    expect call_counts(sue) == [0, 0, 0] and suggested_pairs(sue) == [pair(vi, bo_id)]
    expect shown_in(tab, "Ready to give") == ["Una", "ann"]

    _ = sue.send(Server.people.set_disabled(ann_id, true))
    wait(15s)
    expect shown_in(tab, "No welcomer yet") == ["Una", "No volunteer has offered a welcome."]
  })
}

test "Give doesn't ask someone who has just replaced the welcomer who was shown" with test_tabs {
  play(() => {
    Club { sue, bo, .. } = club_with_a_welcome()
    tab = sue.open_tab("/welcome")
    tab.focus("Give Una's welcome to ann")
    offer(bo, 9, welcomes: 1)
    wait(5s)
    tab.press("enter")
    expect tab.has_text(css("body"), "has changed since") and call_counts(sue) == [0, 0, 0]
    tab.click("Give Una's welcome to bo")
    expect call_counts(sue) == [0, 1, 0]
  })
}

test "in a club of 120, two presses give each volunteer two welcomes and four friends"
    with test_tabs {
  set_time_limit(5m)
  is_welcome_first = each(true, false)
  play(() => {
    // The first 45 are the strangers, and the later that one is entered, the sooner they're due.
    (sue, first_day) = (signed_in("sue"), day("2027-03-01"))
    rows = List.filled_by(120, n => "Member {n},,{first_day.plus_days(120 - n) else first_day}")
    _ = sue.send(Server.roster.add_pasted(rows.join("\n"), none))
    ids = sue.send(Server.roster.list()).map(row => row.id)
    volunteers = List.filled_by(8, n => invited("volunteer{n}").0)
    for volunteer in volunteers { offer(volunteer, 6, ids[45..], welcomes: 2) }
    offer(sue, 0)

    expect planned_pairs(sue).map(planned => planned.member_id) == ids[29..45].reversed()
    tab = sue.open_tab("/")
    expect tab.texts(css(".step"))[..3] == [
      "Confirm 32 suggestions",
      "16 welcomes are ready to give",
      "29 strangers still lack a welcomer",
    ]

    var presses = [("Suggestions", "Confirm all 32"), ("Welcome", "Give all 16")]
    if is_welcome_first { presses.reverse() }
    for (screen, button) in presses {
      tab.click(screen)
      tab.click(button)
    }

    for volunteer in volunteers {
      sheets = volunteer.send(Server.calling.mine()).sheets
      expect sheets.size == 6 and sheets.count(sheet => sheet.is_welcome) == 2
    }
  })
}

// ## Handing back

test "a welcome that's handed back is planned for someone else" with test_tabs {
  play(() => {
    Crew { sue, ann, bo, ann_id, bo_id } = crew()
    (una, vi, _) = add_strangers(sue)
    for volunteer in [copy ann, copy bo] { offer(volunteer, 1, welcomes: 1) }
    (first, first_id, other_id) =
      each((copy bo, copy bo_id, copy ann_id), (copy ann, copy ann_id, copy bo_id))
    sue.send(Server.welcome.ask(pair(una, first_id)))
    first.send(Server.calling.release(seen_by(first, una)))
    expect planned_pairs(sue) == [pair(una, other_id), pair(vi, first_id)]
    expect shown_in(sue.open_tab("/welcome"), "No welcomer yet") == ["Wes", ahead]
  })
}

test "a welcome that's handed back isn't given to them again until they offer, even next drive"
    with test_tabs {
  play(() => {
    Crew { sue, bo, bo_id, .. } = crew()
    (una, _, _) = add_strangers(sue)
    offer(bo, 1, welcomes: 1)
    asking = Server.welcome.ask(pair(una, bo_id))
    sue.send(asking)
    bo.send(Server.calling.release(seen_by(bo, una)))
    expect sue.send(asking) fails e and e.message == "bo has handed this call back."
    renew(sue, una)
    start_next(sue)
    expect sue.send(asking) fails e and e.message == "bo has handed this call back."
    office = sue.open_tab("/welcome")
    expect shown_in(office, "No welcomer yet")
      == ["Wes", ahead, "Una", "bo handed it back. No other volunteer has offered a welcome."]
    office.click("Choose who welcomes Una")
    expect office.is_disabled("bo handed it back")

    tab = bo.open_tab("/who-i-know")
    expect tab.is_visible("You know 0 of 3")
      and sue.send(Server.roster.one(una)).known_by.is_empty()
    tab.click("Offer to call Una after all")
    expect not tab.is_visible("Offer to call Una after all")
    expect tab.is_visible("You know 0 of 3")
      and sue.send(Server.roster.one(una)).known_by.is_empty()
    sue.send(asking)
    expect sheet_of(bo, una).is_welcome
  })
}

test "a stranger's card says who handed them back, and why nobody else is planned" with test_tabs {
  play(() => {
    Crew { sue, ann, bo, ann_id, .. } = crew()
    (_, _, wes) = add_strangers(sue)
    for volunteer in [copy ann, bo] { offer(volunteer, 1, welcomes: 1) }
    sue.send(Server.welcome.ask(pair(wes, ann_id)))
    ann.send(Server.calling.release(seen_by(ann, wes)))
    tab = sue.open_tab("/welcome")
    expect shown_in(tab, "No welcomer yet") == [
      "Wes",
      "ann handed it back. Every other free welcome is planned for someone ahead of them.",
    ]

    tab.click("Give all 2")
    expect shown_in(tab, "No welcomer yet")
      == ["Wes", "ann handed it back. No other volunteer has room for another welcome."]
  })
}

test "a welcome that's taken back can be given to them again at once" {
  play(() => {
    Crew { sue, bo, bo_id, .. } = crew()
    (una, _, _) = add_strangers(sue)
    offer(bo, 1, welcomes: 1)
    sue.send(Server.welcome.ask(pair(una, bo_id)))
    sue.send(Server.calling.release(seen_by(bo, una)))
    sue.send(Server.welcome.ask(pair(una, bo_id)))
    expect sheet_of(bo, una).is_welcome
  })
}

test "a hand-back outlasts a tick, whether it was of a welcome or of a friend's call" {
  was_welcome = each(true, false)
  play(() => {
    Crew { sue, bo, bo_id, .. } = crew()
    una = add_member(sue, "Una", "2027-03-21")
    offer(bo, 1, if was_welcome { [] } else { [una] }, welcomes: 1)
    if was_welcome { sue.send(Server.welcome.ask(pair(una, bo_id))) } else { confirm_all(sue) }
    bo.send(Server.calling.release(seen_by(bo, una)))
    if was_welcome { bo.send(Server.ticks.set_known(una, true)) }
    bo.send(Server.ticks.set_known(una, false))
    expect bo.send(Server.ticks.list()).rows[0].is_handed_back
    expect sue.send(Server.welcome.ask(pair(una, bo_id))) fails e
      and e.message == "bo has handed this call back."
  })
}

test "a tick sets a welcome's hand-back aside, until it's unticked" with test_tabs {
  play(() => {
    Crew { sue, bo, bo_id, .. } = crew()
    mo = add_member(sue, "Mo", "2027-03-10")
    offer(bo, 1, welcomes: 1)
    give_all(sue)
    bo.send(Server.calling.release(seen_by(bo, mo)))
    tab = bo.open_tab("/who-i-know")
    expect tab.texts(css(".tile button")) == ["Handed back. Offer again?"]
    tab.click("I know Mo")
    expect tab.count(css(".tile button")) == 0 and suggested_pairs(sue) == [pair(mo, bo_id)]
    tab.click("I know Mo")
    expect tab.texts(css(".tile button")) == ["Handed back. Offer again?"]
    expect planned_pairs(sue).is_empty() and suggested_pairs(sue).is_empty()
  })
}

test "removing a member erases their hand-back" {
  play(() => {
    Crew { sue, bo, bo_id, .. } = crew()
    (una, _, _) = add_strangers(sue)
    offer(bo, 1, welcomes: 1)
    sue.send(Server.welcome.ask(pair(una, bo_id)))
    bo.send(Server.calling.release(seen_by(bo, una)))
    expect stored_rows().count(row => row.table == "hand_backs") == 1
    sue.send(Server.roster.remove(standing(sue, una)))
    expect stored_rows().count(row => row.table == "hand_backs") == 0
  })
}

// ## When no friend can call

type Hindrance = handed_back | no_offer | full

test "a member whose friend can't call stays under Suggestions, and is given a welcomer there"
    with test_tabs {
  hindrance: Hindrance = each(:handed_back, :no_offer, :full)
  play(() => {
    Crew { sue, ann, bo, ann_id, bo_id } = crew()
    ned = add_member(sue, "Ned", "2027-03-10")
    offer(ann, 1, [ned])
    offer(bo, 1, welcomes: 1)
    expect sue.send(Server.welcome.ask(pair(ned, bo_id))) fails e
      and e.message.starts_with("Someone who knows Ned could take the call")

    match hindrance {
      :handed_back => {
        confirm_all(sue)
        ann.send(Server.calling.release(seen_by(ann, ned)))
      }
      :no_offer => offer(ann, 0)
      :full => {
        mo = add_member(sue, "Mo", "2027-03-10")
        offer(ann, 1, [mo])
        sue.send(Server.pairing.choose(pair(mo, ann_id)))
      }
    }

    expect sue.send(Server.welcome.list()).strangers.is_empty()
    expect sue.send(Server.overview.get()).desk?.planned_welcome_count == 0
    expect sue.send(Server.welcome.give_one(Seen.of(pair(ned, bo_id)))) fails e
      and e.code == "changed_elsewhere"
    tab = sue.open_tab("/suggestions")
    expect tab.texts(css(".waiting .who a")) == ["Ned"]
    tab.click("Choose who welcomes Ned")
    tab.click("bo (1 to spare)")
    expect tab.count(css(".waiting")) == 0
    expect bo.open_tab("/calls").texts(css(".inset"))
      == ["A personal welcome. They may not know you, so say hello before you mention renewing."]

    bo.send(Server.calling.record_leaving(seen_by(bo, ned), lost_job))
    expect sheet_of(bo, ned).reason == lost_job
      and sue.send(Server.roster.one(ned)).sheet.reason == lost_job
    home = ann.open_tab("/")
    for screen in ["My calls", "Who I know"] { home.click(screen) }
    expect not home.received_text().contains(lost_job.note)
  })
}

test "a friend who is only suggested or planned for others could still take the call"
    with test_tabs {
  play(() => {
    Club { sue, quin, .. } = club_with_a_welcome()
    (cy, cy_id) = invited("cy")
    offer(cy, 1, welcomes: 1)
    _ = add_member(sue, "Vi", "2027-03-22")
    expect sue.send(Server.welcome.ask(pair(quin, cy_id))) fails e
      and e.message.starts_with("Someone who knows Quin could take the call")
    expect not sue.open_tab("/suggestions").is_visible("Choose who welcomes Quin")
  })
}

test "nobody who handed the member back can be their welcomer, as a friend or not" with test_tabs {
  play(() => {
    Crew { sue, ann, bo, ann_id, bo_id } = crew()
    ned = add_member(sue, "Ned", "2027-03-10")
    offer(ann, 1, [ned], welcomes: 1)
    offer(bo, 1, welcomes: 1)
    confirm_all(sue)
    ann.send(Server.calling.release(seen_by(ann, ned)))
    sue.send(Server.welcome.ask(pair(ned, bo_id)))
    bo.send(Server.calling.release(seen_by(bo, ned)))

    tab = sue.open_tab("/suggestions")
    tab.click("Choose who welcomes Ned")
    expect tab.is_disabled("ann handed it back") and tab.is_disabled("bo handed it back")
    for id in [ann_id, bo_id] {
      expect sue.send(Server.welcome.ask(pair(ned, id))) fails e
        and e.message.ends_with("has handed this call back.")
    }
  })
}
