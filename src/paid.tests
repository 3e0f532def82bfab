// A member who pays before being rung doesn't use up a call.
import calls { Seen }
import tasks
import test_tabs { BrowserTab, css, role }
import server/scenarios { TestClient, anonymous, checkpoint, kill, start, wait }
import ./calling
import ./club { Club, club_with_a_welcome }
import ./main { play }
import ./pairing
import ./people
import ./roster
import ./steps {
  add_member, call_counts, confirm_all, day, give_all, lost_job, mark_paid, offer, pair,
  planned_pairs, seen_by, sheet_of, standing, start_next, suggested_pairs, undo, waiting,
}
import ./ticks
import ./users { mail_count, total_mail_count }

with scenarios

// Ann has Ned and Una's welcome, and Bo has Pat, so both are full. Mo and Quin wait. The mail about
// those calls has gone.
fn full_club() -> Club {
  club = club_with_a_welcome()
  offer(club.sue, 0)
  confirm_all(club.sue)
  give_all(club.sue)
  wait(1m)
  club
}

test "a waived welcome makes room for a stranger, and a friend's call makes room for a friend" {
  is_welcome = each(true, false)
  play(() => {
    Club { sue, ann_id, mo, ned, una, .. } = full_club()
    vi = add_member(sue, "Vi", "2027-03-22")
    expect planned_pairs(sue).is_empty()
    if is_welcome {
      mark_paid(sue, una)
      expect planned_pairs(sue) == [pair(vi, ann_id)] and waiting(sue) == ["Mo", "Quin"]
    } else {
      mark_paid(sue, ned)
      expect planned_pairs(sue).is_empty() and suggested_pairs(sue) == [pair(mo, ann_id)]
    }
  })
}

test "only the secretary marks a member, who needn't have a caller" {
  play(() => {
    Club { sue, bo, mo, pat, .. } = full_club()
    attempt = Server.calling.mark_paid(seen_by(bo, pat))
    expect bo.send(attempt) fails e and e.kind is :forbidden
    expect anonymous().send(attempt) fails e and e.kind is :signed_out
    expect sheet_of(bo, pat).standing.status is :due

    mark_paid(sue, mo)
    expect standing(sue, mo).value.status is :renewed
    expect suggested_pairs(sue).is_empty() and waiting(sue) == ["Quin"]
  })
}

test "a member who paid already has renewed when the next drive starts" {
  play(() => {
    Club { sue, ann, bo_id, ned, pat, una, .. } = full_club()
    mark_paid(sue, pat)
    start_next(sue)
    sheet = sue.send(Server.roster.one(pat)).sheet
    expect sheet.details.due == day("2028-03-20") and sheet.standing.status is :due
    expect suggested_pairs(sue) == [pair(pat, bo_id)]
    expect ann.send(Server.calling.mine()).sheets.map(held => held.standing.member_id) == [ned, una]
  })
}

test "a waived call survives a restart, and its caller can't untick the member or hand it back" {
  play(() => {
    Club { sue, bo, pat, .. } = full_club()
    mark_paid(sue, pat)
    kill()
    start([])
    expect call_counts(sue) == [2, 0, 0]
    expect bo.send(Server.ticks.set_known(pat, false)) fails e
      and e.message.starts_with("You're Pat's caller.")
    expect bo.send(Server.calling.release(seen_by(bo, pat))) fails e
      and e.message.contains("is finished")
  })
}

test "if the caller records an answer as the secretary marks the member, only one is saved" {
  play(() => {
    Club { sue, bo, pat, .. } = full_club()
    seen = seen_by(bo, pat)
    simulate(only: [], () => {
      attempts = [
        (copy sue, Server.calling.mark_paid(seen)),
        (copy bo, Server.calling.record(seen, :renewed)),
      ]
      is_saved = tasks.map_index(2, i => attempts[i].0.post_call(attempts[i].1).status() == 200)
      expect is_saved[0] != is_saved[1] and call_counts(sue) == [2, Int(is_saved[1]), 0]
    })
  })
}

// ## Undoing it

test "no new answer is saved once the caller's room has been used or withdrawn" {
  is_used = each(true, false)
  play(() => {
    Club { sue, bo, pat, .. } = full_club()
    mark_paid(sue, pat)
    if is_used { confirm_all(sue) } else { offer(bo, 0) }
    seen = seen_by(bo, pat)
    for attempt in [
      Server.calling.record(seen, :due),
      Server.calling.record(seen, :renewed),
      Server.calling.record_leaving(seen, lost_job),
    ] {
      expect sue.send(attempt) fails e
        and e.message == "bo no longer has room for this call, so nothing was changed."
    }

    expect sheet_of(bo, pat).standing == seen.value
    offer(bo, 2)
    undo(sue, pat)
    expect sheet_of(bo, pat).standing.status is :due and call_counts(sue)[1] == 1 + Int(is_used)
  })
}

test "a welcome is only reopened within the offer of welcomes, though there's room for a call" {
  fate = each("used", "lowered", "left blank")
  play(() => {
    Club { sue, ann, una, .. } = full_club()
    _ = add_member(sue, "Vi", "2027-03-22")
    offer(ann, 5, welcomes: 1)
    mark_paid(sue, una)
    match fate {
      "used" => give_all(sue)
      "lowered" => offer(ann, 5, welcomes: 0)
      else => offer(ann, 5, welcomes: none)
    }

    expect undo(sue, una) fails e and e.message.starts_with("ann no longer has room")
    offer(ann, 5, welcomes: 2)
    undo(sue, una)
    expect sheet_of(ann, una).is_welcome and sheet_of(ann, una).standing.status is :due
  })
}

test "a reopened call stays with its caller, though they've stepped down or a friend is free" {
  play(() => {
    Club { sue, bo, ann_id, una, .. } = full_club()
    offer(bo, 2, [una])
    _ = sue.send(Server.people.set_disabled(ann_id, true))
    mark_paid(sue, una)
    undo(sue, una)
    expect standing(sue, una).value.caller_id == ann_id
  })
}

test "if Undo and a confirmation race for the same room, only one gets it" {
  play(() => {
    Club { sue, bo, bo_id, mo, pat, .. } = full_club()
    mark_paid(sue, pat)
    attempts = [
      (copy sue, Server.pairing.confirm_one(Seen.of(pair(mo, bo_id)))),
      (copy bo, Server.calling.record(seen_by(bo, pat), :due)),
    ]

    simulate(only: [], () => {
      statuses = tasks.map_index(2, i => attempts[i].0.post_call(attempts[i].1).status())
      expect statuses.count(status => status == 200) == 1 and statuses.all(status => status < 500)
      expect call_counts(sue) == [2, 1, 0]
    })
  })
}

// ## Through the page

const no_need = "Paid already. No need to ring."

fn names_on(calls_tab: BrowserTab) -> List<Text> { calls_tab.texts(css(".call .person strong")) }

test "a member who has paid already frees their caller for someone who is waiting" with test_tabs {
  play(() => {
    Club { sue, bo, pat, .. } = full_club()
    (tab, since) = (sue.open_tab("/members/{pat}"), checkpoint())
    tab.click("Paid already")
    expect tab.is_visible(no_need) and not tab.is_visible(role(:button, "Paid already"))
    tab.click("Overview")
    expect tab.texts(css(".headline")) == ["1 of 5 members renewed so far"]
    wait(1m)
    expect total_mail_count(since) == 0

    bo_tab = bo.open_tab("/calls")
    expect names_on(bo_tab) == ["Pat"] and bo_tab.texts(css(".finished .inset")) == [no_need]
    tab.visit("/suggestions")
    expect tab.texts(css("aside .load small"))[1]
      == "Offered 1. Has 0 confirmed calls, 1 suggestion, and 0 planned welcomes."
    expect tab.texts(css(".waiting .who a")) == ["Quin"]

    tab.click("Confirm bo for Mo")
    wait(1m)
    expect total_mail_count(since) == 1
    expect mail_count(since, "bo") == 1
    expect names_on(bo_tab) == ["Mo", "Pat"]
  })
}

test "Volunteers and Who I know leave a waived call out, and count a finished one" with test_tabs {
  play(() => {
    Club { sue, ann, ned, una, .. } = full_club()
    mark_paid(sue, una)
    sue.send(Server.calling.record(standing(sue, ned), :renewed))
    expect sue.open_tab("/volunteers").texts(css(".load small + small"))
      == ["1 of 1 finished", "0 of 1 finished"]

    tab = ann.open_tab("/who-i-know")
    expect tab.texts(css(".offer hgroup p")) == [
      "That's for the whole drive. You've been given 1 so far.",
      "A welcome is a call to someone you don't know, and counts as one of your calls.",
    ]
    tab.click("My calls")
    expect names_on(tab) == ["Ned", "Una"]
    expect tab.texts(css("[aria-label=Una] .inset")) == [no_need] and tab.count(css(".inset")) == 1
  })
}

test "if the caller has just tried the member, the secretary is told, and nothing is waived"
    with test_tabs {
  play(() => {
    Club { sue, bo, pat, .. } = full_club()
    tab = sue.open_tab("/members/{pat}")
    tab.set_network(:late_request(5s))
    tab.click("Paid already")
    bo.send(Server.calling.record(seen_by(bo, pat), :no_answer))
    tab.set_network(:ok)
    wait(6s)
    why = "Pat is now down as “No answer”, so they weren't marked as paid already."
    expect tab.has_text(css("body"), why) and not tab.is_visible(role(:button, "Paid already"))
    expect tab.texts(css(".call .badge")) == ["No answer"]
    expect mark_paid(sue, pat) fails e and e.message == why

    tab.click("Pat is renewing")
    expect tab.texts(css(".call .badge")) == ["Renewed"] and not tab.is_visible(no_need)
    expect call_counts(sue) == [2, 1, 0] and waiting(sue) == ["Mo", "Quin"]
  })
}

test "the secretary or the caller undoes a slip, and nobody is mailed" with test_tabs {
  is_by_caller = each(true, false)
  play(() => {
    Club { sue, bo, pat, .. } = full_club()
    (tab, since) = (sue.open_tab("/members/{pat}"), checkpoint())
    tab.click("Paid already")
    wait(2s)
    undoing = if is_by_caller { bo.open_tab("/calls") } else { tab }
    undoing.click("Undo Pat's answer")
    wait(1m)
    expect undoing.texts(css(".call .badge")) == ["Not called yet"]
    expect not undoing.is_visible(no_need) and sheet_of(bo, pat).standing.status is :due
    expect call_counts(sue) == [2, 1, 0] and waiting(sue) == ["Mo", "Quin"]
    expect total_mail_count(since) == 0
  })
}

test "a caller has no Paid already button, and a member with no caller has one" with test_tabs {
  play(() => {
    Club { sue, bo, mo, .. } = full_club()
    bo_tab = bo.open_tab("/calls")
    expect names_on(bo_tab) == ["Pat"] and not bo_tab.is_visible(role(:button, "Paid already"))
    tab = sue.open_tab("/members/{mo}")
    tab.set_network(each(:ok, :lost_reply(1), :repeat(5s)))
    tab.click("Paid already")
    wait(45s)
    expect tab.texts(css(".call .badge")) == ["Renewed"]
    expect not tab.has_text(css("body"), "weren't marked") and waiting(sue) == ["Quin"]
  })
}

test "a payment that bounces after the room has gone is undone by releasing the call"
    with test_tabs {
  is_by_caller = each(true, false)
  play(() => {
    Club { sue, ann, bo, mo, pat, .. } = full_club()
    mark_paid(sue, pat)
    confirm_all(sue)
    bo.send(Server.calling.record(seen_by(bo, mo), :renewed))
    expect ann.send(Server.calling.undo_and_release(seen_by(bo, pat))) fails e
      and e.kind is :forbidden
    expect bo.send(Server.calling.undo_and_release(seen_by(bo, mo))) fails e
      and e.message == "That member isn't marked as paid already."

    wait(1m)
    since = checkpoint()
    tab = if is_by_caller { bo.open_tab("/calls") } else { sue.open_tab("/members/{pat}") }
    tab.click("Undo Pat's answer")
    expect tab.has_text(css("dialog"), "room for it. If you undo “Paid already”, Pat will wait")
    tab.click("Cancel")
    expect tab.is_visible(no_need) and sheet_of(bo, pat).is_waived

    wait(2s)
    tab.click("Undo Pat's answer")
    tab.click(if is_by_caller { "Undo and hand back" } else { "Undo and take back" })
    wait(1m)
    expect standing(sue, pat).value.status is :due and waiting(sue) == ["Pat", "Quin"]
    expect names_on(bo.open_tab("/calls")) == ["Mo"] and total_mail_count(since) == 0
    expect sue.open_tab("/suggestions").is_visible("bo handed it back.") == is_by_caller
  })
}

test "an Undo that arrives just after the room has gone asks the same question" with test_tabs {
  play(() => {
    Club { sue, bo, pat, .. } = full_club()
    mark_paid(sue, pat)
    tab = bo.open_tab("/calls")
    tab.set_network(:late_request(5s))
    tab.click("Undo Pat's answer")
    confirm_all(sue)
    tab.set_network(:ok)
    wait(6s)
    expect tab.is_visible("Hand back the call to Pat too?") and sheet_of(bo, pat).is_waived
    tab.click("Undo and hand back")
    expect names_on(tab) == ["Mo"]
  })
}
