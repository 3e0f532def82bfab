import tasks
import test_tabs { css }
import server/scenarios { TestClient, anonymous, becomes_true, checkpoint, kill, start, wait }
import ./club { Club, Crew, club_with_calls, crew, small_club }
import ./main { play }
import ./pairing
import ./steps {
  add_member, confirm_all, lost_job, offer, pair, seen_by, sheet_of, suggested_pairs,
}
import ./ticks
import ./users { mails_to, signed_in }
import ./welcome

with scenarios

test "a reason survives a restart, and is erased if the member stays after all" {
  play(() => {
    Club { ann, ned, .. } = club_with_calls()
    ann.send(Server.calling.record_leaving(seen_by(ann, ned), lost_job))
    kill()
    start([])
    expect sheet_of(ann, ned).reason == lost_job
    ann.send(Server.calling.record(seen_by(ann, ned), :renewed))
    expect sheet_of(ann, ned).reason is none
  })
}

test "another volunteer can't record or end a call, even for someone they know" {
  play(() => {
    Club { ann, bo, mo, .. } = club_with_calls()
    seen = seen_by(ann, mo)
    for attempt in [
      Server.calling.record(seen, :renewed),
      Server.calling.record_leaving(seen, lost_job),
      Server.calling.release(seen),
    ] {
      expect bo.send(attempt) fails e and e.message == "That isn't one of your calls."
      expect anonymous().send(attempt) fails e and e.kind is :signed_out
    }
  })
}

test "a call that's handed back is suggested to someone else, until it's offered again" {
  play(() => {
    Club { sue, ann, ann_id, mo, quin, .. } = club_with_calls()
    ann.send(Server.calling.release(seen_by(ann, mo)))
    expect suggested_pairs(sue) == [pair(quin, ann_id)]
    expect sue.send(Server.pairing.choose(pair(mo, ann_id))) fails e
      and e.message == "ann has handed this call back."
    ann.send(Server.ticks.set_known(mo, true))
    expect suggested_pairs(sue) == [pair(mo, ann_id)]
  })
}

test "a finished call stays with its caller, and still counts toward their limit" {
  play(() => {
    Club { sue, ann, mo, .. } = club_with_calls()
    expect ann.send(Server.calling.record(seen_by(ann, mo), :left)) fails e
      and e.message == "Say why they're leaving."
    ann.send(Server.calling.record(seen_by(ann, mo), :renewed))
    expect sue.send(Server.calling.release(seen_by(ann, mo))) fails e
      and e.message.contains("is finished")
    expect suggested_pairs(sue).is_empty()
  })
}

test "if the caller and the secretary record different answers at once, only one is saved" {
  play(() => {
    Club { sue, ann, mo, .. } = club_with_calls()
    seen = seen_by(ann, mo)
    simulate(only: [], () => {
      attempts = [
        (copy sue, Server.calling.record(seen, :renewed)),
        (copy ann, Server.calling.record_leaving(seen, lost_job)),
      ]
      is_saved = tasks.map_index(2, i => attempts[i].0.post_call(attempts[i].1).status() == 200)
      expect is_saved[0] != is_saved[1]
      expect (sheet_of(ann, mo).standing.status is :left) == is_saved[1]
    })
  })
}

// ## Through the page

test "a volunteer works through their calls, and undoes a mistake" with test_tabs {
  play(() => {
    tab = club_with_calls().ann.open_tab("/calls")
    expect tab.texts(css(".call .person strong")) == ["Ned", "Mo"]
    expect tab.texts(css(".phone")) == ["555 0102", "555 0101"]
    tab.click("No answer from Ned")
    wait(2s)
    tab.click("Mo is thinking it over")
    expect tab.texts(css(".call .badge")) == ["No answer", "Thinking it over"]

    wait(2s)
    tab.click("Ned is leaving")
    tab.click("Moved away")
    tab.type("Anything more? (optional)", "Gone to Leeds")
    tab.click("Record it")
    expect tab.is_visible("1 of 2 finished. The most urgent come first.")
    expect tab.texts(css(".call .person strong")) == ["Mo", "Ned"]
    expect tab.texts(css(".reason strong, .reason p")) == ["Moved away", "Gone to Leeds"]
    wait(2s)
    tab.click("Mo is renewing")
    expect tab.is_visible("All finished. Thank you!")

    wait(2s)
    tab.click("Undo Ned's answer")
    tab.click("Reopen")
    expect tab.texts(css(".call .badge")) == ["Not called yet", "Renewed"]
    expect tab.count(css(".reason")) == 0
  })
}

test "a volunteer hands a call back, and then offers to make it after all" with test_tabs {
  play(() => {
    club = club_with_calls()
    tab = club.ann.open_tab("/calls")
    tab.click("Hand back Ned")
    tab.click(css("dialog .primary"))
    expect tab.texts(css(".call .person strong")) == ["Mo"]
    expect club.sue.open_tab("/suggestions").is_visible("ann handed it back.")
    tab.click("Who I know")
    expect tab.texts(css(".tile:has(.primary) strong")) == ["Mo"]
    tab.click("Offer to call Ned after all")
    expect suggested_pairs(club.sue) == [pair(club.ned, club.ann_id)]
  })
}

test "a secretary who takes back their own call has handed it back" with test_tabs {
  play(() => {
    sue = signed_in("sue")
    mo = add_member(sue, "Mo", "2027-03-10")
    offer(sue, 1, [mo])
    tab = sue.open_tab("/suggestions")
    tab.click("Confirm Club secretary for Mo")
    tab.visit("/members/{mo}")
    expect tab.texts(css(".small-print button")) == ["Take back"]
    tab.click("Take back Mo")
    tab.click(css("dialog .primary"))
    tab.click("Suggestions")
    expect tab.texts(css(".waiting p")) == ["Club secretary handed it back."]
    tab.click("Who I know")
    expect tab.texts(css(".tile button")) == ["Handed back. Offer again?"]
  })
}

test "a card links to a number that can be dialed, and the mail has no name or number"
    with test_tabs {
  play(() => {
    Crew { sue, ann, .. } = crew()
    offer(ann, 3, [
      add_member(sue, "Mo", "2027-03-10", "555 0101"),
      add_member(sue, "Ned", "2027-03-10"),
      add_member(sue, "Pat", "2027-03-10", "ask his wife"),
    ])

    since = checkpoint()
    confirm_all(sue)
    tab = ann.open_tab("/calls")
    expect tab.texts(css("[aria-label=Mo] a")) == ["555 0101"]
    expect tab.attribute(css(".call a"), "href") == "tel:5550101"
    expect tab.has_text(css("[aria-label=Ned]"), "No number on file")
    expect tab.texts(css("[aria-label=Pat] .phone")) == ["ask his wife"]
    expect tab.count(css(".call a")) == 1

    wait(1m)
    [mail] = mails_to(since, "ann") else panic("she's sent one mail")
    words = "{mail.header("subject")} {mail.body}"
    expect words.contains("/calls")
    expect ["Mo", "Ned", "Pat", "555", "0101", "wife"].all(secret => not words.contains(secret))
  })
}

test "an answer is saved, whatever the network does" with test_tabs {
  play(() => {
    tab = club_with_calls().bo.open_tab("/calls")
    tab.set_network(each(:lost_request(1), :lost_reply(1), :repeat(5s)))
    tab.click("Pat is renewing")
    wait(45s)
    expect tab.texts(css(".call .badge")) == ["Renewed"]
    expect not tab.has_text(css("body"), "has changed")
  })
}

test "a volunteer sees no call until the secretary confirms it" with test_tabs {
  play(() => {
    club = small_club()
    offer(club.bo, 1, welcomes: 1)
    tab = club.bo.open_tab("/calls")
    expect tab.is_visible("No calls yet")
    club.sue.send(Server.welcome.ask(pair(club.una, club.bo_id)))
    expect becomes_true(15s, () => tab.has_text(css("main"), "A personal welcome."))
  })
}

test "the dialog for a reason opens in the middle of the window" with test_tabs {
  set_time_limit(2m)
  play(() => {
    tab = club_with_calls().ann.open_tab("/calls")
    tab.resize(1200, 1000)
    tab.click("Ned is leaving")
    wait(1s)
    box = tab.bounding_box(css("dialog"))
    expect (box.y + box.height / 2.0).round() == 500.0
  })
}
