import tasks
import test_tabs { css, open_tab }
import server/scenarios { TestClient, anonymous, checkpoint }
import ./calling
import ./club { Club, Crew, club_with_calls, crew }
import ./main { play }
import ./pairing
import ./people
import ./reset
import ./steps { add_member, bar_widths, offer, seen_by }
import ./users { id_of, invited, mailed_code, signed_in }

test "the secretary invites another, demotes them, and disables them" with scenarios, test_tabs {
  play(() => {
    (office, since) = (signed_in("sue").open_tab("/account"), checkpoint())
    office.click("Volunteers")
    office.click("Invite a volunteer")
    office.type("Their name", "ann")
    office.type("Their email", "ann@example.com")
    office.type("Their role", "Secretary")
    office.click("Send invitation")
    anonymous().send(Server.reset.set_password(mailed_code("ann", since), "a-password"))

    ann = signed_in("ann")
    expect ann.send(Server.people.list()).size == 2
    office.click("Manage ann")
    office.click("Make a volunteer")
    expect ann.send(Server.people.list()) fails e and e.kind is :forbidden
    office.click("Manage ann")
    office.click("Mark as stepped down")
    office.click("Sign them out")
    expect ann.send(Server.people.list()) fails e and e.kind is :signed_out
  })
}

test "a withdrawn invitation's link stops working, and one that's been accepted stays"
    with scenarios, test_tabs {
  play(() => {
    (sue, since) = (signed_in("sue"), checkpoint())
    sue.send(Server.people.invite("ann", "ann@example.com", :secretary))
    (code, tab) = (mailed_code("ann", since), sue.open_tab("/volunteers"))
    tab.click("Manage ann")
    tab.click("Withdraw the invitation")
    expect anonymous().send(Server.reset.set_password(code, "a-password")) fails _
    expect tab.texts(css(".person strong")) == ["Club secretary"]
    expect sue.send(Server.pairing.board()).loads.size == 1

    (_, bo_id) = invited("bo")
    expect sue.send(Server.people.withdraw(bo_id)) fails e and e.code == "in_use"
  })
}

test "a volunteer can't invite anyone, or make themselves secretary" with scenarios {
  play(() => {
    (ann, ann_id) = invited("ann")
    inviting = Server.people.invite("cy", "cy@example.com", :volunteer)
    expect ann.send(inviting) fails e and e.kind is :forbidden
    expect ann.send(Server.people.set_role(ann_id, :secretary)) fails e and e.kind is :forbidden
  })
}

test "a secretary can disable another, even the first, but not themselves" with scenarios {
  play(() => {
    ((ann, ann_id), first) = (invited("ann", :secretary), signed_in("sue"))
    _ = ann.send(Server.people.set_disabled(id_of(ann, "sue"), true))
    expect first.send(Server.people.list()) fails e and e.kind is :signed_out
    expect ann.send(Server.people.set_disabled(ann_id, true)) fails e and e.kind is :forbidden
  })
}

test "if two secretaries remove each other at once, one is left" with scenarios {
  is_demotion = each(true, false)
  play(() => {
    ((ann, ann_id), sue) = (invited("ann", :secretary), signed_in("sue"))
    attempts = [(copy ann, id_of(ann, "sue")), (copy sue, ann_id)]
    simulate(only: [], () => {
      is_saved = tasks.map_index(2, i => {
        (client, other_id) = attempts[i]
        removing = if is_demotion {
          Server.people.set_role(other_id, :volunteer)
        } else {
          Server.people.set_disabled(other_id, true)
        }

        client.post_call(removing).status() == 200
      })

      expect is_saved[0] != is_saved[1]
      expect attempts.map(((client, _)) => client.post_call(Server.people.list()).status() == 200)
        == is_saved
    })
  })
}

test "the secretary sees how far each volunteer has got" with scenarios, test_tabs {
  play(() => {
    Club { sue, ann, bo, mo, .. } = club_with_calls()
    offer(ann, 5, welcomes: 2)
    offer(bo, 1, welcomes: none)
    ann.send(Server.calling.record(seen_by(ann, mo), :renewed))
    tab = sue.open_tab("/volunteers")
    expect bar_widths(tab, ".volunteers li:nth-child(3)") == [0, 1]
    expect tab.texts(css(".load small")) == [
      "Knows 0, no offer yet",
      "Knows 3, offered 5, up to 2 welcomes",
      "1 of 2 finished",
      "Knows 3, offered 1, no word on welcomes",
      "0 of 1 finished",
    ]
  })
}

test "a volunteer who is brought back knows their members again" with scenarios, test_tabs {
  play(() => {
    Crew { sue, ann, .. } = crew()
    offer(ann, 1, [add_member(sue, "Mo", "2027-03-10")])
    tab = sue.open_tab("/volunteers")
    for button in ["Manage ann", "Mark as stepped down", "Sign them out"] { tab.click(button) }
    expect tab.is_visible("Stepped down")
    expect sue.open_tab("/welcome").texts(css(".stranger .who a")) == ["Mo"]

    for button in ["Manage ann", "Bring back"] { tab.click(button) }
    expect not tab.is_visible("Stepped down")
    tab.click("Welcome")
    expect tab.is_visible("No strangers here")
    tab.click("Suggestions")
    expect tab.texts(css(".suggestions :is(.who a, .person strong)")) == ["Mo", "ann"]
  })
}

test "a volunteer is offered none of the secretary's screens, and is refused each"
    with scenarios, test_tabs {
  play(() => {
    Club { bo, mo, .. } = club_with_calls()
    tab = bo.open_tab("/")
    expect tab.texts(css("nav a")) == ["Overview", "My calls", "Who I know"]
    screens: List<Text> = [
      "suggestions",
      "welcome",
      "members",
      "members/{mo}",
      "volunteers",
      "next-drive",
    ]
    for screen in screens {
      tab.visit("/{screen}")
      expect tab.texts(css("h1")) == ["That page is for the club's secretary."]
    }
  })
}

test "each volunteer's address has room on a phone" with scenarios, test_tabs {
  set_time_limit(2m)
  play(() => {
    _ = invited("ann")
    tab = signed_in("sue").open_tab("/volunteers")
    for width in [320, 360, 390, 430] {
      tab.resize(width, 800)
      expect tab.bounding_boxes(css(".person small")).all(box => box.height < 30.0)
    }
  })
}
