import calls { Edit, Seen }
import test_tabs { css }
import server/access_test { Customer }
import server/scenarios { TestClient, anonymous }
import server/two_worlds
import ../share/answers { Reason }
import ../share/details { Details }
import ./assignment { Pair }
import ./account
import ./calling { Standing }
import ./club { Club, club_with_calls, small_club }
import ./main { play }
import ./next_drive
import ./pairing
import ./people
import ./roster
import ./steps { add_member, day, lost_job, offer, pair, planned_pairs, seen_by, standing }
import ./ticks
import ./users { id_of, invited, signed_in }
import ./welcome

// This fails if a user can see or change what's another's, or use what's the secretary's. It finds
// each export by itself, so what the app is meant to share is listed here.
test "each route keeps users apart" with scenarios {
  set_time_limit(5m)
  access_test.run(play, set_up_users, [
    :shared("/_calls/reset/*"),
    :shared_reply("/_calls/overview/get"),  // It has the totals for the whole drive.
    // Every volunteer sees every name, and may tick it.
    :shared_reply("/_calls/ticks/list"),
    :shared_input("/_calls/ticks/set_known", "member_id"),
    :shared_input("/_calls/ticks/offer_again", "member_id"),
  ])
}

// The test above lets a `:shared` route send anything. This one plays a scene twice, changing only
// a secret, and fails if any route then sends an outsider something different.
test "only the secretary can tell what a volunteer's email address is" with scenarios {
  set_time_limit(5m)
  two_worlds.run(play, worlds => {
    (sue, (bo, bo_id)) = (signed_in("sue"), invited("bo"))
    _ = worlds.secretly_either(
      owner: sue,
      outsiders: [bo, anonymous()],
      () => sue.post_call(Server.people.invite("Ann", "ann@example.com", :volunteer)),
      () => sue.post_call(Server.people.invite("Ann", "amy@example.com", :volunteer)),
    )

    act_as_secretary(bo, pair(add_member(sue, "Mo", "2027-03-10"), bo_id))
  })
}

// This is called for each of two users, on one server. If the test can't make an export work, it
// prints a line to add here, and a release waits for that.
fn set_up_users(name: Str) -> Customer {
  ((volunteer, volunteer_id), (signed_out, _)) = (invited(name), invited("old-{name}"))
  expect signed_out.post("/_calls/sign_out", "").status() == 204
  (sue, (leaver, leaver_id)) = (signed_in("sue"), invited("left-{name}", :secretary))
  work_through_calls(sue, volunteer, volunteer_id, name)
  work_through_calls(sue, leaver, leaver_id, "left-{name}")
  _ = add_member(sue, "Stranger to {name}", "2027-03-01")
  for guest in ["first-{name}", "second-{name}"] {
    sue.send(Server.people.invite("Guest", "{guest}@example.com", :volunteer))
  }

  // The test can't make up a Pair that's in the plan.
  sue.send(Server.welcome.give_one(Seen.of(planned_pairs(sue)[0])))
  sue.send(Server.welcome.give(Seen.of([])))
  sue.send(Server.people.withdraw(id_of(sue, "first-{name}")))
  Customer {
    people: [volunteer],
    staff: [copy sue],
    staff_only: [
      "/_calls/calling/mark_paid", "/_calls/next_drive/*", "/_calls/pairing/*", "/_calls/people/*",
      "/_calls/roster/*", "/_calls/welcome/*",
    ],
    refused: [(signed_out, "/_calls/account/me")],
    leavers: [(leaver, sue.new_call(Server.people.set_disabled(leaver_id, true)))],
  }
}

// Bo knows Mo too, but Ann has the call.
test "only the caller and the secretary can tell why a member left" with scenarios {
  set_time_limit(5m)
  two_worlds.run(play, worlds => {
    club = club_with_calls()
    mo_leaves(edit worlds, club, told: club.ann, outsider: club.bo)
    pry(club.bo, club)
  })
}

test "an earlier caller can't tell why a member left" with scenarios {
  set_time_limit(5m)
  is_handed_back = each(true, false)
  two_worlds.run(play, worlds => {
    club = small_club()
    pass_mo_from_ann_to_bo(club, is_handed_back)
    mo_leaves(edit worlds, club, told: club.bo, outsider: club.ann)
    pry(club.ann, club)
  })
}

// Bo is still a secretary when the reason is recorded.
test "a secretary who has been demoted can't tell why a member left" with scenarios {
  set_time_limit(5m)
  two_worlds.run(play, worlds => {
    club = club_with_calls()
    _ = club.sue.send(Server.people.set_role(club.bo_id, :secretary))
    mo_leaves(edit worlds, club, told: club.ann, outsider: club.bo)
    _ = club.sue.send(Server.people.set_role(club.bo_id, :volunteer))
    pry(club.bo, club)
  })
}

test "no volunteer can tell why a member left who had no caller" with scenarios {
  set_time_limit(5m)
  two_worlds.run(play, worlds => {
    club = club_with_calls()
    club.ann.send(Server.calling.release(seen_by(club.ann, club.mo)))
    mo_leaves(edit worlds, club, told: club.sue, outsider: club.ann)
    pry(club.ann, club)
  })
}

test "a demoted secretary can't even read a reason that they recorded, and the next one can"
    with scenarios, test_tabs {
  play(() => {
    club = small_club()
    club.sue.send(Server.calling.record_leaving(standing(club.sue, club.mo), lost_job))
    _ = club.sue.send(Server.people.set_role(club.bo_id, :secretary))
    _ = club.bo.send(Server.people.set_role(id_of(club.bo, "sue"), :volunteer))

    expect club.bo.send(Server.roster.one(club.mo)).sheet.reason == lost_job
    tab = club.sue.open_tab("/")
    expect tab.texts(css(".stages dd")) == ["0", "1", "0", "3", "1"]
    tab.visit("/calls")
    tab.visit("/members/{club.mo}")
    expect not tab.received_text().contains(lost_job.note)
  })
}

test "an earlier caller can't tell a member's new phone number" with scenarios {
  set_time_limit(5m)
  two_worlds.run(play, worlds => {
    club = small_club()
    pass_mo_from_ann_to_bo(club, is_handed_back: true)
    saved = club.sue.send(Server.roster.one(club.mo)).sheet.details
    change = Edit.of(saved, Details { ..saved, phone: "555 0199" })
    _ = worlds.secretly(
      owner: club.sue,
      outsiders: [copy club.ann, anonymous()],
      () => club.sue.post_call(Server.roster.update(club.mo, change)),
    )

    pry(club.ann, club)
  })
}

test "a volunteer can't tell a member's phone number, even after ticking them" with scenarios {
  set_time_limit(5m)
  two_worlds.run(play, worlds => {
    (sue, (bo, bo_id)) = (signed_in("sue"), invited("bo"))
    mo = Details { name: "Mo", phone: "555 0101", due: day("2027-03-10"), hint: "" }
    _ = worlds.secretly_either(
      owner: sue,
      outsiders: [copy bo, anonymous()],
      () => sue.post_call(Server.roster.add(mo)),
      () => sue.post_call(Server.roster.add(Details { ..mo, phone: "555 0199" })),
    )

    mo_id = bo.send(Server.ticks.list()).rows[0].face.id
    offer(bo, 1, [mo_id])
    act_as_secretary(bo, pair(mo_id, bo_id))
  })
}

// If Ann doesn't hand the call back, Sue takes it back.
fn pass_mo_from_ann_to_bo(club: Club, is_handed_back: Bool) {
  club.sue.send(Server.pairing.choose(pair(club.mo, club.ann_id)))
  releasing = Server.calling.release(standing(club.sue, club.mo))
  if is_handed_back { club.ann.send(releasing) } else { club.sue.send(releasing) }
  club.sue.send(Server.pairing.choose(pair(club.mo, club.bo_id)))
}

// Mo gives a different reason in each world.
fn mo_leaves(edit worlds: two_worlds.Worlds, club: Club, told: TestClient, outsider: TestClient) {
  seen = standing(club.sue, club.mo)
  _ = worlds.secretly_either(
    owner: told,
    outsiders: [copy outsider, anonymous()],
    () => told.post_call(Server.calling.record_leaving(seen, lost_job)),
    () => told.post_call(Server.calling.record_leaving(seen, Reason { cause: :health, note: "" })),
  )
}

// The test can't make up a Standing that's current, or a Pair, so the scene tries these itself.
fn pry(outsider: TestClient, club: Club) {
  expect not outsider.send(Server.account.me()).is_secretary  // They're still signed in.
  seen = standing(club.sue, club.mo)
  _ = outsider.post_call(Server.calling.record(seen, :renewed))
  _ = outsider.post_call(Server.calling.record_leaving(seen, lost_job))
  _ = outsider.post_call(Server.calling.release(seen))
  _ = outsider.post_call(Server.calling.mark_paid(seen))
  _ = outsider.post_call(Server.calling.undo_and_release(seen))
  act_as_secretary(outsider, pair(club.mo, club.ann_id), [seen.value])
}

fn act_as_secretary(outsider: TestClient, wanted: Pair, finished: List<Standing> = []) {
  _ = outsider.post_call(Server.pairing.choose(wanted))
  _ = outsider.post_call(Server.pairing.confirm(Seen.of([wanted])))
  _ = outsider.post_call(Server.pairing.confirm_one(Seen.of(wanted)))
  _ = outsider.post_call(Server.welcome.ask(wanted))
  _ = outsider.post_call(Server.welcome.give(Seen.of([wanted])))
  _ = outsider.post_call(Server.welcome.give_one(Seen.of(wanted)))
  _ = outsider.post_call(Server.next_drive.start(Seen.of(finished)))
  untried = Standing { member_id: wanted.member_id, caller_id: none, status: :due, recorded: none }
  _ = outsider.post_call(Server.calling.undo_and_release(Seen.of(untried)))
}

// Has the volunteer use each of their mutations, so that the test has an example of it.
fn work_through_calls(sue: TestClient, volunteer: TestClient, volunteer_id: Str, name: Str) {
  ids = [1, 2, 3, 4].map(n => add_member(sue, "Friend {n} of {name}", "2027-03-10", "555 {name}"))
  offer(volunteer, 9, ids, welcomes: 5)
  for id in ids { sue.send(Server.pairing.choose(pair(id, volunteer_id))) }
  reason = Reason { cause: :cost, note: "Told {name} in confidence" }
  volunteer.send(Server.calling.record_leaving(seen_by(volunteer, ids[0]), reason))
  volunteer.send(Server.calling.record(seen_by(volunteer, ids[1]), :thinking))
  volunteer.send(Server.calling.release(seen_by(volunteer, ids[2])))
  volunteer.send(Server.ticks.set_known(ids[2], false))
  volunteer.send(Server.ticks.offer_again(ids[2]))
  sue.send(Server.calling.mark_paid(seen_by(volunteer, ids[3])))
  volunteer.send(Server.calling.undo_and_release(seen_by(volunteer, ids[3])))
}
