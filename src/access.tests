import calls { Seen }
import server/access_test { Customer }
import server/scenarios { TestClient, anonymous }
import server/two_worlds
import ../share/answers { Reason }
import ../share/details { Details }
import ./account { signed_in }
import ./calling { Standing, club_with_calls, lost_job, seen_by }
import ./club { Club, add_member, day, offer }
import ./main { play }
import ./pairing { pair }
import ./people { invited }
import ./roster
import ./ticks

// This fails if a user can see or change what's another's, or use what's the secretary's. It finds
// each export by itself, so what the app is meant to share is listed here.
test "each route keeps users apart" with scenarios {
  set_time_limit(5m)
  access_test.run(play, set_up_users, [
    :shared("/_calls/reset/*"),
    :shared_reply("/_calls/overview/get"),  // It has the totals for the whole drive.
    // Every volunteer sees every name, and may tick it.
    :shared_reply("/_calls/ticks/list"),
    :shared_input("/_calls/ticks/set_known", "member_id"),
  ])
}

// The test above lets a `:shared` route send anything. This one plays a scene twice, changing only
// a secret, and fails if any route then sends an outsider something different.
test "only the secretary can tell what a volunteer's email address is" with scenarios {
  set_time_limit(5m)
  two_worlds.run(play, worlds => {
    (sue, (bo, _)) = (signed_in("sue"), invited("bo"))
    _ = worlds.secretly_either(
      owner: sue,
      outsiders: [bo, anonymous()],
      () => sue.post_call(Server.people.invite("Ann", "ann@example.com", :volunteer)),
      () => sue.post_call(Server.people.invite("Ann", "amy@example.com", :volunteer)),
    )
  })
}

// This is called for each of two users, on one server. If the test can't make an export work, it
// prints a line to add here, and a release waits for that.
fn set_up_users(name: Str) -> Customer {
  ((volunteer, volunteer_id), (signed_out, _)) = (invited(name), invited("old-{name}"))
  expect signed_out.post("/_calls/sign_out", "").status() == 204
  (sue, (leaver, leaver_id)) = (signed_in("sue"), invited("left-{name}", :secretary))
  work_through_calls(sue, volunteer, volunteer_id, name)
  work_through_calls(sue, leaver, leaver_id, "left-{name}")
  Customer {
    people: [volunteer],
    staff: [copy sue],
    staff_only: [
      "/_calls/next_drive/*", "/_calls/pairing/*", "/_calls/people/*", "/_calls/roster/*",
      "/_calls/welcome/*",
    ],
    refused: [(signed_out, "/_calls/account/me")],
    leavers: [(leaver, sue.new_call(Server.people.set_disabled(leaver_id, true)))],
  }
}

// Bo knows Mo too, but Ann has the call.
test "only the caller and the secretary can tell why a member left" with scenarios {
  set_time_limit(5m)
  two_worlds.run(play, worlds => {
    Club { ann, bo, mo, .. } = club_with_calls()
    seen = seen_by(ann, mo)
    _ = worlds.secretly_either(
      owner: ann,
      outsiders: [copy bo, anonymous()],
      () => ann.post_call(Server.calling.record_leaving(seen, lost_job)),
      () => ann.post_call(Server.calling.record_leaving(seen, Reason { cause: :health, note: "" })),
    )

    pry(bo, seen_by(ann, mo))
  })
}

test "a volunteer can't tell a member's phone number, even after ticking them" with scenarios {
  set_time_limit(5m)
  two_worlds.run(play, worlds => {
    (sue, (bo, _)) = (signed_in("sue"), invited("bo"))
    mo = Details { name: "Mo", phone: "555 0101", due: day("2027-03-10"), hint: "" }
    _ = worlds.secretly_either(
      owner: sue,
      outsiders: [copy bo, anonymous()],
      () => sue.post_call(Server.roster.add(mo)),
      () => sue.post_call(Server.roster.add(Details { ..mo, phone: "555 0199" })),
    )

    offer(bo, 1, [bo.send(Server.ticks.list()).rows[0].face.id])
  })
}

// The test can't make up a Standing that's current, so the scene tries these itself.
fn pry(outsider: TestClient, seen: Seen<Standing>) {
  _ = outsider.post_call(Server.calling.record(seen, :renewed))
  _ = outsider.post_call(Server.calling.record_leaving(seen, lost_job))
  _ = outsider.post_call(Server.calling.release(seen))
}

// Has the volunteer use each of their mutations, so that the test has an example of it.
fn work_through_calls(sue: TestClient, volunteer: TestClient, volunteer_id: Str, name: Str) {
  ids = [1, 2, 3].map(n => add_member(sue, "Friend {n} of {name}", "2027-03-10", "555 {name}"))
  offer(volunteer, 5, ids)
  for id in ids { sue.send(Server.pairing.choose(pair(id, volunteer_id))) }
  reason = Reason { cause: :cost, note: "Told {name} in confidence" }
  volunteer.send(Server.calling.record_leaving(seen_by(volunteer, ids[0]), reason))
  volunteer.send(Server.calling.record(seen_by(volunteer, ids[1]), :thinking))
  volunteer.send(Server.calling.release(seen_by(volunteer, ids[2])))
  volunteer.send(Server.ticks.set_known(ids[2], false))
}
