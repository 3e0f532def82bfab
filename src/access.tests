import server/access_test { Customer }
import server/scenarios { anonymous }
import server/two_worlds
import ./account { signed_in }
import ./club { add_member, offer }
import ./main { play }
import ./pairing { pair }
import ./people { invited }

// This fails if a user can see or change what's another's, or use what's the secretary's. It finds
// each export by itself, so what the app is meant to share is listed here.
test "each route keeps users apart" with scenarios {
  set_time_limit(5m)
  access_test.run(play, set_up_users, [
    :shared("/_calls/reset/*"),
    // Every volunteer sees every name, and may tick it.
    :shared_reply("/_calls/ticks/list"),
    :shared_input("/_calls/ticks/set_known", "member_id"),
  ])
}

// The test above lets a `:shared` route send anything. This one plays a scene twice, changing only
// a secret, and fails if any route then sends an outsider something different.
test "only the secretary can tell what a volunteer's email address is" with scenarios {
  set_time_limit(5m)
  two_worlds.run(play, worlds => {
    (sue, (bo, _)) = (signed_in("sue"), invited("bo"))
    _ = worlds.secretly_either(
      owner: sue,
      outsiders: [bo, anonymous()],
      () => sue.post_call(Server.people.invite("Ann", "ann@example.com", :volunteer)),
      () => sue.post_call(Server.people.invite("Ann", "amy@example.com", :volunteer)),
    )
  })
}

// This is called for each of two users, on one server. If the test can't make an export work, it
// prints a line to add here, and a release waits for that.
fn set_up_users(name: Str) -> Customer {
  ((volunteer, volunteer_id), (signed_out, _)) = (invited(name), invited("old-{name}"))
  expect signed_out.post("/_calls/sign_out", "").status() == 204
  (sue, (leaver, leaver_id)) = (signed_in("sue"), invited("left-{name}", :secretary))
  member_id = add_member(sue, "Friend of {name}", "2027-03-10", "555 {name}")
  offer(volunteer, 3, [member_id])
  sue.send(Server.pairing.choose(pair(member_id, volunteer_id)))
  Customer {
    people: [volunteer],
    staff: [copy sue],
    staff_only: ["/_calls/pairing/*", "/_calls/people/*", "/_calls/roster/*", "/_calls/welcome/*"],
    refused: [(signed_out, "/_calls/account/me")],
    leavers: [(leaver, sue.new_call(Server.people.set_disabled(leaver_id, true)))],
  }
}
