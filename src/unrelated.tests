// No unrelated change reveals a reason, erases one or ends a call.
import calls { Edit, ExportCall, Seen }
import test_tabs { css }
import server/scenarios { TestClient, anonymous, checkpoint, served_routes, stored_rows, wait }
import ../share/answers { Offer, Reason }
import ../share/details { Details }
import ./account
import ./calling { Standing }
import ./club { Club, club_with_calls }
import ./main { play }
import ./next_drive
import ./pairing
import ./people
import ./reset
import ./roles { Role }
import ./roster
import ./steps { add_member, confirm_all, day, offer, pair, seen_by, sheet_of, standing }
import ./ticks
import ./users { id_of, invited, mailed_code, signed_in }
import ./welcome

with scenarios

const bad_knee = Reason { cause: :health, note: "Bad knee" }

fn correct_phone(sue: TestClient, id: Text) {
  saved = sue.send(Server.roster.one(id)).sheet.details
  _ = sue.send(Server.roster.update(id, Edit.of(saved, Details { ..saved, phone: "555 0199" })))
}

test "correcting a member's number shows their reason to nobody new" with test_tabs {
  play(() => {
    Club { sue, ann, bo, mo, .. } = club_with_calls()
    tab = bo.open_tab("/who-i-know")
    ann.send(Server.calling.record_leaving(seen_by(ann, mo), bad_knee))
    correct_phone(sue, mo)
    wait(15s)
    ann.send(Server.calling.record(seen_by(ann, mo), :due))
    wait(15s)
    expect tab.is_visible("Tuesday doubles")
    for screen in ["Overview", "My calls"] { tab.click(screen) }
    expect not tab.received_text().contains(bad_knee.note)
  })
}

test "correcting a member's number keeps their reason" {
  play(() => {
    Club { sue, ann, mo, .. } = club_with_calls()
    ann.send(Server.calling.record_leaving(seen_by(ann, mo), bad_knee))
    correct_phone(sue, mo)
    expect sheet_of(ann, mo).reason == bad_knee
    expect sue.send(Server.roster.one(mo)).sheet.reason == bad_knee
  })
}

test "a secretary who is demoted keeps their call" with test_tabs {
  play(() => {
    (sue, (tom, tom_id)) = (signed_in("sue"), invited("tom", :secretary))
    offer(tom, 1, [add_member(sue, "Ned", "2027-03-10")])
    confirm_all(sue)
    _ = sue.send(Server.people.set_role(tom_id, :volunteer))
    expect tom.open_tab("/calls").texts(css(".call .person strong")) == ["Ned"]
    expect sue.send(Server.pairing.board()).candidates.is_empty()
  })
}

// ## Every mutation

// Who is calling each of these members, how it went, and why.
fn news_of(sue: TestClient, ids: [Text]) -> List<(Standing, Reason?)> {
  sheets = ids.map(id => sue.send(Server.roster.one(id)).sheet)
  sheets.map(sheet => (sheet.standing, sheet.reason))
}

// `paths` are the routes that have been tried.
data Watch { sue: TestClient, ids: List<Text>, paths: Set<Text> = Set() }

// Sends a call that has to work, and to leave the watched members and their reasons alone.
fn Watch.send<T: Owned>(edit self, client: TestClient, call: ExportCall<T>) {
  (earlier, reply) = (news_of(@sue, @ids), client.post_call(call))
  expect (call.path, reply.status()) == (call.path, 200)
  expect (call.path, news_of(@sue, @ids)) == (call.path, earlier)
  expect not reply.contains(bad_knee.note)
  expect stored_rows().all(row => row.table == "reasons" or not row.value.contains(bad_knee.note))
  @paths.add(call.path)
}

// The queries, and the library's own routes.
const other_routes: List<Text> = [
  "account/has_secretary", "account/me", "calling/mine", "live", "next_drive/finished",
  "overview/get", "pairing/board", "people/list", "roster/list", "roster/one", "session",
  "sign_out", "ticks/list", "welcome/list",
]

// Tom is calling Ned, and was told why Mo left. The others are for the mutations to work on.
test "no mutation disturbs a call or a reason that it isn't about" {
  role: Role = each(:secretary, :volunteer)
  set_time_limit(5m)
  play(() => {
    (sue, (tom, tom_id), since) = (signed_in("sue"), invited("tom", role), checkpoint())
    names: List<Text> = ["Mo", "Ned", "Pat", "Quin", "Rex", "Sam", "Una", "Yul", "Zoe"]
    ids = names.map(name => add_member(sue, name, "2027-03-10"))
    [mo, ned, pat, quin, rex, sam, una, yul, zoe] = ids else panic("there are nine")
    offer(tom, 9, [mo, ned])
    confirm_all(sue)
    tom.send(Server.calling.record_leaving(standing(sue, mo), bad_knee))
    var watch = Watch { sue, ids: [mo, ned] }

    watch.send(tom, Server.account.rename(Edit.of("tom", "Tom")))
    offered = tom.send(Server.ticks.list()).offer
    watch.send(tom, Server.ticks.set_offer(Edit.of(offered, Offer { limit: 8, welcome_limit: 3 })))
    for id in [mo, ned, pat, quin, rex] { watch.send(tom, Server.ticks.set_known(id, true)) }
    watch.send(sue, Server.pairing.choose(pair(pat, tom_id)))
    watch.send(sue, Server.pairing.confirm_one(Seen.of(pair(quin, tom_id))))
    watch.send(sue, Server.pairing.confirm(Seen.of([pair(rex, tom_id)])))
    watch.send(sue, Server.calling.mark_paid(standing(sue, sam)))
    watch.send(sue, Server.welcome.ask(pair(una, tom_id)))
    watch.send(sue, Server.welcome.give_one(Seen.of(pair(yul, tom_id))))
    watch.send(sue, Server.welcome.give(Seen.of([pair(zoe, tom_id)])))
    watch.send(tom, Server.calling.record(standing(sue, pat), :renewed))
    watch.send(tom, Server.calling.record_leaving(standing(sue, quin), bad_knee))
    watch.send(sue, Server.calling.mark_paid(standing(sue, yul)))
    watch.send(tom, Server.calling.record(standing(sue, yul), :due))
    watch.send(sue, Server.calling.mark_paid(standing(sue, zoe)))
    watch.send(tom, Server.calling.undo_and_release(standing(sue, zoe)))
    watch.send(tom, Server.calling.release(standing(sue, rex)))
    watch.send(tom, Server.ticks.set_known(rex, false))
    for id in [mo, ned, rex] { watch.send(tom, Server.ticks.offer_again(id)) }

    watch.send(sue, Server.roster.remove(standing(sue, una)))
    watch.send(sue, Server.roster.add(Details {
      name: "Vi",
      phone: "",
      due: day("2027-03-10"),
      hint: "",
    }))

    watch.send(sue, Server.roster.add_pasted("Mo\nNed\nWes", day("2027-04-10")))
    for id in [mo, ned] {
      saved = sue.send(Server.roster.one(id)).sheet.details
      watch.send(sue, Server.roster.update(id, Edit.of(saved, Details { ..saved, phone: "555" })))
    }

    watch.send(sue, Server.people.invite("Xan", "xan@example.com", :volunteer))
    watch.send(sue, Server.people.withdraw(id_of(sue, "xan")))
    watch.send(tom, Server.account.change_password("a-password", "another-password"))
    asked = checkpoint()
    watch.send(anonymous(), Server.reset.send_link("tom@example.com"))
    watch.send(anonymous(), Server.reset.set_password(mailed_code("tom", asked), "a-password"))
    watch.send(anonymous(), Server.account.sign_in("tom@example.com", "a-password"))
    for is_disabled in [true, false] {
      watch.send(sue, Server.people.set_disabled(tom_id, is_disabled))
    }

    for given in Role.all { watch.send(sue, Server.people.set_role(tom_id, given)) }

    watch.ids = [ned]  // The next drive removes Mo.
    watch.send(sue, Server.next_drive.start(Seen.of(sue.send(Server.next_drive.finished()))))
    expect since.places_reached(bad_knee.note).is_empty()

    // A new export has to be tried above, or listed as a query.
    paths = served_routes().map(((_, path)) => path).filter(path => path.starts_with("/_calls/"))
    expect paths.filter(path => not watch.paths.has(path)).sorted()
      == other_routes.map(name => "/_calls/{name}")
  })
}
