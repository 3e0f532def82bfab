import test_tabs { css }
import server/scenarios { TestClient }
import ./calling
import ./club { Club, club_with_calls }
import ./main { play }
import ./pairing
import ./steps { add_member, lost_job, pair, renew, seen_by, start_next }
import ./ticks
import ./users { signed_in }

test "the next drive keeps those who renewed, drops those who left, and leaves the rest alone"
    with scenarios, test_tabs {
  play(() => {
    Club { sue, ann, mo, ned, una, .. } = club_with_calls()
    ann.send(Server.calling.record(seen_by(ann, mo), :renewed))
    sue.open_tab("/members/{una}").click("Una is renewing")
    earlier = Seen.of(sue.send(Server.next_drive.finished()))
    expect ann.send(Server.next_drive.start(earlier)) fails e and e.kind is :forbidden
    ann.send(Server.calling.record_leaving(seen_by(ann, ned), lost_job))
    expect sue.send(Server.next_drive.start(earlier)) fails e and e.code == "changed_elsewhere"

    tab = sue.open_tab("/")
    tab.click("Next year's drive")
    expect tab.texts(css(".stats dt + dd")) == ["2", "1"]
    tab.click("Start the next drive")
    tab.click("Clear them")
    rows = sue.send(Server.roster.list())
    expect rows.map(row => "{row.name} {row.due} {row.known_by} {row.status.name} {row.caller}")
      == [
        "Una 2028-03-01 0 due ",
        "Quin 2027-04-10 2 due ",
        "Mo 2028-03-10 2 due ",
        "Pat 2027-03-20 1 due bo",
      ]
  })
}

fn due_dates(sue: TestClient) -> List<Text> {
  sue.send(Server.roster.list()).map(row => "{row.due}")
}

test "hand-backs, limits and the news of an unfinished call last into the next drive"
    with scenarios {
  play(() => {
    Club { sue, ann, bo, ann_id, mo, ned, pat, .. } = club_with_calls()
    for id in [copy mo, copy ned] { ann.send(Server.calling.release(seen_by(ann, id))) }
    bo.send(Server.calling.record(seen_by(bo, pat), :thinking))
    renew(sue, mo)
    start_next(sue)

    offered = ann.send(Server.ticks.list())
    expect offered.offer.limit == 2
    expect offered.rows.filter(row => row.is_handed_back).map(row => row.face.name) == ["Mo", "Ned"]
    expect sue.send(Server.pairing.choose(pair(mo, ann_id))) fails e
      and e.message == "ann has handed this call back."
    expect seen_by(bo, pat).value.status is :thinking
  })
}

test "a member who is due on February 29 is due on February 28 from then on" with scenarios {
  play(() => {
    sue = signed_in("sue")
    ids = [add_member(sue, "Mo", "2028-02-29"), add_member(sue, "Ned", "2028-03-01")]
    for year in 2029..=2032 {
      for id in ids { renew(sue, id) }
      start_next(sue)
      expect due_dates(sue) == ["{year}-02-28", "{year}-03-01"]
    }
  })
}

test "a due date that has no next year stops the next drive, and nothing is cleared"
    with scenarios {
  play(() => {
    sue = signed_in("sue")
    renew(sue, add_member(sue, "Mo", "2027-03-10"))
    renew(sue, add_member(sue, "Ned", "9999-03-10"))
    expect start_next(sue) fails e and e.message.starts_with("Ned's due date is too far ahead.")
    expect due_dates(sue) == ["2027-03-10", "9999-03-10"]
    expect sue.send(Server.next_drive.finished()).size == 2
  })
}
