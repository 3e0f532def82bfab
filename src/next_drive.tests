import test_tabs { css }
import server/scenarios
import ./calling { club_with_calls, lost_job, seen_by }
import ./club { Club }
import ./main { play }

test "the next drive keeps those who renewed, drops those who left, and leaves the rest alone"
    with scenarios, test_tabs {
  play(() => {
    Club { sue, ann, mo, ned, una, .. } = club_with_calls()
    ann.send(Server.calling.record(seen_by(ann, mo), :renewed))
    sue.open_tab("/members/{una}").click("Una is renewing")
    earlier = Seen.of(sue.send(Server.next_drive.finished()))
    expect ann.send(Server.next_drive.start(earlier)) fails e and e.kind is :forbidden
    ann.send(Server.calling.record_leaving(seen_by(ann, ned), lost_job))
    expect sue.send(Server.next_drive.start(earlier)) fails e and e.code == "changed_elsewhere"

    tab = sue.open_tab("/")
    tab.click("Next year's drive")
    expect tab.texts(css(".stats dt + dd")) == ["2", "1"]
    tab.click("Start the next drive")
    tab.click("Clear them")
    rows = sue.send(Server.roster.list())
    expect rows.map(row => "{row.name} {row.due} {row.known_by} {row.status.name} {row.caller}")
      == [
        "Una 2028-03-01 0 due ",
        "Quin 2027-04-10 2 due ",
        "Mo 2028-03-10 2 due ",
        "Pat 2027-03-20 1 due bo",
      ]
  })
}
