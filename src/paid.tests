// A member who pays before being rung doesn't use up a call.
import calls { Seen }
import tasks
import server/scenarios { TestClient, anonymous, kill, start, wait }
import ./calling { Standing, lost_job, seen_by, sheet_of }
import ./club { Club, add_member, day, offer }
import ./main { play }
import ./next_drive { start_next }
import ./pairing { call_counts, confirm_all, pair, suggested_pairs }
import ./people
import ./roster
import ./ticks
import ./welcome { club_with_a_welcome, give_all, planned_pairs }

with scenarios

// Ann has Ned and Una's welcome, and Bo has Pat, so both are full. Mo and Quin wait. The mail about
// those calls has gone.
fn full_club() -> Club {
  club = club_with_a_welcome()
  offer(club.sue, 0)
  confirm_all(club.sue)
  give_all(club.sue)
  wait(1m)
  club
}

fn standing(sue: TestClient, id: Text) -> Seen<Standing> {
  Seen.of(sue.send(Server.roster.one(id)).sheet.standing)
}

pub fn mark_paid(sue: TestClient, id: Text) {
  sue.send(Server.calling.mark_paid(standing(sue, id)))
}

pub fn undo(sue: TestClient, id: Text) { sue.send(Server.calling.record(standing(sue, id), :due)) }

// The names on the suggestions screen that have no suggestion.
fn waiting(sue: TestClient) -> List<Text> {
  candidates = sue.send(Server.pairing.board()).candidates
  candidates.filter(member => member.suggested is none).map(member => member.name)
}

test "a waived welcome makes room for a stranger, and a friend's call makes room for a friend" {
  is_welcome = each(true, false)
  play(() => {
    Club { sue, ann_id, mo, ned, una, .. } = full_club()
    vi = add_member(sue, "Vi", "2027-03-22")
    expect planned_pairs(sue).is_empty()
    if is_welcome {
      mark_paid(sue, una)
      expect planned_pairs(sue) == [pair(vi, ann_id)] and waiting(sue) == ["Mo", "Quin"]
    } else {
      mark_paid(sue, ned)
      expect planned_pairs(sue).is_empty() and suggested_pairs(sue) == [pair(mo, ann_id)]
    }
  })
}

test "only the secretary marks a member, who needn't have a caller" {
  play(() => {
    Club { sue, bo, mo, pat, .. } = full_club()
    attempt = Server.calling.mark_paid(seen_by(bo, pat))
    expect bo.send(attempt) fails e and e.kind is :forbidden
    expect anonymous().send(attempt) fails e and e.kind is :signed_out
    expect sheet_of(bo, pat).standing.status is :due

    mark_paid(sue, mo)
    expect standing(sue, mo).value.status is :renewed
    expect suggested_pairs(sue).is_empty() and waiting(sue) == ["Quin"]
  })
}

test "a member who paid already has renewed when the next drive starts" {
  play(() => {
    Club { sue, ann, bo_id, ned, pat, una, .. } = full_club()
    mark_paid(sue, pat)
    start_next(sue)
    sheet = sue.send(Server.roster.one(pat)).sheet
    expect sheet.details.due == day("2028-03-20") and sheet.standing.status is :due
    expect suggested_pairs(sue) == [pair(pat, bo_id)]
    expect ann.send(Server.calling.mine()).sheets.map(held => held.standing.member_id) == [ned, una]
  })
}

test "a waived call survives a restart, and its caller can't untick the member or hand it back" {
  play(() => {
    Club { sue, bo, pat, .. } = full_club()
    mark_paid(sue, pat)
    kill()
    start([])
    expect call_counts(sue) == [2, 0, 0]
    expect bo.send(Server.ticks.set_known(pat, false)) fails e
      and e.message.starts_with("You're Pat's caller.")
    expect bo.send(Server.calling.release(seen_by(bo, pat))) fails e
      and e.message.contains("is finished")
  })
}

test "if the caller records an answer as the secretary marks the member, only one is saved" {
  play(() => {
    Club { sue, bo, pat, .. } = full_club()
    seen = seen_by(bo, pat)
    simulate(only: [], () => {
      attempts = [
        (copy sue, Server.calling.mark_paid(seen)),
        (copy bo, Server.calling.record(seen, :renewed)),
      ]
      is_saved = tasks.map_index(2, i => attempts[i].0.post_call(attempts[i].1).status() == 200)
      expect is_saved[0] != is_saved[1] and call_counts(sue) == [2, Int(is_saved[1]), 0]
    })
  })
}

// ## Undoing it

test "no new answer is saved once the caller's room has been used or withdrawn" {
  is_used = each(true, false)
  play(() => {
    Club { sue, bo, pat, .. } = full_club()
    mark_paid(sue, pat)
    if is_used { confirm_all(sue) } else { offer(bo, 0) }
    seen = seen_by(bo, pat)
    for attempt in [
      Server.calling.record(seen, :due),
      Server.calling.record(seen, :renewed),
      Server.calling.record_leaving(seen, lost_job),
    ] {
      expect sue.send(attempt) fails e
        and e.message == "bo no longer has room for this call, so nothing was changed."
    }

    expect sheet_of(bo, pat).standing == seen.value
    offer(bo, 2)
    undo(sue, pat)
    expect sheet_of(bo, pat).standing.status is :due and call_counts(sue)[1] == 1 + Int(is_used)
  })
}

test "a welcome is only reopened within the offer of welcomes, though there's room for a call" {
  fate = each("used", "lowered", "left blank")
  play(() => {
    Club { sue, ann, una, .. } = full_club()
    _ = add_member(sue, "Vi", "2027-03-22")
    offer(ann, 5, welcomes: 1)
    mark_paid(sue, una)
    match fate {
      "used" => give_all(sue)
      "lowered" => offer(ann, 5, welcomes: 0)
      else => offer(ann, 5, welcomes: none)
    }

    expect undo(sue, una) fails e and e.message.starts_with("ann no longer has room")
    offer(ann, 5, welcomes: 2)
    undo(sue, una)
    expect sheet_of(ann, una).is_welcome and sheet_of(ann, una).standing.status is :due
  })
}

test "a reopened call stays with its caller, though they've stepped down or a friend is free" {
  play(() => {
    Club { sue, bo, ann_id, una, .. } = full_club()
    offer(bo, 2, [una])
    _ = sue.send(Server.people.set_disabled(ann_id, true))
    mark_paid(sue, una)
    undo(sue, una)
    expect standing(sue, una).value.caller_id == ann_id
  })
}

test "if Undo and a confirmation race for the same room, only one gets it" {
  play(() => {
    Club { sue, bo, bo_id, mo, pat, .. } = full_club()
    mark_paid(sue, pat)
    attempts = [
      (copy sue, Server.pairing.confirm_one(Seen.of(pair(mo, bo_id)))),
      (copy bo, Server.calling.record(seen_by(bo, pat), :due)),
    ]

    simulate(only: [], () => {
      statuses = tasks.map_index(2, i => attempts[i].0.post_call(attempts[i].1).status())
      expect statuses.count(status => status == 200) == 1 and statuses.all(status => status < 500)
      expect call_counts(sue) == [2, 1, 0]
    })
  })
}
