// Clears away a year's answers, and keeps the ticks, so that nobody has to enter them again.
import calls { Seen }
import server/backend { Staff }
import ./access
import ./calling { Standing }
import ./roster
import ./state { Member, State }
import ./terms

export query finished(secretary: Staff, db: State) -> List<Standing> { decided(db, secretary) }

fn decided(db: State, secretary: Staff) -> List<Standing> {
  standings = access.all_members(db, secretary).map(((id, _)) => calling.standing_of(db, id))
  standings.filter(standing => standing.status.is_decided())
}

export mutation start(secretary: Staff, edit db: State, seen: Seen<List<Standing>>) {
  claim every id: Text {
    (old db).outcomes.row(id)?.status is some(:renewed | :left)
      or terms.is_undisturbed(old db, db, id)
  }

  standings = decided(db, secretary)
  seen.check_unchanged(standings)
  close_all(edit db, standings)
}

fn close_all(edit db: State, standings: [Standing]) {
  claim only_clears(old db, db)

  for standing in standings {
    invariant only_clears(old db, db)

    id = standing.member_id
    if standing.status is :left { roster.erase(edit db, id) } else { roll_over(edit db, id) }
  }
}

fn roll_over(edit db: State, id: Text) {
  member = db.members.get(id) else panic("the id came from this table")
  due = member.due.plus_months(12)
    else fail calls.invalid("{member.name}'s due date is too far ahead. Correct it first.")
  db.members.put(id, Member { ..member, due })
  db.calls.remove(id)
  db.outcomes.remove(id)
  db.reasons.remove(id)
}

// What the proofs of State's rules need to know. A member's call, outcome and reason go together,
// and their ticks and hand-backs only go with them.
spec fn only_clears(before: State, after: State) -> Bool {
  calls_go_whole = every id: Text {
    (after.calls.row(id) is none
        and after.outcomes.row(id) is none
        and after.reasons.row(id) is none)
      or (identical(after.calls.row(id), before.calls.row(id))
        and identical(after.outcomes.row(id), before.outcomes.row(id))
        and identical(after.reasons.row(id), before.reasons.row(id)))
  }

  ticks_go_with_members = every key: (Text, Text) {
    identical(after.ticks.row(key), before.ticks.row(key))
      or (after.ticks.row(key) is none
        and after.members.row(key.0) is none
        and after.calls.row(key.0) is none)
  }

  hand_backs_go_with_members = every key: (Text, Text) {
    identical(after.hand_backs.row(key), before.hand_backs.row(key))
      or (after.hand_backs.row(key) is none and after.members.row(key.0) is none)
  }

  members_go_whole = every id: Text {
    before.members.row(id) is none
      or after.members.row(id) is not none
      or terms.is_forgotten(after, id)
  }

  identical(after.volunteers, before.volunteers)
    and members_go_whole
    and calls_go_whole
    and ticks_go_with_members
    and hand_backs_go_with_members
}
