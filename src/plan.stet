// The suggestions for the drive as it stands. They aren't saved, so they're never out of date.
import ./matching { Need }
import ./state { State }
import ./terms { calls_held, calls_offered, comes_before, is_undecided, is_willing, needs_caller }

// Returns each suggested caller's id, by member.
pub fn suggestions(db: State) -> Map<Text, Text> {
  // A suggestion never pairs strangers, and never moves a confirmed call.
  claim every member_id, caller_id in result {
    db.ticks.row((member_id, caller_id)) is not none and db.calls.row(member_id) is none
  }

  // Nor is it for a member who has decided, or to a friend who has stepped down or handed it back.
  claim every member_id, caller_id in result {
    needs_caller(db, member_id) and is_willing(db, caller_id, member_id)
  }

  // A volunteer's confirmed and suggested calls together are within their limit.
  claim every _, caller_id in result {
    calls_held(db, caller_id) + result.values().count(id => id == caller_id)
      <= calls_offered(db, caller_id)
  }

  // Nobody is left waiting while a willing friend has a call to spare.
  claim every member_id: Text {
    every friend_id: Text {
      if needs_caller(db, member_id) and is_willing(db, friend_id, member_id) {
        result.has(member_id)
          or calls_held(db, friend_id) + result.values().count(id => id == friend_id)
            >= calls_offered(db, friend_id)
      }
    }
  }

  // Any other plan that reaches a member whom this one leaves out drops someone who comes first.
  claim every rival: Map<Text, Text> {
    if is_possible(db, rival) { is_no_fairer(db, rival, result) }
  }

  (wanted, free) = (needs(db), room(db))
  prove every rival: Map<Text, Text> {
    if is_possible(db, rival) { matching.is_possible(wanted, free, rival) }
  }

  matching.suggest(wanted, free)
}

// The secretary could confirm every call in this plan.
spec fn is_possible(db: State, plan: Map<Text, Text>) -> Bool {
  every member_id, caller_id in plan {
    needs_caller(db, member_id)
      and is_willing(db, caller_id, member_id)
      and calls_held(db, caller_id) + plan.values().count(id => id == caller_id)
        <= calls_offered(db, caller_id)
  }
}

spec fn is_no_fairer(db: State, rival: Map<Text, Text>, plan: Map<Text, Text>) -> Bool {
  every gained, _ in rival {
    plan.has(gained)
      or any dropped, _ in plan { comes_before(db, dropped, gained) and not rival.has(dropped) }
  }
}

// The ids of the undecided members who have no caller, with the least known first.
pub fn without_callers(db: State) -> List<Text> {
  claim every id: Text { result.has(id) == needs_caller(db, id) }
  claim result.all_distinct(id => id)
  claim every j in 0..result.size {
    every i in 0..j { comes_before(db, result[i], result[j]) }
  }

  matching.placing_order(needs(db))
}

fn needs(db: State) -> Map<Text, Need> {
  claim every id: Text { result.has(id) == is_undecided(db, id) }
  claim every id, need in result { is_need_of(db, id, need) }

  var found = Map<Text, Need>()
  for id in db.undecided_ids() { found[id] = need_of(db, id) }
  found
}

fn need_of(db: State, id: Text) -> Need {
  claim is_need_of(db, id, result)

  acquaintances = db.acquaintances(id)
  Need {
    acquaintance_count: acquaintances.size,
    friends: acquaintances.filter(friend => db.ticks.get((id, friend))?.will_call == true),
    due: db.members.get(id)?.due else panic("the id came from this table"),
    has_caller: db.calls.has(id),
  }
}

spec fn is_need_of(db: State, id: Text, need: Need) -> Bool {
  need.has_caller == (db.calls.row(id) is not none)
    and need.acquaintance_count == terms.acquaintance_count(db, id)
    and db.members.row(id)?.due == need.due
    and every friend: Text { need.friends.has(friend) == is_willing(db, friend, id) }
}

fn room(db: State) -> Map<Text, Size> {
  claim every id: Text {
    (result.get(id) else 0) == max(0, calls_offered(db, id) - calls_held(db, id))
  }

  var found = Map<Text, Size>()
  for id in db.volunteers.all().keys() { found[id] = db.room_of(id) }
  found
}
