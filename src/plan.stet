// The suggestions for the drive as it stands. They aren't saved, so they're never out of date.
import ./matching { Need }
import ./state { State }
import ./terms { calls_held, calls_offered, is_undecided, is_willing, needs_caller }

// Returns each suggested caller's id, by member.
pub fn suggestions(db: State) -> Map<Text, Text> {
  // A suggestion never pairs strangers, and never moves a confirmed call.
  claim every member_id, caller_id in result {
    db.ticks.row((member_id, caller_id)) is not none and db.calls.row(member_id) is none
  }

  // Nor is it for a member who has decided, or to a friend who has stepped down or handed it back.
  claim every member_id, caller_id in result {
    needs_caller(db, member_id) and is_willing(db, caller_id, member_id)
  }

  // A volunteer's confirmed and suggested calls together are within their limit.
  claim every _, caller_id in result {
    calls_held(db, caller_id) + result.values().count(id => id == caller_id)
      <= calls_offered(db, caller_id)
  }

  matching.suggest(needs(db), room(db))
}

// The ids of the undecided members who have no caller, with the least known first.
pub fn without_callers(db: State) -> List<Text> {
  claim every id: Text { result.has(id) == needs_caller(db, id) }
  claim result.all_distinct(id => id)

  matching.placing_order(needs(db))
}

fn needs(db: State) -> Map<Text, Need> {
  claim every id: Text { result.has(id) == is_undecided(db, id) }
  claim every id, need in result { is_need_of(db, id, need) }

  var found = Map<Text, Need>()
  for id in db.undecided_ids() { found[id] = need_of(db, id) }
  found
}

fn need_of(db: State, id: Text) -> Need {
  claim is_need_of(db, id, result)

  acquaintances = db.acquaintances(id)
  Need {
    acquaintance_count: acquaintances.size,
    friends: acquaintances.filter(friend => db.ticks.get((id, friend))?.will_call == true),
    due: db.members.get(id)?.due else panic("the id came from this table"),
    has_caller: db.calls.has(id),
  }
}

spec fn is_need_of(db: State, id: Text, need: Need) -> Bool {
  need.has_caller == (db.calls.row(id) is not none)
    and every friend: Text { need.friends.has(friend) == is_willing(db, friend, id) }
}

fn room(db: State) -> Map<Text, Size> {
  claim every id: Text {
    (result.get(id) else 0) == max(0, calls_offered(db, id) - calls_held(db, id))
  }

  var found = Map<Text, Size>()
  for id in db.volunteers.all().keys() { found[id] = db.room_of(id) }
  found
}
