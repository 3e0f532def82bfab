// The suggestions for the drive as it stands. They aren't saved, so they're never out of date.
import ./matching { Need }
import ./state { State }

// Returns each suggested caller's id, by member.
pub fn suggestions(db: State) -> Map<Text, Text> {
  // A suggestion never pairs strangers, and never moves a confirmed call.
  claim every member_id, caller_id in result {
    db.ticks.row((member_id, caller_id)) is not none and db.calls.row(member_id) is none
  }

  // A volunteer's confirmed and suggested calls together are within their limit.
  claim every _, caller_id in result {
    db.call_count(caller_id) + result.values().count(id => id == caller_id)
      <= db.limit_of(caller_id)
  }

  matching.suggest(needs(db), room(db))
}

// The ids of the undecided members who have no caller, with the least known first.
pub fn without_callers(db: State) -> List<Text> { matching.placing_order(needs(db)) }

fn needs(db: State) -> Map<Text, Need> {
  claim every id, need in result {
    need.has_caller == (db.calls.row(id) is not none)
      and every friend in need.friends { db.ticks.row((id, friend)) is not none }
  }

  var found = Map<Text, Need>()
  for id in db.undecided_ids() { found[id] = need_of(db, id) }
  found
}

fn need_of(db: State, id: Text) -> Need {
  claim result.has_caller == (db.calls.row(id) is not none)
  claim every friend in result.friends { db.ticks.row((id, friend)) is not none }

  acquaintances = db.acquaintances(id)
  Need {
    acquaintance_count: acquaintances.size,
    friends: acquaintances.filter(friend => db.ticks.get((id, friend))?.will_call == true),
    due: db.members.get(id)?.due else panic("the id came from this table"),
    has_caller: db.calls.has(id),
  }
}

fn room(db: State) -> Map<Text, Size> {
  claim every id, free in result { free == db.room_of(id) }

  var found = Map<Text, Size>()
  for id in db.volunteers.all().keys() { found[id] = db.room_of(id) }
  found
}
