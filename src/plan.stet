// The suggestions and the planned welcomes for the drive as it stands. They aren't saved, so
// they're never out of date.
part plan_proof
part plan_stability

import ./matching { Need, Quota }
import ./state { PhoneCall, State }
import ./terms {
  calls_held, calls_left, calls_offered, comes_before, is_undecided, is_willing, needs_caller,
  nobody_knows, welcomes_held, welcomes_left, welcomes_offered,
}

// Returns the calls that confirming both lists would save, by member.
pub fn calls(db: State) -> Map<Text, PhoneCall> {
  // A suggestion never pairs strangers, a planned welcome is only for a member whom nobody knows,
  // and neither moves a confirmed call.
  claim every member_id, call in result {
    db.calls.row(member_id) is none
      and if call.is_welcome {
        nobody_knows(db, member_id)
      } else {
        db.ticks.row((member_id, call.caller_id)) is not none
      }
  }

  // Nor is either for a member who has decided, or to someone who has stepped down or handed it
  // back.
  claim every member_id, call in result {
    needs_caller(db, member_id) and suits(db, member_id, call)
  }

  // Each would count toward its caller's limit.
  claim every _, call in result { call.waiver is none }

  // Even if both lists are confirmed in full, nobody passes their limit or their offer of welcomes.
  claim every _, call in result { is_within_offer(db, result, call) }

  // Nobody is left waiting while a willing friend has a call to spare. One that's planned for a
  // welcome isn't spare.
  claim leaves_no_friend_idle(db, result)

  // Any other plan that reaches a member whom this one leaves out drops someone who comes first.
  claim every rival: Map<Text, PhoneCall> {
    if is_possible(db, rival) { is_no_fairer(db, rival, result) }
  }

  (wanted, free) = (needs(db), room(db))
  places = matching.suggest(wanted, free)
  planned = calls_for(places, wanted)
  proof plan_is_possible(db, wanted, free, places, planned)
  proof plan_is_full(db, wanted, free, places, planned)
  proof plan_is_fairest(db, wanted, free, places, planned)

  planned
}

fn calls_for(places: Map<Text, Quota>, wanted: Map<Text, Need>) -> Map<Text, PhoneCall> {
  proved require every id, quota in places {
    wanted.get(id) is some(need) and (quota.allows_welcomes or need.acquaintance_count != 0)
  }

  claim is_made_from(places, wanted, result) and every _, call in result { call.waiver is none }

  var planned = Map<Text, PhoneCall>()
  (ids, quotas) = (places.keys(), places.values())
  for at, id in ids {
    invariant every other: Text { planned.has(other) == ids[..at].has(other) }
    invariant every other, call in planned {
      places.get(other)?.volunteer_id == call.caller_id
        and call.is_welcome == (wanted.get(other)?.acquaintance_count == 0)
        and call.waiver is none
    }

    invariant every volunteer_id: Text {
      welcomes = quotas[..at].count(quota => quota == Quota { volunteer_id, allows_welcomes: true })
      others = quotas[..at].count(quota => quota == Quota { volunteer_id, allows_welcomes: false })
      call_count(planned, volunteer_id) == welcomes + others
        and welcome_count(planned, volunteer_id) <= welcomes
    }

    is_welcome = wanted[id].acquaintance_count == 0
    planned[id] = PhoneCall { caller_id: quotas[at].volunteer_id, is_welcome }
  }

  planned
}

// Returns the member's caller in one of the plan's two lists.
pub fn caller_in(planned: Map<Text, PhoneCall>, member_id: Str, is_welcome: Bool) -> Text? {
  call = try planned.get(member_id)
  if call.is_welcome == is_welcome { call.caller_id } else { none }
}

spec fn suits(db: State, member_id: Text, call: PhoneCall) -> Bool {
  if call.is_welcome {
    nobody_knows(db, member_id) and terms.would_welcome(db, call.caller_id, member_id)
  } else {
    is_willing(db, call.caller_id, member_id)
  }
}

spec fn call_count(plan: Map<Text, PhoneCall>, id: Text) -> Int {
  plan.values().count(call => call.caller_id == id)
}

spec fn welcome_count(plan: Map<Text, PhoneCall>, id: Text) -> Int {
  plan.values().count(call => call.caller_id == id and call.is_welcome)
}

spec fn is_within_offer(db: State, plan: Map<Text, PhoneCall>, call: PhoneCall) -> Bool {
  id = call.caller_id
  calls_held(db, id) + call_count(plan, id) <= calls_offered(db, id)
    and (not call.is_welcome
      or welcomes_held(db, id) + welcome_count(plan, id) <= welcomes_offered(db, id))
}

spec fn leaves_no_friend_idle(db: State, plan: Map<Text, PhoneCall>) -> Bool {
  every member_id: Text {
    every friend_id: Text {
      if needs_caller(db, member_id) and is_willing(db, friend_id, member_id) {
        plan.has(member_id)
          or calls_held(db, friend_id) + call_count(plan, friend_id) >= calls_offered(db, friend_id)
      }
    }
  }
}

// The secretary could confirm every call in this plan.
spec fn is_possible(db: State, plan: Map<Text, PhoneCall>) -> Bool {
  every member_id, call in plan {
    needs_caller(db, member_id) and suits(db, member_id, call) and is_within_offer(db, plan, call)
  }
}

spec fn is_no_fairer(db: State, rival: Map<Text, PhoneCall>, plan: Map<Text, PhoneCall>) -> Bool {
  every gained, _ in rival {
    plan.has(gained)
      or any dropped, _ in plan { comes_before(db, dropped, gained) and not rival.has(dropped) }
  }
}

// The ids of the undecided members who have no caller, with the least known first.
pub fn without_callers(db: State) -> List<Text> {
  claim every id: Text { result.has(id) == needs_caller(db, id) }
  claim result.all_distinct(id => id)
  claim every j in 0..result.size {
    every i in 0..j { comes_before(db, result[i], result[j]) }
  }

  matching.placing_order(needs(db))
}

fn needs(db: State) -> Map<Text, Need> {
  claim every id: Text { result.has(id) == is_undecided(db, id) }
  claim every id, need in result { is_need_of(db, id, need) }

  active_ids = db.volunteers.all().keys().filter(id => db.is_active(id))
  var found = Map<Text, Need>()
  for id in db.undecided_ids() { found[id] = need_of(db, id, active_ids) }
  found
}

fn need_of(db: State, id: Text, active_ids: [Text]) -> Need {
  proved require every other: Text { active_ids.has(other) == terms.is_active(db, other) }
  claim is_need_of(db, id, result)

  acquaintances = db.acquaintances(id)
  quotas = if acquaintances.is_empty() {
    quotas_of(active_ids.filter(other => not db.has_handed_back(other, id)), allows_welcomes: true)
  } else {
    // A friend's welcomes are used last, in case a stranger has to be moved there.
    friends = acquaintances.filter(friend => db.will_call_as_friend(friend, id))
    quotas_of(friends, allows_welcomes: false) + quotas_of(friends, allows_welcomes: true)
  }

  Need {
    acquaintance_count: acquaintances.size,
    quotas,
    due: db.members.get(id)?.due else panic("the id came from this table"),
    has_caller: db.calls.has(id),
  }
}

fn quotas_of(ids: [Text], allows_welcomes: Bool) -> List<Quota> {
  claim every quota: Quota {
    result.has(quota) == (ids.has(quota.volunteer_id) and quota.allows_welcomes == allows_welcomes)
  }

  ids.map(volunteer_id => Quota { volunteer_id, allows_welcomes })
}

spec fn is_need_of(db: State, id: Text, need: Need) -> Bool {
  need.has_caller == (db.calls.row(id) is not none)
    and need.acquaintance_count == terms.acquaintance_count(db, id)
    and (need.acquaintance_count == 0) == nobody_knows(db, id)
    and db.members.row(id)?.due == need.due
    and every quota: Quota { need.quotas.has(quota) == may_use(db, id, quota) }
}

spec fn may_use(db: State, member_id: Text, quota: Quota) -> Bool {
  if nobody_knows(db, member_id) {
    quota.allows_welcomes and terms.would_welcome(db, quota.volunteer_id, member_id)
  } else {
    is_willing(db, quota.volunteer_id, member_id)
  }
}

fn room(db: State) -> Map<Quota, Size> {
  claim every quota: Quota { (result.get(quota) else 0) == size_of(db, quota) }

  var found = Map<Quota, Size>()
  ids = db.volunteers.all().keys()
  for at, volunteer_id in ids {
    invariant every quota: Quota {
      (found.get(quota) else 0)
        == if ids[..at].has(quota.volunteer_id) { size_of(db, quota) } else { 0 }
    }

    welcomes = db.welcome_room_of(volunteer_id)
    found[Quota { volunteer_id, allows_welcomes: true }] = welcomes
    found[Quota { volunteer_id, allows_welcomes: false }] = db.room_of(volunteer_id) - welcomes
  }

  found
}

spec fn size_of(db: State, quota: Quota) -> Int {
  welcomes = welcomes_left(db, quota.volunteer_id)
  if quota.allows_welcomes { welcomes } else { calls_left(db, quota.volunteer_id) - welcomes }
}
