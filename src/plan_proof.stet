// Why sharing out quotas comes to the same as sharing out calls under two limits.
part of plan

spec fn place_count(places: Map<Text, Quota>, volunteer_id: Text, allows_welcomes: Bool) -> Int {
  places.values().count(quota => quota == Quota { volunteer_id, allows_welcomes })
}

// The places and the plan have the same members and callers, and each welcome is in a quota that
// allows one.
spec fn are_alike(places: Map<Text, Quota>, plan: Map<Text, PhoneCall>) -> Bool {
  (every id: Text { places.has(id) == plan.has(id) }) and every id, call in plan {
    places.get(id) is some(quota)
      and quota.volunteer_id == call.caller_id
      and (quota.allows_welcomes or not call.is_welcome)
  }
}

// Any plan can be put into quotas, by giving a friend one of the welcomes only once the volunteer's
// other calls have run out. Only proofs call this, but they can't build a Map themselves.
fn places_for(plan: Map<Text, PhoneCall>, free: Map<Quota, Size>) -> Map<Text, Quota> {
  claim never panics
  claim terminates
  claim are_alike(result, plan)
  claim every id: Text { is_packed(result, plan.values(), free, id) }

  var places = Map<Text, Quota>()
  (ids, planned) = (plan.keys(), plan.values())
  for at, id in ids {
    invariant places.size == at and every other: Text { places.has(other) == ids[..at].has(other) }
    invariant every other, quota in places {
      plan.get(other) is some(call)
        and quota.volunteer_id == call.caller_id
        and (quota.allows_welcomes or not call.is_welcome)
    }

    invariant every volunteer_id: Text { is_packed(places, planned[..at], free, volunteer_id) }

    call = planned[at]
    others = Quota { volunteer_id: call.caller_id, allows_welcomes: false }
    is_full = places.values().count(quota => quota == others) >= (free.get(others) else 0)
    places[id] = Quota { ..others, allows_welcomes: call.is_welcome or is_full }
  }

  places
}

spec fn is_packed(
  places: Map<Text, Quota>,
  planned: [PhoneCall],
  free: Map<Quota, Size>,
  id: Text,
) -> Bool {
  (welcomes, others) = (place_count(places, id, true), place_count(places, id, false))
  most = free.get(Quota { volunteer_id: id, allows_welcomes: false }) else 0
  welcomes + others == planned.count(call => call.caller_id == id)
    and others <= most
    and (others == most
      or welcomes == planned.count(call => call.caller_id == id and call.is_welcome))
}

spec fn describes(db: State, wanted: Map<Text, Need>, free: Map<Quota, Size>) -> Bool {
  (every id: Text { wanted.has(id) == is_undecided(db, id) })
    and (every id, need in wanted { is_need_of(db, id, need) })
    and every quota: Quota { (free.get(quota) else 0) == size_of(db, quota) }
}

proof fn rival_fits_quotas(
  db: State,
  wanted: Map<Text, Need>,
  free: Map<Quota, Size>,
  rival: Map<Text, PhoneCall>,
  places: Map<Text, Quota>,
) {
  require describes(db, wanted, free) and is_possible(db, rival) and are_alike(places, rival)
  require every id: Text { is_packed(places, rival.values(), free, id) }
  claim matching.is_possible(wanted, free, places)

  prove every id: Text { call_count(rival, id) <= calls_left(db, id) }
  prove every id: Text { welcome_count(rival, id) <= welcomes_left(db, id) }
  prove every quota: Quota {
    places.values().count(place => place == quota) <= (free.get(quota) else 0)
  } by {
    prove is_packed(places, rival.values(), free, quota.volunteer_id)
  }
}

spec fn is_made_from(
  places: Map<Text, Quota>,
  wanted: Map<Text, Need>,
  plan: Map<Text, PhoneCall>,
) -> Bool {
  are_alike(places, plan)
    and (every id, call in plan { call.is_welcome == (wanted.get(id)?.acquaintance_count == 0) })
    and every id: Text {
      call_count(plan, id) == place_count(places, id, true) + place_count(places, id, false)
        and welcome_count(plan, id) <= place_count(places, id, true)
    }
}

proof fn plan_is_possible(
  db: State,
  wanted: Map<Text, Need>,
  free: Map<Quota, Size>,
  places: Map<Text, Quota>,
  plan: Map<Text, PhoneCall>,
) {
  require describes(db, wanted, free) and is_made_from(places, wanted, plan)
  require matching.is_possible(wanted, free, places)
  claim is_possible(db, plan)

  prove every id, call in plan { needs_caller(db, id) and suits(db, id, call) } by {
    prove places.get(id) is some(quota) and may_use(db, id, quota)
  }

  prove every _, call in plan { is_within_offer(db, plan, call) } by {
    id = call.caller_id
    prove place_count(places, id, true)
      <= size_of(db, Quota { volunteer_id: id, allows_welcomes: true })
    prove place_count(places, id, false)
      <= size_of(db, Quota { volunteer_id: id, allows_welcomes: false })
    prove call_count(plan, id) > 0 and (not call.is_welcome or welcome_count(plan, id) > 0)
  }
}

proof fn plan_is_full(
  db: State,
  wanted: Map<Text, Need>,
  free: Map<Quota, Size>,
  places: Map<Text, Quota>,
  plan: Map<Text, PhoneCall>,
) {
  require describes(db, wanted, free) and is_made_from(places, wanted, plan)
  require every id, need in wanted {
    need.has_caller or places.has(id) or every quota in need.quotas {
      places.values().count(place => place == quota) == (free.get(quota) else 0)
    }
  }

  claim leaves_no_friend_idle(db, plan)

  prove every id: Text {
    every volunteer_id: Text {
      if needs_caller(db, id) and is_willing(db, volunteer_id, id) and not plan.has(id) {
        call_count(plan, volunteer_id) == calls_left(db, volunteer_id)
      }
    }
  } by {
    welcomes = Quota { volunteer_id, allows_welcomes: true }
    others = Quota { volunteer_id, allows_welcomes: false }
    prove wanted.get(id) is some(need) and need.quotas.has(welcomes) and need.quotas.has(others)
    prove place_count(places, volunteer_id, true) == size_of(db, welcomes)
    prove place_count(places, volunteer_id, false) == size_of(db, others)
  }
}

proof fn plan_is_fairest(
  db: State,
  wanted: Map<Text, Need>,
  free: Map<Quota, Size>,
  places: Map<Text, Quota>,
  plan: Map<Text, PhoneCall>,
) {
  require describes(db, wanted, free) and are_alike(places, plan)
  require every rival: Map<Text, Quota> {
    if matching.is_possible(wanted, free, rival) {
      every id, _ in rival {
        places.has(id) or matching.drops_someone_ahead(wanted, places, rival, id)
      }
    }
  }

  claim every rival: Map<Text, PhoneCall> {
    if is_possible(db, rival) { is_no_fairer(db, rival, plan) }
  } by {
    rival_places = places_for(rival, free)
    rival_fits_quotas(db, wanted, free, rival, rival_places)
    prove every id, _ in rival_places {
      places.has(id) or matching.drops_someone_ahead(wanted, places, rival_places, id)
    }

    prove every first: Text {
      every second: Text {
        if matching.comes_before(wanted, first, second) { comes_before(db, first, second) }
      }
    }
  }
}
