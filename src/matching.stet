// Works out who should call whom. Members and volunteers are known only by their ids here.
//
// Members are placed one at a time, beginning with those whom the fewest people know. If all the
// quotas that suit a member are full, earlier ones are shuffled to make room, but none is dropped.
// So as many members as possible get a caller, and it's the better known who have to wait.
part matching_proof

import time

// The calls that a volunteer has left are split in two: those that may be welcomes, and the rest. A
// friend can have a place in either quota, and a stranger only in the first. So one search keeps to
// both of a volunteer's limits, and a welcome that nobody needs can go to a friend.
pub data Quota { volunteer_id: Text, allows_welcomes: Bool }

// A member who hasn't decided, and the quotas that suit them.
pub data Need { acquaintance_count: Int, quotas: List<Quota>, due: time.Date, has_caller: Bool }

// Returns a place for each member who can have one. `room` is how many calls each quota has.
pub fn suggest(needs: Map<Text, Need>, room: Map<Quota, Size>) -> Map<Text, Quota> {
  // A member is only placed where it suits them, and a confirmed call never moves.
  claim every member, place in result {
    needs.get(member) is some(need) and need.quotas.has(place) and not need.has_caller
  }

  // No quota is overfilled.
  claim every quota: Quota {
    result.values().count(place => place == quota) <= (room.get(quota) else 0)
  }

  // Nobody is asked to make a call that they never offered.
  claim every _, place in result { room.get(place) is some(offered) and offered > 0 }

  // Nobody is left waiting while a quota that suits them has a call to spare.
  claim every member, need in needs {
    need.has_caller or result.has(member) or every quota in need.quotas {
      result.values().count(place => place == quota) == (room.get(quota) else 0)
    }
  }

  // Any other plan that reaches a member whom this one leaves out drops someone who comes first.
  claim every rival: Map<Text, Quota> {
    if is_possible(needs, room, rival) {
      every member, _ in rival {
        result.has(member) or drops_someone_ahead(needs, result, rival, member)
      }
    }
  }

  // No shuffle can ever free a place in `stuck`. `tried` has those quotas, and any others that
  // recent searches went through.
  var matching = Matching { needs, room, spare: room }, stuck = Set<Quota>(), tried = Set<Quota>()
  order = placing_order(needs)
  for at, member in order {
    invariant identical(matching.needs, needs) and identical(matching.room, room)
    invariant matching.are_full(tried) and matching.are_stuck(stuck, Set())
    invariant every quota in stuck { tried.has(quota) }
    invariant every placed, _ in matching.places { order[..at].has(placed) }
    invariant every done in order[..at] {
      matching.places.has(done) or matching.has_no_free_quota(done)
    }

    invariant every done in order[..at] { is_fairly_treated(needs, room, matching.places, done) }

    // Most of `tried` led nowhere, so it's only searched again if there's no other way.
    if matching.place(member, edit tried) { continue }
    tried = copy stuck
    if not matching.place(member, edit tried) {
      proof is_crowded_out(matching, tried, member)
      stuck = tried
    }
  }

  matching.places
}

// A plan gives some of the waiting members a place that suits them, and overfills no quota.
pub spec fn is_possible(
  needs: Map<Text, Need>,
  room: Map<Quota, Size>,
  plan: Map<Text, Quota>,
) -> Bool {
  are_suitable = every member, place in plan {
    needs.get(member) is some(need) and need.quotas.has(place) and not need.has_caller
  }

  are_suitable and every quota: Quota {
    plan.values().count(place => place == quota) <= (room.get(quota) else 0)
  }
}

pub spec fn drops_someone_ahead(
  needs: Map<Text, Need>,
  plan: Map<Text, Quota>,
  rival: Map<Text, Quota>,
  member: Text,
) -> Bool {
  any dropped, _ in plan {
    comes_before(needs, dropped, member) and not rival.has(dropped)
  }
}

pub spec fn comes_before(needs: Map<Text, Need>, first: Text, second: Text) -> Bool {
  needs.get(first) is some(a)
    and needs.get(second) is some(b)
    and (a.acquaintance_count, a.due, first) < (b.acquaintance_count, b.due, second)
}

// The members who have no caller, with the least known first. Of equals, the one who is due sooner
// goes first, and then the one who was entered sooner.
pub fn placing_order(needs: Map<Text, Need>) -> List<Text> {
  claim every member: Text {
    result.has(member) == (needs.get(member)?.has_caller == false)
  }

  claim result.all_distinct(member => member)
  claim every j in 0..result.size {
    every i in 0..j { comes_before(needs, result[i], result[j]) }
  }

  waiting = needs.keys().filter(member => not needs[member].has_caller)
  waiting.sorted_by(member => (needs[member].acquaintance_count, needs[member].due, member[..]))
}

// The places so far, by member. `spare` is what's left of each quota.
type Matching {
  needs: Map<Text, Need>,
  room: Map<Quota, Size>,
  spare: Map<Quota, Size>,
  places: Map<Text, Quota> = Map(),
}
  claim every member, place in @places {
    @needs.get(member) is some(need) and need.quotas.has(place) and not need.has_caller
  }
  claim every quota: Quota {
    @places.values().count(place => place == quota) + (@spare.get(quota) else 0)
      == (@room.get(quota) else 0)
  }

fn Matching.spare_of(self, quota: Quota) -> Size { @spare.get(quota) else 0 }

// How many calls the quota's volunteer has to spare in all, or 0 if the quota itself is full.
fn Matching.ease_of(self, quota: Quota) -> Int {
  own = @spare_of(quota)
  if own == 0 { return 0 }
  own + @spare_of(Quota { ..quota, allows_welcomes: not quota.allows_welcomes })
}

// Finds the member a place, or a different one, and returns whether it could. `tried` has the full
// quotas that this search has already tried to relieve.
// allow(may-not-terminate): each level adds a quota to `tried`, so it ends when they run out.
fn Matching.place(edit self, member: Text, edit tried: Set<Quota>) -> Bool {
  proved require @are_full(tried)
  proved require if @places.get(member) is some(place) { tried.has(place) }
  claim identical(@needs, old @needs) and identical(@room, old @room)
  claim (old self).are_full(tried) and every quota in old tried { tried.has(quota) }
  claim if result { is_placed(old self, self, member, old tried) }
  claim if not result {
    identical(self, old self) and @is_dead_end(member, tried, old tried)
  }

  need = copy (@needs.get(member) else return false)
  if need.has_caller { return false }

  // Choosing the volunteer with the most room spreads the work.
  if need.quotas.max_by(quota => @ease_of(quota)) is some(freest) and @spare_of(freest) > 0 {
    @give(member, freest)
    return true
  }

  for at, quota in need.quotas {
    invariant identical(self, old self) and @are_full(tried) and @are_stuck(tried, old tried)
    invariant every done in need.quotas[..at] { tried.has(done) }

    if not tried.add(quota) { continue }
    spec tried_so_far = tried
    others = @members_of(quota)
    for moved, other in others {
      invariant identical(self, old self) and @are_full(tried) and @are_stuck(tried, tried_so_far)
      invariant every done in others[..moved] { @has_only_quotas_in(done, tried) }

      _ = @place(other, edit tried)
      if @spare_of(quota) > 0 {
        spec shuffled = self
        prove is_placed(old self, shuffled, other, tried_so_far)
        @give(member, quota)
        proof chain_grows(old self, shuffled, self, member, other, quota, old tried, tried_so_far)
        return true
      }
    }
  }

  false
}

fn Matching.members_of(self, quota: Quota) -> List<Text> {
  claim every member: Text { result.has(member) == (@places.get(member) == quota) }

  @places.filter((_, place) => place == quota).keys()
}

fn Matching.give(edit self, member: Text, quota: Quota) {
  proved require @needs.get(member) is some(need) and need.quotas.has(quota) and not need.has_caller
  proved require @spare_of(quota) > 0
  claim identical(@needs, old @needs) and identical(@room, old @room)
  claim is_given(old self, self, member, quota)

  @spare.get_or_insert(quota, 0) -= 1
  if @places.get(member) is some(relieved) { @spare.get_or_insert(relieved, 0) += 1 }
  @places[member] = quota
}
