// Works out who should call whom. Members and volunteers are known only by their ids here.
//
// Members are placed one at a time, beginning with those whom the fewest people know. If all of a
// member's friends are full, earlier suggestions are shuffled to make room, but none is dropped. So
// as many members as possible get a caller, and it's the better known who have to wait.
part matching_proof

import time

// A member who hasn't decided. `friends` are the acquaintances who are willing to call them.
pub data Need { acquaintance_count: Int, friends: List<Text>, due: time.Date, has_caller: Bool }

// Returns a caller for each member who can have one. `room` is how many more calls each volunteer
// can make, beyond those that are confirmed.
pub fn suggest(needs: Map<Text, Need>, room: Map<Text, Size>) -> Map<Text, Text> {
  // A suggestion never pairs strangers, and never moves a confirmed call.
  claim every member, caller in result {
    needs.get(member) is some(need) and need.friends.has(caller) and not need.has_caller
  }

  // Even if every suggestion is confirmed, nobody goes past their limit.
  claim every volunteer: Text {
    result.values().count(caller => caller == volunteer) <= (room.get(volunteer) else 0)
  }

  // Nobody is asked to make a call that they never offered.
  claim every _, caller in result { room.get(caller) is some(offered) and offered > 0 }

  // Nobody is left waiting while a friend has a call to spare.
  claim every member, need in needs {
    need.has_caller or result.has(member) or every friend in need.friends {
      result.values().count(caller => caller == friend) == (room.get(friend) else 0)
    }
  }

  // Any other plan that reaches a member whom this one leaves out drops someone who comes first.
  claim every rival: Map<Text, Text> {
    if is_possible(needs, room, rival) {
      every member, _ in rival {
        result.has(member) or drops_someone_ahead(needs, result, rival, member)
      }
    }
  }

  var matching = Matching { needs, room, spare: room }, tried = Set<Text>()
  order = placing_order(needs)
  for at, member in order {
    invariant identical(matching.needs, needs) and identical(matching.room, room)
    invariant matching.are_full(tried) and matching.are_stuck(tried, Set())
    invariant every placed, _ in matching.callers { order[..at].has(placed) }
    invariant every done in order[..at] {
      matching.callers.has(done) or matching.has_no_free_friend(done)
    }

    invariant every done in order[..at] { is_fairly_treated(needs, room, matching.callers, done) }

    // A search that fails changes nothing, so the next needn't try the same volunteers.
    if matching.place(member, edit tried) {
      tried = Set()
    } else {
      proof is_crowded_out(matching, tried, member)
    }
  }

  matching.callers
}

// A plan gives some of the waiting members a friend each, and takes nobody past their room.
pub spec fn is_possible(
  needs: Map<Text, Need>,
  room: Map<Text, Size>,
  plan: Map<Text, Text>,
) -> Bool {
  are_friends = every member, caller in plan {
    needs.get(member) is some(need) and need.friends.has(caller) and not need.has_caller
  }

  are_friends and every volunteer: Text {
    plan.values().count(caller => caller == volunteer) <= (room.get(volunteer) else 0)
  }
}

pub spec fn drops_someone_ahead(
  needs: Map<Text, Need>,
  plan: Map<Text, Text>,
  rival: Map<Text, Text>,
  member: Text,
) -> Bool {
  any dropped, _ in plan {
    comes_before(needs, dropped, member) and not rival.has(dropped)
  }
}

pub spec fn comes_before(needs: Map<Text, Need>, first: Text, second: Text) -> Bool {
  needs.get(first) is some(a)
    and needs.get(second) is some(b)
    and (a.acquaintance_count, a.due, first) < (b.acquaintance_count, b.due, second)
}

// The members who have no caller, with the least known first. Of equals, the one who is due sooner
// goes first, and then the one who was entered sooner.
pub fn placing_order(needs: Map<Text, Need>) -> List<Text> {
  claim every member: Text {
    result.has(member) == (needs.get(member)?.has_caller == false)
  }

  claim result.all_distinct(member => member)
  claim every j in 0..result.size {
    every i in 0..j { comes_before(needs, result[i], result[j]) }
  }

  waiting = needs.keys().filter(member => not needs[member].has_caller)
  waiting.sorted_by(member => (needs[member].acquaintance_count, needs[member].due, member[..]))
}

// The suggestions so far, by member. `spare` is what's left of each volunteer's room.
type Matching {
  needs: Map<Text, Need>,
  room: Map<Text, Size>,
  spare: Map<Text, Size>,
  callers: Map<Text, Text> = Map(),
}
  claim every member, caller in @callers {
    @needs.get(member) is some(need) and need.friends.has(caller) and not need.has_caller
  }
  claim every volunteer: Text {
    @callers.values().count(caller => caller == volunteer) + (@spare.get(volunteer) else 0)
      == (@room.get(volunteer) else 0)
  }

fn Matching.spare_of(self, volunteer: Str) -> Size { @spare.get(volunteer) else 0 }

// Finds the member a caller, or a different one, and returns whether it could. `tried` has the full
// volunteers whom this search has already tried to relieve.
// allow(may-not-terminate): each level adds a volunteer to `tried`, so it ends when they run out.
fn Matching.place(edit self, member: Text, edit tried: Set<Text>) -> Bool {
  proved require @are_full(tried)
  proved require if @callers.get(member) is some(caller) { tried.has(caller) }
  claim identical(@needs, old @needs) and identical(@room, old @room)
  claim if result { is_placed(old self, self, member, old tried) }
  claim if not result {
    identical(self, old self) and @is_dead_end(member, tried, old tried)
  }

  need = copy (@needs.get(member) else return false)
  if need.has_caller { return false }

  // Choosing the friend with the most room spreads the work.
  if need.friends.max_by(friend => @spare_of(friend)) is some(freest) and @spare_of(freest) > 0 {
    @give(member, freest)
    return true
  }

  for at, friend in need.friends {
    invariant identical(self, old self) and @are_full(tried) and @are_stuck(tried, old tried)
    invariant every done in need.friends[..at] { tried.has(done) }

    if not tried.add(friend) { continue }
    spec tried_so_far = tried
    others = @members_of(friend)
    for moved, other in others {
      invariant identical(self, old self) and @are_full(tried) and @are_stuck(tried, tried_so_far)
      invariant every done in others[..moved] { @has_only_friends_in(done, tried) }

      _ = @place(other, edit tried)
      if @spare_of(friend) > 0 {
        spec shuffled = self
        prove is_placed(old self, shuffled, other, tried_so_far)
        @give(member, friend)
        proof chain_grows(old self, shuffled, self, member, other, friend, old tried, tried_so_far)
        return true
      }
    }
  }

  false
}

fn Matching.members_of(self, volunteer: Str) -> List<Text> {
  claim every member: Text { result.has(member) == (@callers.get(member) == volunteer) }

  @callers.filter((_, caller) => caller == volunteer).keys()
}

fn Matching.give(edit self, member: Text, volunteer: Text) {
  proved require @needs.get(member) is some(need)
    and need.friends.has(volunteer)
    and not need.has_caller
  proved require @spare_of(volunteer) > 0
  claim identical(@needs, old @needs) and identical(@room, old @room)
  claim is_given(old self, self, member, volunteer)

  @spare.get_or_insert(volunteer, 0) -= 1
  if @callers.get(member) is some(relieved) { @spare.get_or_insert(relieved, 0) += 1 }
  @callers[member] = volunteer
}
