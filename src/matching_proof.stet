// Why a member whom the search can't place couldn't be placed by any plan.
//
// A search that fails has tried a group of volunteers. They're all full, and neither the member nor
// anyone who is suggested to them has a friend outside the group. That's one more member than the
// group has room for, so a plan that calls this member has to drop one who was placed earlier.
part of matching

// ## What a search does

spec fn Matching.are_full(self, group: Set<Text>) -> Bool {
  every volunteer in group { (@spare.get(volunteer) else 0) == 0 }
}

spec fn Matching.has_only_friends_in(self, member: Text, group: Set<Text>) -> Bool {
  if @needs.get(member) is some(need) and not need.has_caller {
    every friend in need.friends { group.has(friend) }
  }
}

spec fn Matching.has_no_free_friend(self, member: Text) -> Bool {
  if @needs.get(member) is some(need) {
    every friend in need.friends { (@spare.get(friend) else 0) == 0 }
  }
}

// The group has grown from `earlier`, and none who joined it can pass a call to someone outside.
spec fn Matching.are_stuck(self, group: Set<Text>, earlier: Set<Text>) -> Bool {
  (every volunteer in earlier { group.has(volunteer) }) and every member, caller in @callers {
    if group.has(caller) and not earlier.has(caller) { @has_only_friends_in(member, group) }
  }
}

spec fn Matching.is_dead_end(self, member: Text, tried: Set<Text>, earlier: Set<Text>) -> Bool {
  @are_full(tried) and @are_stuck(tried, earlier) and @has_only_friends_in(member, tried)
}

// The member has a new caller, and nobody is dropped. Those in `tried` lose only this member.
spec fn is_placed(before: Matching, after: Matching, member: Text, tried: Set<Text>) -> Bool {
  none_is_dropped = every other: Text {
    after.callers.has(other) == (other == member or before.callers.has(other))
  }

  others_stay = every other, caller in before.callers {
    if other != member and tried.has(caller) { after.callers.get(other) == caller }
  }

  caller_gains_room = every volunteer in tried {
    if before.callers.get(member) == volunteer { (after.spare.get(volunteer) else 0) > 0 }
  }

  no_other_gains_room = every volunteer: Text {
    (after.spare.get(volunteer) else 0)
      <= (before.spare.get(volunteer) else 0) + Int(before.callers.get(member) == volunteer)
  }

  none_is_dropped and others_stay and caller_gains_room and no_other_gains_room
}

spec fn is_given(before: Matching, after: Matching, member: Text, friend: Text) -> Bool {
  only_member_moves = every other: Text {
    after.callers.get(other)
      == if other == member { some(friend) } else { before.callers.get(other) }
  }

  only_member_moves and every volunteer: Text {
    (after.spare.get(volunteer) else 0)
      == (before.spare.get(volunteer) else 0)
        - Int(volunteer == friend)
        + Int(before.callers.get(member) == volunteer)
  }
}

// Moving another member away from a full friend, and giving this one their place, places this one.
proof fn chain_grows(
  before: Matching,
  shuffled: Matching,
  after: Matching,
  member: Text,
  other: Text,
  friend: Text,
  tried: Set<Text>,
  wider: Set<Text>,
) {
  require is_placed(before, shuffled, other, wider) and is_given(shuffled, after, member, friend)
  require before.callers.get(other) == friend and not tried.has(friend)
  require every volunteer in tried { wider.has(volunteer) }
  require if before.callers.get(member) is some(caller) { tried.has(caller) }
  claim is_placed(before, after, member, tried)
}

// ## Why no plan does better

spec fn is_fairly_treated(
  needs: Map<Text, Need>,
  room: Map<Text, Size>,
  plan: Map<Text, Text>,
  member: Text,
) -> Bool {
  plan.has(member) or every rival: Map<Text, Text> {
    if is_possible(needs, room, rival) and rival.has(member) {
      drops_someone_ahead(needs, plan, rival, member)
    }
  }
}

proof fn is_crowded_out(matching: Matching, group: Set<Text>, member: Text) {
  require matching.is_dead_end(member, group, Set())
  require every placed, _ in matching.callers { comes_before(matching.needs, placed, member) }
  claim is_fairly_treated(matching.needs, matching.room, matching.callers, member)

  prove every rival: Map<Text, Text> {
    if is_possible(matching.needs, matching.room, rival)
        and rival.has(member)
        and not matching.callers.has(member) {
      any dropped, _ in matching.callers { not rival.has(dropped) }
    }
  } by {
    rival_drops_someone(matching, group, member, rival)
  }
}

proof fn rival_drops_someone(
  matching: Matching,
  group: Set<Text>,
  member: Text,
  rival: Map<Text, Text>,
) {
  require matching.is_dead_end(member, group, Set()) and not matching.callers.has(member)
  require is_possible(matching.needs, matching.room, rival) and rival.has(member)
  claim any dropped, _ in matching.callers { not rival.has(dropped) }

  // Suppose that it drops nobody.
  if every placed, _ in matching.callers { rival.has(placed) } {
    volunteers = group.keys()
    ours = called_by(matching.callers, volunteers)
    theirs = called_by(rival, volunteers)
    counts_add_up(rival.values(), matching.callers.values(), volunteers)
    prove every volunteer: Text { volunteers.has(volunteer) == group.has(volunteer) }
    prove every other, caller in rival {
      if matching.has_only_friends_in(other, group) { group.has(caller) }
    }

    prove every other in ours { theirs.has(other) } by {
      prove matching.callers.get(other) is some(caller) and group.has(caller)
      prove matching.has_only_friends_in(other, group) and rival.has(other)
    }

    // So the rival gives the group one call more than we do, though we've filled it.
    prove theirs.has(member) and theirs.size <= ours.size
    pigeonhole(ours + [member], other => other, theirs)
  }
}

spec fn called_by(plan: Map<Text, Text>, group: [Text]) -> [Text] {
  claim result.size == plan.values().count(caller => group.has(caller))
  claim result.all_distinct(member => member)
  claim every member: Text {
    result.has(member) == (plan.get(member) is some(caller) and group.has(caller))
  }

  plan.entry_list().filter(entry => group.has(entry.value)).map(entry => entry.key)
}

// If none of a group has more calls in one plan than in another, then nor has the group.
proof fn counts_add_up(fewer: [Text], more: [Text], group: [Text]) {
  require every volunteer in group {
    fewer.count(caller => caller == volunteer) <= more.count(caller => caller == volunteer)
  }

  claim fewer.count(caller => group.has(caller)) <= more.count(caller => group.has(caller))

  if group.size > 0 {
    counts_add_up(fewer, more, group[1..])
    count_splits(fewer, group)
  }
}

proof fn count_splits(callers: [Text], group: [Text]) {
  require group.size > 0
  claim callers.count(caller => group.has(caller))
    == callers.count(caller => group[1..].has(caller))
      + if group[1..].has(group[0]) { 0 } else { callers.count(caller => caller == group[0]) }

  if callers.size > 0 { count_splits(callers[1..], group) }
}
