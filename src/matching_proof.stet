// Why a member whom the search can't place couldn't be placed by any plan.
//
// A search that fails has tried a group of quotas. They're all full, and neither the member nor
// anyone who is placed in them is suited by one outside the group. That's one more member than the
// group has room for, so a plan that calls this member has to drop one who was placed earlier.
part of matching

// ## What a search does

spec fn Matching.are_full(self, group: Set<Quota>) -> Bool {
  every quota in group { (@spare.get(quota) else 0) == 0 }
}

spec fn Matching.has_only_quotas_in(self, member: Text, group: Set<Quota>) -> Bool {
  if @needs.get(member) is some(need) and not need.has_caller {
    every quota in need.quotas { group.has(quota) }
  }
}

spec fn Matching.has_no_free_quota(self, member: Text) -> Bool {
  if @needs.get(member) is some(need) {
    every quota in need.quotas { (@spare.get(quota) else 0) == 0 }
  }
}

// The group has grown from `earlier`, and none who joined it can pass a member to a quota outside.
spec fn Matching.are_stuck(self, group: Set<Quota>, earlier: Set<Quota>) -> Bool {
  (every quota in earlier { group.has(quota) }) and every member, place in @places {
    if group.has(place) and not earlier.has(place) { @has_only_quotas_in(member, group) }
  }
}

spec fn Matching.is_dead_end(self, member: Text, tried: Set<Quota>, earlier: Set<Quota>) -> Bool {
  @are_full(tried) and @are_stuck(tried, earlier) and @has_only_quotas_in(member, tried)
}

// The member has a new place, and nobody is dropped. Those in `tried` lose only this member, and
// gain nobody.
spec fn is_placed(before: Matching, after: Matching, member: Text, tried: Set<Quota>) -> Bool {
  none_is_dropped = every other: Text {
    after.places.has(other) == (other == member or before.places.has(other))
  }

  others_stay = every other, place in before.places {
    if other != member and tried.has(place) { after.places.get(other) == place }
  }

  nobody_joins = every other, place in after.places {
    if tried.has(place) { before.places.get(other) == place }
  }

  place_gains_room = every quota in tried {
    if before.places.get(member) == quota { (after.spare.get(quota) else 0) > 0 }
  }

  no_other_gains_room = every quota: Quota {
    (after.spare.get(quota) else 0)
      <= (before.spare.get(quota) else 0) + Int(before.places.get(member) == quota)
  }

  none_is_dropped and others_stay and nobody_joins and place_gains_room and no_other_gains_room
}

spec fn is_given(before: Matching, after: Matching, member: Text, given: Quota) -> Bool {
  only_member_moves = every other: Text {
    after.places.get(other) == if other == member { some(given) } else { before.places.get(other) }
  }

  only_member_moves and every quota: Quota {
    (after.spare.get(quota) else 0)
      == (before.spare.get(quota) else 0)
        - Int(quota == given)
        + Int(before.places.get(member) == quota)
  }
}

// Moving another member away from a full quota, and giving this one their place, places this one.
proof fn chain_grows(
  before: Matching,
  shuffled: Matching,
  after: Matching,
  member: Text,
  other: Text,
  given: Quota,
  tried: Set<Quota>,
  wider: Set<Quota>,
) {
  require is_placed(before, shuffled, other, wider) and is_given(shuffled, after, member, given)
  require before.places.get(other) == given and not tried.has(given)
  require every quota in tried { wider.has(quota) }
  require if before.places.get(member) is some(place) { tried.has(place) }
  claim is_placed(before, after, member, tried)
}

// ## Why no plan does better

spec fn is_fairly_treated(
  needs: Map<Text, Need>,
  room: Map<Quota, Size>,
  plan: Map<Text, Quota>,
  member: Text,
) -> Bool {
  plan.has(member) or every rival: Map<Text, Quota> {
    if is_possible(needs, room, rival) and rival.has(member) {
      drops_someone_ahead(needs, plan, rival, member)
    }
  }
}

proof fn is_crowded_out(matching: Matching, group: Set<Quota>, member: Text) {
  require matching.is_dead_end(member, group, Set())
  require every placed, _ in matching.places { comes_before(matching.needs, placed, member) }
  claim is_fairly_treated(matching.needs, matching.room, matching.places, member)

  prove every rival: Map<Text, Quota> {
    if is_possible(matching.needs, matching.room, rival)
        and rival.has(member)
        and not matching.places.has(member) {
      any dropped, _ in matching.places { not rival.has(dropped) }
    }
  } by {
    rival_drops_someone(matching, group, member, rival)
  }
}

proof fn rival_drops_someone(
  matching: Matching,
  group: Set<Quota>,
  member: Text,
  rival: Map<Text, Quota>,
) {
  require matching.is_dead_end(member, group, Set()) and not matching.places.has(member)
  require is_possible(matching.needs, matching.room, rival) and rival.has(member)
  claim any dropped, _ in matching.places { not rival.has(dropped) }

  // Suppose that it drops nobody.
  if every placed, _ in matching.places { rival.has(placed) } {
    quotas = group.keys()
    ours = placed_in(matching.places, quotas)
    theirs = placed_in(rival, quotas)
    counts_add_up(rival.values(), matching.places.values(), quotas)
    prove every quota: Quota { quotas.has(quota) == group.has(quota) }
    prove every other, place in rival {
      if matching.has_only_quotas_in(other, group) { group.has(place) }
    }

    prove every other in ours { theirs.has(other) } by {
      prove matching.places.get(other) is some(place) and group.has(place)
      prove matching.has_only_quotas_in(other, group) and rival.has(other)
    }

    // So the rival gives the group one call more than we do, though we've filled it.
    prove theirs.has(member) and theirs.size <= ours.size
    pigeonhole(ours + [member], other => other, theirs)
  }
}

spec fn placed_in(plan: Map<Text, Quota>, group: [Quota]) -> [Text] {
  claim result.size == plan.values().count(place => group.has(place))
  claim result.all_distinct(member => member)
  claim every member: Text {
    result.has(member) == (plan.get(member) is some(place) and group.has(place))
  }

  plan.entry_list().filter(entry => group.has(entry.value)).map(entry => entry.key)
}

// If none of a group has more calls in one plan than in another, then nor has the group.
proof fn counts_add_up(fewer: [Quota], more: [Quota], group: [Quota]) {
  require every quota in group {
    fewer.count(place => place == quota) <= more.count(place => place == quota)
  }

  claim fewer.count(place => group.has(place)) <= more.count(place => group.has(place))

  if group.size > 0 {
    counts_add_up(fewer, more, group[1..])
    count_splits(fewer, group)
  }
}

proof fn count_splits(places: [Quota], group: [Quota]) {
  require group.size > 0
  claim places.count(place => group.has(place))
    == places.count(place => group[1..].has(place))
      + if group[1..].has(group[0]) { 0 } else { places.count(place => place == group[0]) }

  if places.size > 0 { count_splits(places[1..], group) }
}
