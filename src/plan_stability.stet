// Proves that confirming any part of either list costs nobody else on them their place. It holds of
// any drive, so it holds again for the next part. Nothing calls this code.
part of plan

// Saves the plan's calls for these members, and compares the new plan with what's left of the old.
pub fn confirming_costs_nobody(edit db: State, member_ids: [Text]) -> ProofOnly<Bool> {
  claim result

  spec before = db
  (planned, order) = (calls(db), without_callers(db))
  (rest, confirmed) = confirm_part(edit db, planned, member_ids)
  later = calls(db)

  // Each plan is a rival to the other, so neither can be the first to reach someone more.
  proof rest_is_possible(before, db, planned, rest, confirmed)
  whole = joined(confirmed, later)
  proof whole_is_possible(before, db, planned, rest, confirmed, later, whole)
  proof whole_is_as_fair(before, db, planned, rest, confirmed, later, whole)
  proof same_members(before, order, planned, whole, order.size)
  proof_only(
    every id: Text {
      later.has(id) == (planned.has(id) and not member_ids.has(id))
    }
  )
}

// Returns the calls that are left, and those that it saved.
fn confirm_part(
  edit db: State,
  planned: Map<Text, PhoneCall>,
  member_ids: [Text],
) -> (Map<Text, PhoneCall>, Map<Text, PhoneCall>) {
  proved require every id, call in planned { db.calls.row(id) is none and call.waiver is none }
  claim is_split(old db, db, planned, result.0, result.1)
  claim every id: Text {
    result.0.has(id) == (planned.has(id) and not member_ids.has(id))
  }

  var rest = planned, confirmed = Map<Text, PhoneCall>()
  for at, id in member_ids {
    invariant is_split(old db, db, planned, rest, confirmed)
    invariant every other: Text {
      rest.has(other) == (planned.has(other) and not member_ids[..at].has(other))
    }

    call = copy (rest.get(id) else continue)
    save(edit db, id, call)
    move_call(edit rest, edit confirmed, id, call)
  }

  (rest, confirmed)
}

fn save(edit db: State, member_id: Text, call: PhoneCall) {
  proved require db.calls.row(member_id) is none and call.waiver is none
  claim identical(db, State { ..old db, calls: db.calls })
  claim db.calls.differs_only_at((old db).calls, member_id) and db.calls.row(member_id) == call
  claim every id: Text {
    calls_held(db, id) == calls_held(old db, id) + Int(id == call.caller_id)
      and welcomes_held(db, id)
        == welcomes_held(old db, id) + Int(id == call.caller_id and call.is_welcome)
  }

  db.calls.put(member_id, call)

  // Reading the index shows the prover that the new call is in it.
  (held, welcomed) = (db.counted_calls_of(call.caller_id), db.counted_welcomes_of(call.caller_id))
  prove held.has(member_id) and welcomed.has(member_id) == call.is_welcome
}

fn move_call(
  edit from: Map<Text, PhoneCall>,
  edit to: Map<Text, PhoneCall>,
  member_id: Text,
  call: PhoneCall,
) {
  proved require from.get(member_id) == call and not to.has(member_id)
  claim has_one_more(old from, from, member_id, call) and has_one_more(to, old to, member_id, call)

  from.swap_remove(member_id)
  to[member_id] = call
}

spec fn has_one_more(
  more: Map<Text, PhoneCall>,
  fewer: Map<Text, PhoneCall>,
  member_id: Text,
  call: PhoneCall,
) -> Bool {
  not fewer.has(member_id)
    and (every id: Text {
      more.get(id) == if id == member_id { some(call) } else { fewer.get(id) }
    })
    and every id: Text {
      call_count(more, id) == call_count(fewer, id) + Int(id == call.caller_id)
        and welcome_count(more, id)
          == welcome_count(fewer, id) + Int(id == call.caller_id and call.is_welcome)
    }
}

spec fn is_split(
  before: State,
  after: State,
  planned: Map<Text, PhoneCall>,
  rest: Map<Text, PhoneCall>,
  confirmed: Map<Text, PhoneCall>,
) -> Bool {
  rows_are_saved = every id: Text {
    if confirmed.has(id) {
      after.calls.row(id) is not none and not rest.has(id)
    } else {
      identical(after.calls.row(id), before.calls.row(id))
    }
  }

  counts_grow = every id: Text {
    calls_held(after, id) == calls_held(before, id) + call_count(confirmed, id)
      and welcomes_held(after, id) == welcomes_held(before, id) + welcome_count(confirmed, id)
  }

  identical(after, State { ..before, calls: after.calls })
    and rows_are_saved
    and counts_grow
    and is_joined(planned, confirmed, rest)
}

spec fn is_joined(
  whole: Map<Text, PhoneCall>,
  first: Map<Text, PhoneCall>,
  second: Map<Text, PhoneCall>,
) -> Bool {
  (every id: Text {
    whole.get(id) == if first.has(id) { first.get(id) } else { second.get(id) }
  })
    and every id: Text {
      call_count(whole, id) == call_count(first, id) + call_count(second, id)
        and welcome_count(whole, id) == welcome_count(first, id) + welcome_count(second, id)
    }
}

fn joined(first: Map<Text, PhoneCall>, second: Map<Text, PhoneCall>) -> Map<Text, PhoneCall> {
  proved require every id, _ in second { not first.has(id) }
  claim is_joined(result, first, second)

  var whole = first
  (ids, added) = (second.keys(), second.values())
  for at, id in ids {
    invariant every other: Text {
      whole.get(other) == if ids[..at].has(other) { second.get(other) } else { first.get(other) }
    }

    invariant every caller_id: Text {
      call_count(whole, caller_id)
          == call_count(first, caller_id) + added[..at].count(call => call.caller_id == caller_id)
        and welcome_count(whole, caller_id)
          == welcome_count(first, caller_id)
            + added[..at].count(call => call.caller_id == caller_id and call.is_welcome)
    }

    whole[id] = added[at]
  }

  whole
}

proof fn rest_is_possible(
  before: State,
  after: State,
  planned: Map<Text, PhoneCall>,
  rest: Map<Text, PhoneCall>,
  confirmed: Map<Text, PhoneCall>,
) {
  require is_possible(before, planned) and is_split(before, after, planned, rest, confirmed)
  claim is_possible(after, rest)

  prove every id, call in rest {
    planned.get(id) == call and is_within_offer(before, planned, call)
  }
}

proof fn whole_is_possible(
  before: State,
  after: State,
  planned: Map<Text, PhoneCall>,
  rest: Map<Text, PhoneCall>,
  confirmed: Map<Text, PhoneCall>,
  later: Map<Text, PhoneCall>,
  whole: Map<Text, PhoneCall>,
) {
  require is_possible(before, planned) and is_split(before, after, planned, rest, confirmed)
  require is_possible(after, later) and is_joined(whole, confirmed, later)
  claim is_possible(before, whole)

  prove every id, call in whole { needs_caller(before, id) and suits(before, id, call) }
  prove every id, call in whole { is_within_offer(before, whole, call) } by {
    caller_id = call.caller_id
    prove call_count(later, caller_id) == 0
      or calls_held(after, caller_id) + call_count(later, caller_id)
        <= calls_offered(after, caller_id)
    prove welcome_count(later, caller_id) == 0
      or welcomes_held(after, caller_id) + welcome_count(later, caller_id)
        <= welcomes_offered(after, caller_id)
    if confirmed.has(id) {
      prove planned.get(id) == call and is_within_offer(before, planned, call)
    } else {
      prove later.get(id) == call and is_within_offer(after, later, call)
    }
  }
}

proof fn order_is_kept(before: State, after: State) {
  require identical(after, State { ..before, calls: after.calls })
  claim every first: Text {
    every second: Text {
      comes_before(after, first, second) == comes_before(before, first, second)
    }
  }

  prove every id: Text {
    terms.acquaintance_count(after, id) == terms.acquaintance_count(before, id)
  }
}

// Two plans that are each no fairer than the other agree on the first `count` members in the order.
proof fn same_members(
  db: State,
  order: [Text],
  one: Map<Text, PhoneCall>,
  other: Map<Text, PhoneCall>,
  count: Int,
) {
  require every j in 0..order.size {
    every i in 0..j { comes_before(db, order[i], order[j]) }
  }

  require every id: Text { order.has(id) or not (one.has(id) or other.has(id)) }
  require is_no_fairer(db, one, other) and is_no_fairer(db, other, one) and 0 <= count <= order.size
  claim every id in order[..count] { one.has(id) == other.has(id) }

  if count > 0 {
    at = count - 1
    same_members(db, order, one, other, at)
    prove every i in at..order.size { not comes_before(db, order[i], order[at]) }
    prove every ahead in order {
      if comes_before(db, ahead, order[at]) { order[..at].has(ahead) }
    }

    prove one.has(order[at]) == other.has(order[at])
  }
}

proof fn whole_is_as_fair(
  before: State,
  after: State,
  planned: Map<Text, PhoneCall>,
  rest: Map<Text, PhoneCall>,
  confirmed: Map<Text, PhoneCall>,
  later: Map<Text, PhoneCall>,
  whole: Map<Text, PhoneCall>,
) {
  require is_split(before, after, planned, rest, confirmed) and is_joined(whole, confirmed, later)
  require is_no_fairer(after, rest, later) and every id, _ in later { not confirmed.has(id) }
  claim is_no_fairer(before, planned, whole)

  order_is_kept(before, after)
  prove every id: Text { planned.has(id) == (confirmed.has(id) or rest.has(id)) }
  prove every id: Text { whole.has(id) == (confirmed.has(id) or later.has(id)) }
}
