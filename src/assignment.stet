// Gives calls to volunteers, or says why it can't. Most claims here are what the proofs of State's
// rules need to know.
import calls
import server/backend { Staff }
import ./access
import ./state { PhoneCall, State }
import ./terms {
  calls_held, calls_offered, is_willing, needs_caller, nobody_knows, welcomes_held,
  welcomes_offered,
}

pub data Pair { member_id: Text, caller_id: Text }

pub fn give_call(edit db: State, secretary: Staff, pair: Pair, is_welcome: Bool) {
  // A call that the rules allow is never refused.
  claim succeeds == may_give(old db, pair, is_welcome)
  claim identical(db, State { ..old db, calls: db.calls })
  claim if fails { identical(db, old db) }
  claim db.calls.differs_only_at((old db).calls, pair.member_id)
  claim if succeeds {
    db.calls.row(pair.member_id) == PhoneCall { caller_id: pair.caller_id, is_welcome }
      and calls_held(db, pair.caller_id) <= (old db).limit_of(pair.caller_id)
      and (not is_welcome
        or welcomes_held(db, pair.caller_id) <= (old db).welcome_limit_of(pair.caller_id))
  }

  claim every id: Text {
    id == pair.caller_id or calls_held(db, id) == calls_held(old db, id)
  }

  claim every id: Text {
    (is_welcome and id == pair.caller_id) or welcomes_held(db, id) == welcomes_held(old db, id)
  }

  check_can_give(db, secretary, pair, is_welcome)
  db.calls.put(pair.member_id, PhoneCall { caller_id: pair.caller_id, is_welcome })
}

spec fn may_give(db: State, pair: Pair, is_welcome: Bool) -> Bool {
  Pair { member_id, caller_id } = pair
  suits(db, member_id, PhoneCall { caller_id, is_welcome })
    and needs_caller(db, member_id)
    and calls_held(db, caller_id) < calls_offered(db, caller_id)
    and (not is_welcome or welcomes_held(db, caller_id) < welcomes_offered(db, caller_id))
}

spec fn suits(db: State, member_id: Text, call: PhoneCall) -> Bool {
  if call.is_welcome {
    terms.would_welcome(db, call.caller_id, member_id) and terms.no_friend_can_call(db, member_id)
  } else {
    is_willing(db, call.caller_id, member_id)
  }
}

fn check_can_give(db: State, secretary: Staff, pair: Pair, is_welcome: Bool) {
  Pair { member_id, caller_id } = pair
  (member, caller) = (access.member(db, secretary, member_id).name, db.name_of(caller_id))
  if db.status_of(member_id).is_decided() { fail calls.invalid("{member} has already decided.") }
  if db.caller_of(member_id) is some(earlier) {
    fail calls.invalid("{db.name_of(earlier)} is already calling {member}.")
  }

  if not db.is_active(caller_id) { fail calls.invalid("That volunteer has stepped down.") }
  if is_welcome {
    if db.has_free_friend(member_id) {
      fail calls.invalid(
        "Someone who knows {member} could take the call, so look for them under Suggestions."
      )
    }

    if db.has_handed_back(caller_id, member_id) {
      fail calls.invalid("{caller} has handed this call back.")
    }
  } else if not db.will_call_as_friend(caller_id, member_id) {
    if not db.ticks.has((member_id, caller_id)) {
      fail calls.invalid("{caller} doesn't know {member}.")
    }

    fail calls.invalid("{caller} has handed this call back.")
  }

  if db.room_of(caller_id) == 0 { fail calls.invalid("{caller} has no room for another call.") }
  if is_welcome and db.welcome_room_of(caller_id) == 0 {
    fail calls.invalid("{caller} hasn't offered to make any more welcomes.")
  }
}

pub fn give_calls(edit db: State, secretary: Staff, pairs: [Pair], is_welcome: Bool) {
  // Otherwise one welcome could fill a friend, and so make the next one allowed.
  proved require if is_welcome {
    every pair in pairs { nobody_knows(db, pair.member_id) }
  }

  claim identical(db, State { ..old db, calls: db.calls })
  claim db.calls.has_same_origin((old db).calls)
  claim if succeeds { are_given(old db, db, pairs, is_welcome) }
  claim every id: Text { is_kept_or_fairly_given(old db, db, id) }
  claim every id: Text { is_kept_or_within_limit(old db, db, id) }

  for at, pair in pairs {
    invariant are_given(old db, db, pairs[..at], is_welcome)

    give_call(edit db, secretary, pair, is_welcome)
  }
}

pub spec fn are_given(before: State, after: State, pairs: [Pair], is_welcome: Bool) -> Bool {
  are_saved = every pair in pairs {
    after.calls.row(pair.member_id) == PhoneCall { caller_id: pair.caller_id, is_welcome }
  }

  are_saved and every id: Text {
    pairs.any(pair => pair.member_id == id) or identical(after.calls.row(id), before.calls.row(id))
  }
}

spec fn is_kept_or_fairly_given(before: State, after: State, member_id: Text) -> Bool {
  identical(after.calls.row(member_id), before.calls.row(member_id))
    or (needs_caller(before, member_id)
      and after.calls.row(member_id) is some(call)
      and suits(before, member_id, call))
}

spec fn is_kept_or_within_limit(before: State, after: State, member_id: Text) -> Bool {
  if before.calls.row(member_id) is none and after.calls.row(member_id) is some(call) {
    calls_held(after, call.caller_id) <= before.limit_of(call.caller_id)
      and (not call.is_welcome
        or welcomes_held(after, call.caller_id) <= before.welcome_limit_of(call.caller_id))
  } else {
    true
  }
}
